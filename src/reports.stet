// What an engineer tells the service during an incident.
import json { Json }
import ./documents { Prose }

// `allowed` lists these in this order.
pub type Kind = done | close

pub data Sent { kind: Kind, note: Prose? = none }
pub Sent is Json { kind as "type" }

// Something for the engineer to do, as a position in the outline.
pub type Task = step(Size)

// A report that was accepted. A `done` has the task that it was about.
pub data Filed { sent: Sent, task: Task?, reporter_id: Text, reported_at: Moment }
