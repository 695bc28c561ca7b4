// What an engineer tells the service during an incident.
import json { Json }
import ./documents { ManyConditions, Name, Prose, Situation, are_disjoint, max_conditions }

// `allowed` lists these in this order.
pub type Kind = done | failed | skip | retry | observed | back_out | close

// The lists are optional so that a report can be shown as it was sent.
pub data Sent {
  kind: Kind,
  note: Prose? = none,
  holds: ManyConditions? = none,
  absent: ManyConditions? = none,
}
  where kind == :observed or (holds is none and absent is none),
    "can only have conditions if its type is observed",
    kind != :observed or 1 <= (holds?.size else 0) + (absent?.size else 0) <= max_conditions,
    "has to name 1 to 256 conditions",
    are_disjoint(holds else [], absent else []), "has a condition that both holds and is absent",
    kind != :skip or note is not none, "needs a note that says why the step is skipped"

pub Sent is Json { kind as "type" }

// What the engineer found by looking.
pub fn Sent.seen(self) -> Situation { Situation { holds: @holds else [], absent: @absent else [] } }

// Something for the engineer to do, as a position in the outline.
pub type Task = step(Size) | undo_step(Size)

// A report that was accepted. A `done`, a `failed` or a `skip` has the task that it was about.
pub data Filed { sent: Sent, task: Task?, reporter_id: Text, reported_at: Moment }
