// The reasons that a runbook can't be published.
import json { Json }
import ./documents { Name }

pub type Problem = unknown_procedure(UnknownProcedure) | call_cycle(CallCycle) | too_large(TooLarge)

pub Problem is Json { tag = :member("type") }

pub data UnknownProcedure { procedure: Name }

// The calls that lead back to a procedure, which is both first and last.
pub data CallCycle { procedures: List<Name> }

pub type Measure = steps | undo_steps | calls | call_depth | conditions
pub data TooLarge { measure: Measure, limit: Int }
