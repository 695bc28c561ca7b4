// The reasons that a runbook can't be published.
import json { Json }
import ./documents { Name }

pub type Problem =
  | unknown_procedure(UnknownProcedure)
  | call_cycle(CallCycle)
  | too_large(TooLarge)
  | unmet_requirements(UnmetRequirements)
  | missing_warning(MissingWarning)
  | unwarned_loss(UnwarnedLoss)

pub Problem is Json { tag = :member("type") }

pub data UnknownProcedure { procedure: Name }

// The calls that lead back to a procedure, which is both first and last.
pub data CallCycle { procedures: List<Name> }

pub type Measure = steps | undo_steps | calls | call_depth | conditions
pub data TooLarge { measure: Measure, limit: Int }

// Steps are numbered from 1, once calls have been expanded.
pub data UnmetRequirements { step: Int, name: Name, unmet: List<Name> }

pub type Occasion = if_it_fails | once_done

// The nearest safe state once the undo steps have been run, and the conditions that it still needs.
// If the search gave up, there may be a way back that it didn't find.
pub data DeadEnd { safe_state: Name, unmet: List<Name>, search_gave_up: Bool }

// A point of no return that its author hasn't warned of.
pub data MissingWarning { step: Int, name: Name, no_way_back: Occasion, nearest: DeadEnd }

// A step past a point of no return that loses these conditions, and that its author hasn't warned
// of.
pub data UnwarnedLoss { step: Int, name: Name, lost: List<Name> }
