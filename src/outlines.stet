// A runbook laid out flat, with each call replaced by its procedure's steps.
import ./documents { Action, Name, Prose, SafeStates, Situation }

pub data OutlineStep {
  action: Action,
  atomic: Bool = false,
  warnings: List<Prose> = [],  // those of the calls around it, and then its own
  via: List<Name> = [],        // the procedures that it's in, outermost first
}

// `undoes` is a position in the outline's steps. An undo step is only used once that one has begun.
pub data UndoStep { undoes: Size, action: Action }

// The undo steps are in the order of the steps that they undo, and then as their author wrote them.
pub data Outline {
  start: Situation,
  safe_states: SafeStates,
  steps: List<OutlineStep> = [],
  undo_steps: List<UndoStep> = [],
}

// How many steps may need undoing after the one at `at` fails. An atomic one has done nothing.
pub fn Outline.begun_at_failure(self, at: Size) -> Int {
  require at < @steps.size

  if @steps[at].atomic { at } else { at + 1 }
}
