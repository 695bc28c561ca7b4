// A runbook laid out flat, with each call replaced by its procedure's steps.
import ./documents { Action, Name, Prose, SafeStates, Situation }

pub data OutlineStep {
  action: Action,
  atomic: Bool = false,
  warnings: List<Prose> = [],  // those of the calls around it, and then its own
  via: List<Name> = [],        // the procedures that it's in, outermost first
}

// `undoes` is a position in the outline's steps. An undo step is only used once that one has begun.
pub data UndoStep { undoes: Size, action: Action }

// The undo steps are in the order of the steps that they undo, and then as their author wrote them.
pub data Outline {
  start: Situation,
  safe_states: SafeStates,
  steps: List<OutlineStep> = [],
  undo_steps: List<UndoStep> = [],
}

// How many steps may need undoing after the one at `at` fails. An atomic one has done nothing.
pub fn Outline.begun_at_failure(self, at: Size) -> Int {
  require at < @steps.size

  if @steps[at].atomic { at } else { at + 1 }
}

// Every condition that the outline names.
pub fn Outline.conditions(self) -> Set<Name> {
  var named = Set.of(@start.holds + @start.absent)
  for state in @safe_states { named.extend(state.holds + state.absent) }
  for step in @steps { add_conditions(edit named, step.action) }
  for undo in @undo_steps { add_conditions(edit named, undo.action) }
  named
}

fn add_conditions(edit named: Set<Name>, action: Action) {
  named.extend(action.requires)
  named.extend(action.requires_absent)
  named.extend(action.establishes)
  named.extend(action.removes)
}
