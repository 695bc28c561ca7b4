// What a step takes away that its own undo steps don't put back.
import ./documents { Name }
import ./knowledge { Knowledge }
import ./outlines { Outline }

// `before` is what's known as the step at `at` begins. Each condition is given once, in the order
// of the step's `removes`.
pub fn lost_by(outline: Outline, at: Size, before: Knowledge) -> List<Name> {
  require at < outline.steps.size

  action = outline.steps[at].action
  var known = copy before
  known.complete(action)
  for undo in outline.undo_steps {
    if undo.undoes == at and known.assures(undo.action.requires, undo.action.requires_absent) {
      known.complete(undo.action)
    }
  }

  var lost = List<Name>()
  for condition in action.removes {
    if before.facts.get(condition) != false and known.facts.get(condition) != true {
      lost.push_unique(condition)
    }
  }

  lost
}
