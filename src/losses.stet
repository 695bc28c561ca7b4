// What a step takes away that its own undo steps don't put back.
import ./documents { Name }
import ./knowledge { Knowledge }
import ./outlines { Outline }

// What's known of a condition once the first `count` steps are done.
pub spec fn known_after(outline: Outline, count: Int, condition: Name) -> Bool? {
  if count <= 0 or count > outline.steps.size {
    return knowledge.told(condition, outline.start.holds, outline.start.absent, none)
  }

  action = outline.steps[count - 1].action
  knowledge.told(
    condition,
    action.establishes,
    action.removes,
    known_after(outline, count - 1, condition),
  )
}

// The same once the step at `at` is done, and those of the outline's first `count` undo steps that
// are its own have each had a turn.
spec fn known_undoing(outline: Outline, at: Int, count: Int, condition: Name) -> Bool? {
  claim if result == true and known_after(outline, at + 1, condition) != true {
    any undo in outline.undo_steps { undo.undoes == at and undo.action.establishes.has(condition) }
  }

  decreases count

  if count <= 0 or count > outline.undo_steps.size {
    return known_after(outline, at + 1, condition)
  }

  undo = outline.undo_steps[count - 1]
  runs = undo.undoes == at
    and every needed in undo.action.requires {
      known_undoing(outline, at, count - 1, needed) == true
    }
    and every barred in undo.action.requires_absent {
      known_undoing(outline, at, count - 1, barred) == false
    }

  earlier = known_undoing(outline, at, count - 1, condition)
  if runs {
    knowledge.told(condition, undo.action.establishes, undo.action.removes, earlier)
  } else {
    earlier
  }
}

// The rule, as NOTES.md words it.
pub spec fn is_lost(outline: Outline, at: Int, condition: Name) -> Bool {
  outline.steps.get(at) is some(step)
    and step.action.removes.has(condition)
    and known_after(outline, at, condition) != false
    and known_undoing(outline, at, outline.undo_steps.size, condition) != true
}

pub spec fn is_known_after(known: Knowledge, outline: Outline, count: Int) -> Bool {
  every condition: Name {
    known.facts.get(condition) == known_after(outline, count, condition)
  }
}

// `before` is what's known as the step at `at` begins. Each condition is given once, in the order
// of the step's `removes`.
pub fn lost_by(outline: Outline, at: Size, before: Knowledge) -> List<Name> {
  require at < outline.steps.size
  proved require is_known_after(before, outline, at)
  claim every condition: Name { result.has(condition) == is_lost(outline, at, condition) }

  action = outline.steps[at].action
  var known = copy before
  known.complete(action)
  for turn, undo in outline.undo_steps {
    invariant every condition: Name {
      known.facts.get(condition) == known_undoing(outline, at, turn, condition)
    }

    if undo.undoes == at and known.assures(undo.action.requires, undo.action.requires_absent) {
      known.complete(undo.action)
    }
  }

  var lost = List<Name>()
  for condition in action.removes {
    if before.facts.get(condition) != false and known.facts.get(condition) != true {
      lost.push_unique(condition)
    }
  }

  lost
}
