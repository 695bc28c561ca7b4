// Chooses the way back that an incident gives: the one that it's following, its edition's, or one
// that's searched for.
import ./documents { Name }
import ./outlines { Outline }
import ./plans { Plan, WayBack }
import ./progress { Progress }
import ./repeats

pub spec fn undoes_no_skip(outline: Outline, progress: Progress, way: WayBack) -> Bool {
  every position in way.undo_steps {
    outline.undo_steps.get(position) is some(undo) and not progress.skipped.has(undo.undoes)
  }
}

// `has_step_begun` says whether to treat the step that the incident has reached as needing to be
// undone. Whichever way is chosen is replayed first, from what's now known.
pub fn choose(plan: Plan, progress: Progress, has_step_begun: Bool) -> WayBack? {
  claim every world: SpecSet<Name> {
    if result is some(way) and progress.known.is_true_of(world) {
      plans.leads_to_safety(plan.outline, way, world, progress.begun(plan.outline))
    }
  }

  claim if result is some(way) { undoes_no_skip(plan.outline, progress, way) }

  if progress.is_closed { return none }

  way = try (being_followed(progress)
    else from_edition(plan, progress, has_step_begun)
    else from_search(plan.outline, progress, has_step_begun))
  if not can_follow(plan.outline, progress, way) { panic("an incident's way back doesn't work") }
  way
}

// What's left of the way that's being followed, unless one of its undo steps has just failed.
fn being_followed(progress: Progress) -> WayBack? {
  if progress.is_halted { none } else { progress.following }
}

// The edition's way from this point, which is only any use before backing out has begun.
fn from_edition(plan: Plan, progress: Progress, has_step_begun: Bool) -> WayBack? {
  if progress.following is not none { return none }

  at = progress.steps_passed
  if at == 0 and not has_step_begun { return none }
  way = try (if has_step_begun {
    plan.recoveries[at].if_it_fails
  } else {
    plan.recoveries[at - 1].once_done
  })

  // The edition's check took every step to be done.
  if progress.skipped.is_empty() or can_follow(plan.outline, progress, way) { way } else { none }
}

fn from_search(outline: Outline, progress: Progress, has_step_begun: Bool) -> WayBack? {
  var left_out = progress.failed_undo_steps
  for position, undo in outline.undo_steps {
    if progress.skipped.has(undo.undoes) { left_out.add(position) }
  }

  begun = if has_step_begun { progress.begun(outline) } else { progress.steps_passed }
  repeats.find_sparingly(outline, progress.known, begun, left_out, progress.done_undo_steps)
}

fn can_follow(outline: Outline, progress: Progress, way: WayBack) -> Bool {
  plans.way_works(outline, way, progress.known, progress.begun(outline))
    and way.undo_steps.all(
      position => not progress.skipped.has(outline.undo_steps[position].undoes)
    )
}
