// An outline with its recovery instructions, and the tests that it has to pass. The search that
// finds the instructions isn't trusted: these tests replay what it found, and their claims say what
// passing means for a real system.
import ./documents { Name }
import ./knowledge { Knowledge }
import ./losses
import ./outlines { Outline, OutlineStep }
import ./problems { UnwarnedLoss }
import ./worlds

// The undo steps to run, in order, and the safe state that they reach, as positions in an outline.
pub data WayBack { undo_steps: List<Size>, safe_state: Size }

// A step needs both. An atomic step that can't be undone is harmless if it fails, but its warning
// would come too late on the step after it.
pub data Recovery { if_it_fails: WayBack?, once_done: WayBack? }

pub data Plan { outline: Outline, recoveries: List<Recovery> }
  where recoveries.size == outline.steps.size

pub type Mark = recoverable | point_of_no_return | past_no_return

// A step that lacks a way back is a point of no return, unless there was none before it either.
pub fn Recovery.mark(self, is_past_no_return: Bool) -> Mark {
  if @if_it_fails is not none and @once_done is not none { return :recoverable }
  if is_past_no_return { :past_no_return } else { :point_of_no_return }
}

pub fn Plan.mark(self, at: Size) -> Mark {
  require at < @recoveries.size
  claim (result == :recoverable) == has_way_back(@recoveries[at])

  @recoveries[at].mark(at > 0 and @recoveries[at - 1].once_done is none)
}

// What the engineer is told before a step.
pub fn warnings_before(step: OutlineStep, mark: Mark) -> List<Text> {
  claim mark == :recoverable or not result.is_empty()
  claim every warning in step.warnings { result.has(warning) }

  var warnings: List<Text> = match mark {
    :recoverable => []
    :point_of_no_return => [
      "This is a point of no return. Once you begin, there may be no way back.",
    ]
    :past_no_return => [
      "You are past a point of no return. There may be no way back from this step.",
    ]
  }

  for warning in step.warnings { warnings.push(warning) }
  warnings
}

// ## What the tests mean

spec fn has_way_back(recovery: Recovery) -> Bool {
  recovery.if_it_fails is not none and recovery.once_done is not none
}

// The world once the first `count` steps are done.
spec fn after_steps(outline: Outline, start: SpecSet<Name>, count: Int) -> SpecSet<Name> {
  if count <= 0 or count > outline.steps.size { return start }
  worlds.after(after_steps(outline, start, count - 1), outline.steps[count - 1].action)
}

// The world once the first `count` undo steps of a way back are done.
spec fn after_undoing(
  outline: Outline,
  way: WayBack,
  from: SpecSet<Name>,
  count: Int,
) -> SpecSet<Name> {
  if count <= 0 or count > way.undo_steps.size { return from }
  undo = outline.undo_steps.get(way.undo_steps[count - 1]) else return from
  worlds.after(after_undoing(outline, way, from, count - 1), undo.action)
}

// Each undo step belongs to one of the first `begun` steps, and has its requirements met when its
// turn comes. The last one leaves the world in a safe state.
pub spec fn leads_to_safety(
  outline: Outline,
  way: WayBack,
  from: SpecSet<Name>,
  begun: Int,
) -> Bool {
  every turn in 0..way.undo_steps.size {
    outline.undo_steps.get(way.undo_steps[turn]) is some(undo)
      and undo.undoes < begun
      and worlds.can_run(after_undoing(outline, way, from, turn), undo.action)
  }
    and outline.safe_states.get(way.safe_state) is some(safe)
    and worlds.meets(
      after_undoing(outline, way, from, way.undo_steps.size),
      safe.holds,
      safe.absent,
    )
}

// The ways back from a step that began in the world `before` work, however much of it took effect.
pub spec fn recovers(outline: Outline, at: Int, recovery: Recovery, before: SpecSet<Name>) -> Bool {
  step = outline.steps.get(at) else return false
  (if recovery.once_done is some(way) {
    leads_to_safety(outline, way, worlds.after(before, step.action), at + 1)
  })
    and (if recovery.if_it_fails is some(way) {
      if step.atomic {
        leads_to_safety(outline, way, before, at)
      } else {
        every left: SpecSet<Name> {
          if worlds.is_partly_done(before, step.action, left) {
            leads_to_safety(outline, way, left, at + 1)
          }
        }
      }
    })
}

// The step's author has warned of it, or of an earlier step since which there's been no way back.
spec fn is_warned_of(plan: Plan, at: Int) -> Bool {
  if at < 0 or at >= plan.recoveries.size { return false }
  not plan.outline.steps[at].warnings.is_empty()
    or (at > 0 and plan.recoveries[at - 1].once_done is none and is_warned_of(plan, at - 1))
}

// The step lacks a way back and loses something, and has no warning from its author.
spec fn has_unwarned_loss(plan: Plan, at: Int) -> Bool {
  0 <= at < plan.recoveries.size
    and not has_way_back(plan.recoveries[at])
    and plan.outline.steps[at].warnings.is_empty()
    and any condition: Name { losses.is_lost(plan.outline, at, condition) }
}

// ## The tests

pub fn Plan.is_publishable(self) -> Bool {
  claim if result {
    every at in 0..@recoveries.size { has_way_back(@recoveries[at]) or is_warned_of(self, at) }
  }

  claim if result {
    every at in 0..@recoveries.size { not has_unwarned_loss(self, at) }
  }

  claim every start: SpecSet<Name> {
    if result and worlds.meets(start, @outline.start.holds, @outline.start.absent) {
      every at in 0..@recoveries.size {
        worlds.can_run(after_steps(@outline, start, at), @outline.steps[at].action)
          and recovers(@outline, at, @recoveries[at], after_steps(@outline, start, at))
      }
    }
  }

  steps_can_run(@outline)
    and @has_its_warnings()
    and @unwarned_losses().is_empty()
    and @ways_back_work()
}

fn steps_can_run(outline: Outline) -> Bool {
  claim every start: SpecSet<Name> {
    if result and worlds.meets(start, outline.start.holds, outline.start.absent) {
      every at, step in outline.steps {
        worlds.can_run(after_steps(outline, start, at), step.action)
      }
    }
  }

  var known = Knowledge.of(outline.start)
  for at, step in outline.steps {
    invariant every start: SpecSet<Name> {
      if worlds.meets(start, outline.start.holds, outline.start.absent) {
        known.is_true_of(after_steps(outline, start, at)) and every earlier in 0..at {
          worlds.can_run(after_steps(outline, start, earlier), outline.steps[earlier].action)
        }
      }
    }

    if not known.assures(step.action.requires, step.action.requires_absent) { return false }
    known.complete(step.action)
  }

  true
}

fn Plan.has_its_warnings(self) -> Bool {
  claim if result {
    every at, step in @outline.steps {
      if @mark(at) == :point_of_no_return { not step.warnings.is_empty() }
    }
  }

  claim if result {
    every at in 0..@recoveries.size { has_way_back(@recoveries[at]) or is_warned_of(self, at) }
  }

  for at, step in @outline.steps {
    if @mark(at) == :point_of_no_return and step.warnings.is_empty() { return false }
  }

  true
}

// The warning at a point of no return doesn't cover what a later step destroys.
pub fn Plan.unwarned_losses(self) -> List<UnwarnedLoss> {
  claim result.is_empty() == every at in 0..@recoveries.size {
    not (@mark(at) == :past_no_return and has_unwarned_loss(self, at))
  }

  var known = Knowledge.of(@outline.start), found = List<UnwarnedLoss>()
  for at, step in @outline.steps {
    // This is what ties `lost_by` to the steps so far.
    invariant losses.is_known_after(known, @outline, at)
    invariant found.is_empty() == every earlier in 0..at {
      not (@mark(earlier) == :past_no_return and has_unwarned_loss(self, earlier))
    }

    if @mark(at) == :past_no_return and step.warnings.is_empty() {
      lost = losses.lost_by(@outline, at, known)
      if not lost.is_empty() {
        found.push(UnwarnedLoss { step: at + 1, name: step.action.name, lost })
      }
    }

    known.complete(step.action)
  }

  found
}

pub fn Plan.ways_back_work(self) -> Bool {
  claim every start: SpecSet<Name> {
    if result and worlds.meets(start, @outline.start.holds, @outline.start.absent) {
      every at in 0..@recoveries.size {
        recovers(@outline, at, @recoveries[at], after_steps(@outline, start, at))
      }
    }
  }

  var known = Knowledge.of(@outline.start)
  for at, step in @outline.steps {
    invariant every start: SpecSet<Name> {
      if worlds.meets(start, @outline.start.holds, @outline.start.absent) {
        known.is_true_of(after_steps(@outline, start, at)) and every earlier in 0..at {
          recovers(@outline, earlier, @recoveries[earlier], after_steps(@outline, start, earlier))
        }
      }
    }

    if not recovery_works(@outline, at, @recoveries[at], known) { return false }
    known.complete(step.action)
  }

  true
}

fn recovery_works(outline: Outline, at: Size, recovery: Recovery, known: Knowledge) -> Bool {
  require at < outline.steps.size
  claim every before: SpecSet<Name> {
    if result and known.is_true_of(before) { recovers(outline, at, recovery, before) }
  }

  step = outline.steps[at]
  if recovery.if_it_fails is some(way) {
    var failed = copy known
    if not step.atomic { failed.interrupt(step.action) }
    if not way_works(outline, way, failed, outline.begun_at_failure(at)) { return false }
  }

  way = recovery.once_done else return true
  var done = copy known
  done.complete(step.action)
  way_works(outline, way, done, at + 1)
}

pub fn way_works(outline: Outline, way: WayBack, take known: Knowledge, begun: Int) -> Bool {
  claim every from: SpecSet<Name> {
    if result and (old known).is_true_of(from) { leads_to_safety(outline, way, from, begun) }
  }

  for turn, position in way.undo_steps {
    invariant every from: SpecSet<Name> {
      if (old known).is_true_of(from) {
        known.is_true_of(after_undoing(outline, way, from, turn)) and every earlier in 0..turn {
          outline.undo_steps.get(way.undo_steps[earlier]) is some(used)
            and used.undoes < begun
            and worlds.can_run(after_undoing(outline, way, from, earlier), used.action)
        }
      }
    }

    undo = outline.undo_steps.get(position) else return false
    if undo.undoes >= begun { return false }
    if not known.assures(undo.action.requires, undo.action.requires_absent) { return false }
    known.complete(undo.action)
  }

  safe = outline.safe_states.get(way.safe_state) else return false
  known.assures(safe.holds, safe.absent)
}

// ## The harm that rule 6 is there to prevent

// This is in terms of a real system, and not of how a loss is found. If a step that may have no way
// back takes away something that was there, its author has warned of it or written how to get it
// back.
pub proof fn nothing_goes_unannounced(plan: Plan, start: SpecSet<Name>, at: Size, condition: Name) {
  require at < plan.recoveries.size,
    worlds.meets(start, plan.outline.start.holds, plan.outline.start.absent)
  claim if plan.is_publishable()
      and not has_way_back(plan.recoveries[at])
      and after_steps(plan.outline, start, at).has(condition)
      and not after_steps(plan.outline, start, at + 1).has(condition) {
    not plan.outline.steps[at].warnings.is_empty() or any undo in plan.outline.undo_steps {
      undo.undoes == at and undo.action.establishes.has(condition)
    }
  }

  known_is_true(plan.outline, start, at, condition)
}

proof fn known_is_true(outline: Outline, start: SpecSet<Name>, count: Int, condition: Name) {
  require worlds.meets(start, outline.start.holds, outline.start.absent)
  claim if losses.known_after(outline, count, condition) is some(holds) {
    after_steps(outline, start, count).has(condition) == holds
  }

  if 0 < count <= outline.steps.size { known_is_true(outline, start, count - 1, condition) }
}
