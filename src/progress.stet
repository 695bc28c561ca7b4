// How far an incident has got through its edition's plan, and what the engineer may do next.
import server/store
import ./documents { Action, Name }
import ./histories
import ./knowledge { Knowledge }
import ./outlines { Outline, OutlineStep }
import ./plans { Mark, Plan, Recovery, WayBack }
import ./reports { Kind, Sent, Task }
import ./sightings { Sightings }
import ./ways_back

const max_reports = 2_000

pub type Status = running | failed | finished | backing_out | backed_out

pub data Progress {
  known: Knowledge,

  // How many steps have been done or skipped, and which of them were skipped.
  steps_passed: Size = 0,
  skipped: Set<Size> = Set(),

  // The step after those has failed, though it may have been retried since.
  has_step_ever_failed: Bool = false,

  // Once backing out has begun, this is what's left of the way that was last chosen.
  following: WayBack? = none,

  // The undo steps that have been tried, by how each one's latest try ended.
  done_undo_steps: Set<Size> = Set(),
  failed_undo_steps: Set<Size> = Set(),

  // The latest try of a step or an undo step failed, and the engineer has yet to choose what to do.
  is_halted: Bool = false,

  report_count: Size = 0,
  is_closed: Bool = false,
}

pub Progress is store.Row {
  steps_passed as "steps_done"
  has_step_ever_failed as "is_step_tried"
  is_halted as "has_failed"
}

pub fn Progress.at_start(outline: Outline) -> Progress {
  Progress { known: Knowledge.of(outline.start) }
}

// What's next, or else what has failed.
fn Progress.task(self, outline: Outline) -> Task? {
  if @following is some(way) { return :undo_step(try way.undo_steps.first()) }
  if @steps_passed < outline.steps.size { :step(@steps_passed) } else { none }
}

fn action_of(outline: Outline, task: Task) -> read Action {
  match task {
    :step(at) => outline.steps[at].action
    :undo_step(at) => outline.undo_steps[at].action
  }
}

// The edition's check and `allows` see to it that the requirements are met, and this makes sure.
pub fn Progress.next(self, outline: Outline) -> Task? {
  // `record` takes the next `done`, `failed` or `skip` to be about the same task.
  claim result == if @is_closed or @is_halted { none } else { @task(outline) }

  if @is_closed or @is_halted { return none }

  task = try @task(outline)
  action = action_of(outline, task)
  if not @known.assures(action.requires, action.requires_absent) {
    panic("an incident's next step may have unmet requirements")
  }

  task
}

pub fn Progress.status(self, outline: Outline) -> Status {
  if @is_halted { return :failed }
  match @task(outline) {
    some(:step(_)) => :running
    some(:undo_step(_)) => :backing_out
    none => {
      way = @following else return :finished
      safe = outline.safe_states[way.safe_state]
      if not @known.assures(safe.holds, safe.absent) {
        panic("a way back may not have ended safely")
      }

      :backed_out
    }
  }
}

// The outline's conditions that may or may not hold.
pub fn Progress.unknown(self, outline: Outline) -> List<Name> {
  outline.conditions().keys().filter(condition => not @known.facts.has(condition))
}

// ## The way back

pub fn Progress.way_back(self, plan: Plan, sightings: Sightings) -> WayBack? {
  claim every world: SpecSet<Name> {
    if result is some(way) and @known.is_true_of(world) {
      plans.leads_to_safety(plan.outline, way, world, @begun(plan.outline))
    }
  }

  claim if result is some(way) { ways_back.undoes_no_skip(plan.outline, self, way) }

  // A step that's been seen to have changed nothing is taken as not begun, if there's a way like
  // that.
  if sightings.is_step_untouched
      and ways_back.choose(plan, self, has_step_begun: false) is some(way) {
    return way
  }

  ways_back.choose(plan, self, has_step_begun: @has_step_ever_failed)
}

// How many steps may need undoing, unless they were skipped.
pub fn Progress.begun(self, outline: Outline) -> Int {
  if @has_step_ever_failed { outline.begun_at_failure(@steps_passed) } else { @steps_passed }
}

// The ways back that the step that's next would have, and its mark. After a skip, the edition's may
// undo a step that was never begun, or rely on one that was never done. After an observation,
// there may be a way that the edition lacks.
pub fn Progress.outlook(self, plan: Plan, sightings: Sightings) -> (Recovery, Mark) {
  claim every world: SpecSet<Name> {
    if @known.is_true_of(world) { plans.recovers(plan.outline, @steps_passed, result.0, world) }
  }

  claim if result.0.if_it_fails is some(way) { ways_back.undoes_no_skip(plan.outline, self, way) }
  claim if result.0.once_done is some(way) { ways_back.undoes_no_skip(plan.outline, self, way) }

  var failed = copy self, done = copy self
  failed.interrupt(plan.outline, :step(@steps_passed))
  done.complete(plan.outline, :step(@steps_passed))
  recovery = Recovery {
    if_it_fails: ways_back.choose(plan, failed, has_step_begun: true),
    once_done: ways_back.choose(plan, done, has_step_begun: false),
  }

  has_done_any = @steps_passed > @skipped.size
  (recovery, recovery.mark(has_done_any and @way_back(plan, sightings) is none))
}

// ## Reports

pub fn Progress.allows(self, plan: Plan, sightings: Sightings, kind: Kind) -> Bool {
  if @is_closed { return false }
  if @report_count >= max_reports { return kind == :close }

  outline = plan.outline
  match kind {
    :done => @next(outline) is not none
      or (@failed_action(outline) is some(action)
        and @known.assures(action.establishes, action.removes))
    :failed => @next(outline) is not none
    :skip => @next(outline) is some(:step(at))
      and not @has_step_ever_failed
      and @can_run_all(outline.steps[at + 1..])
    :retry => @failed_action(outline) is some(action)
      and @known.assures(action.requires, action.requires_absent)
    :observed => @is_halted and not @unknown(outline).is_empty()
    :back_out =>
      @status(outline) is :running | :failed | :finished and @way_back(plan, sightings) is not none
    :close => true
  }
}

// True if each of these steps would have its requirements met, were they done in turn from here. A
// failure can't spoil that, since a step is only left behind once all its effects are in place.
fn Progress.can_run_all(self, steps: [OutlineStep]) -> Bool {
  var known = copy @known
  for step in steps {
    if not known.assures(step.action.requires, step.action.requires_absent) { return false }
    known.complete(step.action)
  }

  true
}

fn Progress.failed_action(self, outline: Outline) -> read Action? {
  if @is_halted { action_of(outline, try @task(outline)) } else { none }
}

// An observation can settle what's unknown, but can't contradict or repeat what's known.
pub fn Progress.accepts(self, plan: Plan, sightings: Sightings, sent: Sent) -> Bool {
  (seen, unknown) = (sent.seen(), @unknown(plan.outline))
  @allows(plan, sightings, sent.kind)
    and (seen.holds + seen.absent).all(condition => unknown.has(condition))
}

// Takes in a report that it accepts. Returns the task that it's about, if any.
pub fn Progress.record(edit self, plan: Plan, sightings: Sightings, sent: Sent) -> Task? {
  claim every before: SpecSet<Name>, after: SpecSet<Name> {
    if (old @known).is_true_of(before)
        and histories.may_follow(plan.outline, sent, result, before, after) {
      @known.is_true_of(after)
    }
  }

  claim result
    == if sent.kind is :done | :failed | :skip { (old self).task(plan.outline) } else { none }
  claim @report_count == old @report_count + 1

  outline = plan.outline
  task = @task(outline)
  match sent.kind {
    :done => @complete(outline, task else panic("only a task can be done"))
    :failed => @interrupt(outline, task else panic("only a task can fail"))
    :skip => @skip()
    :retry => @is_halted = false
    :observed => @known.observe(sent.seen())
    :back_out => @follow(@way_back(plan, sightings) else panic("there has to be a way back"))
    :close => @is_closed = true
  }

  @report_count += 1
  if sent.kind is :done | :failed | :skip { task } else { none }
}

fn Progress.complete(edit self, outline: Outline, task: Task) {
  @is_halted = false
  @known.complete(action_of(outline, task))
  match task {
    :step(_) => {
      @steps_passed += 1
      @has_step_ever_failed = false
    }
    :undo_step(at) => {
      if edit @following is some(way) { _ = way.undo_steps.remove(0) }
      @done_undo_steps.add(at)
      _ = @failed_undo_steps.swap_remove(at)
    }
  }
}

fn Progress.interrupt(edit self, outline: Outline, task: Task) {
  @is_halted = true
  match task {
    :step(at) => {
      @has_step_ever_failed = true
      if outline.steps[at].atomic { return }
    }
    :undo_step(at) => {
      @failed_undo_steps.add(at)
      _ = @done_undo_steps.swap_remove(at)
    }
  }

  @known.interrupt(action_of(outline, task))
}

fn Progress.skip(edit self) {
  @skipped.add(@steps_passed)
  @steps_passed += 1
}

fn Progress.follow(edit self, take way: WayBack) {
  @is_halted = false
  @following = way
}
