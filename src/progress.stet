// How far an incident has got through its edition's plan, which is what's stored of it. guide.stet
// says what the engineer may do from there.
import server/store
import ./documents { Action, Name }
import ./knowledge { Knowledge }
import ./outlines { Outline, OutlineStep }
import ./plans { WayBack }
import ./reports { Task }

pub type Status = running | failed | finished | backing_out | backed_out

pub data Progress {
  known: Knowledge,

  // How many steps have been done or skipped, and which of them were skipped.
  steps_passed: Size = 0,
  skipped: Set<Size> = Set(),

  // The step after those has failed, though it may have been retried since.
  has_step_ever_failed: Bool = false,

  // Once backing out has begun, this is what's left of the way that was last chosen.
  following: WayBack? = none,

  // The undo steps that have been tried, by how each one's latest try ended.
  done_undo_steps: Set<Size> = Set(),
  failed_undo_steps: Set<Size> = Set(),

  // The latest try of a step or an undo step failed, and the engineer has yet to choose what to do.
  is_halted: Bool = false,

  report_count: Size = 0,
  is_closed: Bool = false,
}

pub Progress is store.Row {
  steps_passed as "steps_done"
  has_step_ever_failed as "is_step_tried"
  is_halted as "has_failed"
}

pub fn Progress.at_start(outline: Outline) -> Progress {
  Progress { known: Knowledge.of(outline.start) }
}

// What's next, or else what has failed.
pub fn Progress.task(self, outline: Outline) -> Task? {
  if @following is some(way) { return :undo_step(try way.undo_steps.first()) }
  if @steps_passed < outline.steps.size { :step(@steps_passed) } else { none }
}

fn action_of(outline: Outline, task: Task) -> read Action {
  match task {
    :step(at) => outline.steps[at].action
    :undo_step(at) => outline.undo_steps[at].action
  }
}

// The edition's check and `Guide.allows` see to it that the requirements are met, and this makes
// sure.
pub fn Progress.next(self, outline: Outline) -> Task? {
  // `Guide.record` takes the next `done`, `failed` or `skip` to be about the same task.
  claim result == if @is_closed or @is_halted { none } else { @task(outline) }

  if @is_closed or @is_halted { return none }

  task = try @task(outline)
  action = action_of(outline, task)
  if not @known.assures(action.requires, action.requires_absent) {
    panic("an incident's next step may have unmet requirements")
  }

  task
}

pub fn Progress.status(self, outline: Outline) -> Status {
  if @is_halted { return :failed }
  match @task(outline) {
    some(:step(_)) => :running
    some(:undo_step(_)) => :backing_out
    none => {
      way = @following else return :finished
      safe = outline.safe_states[way.safe_state]
      if not @known.assures(safe.holds, safe.absent) {
        panic("a way back may not have ended safely")
      }

      :backed_out
    }
  }
}

// The outline's conditions that may or may not hold.
pub fn Progress.unknown(self, outline: Outline) -> List<Name> {
  outline.conditions().keys().filter(condition => not @known.facts.has(condition))
}

// How many steps may need undoing, unless they were skipped.
pub fn Progress.begun(self, outline: Outline) -> Int {
  if @has_step_ever_failed { outline.begun_at_failure(@steps_passed) } else { @steps_passed }
}

// True if each of these steps would have its requirements met, were they done in turn from here. A
// failure can't spoil that, since a step is only left behind once all its effects are in place.
pub fn Progress.can_run_all(self, steps: [OutlineStep]) -> Bool {
  var known = copy @known
  for step in steps {
    if not known.assures(step.action.requires, step.action.requires_absent) { return false }
    known.complete(step.action)
  }

  true
}

pub fn Progress.failed_action(self, outline: Outline) -> read Action? {
  if @is_halted { action_of(outline, try @task(outline)) } else { none }
}

// ## What reports do

pub fn Progress.complete(edit self, outline: Outline, task: Task) {
  @is_halted = false
  @known.complete(action_of(outline, task))
  match task {
    :step(_) => {
      @steps_passed += 1
      @has_step_ever_failed = false
    }
    :undo_step(at) => {
      if edit @following is some(way) { _ = way.undo_steps.remove(0) }
      @done_undo_steps.add(at)
      _ = @failed_undo_steps.swap_remove(at)
    }
  }
}

pub fn Progress.interrupt(edit self, outline: Outline, task: Task) {
  @is_halted = true
  match task {
    :step(at) => {
      @has_step_ever_failed = true
      if outline.steps[at].atomic { return }
    }
    :undo_step(at) => {
      @failed_undo_steps.add(at)
      _ = @done_undo_steps.swap_remove(at)
    }
  }

  @known.interrupt(action_of(outline, task))
}

pub fn Progress.skip(edit self) {
  @skipped.add(@steps_passed)
  @steps_passed += 1
}

pub fn Progress.follow(edit self, take way: WayBack) {
  @is_halted = false
  @following = way
}
