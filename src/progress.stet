// How far an incident has got through its edition's plan, and what the engineer may do next.
import ./documents { Action, Name }
import ./knowledge { Knowledge }
import ./outlines { Outline }
import ./plans { Plan }
import ./reports { Kind, Sent, Task }

const max_reports = 2_000

pub type Status = running | failed | finished

pub data Progress {
  known: Knowledge,
  steps_done: Size = 0,
  has_failed: Bool = false,
  report_count: Size = 0,
  is_closed: Bool = false,
}

pub fn Progress.at_start(outline: Outline) -> Progress {
  Progress { known: Knowledge.of(outline.start) }
}

// What's next, or else what has failed.
fn Progress.task(self, outline: Outline) -> Task? {
  if @steps_done < outline.steps.size { :step(@steps_done) } else { none }
}

fn action_of(outline: Outline, task: Task) -> read Action {
  match task {
    :step(at) => outline.steps[at].action
  }
}

pub fn Progress.next(self, outline: Outline) -> Task? {
  if @is_closed or @has_failed { none } else { @task(outline) }
}

pub fn Progress.status(self, outline: Outline) -> Status {
  if @has_failed { return :failed }
  if @task(outline) is none { :finished } else { :running }
}

// The outline's conditions that may or may not hold.
pub fn Progress.unknown(self, outline: Outline) -> List<Name> {
  outline.conditions().keys().filter(condition => not @known.facts.has(condition))
}

// ## Reports

pub fn Progress.allows(self, plan: Plan, kind: Kind) -> Bool {
  if @is_closed { return false }
  if @report_count >= max_reports { return kind == :close }

  outline = plan.outline
  match kind {
    :done => @next(outline) is not none
      or (@failed_action(outline) is some(action)
        and @known.assures(action.establishes, action.removes))
    :failed => @next(outline) is not none
    :retry => @failed_action(outline) is some(action)
      and @known.assures(action.requires, action.requires_absent)
    :observed => @has_failed and not @unknown(outline).is_empty()
    :close => true
  }
}

fn Progress.failed_action(self, outline: Outline) -> read Action? {
  if @has_failed { action_of(outline, try @task(outline)) } else { none }
}

// An observation can settle what's unknown, but can't contradict or repeat what's known.
pub fn Progress.accepts(self, plan: Plan, sent: Sent) -> Bool {
  (seen, unknown) = (sent.seen(), @unknown(plan.outline))
  @allows(plan, sent.kind) and (seen.holds + seen.absent).all(condition => unknown.has(condition))
}

// Takes in a report that it accepts. Returns the task that's been done or has failed, if any.
pub fn Progress.record(edit self, plan: Plan, sent: Sent) -> Task? {
  outline = plan.outline
  task = @task(outline)
  match sent.kind {
    :done => @complete(outline, task else panic("only a task can be done"))
    :failed => @interrupt(outline, task else panic("only a task can fail"))
    :retry => @has_failed = false
    :observed => @known.observe(sent.seen())
    :close => @is_closed = true
  }

  @report_count += 1
  if sent.kind is :done | :failed { task } else { none }
}

fn Progress.complete(edit self, outline: Outline, task: Task) {
  @has_failed = false
  @known.complete(action_of(outline, task))
  match task {
    :step(_) => @steps_done += 1
  }
}

fn Progress.interrupt(edit self, outline: Outline, task: Task) {
  @has_failed = true
  match task {
    :step(at) => if not outline.steps[at].atomic { @known.interrupt(action_of(outline, task)) }
  }
}
