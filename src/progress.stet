// How far an incident has got through its edition's plan, and what the engineer may do next.
import ./documents { Action }
import ./knowledge { Knowledge }
import ./outlines { Outline }
import ./plans { Plan }
import ./reports { Kind, Sent, Task }

const max_reports = 2_000

pub type Status = running | finished

pub data Progress {
  known: Knowledge,
  steps_done: Size = 0,
  report_count: Size = 0,
  is_closed: Bool = false,
}

pub fn Progress.at_start(outline: Outline) -> Progress {
  Progress { known: Knowledge.of(outline.start) }
}

// What's next.
fn Progress.task(self, outline: Outline) -> Task? {
  if @steps_done < outline.steps.size { :step(@steps_done) } else { none }
}

fn action_of(outline: Outline, task: Task) -> read Action {
  match task {
    :step(at) => outline.steps[at].action
  }
}

pub fn Progress.next(self, outline: Outline) -> Task? {
  if @is_closed { none } else { @task(outline) }
}

pub fn Progress.status(self, outline: Outline) -> Status {
  if @task(outline) is none { :finished } else { :running }
}

// ## Reports

pub fn Progress.allows(self, plan: Plan, kind: Kind) -> Bool {
  if @is_closed { return false }
  if @report_count >= max_reports { return kind == :close }

  match kind {
    :done => @task(plan.outline) is not none
    :close => true
  }
}

// Takes in a report that's allowed. Returns the task that it's about, if it's a `done`.
pub fn Progress.record(edit self, plan: Plan, sent: Sent) -> Task? {
  outline = plan.outline
  task = @task(outline)
  match sent.kind {
    :done => @complete(outline, task else panic("only a task can be done"))
    :close => @is_closed = true
  }

  @report_count += 1
  if sent.kind is :done { task } else { none }
}

fn Progress.complete(edit self, outline: Outline, task: Task) {
  @known.complete(action_of(outline, task))
  match task {
    :step(_) => @steps_done += 1
  }
}
