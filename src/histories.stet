// What may really have happened in an incident, going only by its edition's start and its stored
// reports. Nothing here runs: `State.rules` has a proof that each change keeps it true.
import ./documents { Action, Name }
import ./outlines { Outline }
import ./reports { Filed, Kind, Sent, Task }
import ./state { State }
import ./worlds

// The real world at the start, and after each report.
pub type History = [SpecSet<Name>]

// True if the system may have gone from `before` to `after`, given this report about this task.
pub spec fn may_follow(
  outline: Outline,
  sent: Sent,
  task: Task?,
  before: SpecSet<Name>,
  after: SpecSet<Name>,
) -> Bool {
  match task {
    some(:step(at)) => outline.steps.get(at) is some(step)
      and may_leave(sent, step.action, step.atomic, before, after)
    some(:undo_step(at)) => outline.undo_steps.get(at) is some(undo)
      and may_leave(sent, undo.action, false, before, after)
    none => after == before and worlds.meets(before, sent.holds else [], sent.absent else [])
  }
}

spec fn may_leave(
  sent: Sent,
  action: Action,
  is_atomic: Bool,
  before: SpecSet<Name>,
  after: SpecSet<Name>,
) -> Bool {
  if sent.kind == :done { return after == worlds.after(before, action) }
  if sent.kind == :skip or is_atomic { return after == before }
  worlds.is_partly_done(before, action, after)
}

// The history begins as the edition says, and agrees with the incident's first `count` reports.
pub spec fn fits(history: History, state: State, id: Int, outline: Outline, count: Int) -> Bool {
  0 <= count < history.size
    and worlds.meets(history[0], outline.start.holds, outline.start.absent)
    and every number in 1..=count {
      state.reports.row((id, number)) is some(report)
        and may_follow(outline, report.sent, report.task, history[number - 1], history[number])
    }
}

pub spec fn are_valid(state: State) -> Bool {
  reports_are_counted(state) and knowledge_is_true(state) and skips_are_kept(state)
}

pub spec fn reports_are_counted(state: State) -> Bool {
  every id: Int, number: Int {
    (state.reports.row((id, number)) is not none)
      == (state.incidents.row(id) is some(incident)
        and 1 <= number <= incident.progress.report_count)
  }
}

// What an incident has stored as known is true at the end of every history that fits its reports.
pub spec fn knowledge_is_true(state: State) -> Bool {
  every id: Int {
    if state.incidents.row(id) is some(incident) {
      state.editions.row((incident.runbook, incident.edition)) is some(edition)
        and every history: History {
          if fits(history, state, id, edition.plan.outline, incident.progress.report_count) {
            incident.progress.known.is_true_of(history[incident.progress.report_count])
          }
        }
    }
  }
}

// The incident's report with this number is of this kind, and about the step at `at`.
pub spec fn says(state: State, id: Int, number: Int, kind: Kind, at: Size) -> Bool {
  state.reports.row((id, number)) is some(report)
    and report.sent.kind == kind
    and report.task is some(:step(step))
    and step == at
}

// A step that was reported as skipped is stored as skipped, and one that was reported done isn't.
// The incident has left both behind, so no later report is about either.
pub spec fn skips_are_kept(state: State) -> Bool {
  every id: Int {
    if state.incidents.row(id) is some(incident) {
      every at: Size {
        if incident.progress.skipped.has(at) { at < incident.progress.steps_passed }
      }
        and every number: Int, at: Size {
          (if says(state, id, number, :skip, at) { incident.progress.skipped.has(at) })
            and (if says(state, id, number, :done, at) {
              at < incident.progress.steps_passed and not incident.progress.skipped.has(at)
            })
        }
    }
  }
}
