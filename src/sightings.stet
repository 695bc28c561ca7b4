// Works out from an incident's reports whether its failed step was seen to have changed nothing.
import ./documents { Situation }
import ./knowledge { Knowledge }
import ./outlines { Outline }
import ./reports { Filed }

// True if that was seen before any backing out, and the step hasn't been done or failed again
// since.
pub fn is_step_untouched(outline: Outline, all_reports: [Filed]) -> Bool {
  backing_out = all_reports.find_where(report => report.sent.kind == :back_out)
  reports = all_reports[..backing_out else all_reports.size]
  latest = reports.find_last_where(report => report.task is not none) else return false
  failure = reports[latest]
  if failure.sent.kind != :failed { return false }
  some(:step(at)) = failure.task else panic("only backing out leads to an undo step")

  first = reports.find_where(report => report.task == failure.task) else panic("the latest is one")
  before = known_after(outline, outline.start, reports[..first])
  seen = known_after(outline, Situation {}, reports[latest..])

  // These are the conditions that the step would have changed, as they must have been before it.
  action = outline.steps[at].action
  (held, lacked) = (before.unmet([], action.removes), before.unmet(action.establishes, []))
  held.size + lacked.size > 0 and before.assures(held, lacked) and seen.assures(held, lacked)
}

// A failure is passed over, since whatever it made unknown is settled once its step is done.
fn known_after(outline: Outline, start: Situation, reports: [Filed]) -> Knowledge {
  var known = Knowledge.of(start)
  for report in reports {
    if report.sent.kind == :observed { known.observe(report.sent.seen()) }
    if report.sent.kind == :done and report.task is some(:step(at)) {
      known.complete(outline.steps[at].action)
    }
  }

  known
}
