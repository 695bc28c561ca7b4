// What an incident's observations mean for its ways back, beyond the conditions that they settle.
// It's worked out from the reports and isn't stored, so it's also right for an incident that an
// earlier build opened.
import ./documents { Situation }
import ./knowledge { Knowledge }
import ./outlines { Outline }
import ./reports { Filed }

pub data Sightings {
  has_observed: Bool = false,

  // A step has failed, and before any backing out, it was seen to have changed nothing. It hasn't
  // been done or failed again since.
  is_step_untouched: Bool = false,
}

pub fn Sightings.of(outline: Outline, reports: [Filed]) -> Sightings {
  backing_out = reports.find_where(report => report.sent.kind == :back_out) else reports.size
  Sightings {
    has_observed: reports.any(report => report.sent.kind == :observed),
    is_step_untouched: is_step_untouched(outline, reports[..backing_out]),
  }
}

fn is_step_untouched(outline: Outline, reports: [Filed]) -> Bool {
  latest = reports.find_last_where(report => report.task is not none) else return false
  failure = reports[latest]
  if failure.sent.kind != :failed { return false }
  some(:step(at)) = failure.task else panic("only backing out leads to an undo step")

  first = reports.find_where(report => report.task == failure.task) else panic("the latest is one")
  before = known_after(outline, outline.start, reports[..first])
  seen = known_after(outline, Situation {}, reports[latest..])

  // These are the conditions that the step would have changed, as they must have been before it.
  action = outline.steps[at].action
  (held, lacked) = (before.unmet([], action.removes), before.unmet(action.establishes, []))
  held.size + lacked.size > 0 and before.assures(held, lacked) and seen.assures(held, lacked)
}

// A failure is passed over, since whatever it made unknown is settled once its step is done.
fn known_after(outline: Outline, start: Situation, reports: [Filed]) -> Knowledge {
  var known = Knowledge.of(start)
  for report in reports {
    if report.sent.kind == :observed { known.observe(report.sent.seen()) }
    if report.sent.kind == :done and report.task is some(:step(at)) {
      known.complete(outline.steps[at].action)
    }
  }

  known
}
