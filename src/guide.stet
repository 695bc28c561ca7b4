// An incident as it now stands: its ways back, and what the engineer may report next.
import ./documents { Name }
import ./histories
import ./plans { Mark, Plan, Recovery, WayBack }
import ./progress { Progress }
import ./reports { Filed, Kind, Sent, Task }
import ./sightings
import ./ways_back

const max_reports = 2_000

// A Guide never changes, so make a new one after each report. Its last two fields are worked out
// from the reports and aren't stored, so they're also right for an incident that an earlier build
// opened.
pub type Guide {
  pub readonly plan: read Plan,
  pub readonly progress: read Progress,
  pub readonly has_observed: Bool,
  is_step_untouched: Bool,
}

pub fn Guide.new(plan: Plan, progress: Progress, reports: [Filed]) -> Guide {
  Guide {
    plan,
    progress,
    has_observed: reports.any(report => report.sent.kind == :observed),
    is_step_untouched: sightings.is_step_untouched(plan.outline, reports),
  }
}

// ## Ways back

pub fn Guide.way_back(self) -> WayBack? {
  claim every world: SpecSet<Name> {
    if result is some(way) and @progress.known.is_true_of(world) {
      plans.leads_to_safety(@plan.outline, way, world, @progress.begun(@plan.outline))
    }
  }

  claim if result is some(way) { ways_back.undoes_no_skip(@plan.outline, @progress, way) }

  // A step that's been seen to have changed nothing is taken as not begun, if there's a way like
  // that.
  if @is_step_untouched and ways_back.choose(@plan, @progress, has_step_begun: false) is some(way) {
    return way
  }

  ways_back.choose(@plan, @progress, has_step_begun: @progress.has_step_ever_failed)
}

// The ways back and the mark of the step that's next. The edition's own stand until a skip, after
// which they may undo a step that was never begun or rely on one that was never done, or until an
// observation, after which there may be a way that the edition lacks.
pub fn Guide.outlook(self) -> (Recovery, Mark) {
  if not @progress.skipped.is_empty() or @has_observed { return @revised_outlook() }
  (@plan.recoveries[@progress.steps_passed], @plan.mark(@progress.steps_passed))
}

// This has the ways back that the incident would give if the step failed, or was done.
fn Guide.revised_outlook(self) -> (Recovery, Mark) {
  claim every world: SpecSet<Name> {
    if @progress.known.is_true_of(world) {
      plans.recovers(@plan.outline, @progress.steps_passed, result.0, world)
    }
  }

  claim if result.0.if_it_fails is some(way) {
    ways_back.undoes_no_skip(@plan.outline, @progress, way)
  }

  claim if result.0.once_done is some(way) {
    ways_back.undoes_no_skip(@plan.outline, @progress, way)
  }

  at = @progress.steps_passed
  var failed = copy @progress, done = copy @progress
  failed.interrupt(@plan.outline, :step(at))
  done.complete(@plan.outline, :step(at))
  recovery = Recovery {
    if_it_fails: ways_back.choose(@plan, failed, has_step_begun: true),
    once_done: ways_back.choose(@plan, done, has_step_begun: false),
  }

  has_done_any = at > @progress.skipped.size
  (recovery, recovery.mark(has_done_any and @way_back() is none))
}

// ## Reports

pub fn Guide.allows(self, kind: Kind) -> Bool {
  (outline, progress) = (@plan.outline, @progress)
  if progress.is_closed { return false }
  if progress.report_count >= max_reports { return kind == :close }

  match kind {
    :done => progress.next(outline) is not none
      or (progress.failed_action(outline) is some(action)
        and progress.known.assures(action.establishes, action.removes))
    :failed => progress.next(outline) is not none
    :skip => progress.next(outline) is some(:step(at))
      and not progress.has_step_ever_failed
      and progress.can_run_all(outline.steps[at + 1..])
    :retry => progress.failed_action(outline) is some(action)
      and progress.known.assures(action.requires, action.requires_absent)
    :observed => progress.is_halted and not progress.unknown(outline).is_empty()
    :back_out =>
      progress.status(outline) is :running | :failed | :finished and @way_back() is not none
    :close => true
  }
}

// An observation can settle what's unknown, but can't contradict or repeat what's known.
pub fn Guide.accepts(self, sent: Sent) -> Bool {
  (seen, unknown) = (sent.seen(), @progress.unknown(@plan.outline))
  @allows(sent.kind) and (seen.holds + seen.absent).all(condition => unknown.has(condition))
}

// Returns what to store for a report that it accepts: the progress after it, and the task that it's
// about, if any.
pub fn Guide.record(self, sent: Sent) -> (Progress, Task?) {
  claim every before: SpecSet<Name>, after: SpecSet<Name> {
    if @progress.known.is_true_of(before)
        and histories.may_follow(@plan.outline, sent, result.1, before, after) {
      result.0.known.is_true_of(after)
    }
  }

  claim result.1
    == if sent.kind is :done | :failed | :skip { @progress.task(@plan.outline) } else { none }
  claim result.0.report_count == @progress.report_count + 1

  outline = @plan.outline
  task = @progress.task(outline)
  var later = copy @progress
  match sent.kind {
    :done => later.complete(outline, task else panic("only a task can be done"))
    :failed => later.interrupt(outline, task else panic("only a task can fail"))
    :skip => later.skip()
    :retry => later.is_halted = false
    :observed => later.known.observe(sent.seen())
    :back_out => later.follow(@way_back() else panic("there has to be a way back"))
    :close => later.is_closed = true
  }

  later.report_count += 1
  (later, if sent.kind is :done | :failed | :skip { task } else { none })
}
