// Incidents as clients see them.
import format
import json { Json }
import ./accounts { Names }
import ./documents { Name }
import ./guide { Guide }
import ./histories { History }
import ./knowledge { Knowledge }
import ./outlines { Outline }
import ./progress { Status }
import ./published { Standing }
import ./reports { Filed, Kind, Sent, Task }
import ./state { Incident, State }
import ./views { StepView, UndoStepView, WayBackView }
import ./worlds

pub data IncidentSummary is Json {
  id: Int,
  runbook: Text,
  edition: Int,
  standing: Standing,
  closed: Bool,
  status: Status,
}

pub type NextView = step(StepView) | undo_step(UndoStepView)
pub data ConditionsView { holds: List<Name>, absent: List<Name>, unknown: List<Name> }

pub data ReportView { sent: format.Flat<Sent>, step: Int?, undo_step: Int?, by: Text, at: Moment }

pub data IncidentView {
  summary: format.Flat<IncidentSummary>,
  next: NextView?,
  conditions: ConditionsView,
  way_back: WayBackView?,
  allowed: List<Kind>,
  reports: List<ReportView>,
}

pub IncidentView is Json { writes_null = true }

pub fn summary_of(state: State, id: Int, incident: Incident) -> IncidentSummary {
  state.edition_of(incident, edition => IncidentSummary {
    id,
    runbook: incident.runbook,
    edition: incident.edition,
    standing: published.standing_of(state, incident.runbook, incident.edition, edition),
    closed: incident.progress.is_closed,
    status: incident.progress.status(edition.plan.outline),
  })
}

// Rules 2 and 8, of what the engineer is shown and of the world that they're really in.
spec fn IncidentView.is_safe_in(self, world: SpecSet<Name>, outline: Outline) -> Bool {
  (if @next is some(:step(step)) { worlds.can_run(world, step.action.value) })
    and (if @next is some(:undo_step(undo)) { worlds.can_run(world, undo.action.value) })
    and (if @summary.value.status == :backed_out {
      any safe in outline.safe_states { worlds.meets(world, safe.holds, safe.absent) }
    })
    and worlds.meets(world, @conditions.holds, @conditions.absent)
}

// The reply says to run this undo step, now or as part of any of its ways back.
spec fn IncidentView.offers(self, undo_number: Int) -> Bool {
  is_in(@way_back, undo_number)
    or (@next is some(:undo_step(undo)) and undo.number == undo_number)
    or (@next is some(:step(step))
      and (is_in(step.if_it_fails, undo_number) or is_in(step.once_done, undo_number)))
}

spec fn is_in(way: WayBackView?, undo_number: Int) -> Bool {
  way is some(shown) and any number in shown.undo_steps { number == undo_number }
}

pub fn of_incident(state: State, names: Names, id: Int, incident: Incident) -> IncidentView {
  claim if histories.are_valid(state)
      and state.incidents.row(id) is some(stored)
      and identical(stored, incident)
      and state.editions.row((incident.runbook, incident.edition)) is some(edition) {
    spec count = incident.progress.report_count
    every history: History {
      if histories.fits(history, state, id, edition.plan.outline, count) {
        result.is_safe_in(history[count], edition.plan.outline)
      }
    }
  }

  // Rule 10, in terms of the stored reports.
  claim if histories.are_valid(state)
      and state.incidents.row(id) is some(stored)
      and identical(stored, incident)
      and state.editions.row((incident.runbook, incident.edition)) is some(edition) {
    every position, undo in edition.plan.outline.undo_steps {
      every number: Int {
        if histories.says(state, id, number, :skip, undo.undoes) { not result.offers(position + 1) }
      }
    }
  }

  state.edition_of(incident, edition => {
    (plan, progress) = (edition.plan, incident.progress)
    reports = state.reports_of(id)
    guide = Guide(plan, progress, reports)
    IncidentView {
      summary: format.Flat(summary_of(state, id, incident)),
      next: progress.next(plan.outline).map(task => of_task(guide, task)),
      conditions: of_conditions(plan.outline, progress.known),
      way_back: guide.way_back().map(way => views.of_way_back(plan, way)),
      allowed: Kind.all.filter(kind => guide.allows(kind)),
      reports: reports.map(report => of_report(report, names)),
    }
  })
}

fn of_task(guide: Guide, task: Task) -> NextView {
  proved require if task is :step(at) { at == guide.progress.steps_passed }
  claim match task {
    :step(at) => result is :step(step)
      and step.number == at + 1
      and guide.plan.outline.steps.get(at) is some(written)
      and step.action.value == written.action
      and step.atomic == written.atomic
      and step.via == written.via
      and every warning in written.warnings { step.warnings.has(warning) }
      and (if guide.progress.skipped.is_empty() and not guide.has_observed {
        step.shows(guide.plan, at)
      })
    :undo_step(at) => result is :undo_step(undo)
      and undo.number == at + 1
      and guide.plan.outline.undo_steps.get(at)?.action == undo.action.value
  }

  claim if result is :step(step) {
    (step.mark == :recoverable) == (step.if_it_fails is not none and step.once_done is not none)
      and (step.mark == :recoverable or not step.warnings.is_empty())
  }

  claim every position, undo in guide.plan.outline.undo_steps {
    if result is :step(step) and guide.progress.skipped.has(undo.undoes) {
      not is_in(step.if_it_fails, position + 1) and not is_in(step.once_done, position + 1)
    }
  }

  match task {
    :step(at) => {
      (recovery, mark) = guide.outlook()
      :step(views.of_step_with(guide.plan, at, recovery, mark))
    }
    :undo_step(at) => :undo_step(views.of_undo_step(guide.plan, at))
  }
}

fn of_conditions(outline: Outline, known: Knowledge) -> ConditionsView {
  claim every world: SpecSet<Name> {
    if known.is_true_of(world) { worlds.meets(world, result.holds, result.absent) }
  }

  all = outline.conditions().keys().sorted()
  ConditionsView {
    holds: all.filter(condition => known.facts.get(condition) == true),
    absent: all.filter(condition => known.facts.get(condition) == false),
    unknown: all.filter(condition => not known.facts.has(condition)),
  }
}

fn of_report(report: Filed, names: Names) -> ReportView {
  ReportView {
    sent: format.Flat(report.sent),
    step: if report.task is some(:step(at)) { at + 1 } else { none },
    undo_step: if report.task is some(:undo_step(at)) { at + 1 } else { none },
    by: names.of(report.reporter_id),
    at: report.reported_at,
  }
}
