// Incidents as clients see them.
import format
import json { Json }
import ./documents { Name }
import ./knowledge { Knowledge }
import ./outlines { Outline }
import ./plans { Plan }
import ./progress { Status, Task }
import ./published { Standing }
import ./state { Edition, Incident, State }
import ./views { StepView }

pub data IncidentSummary is Json {
  id: Int,
  runbook: Text,
  edition: Int,
  standing: Standing,
  closed: Bool,
  status: Status,
}

pub type NextView = step(StepView)
pub data ConditionsView { holds: List<Name>, absent: List<Name>, unknown: List<Name> }

pub data IncidentView {
  summary: format.Flat<IncidentSummary>,
  next: NextView?,
  conditions: ConditionsView,
}

pub IncidentView is Json { writes_null = true }

pub fn summary_of(state: State, id: Int, incident: Incident) -> IncidentSummary {
  state.edition_of(incident, edition => IncidentSummary {
    id,
    runbook: incident.runbook,
    edition: incident.edition,
    standing: published.standing_of(state, incident.runbook, incident.edition, edition),
    closed: incident.is_closed,
    status: incident.progress.status(edition.plan.outline),
  })
}

pub fn of_incident(state: State, id: Int, incident: Incident) -> IncidentView {
  state.edition_of(incident, edition => {
    (plan, progress) = (edition.plan, incident.progress)
    IncidentView {
      summary: format.Flat(summary_of(state, id, incident)),
      next: progress.next(plan.outline).map(task => of_task(plan, task)),
      conditions: of_conditions(plan.outline, progress.known),
    }
  })
}

fn of_task(plan: Plan, task: Task) -> NextView {
  match task {
    :step(at) => :step(views.of_step(plan, at))
  }
}

fn of_conditions(outline: Outline, known: Knowledge) -> ConditionsView {
  all = outline.conditions().keys().sorted()
  ConditionsView {
    holds: all.filter(condition => known.facts.get(condition) == true),
    absent: all.filter(condition => known.facts.get(condition) == false),
    unknown: all.filter(condition => not known.facts.has(condition)),
  }
}
