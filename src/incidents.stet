// The routes for engineers who are working through an edition.
import error
import json { Json }
import server/http { Created, Reply, Request, Response }
import server/saved_state { Tx }
import server/verbs { Verbs }
import ./accounts
import ./documents { Name }
import ./guide { Guide }
import ./incident_views { IncidentSummary, IncidentView }
import ./legibility
import ./paging { Page }
import ./progress { Progress }
import ./reports { Filed, Sent }
import ./roles { Reader }
import ./state { Incident, State, database }

pub fn add_routes(edit router: http.Router<Text>) {
  router.write("POST /incidents", start)
  router.read("GET /incidents", list)
  router.read("GET /incidents/:id", show)
  router.write("PUT /incidents/:id/reports/:number", report)
}

// The engineer names the edition, so that they can't be given steps other than those they read.
data NewIncident is Json { runbook: Name, edition: Int }

fn start(reader: Reader, request: Request, new: NewIncident) -> Response {
  database.write(request, reader.caller, (state, tx) => {
    progress = error.found(state.editions.read((new.runbook, new.edition), edition => {
      Progress.at_start(edition.plan.outline)
    }))

    if new.edition < state.editions.count_under(new.runbook) {
      fail error.conflict("There's a later edition.", code: "superseded")
    }

    id = state.incidents.size() + 1
    incident = Incident { runbook: new.runbook, edition: new.edition, progress }
    state.incidents.insert(id, incident)
    Created(incident_views.of_incident(state, accounts.names_in(tx), id, incident)).respond()
  })
}

data Filter is http.Query { closed: Bool = false }

fn list(
  _: Reader,
  request: Request,
  wanted: paging.Wanted,
  filter: Filter,
) -> Page<IncidentSummary> {
  database.read(request, state => {
    page = state.incidents
      .all_with_key(it => it.closed, filter.closed)
      .page(
        wanted.after,
        wanted.limit,
        (id, incident) => incident_views.summary_of(state, id, incident),
      )
    Page { items: page.items, next: page.next }
  })
}

fn show(_: Reader, request: Request, id: Int) -> IncidentView {
  accounts.read_with_names(request, (state, names) => {
    incident_views.of_incident(state, names, id, error.found(state.incidents.get(id)))
  })
}

fn report(reader: Reader, request: Request, id: Int, number: Int, sent: Sent) -> Response {
  if sent.note is some(note) { legibility.refuse_if_unseen("note", note) }
  database.write(request, reader.caller, (state, tx) => {
    incident = add_report(edit state, tx, id, number, sent)
    Created(incident_views.of_incident(state, accounts.names_in(tx), id, incident)).respond()
  })
}

// The engineer names the report's number, so of two who report the same thing, the second is told.
// Returns the incident as it now is.
fn add_report(edit state: State, tx: Tx, id: Int, number: Int, sent: Sent) -> Incident {
  claim if succeeds {
    state.reports.row((id, number)) is some(filed)
      and filed.sent == sent
      and filed.reporter_id == tx.user_id
      and (if sent.kind == :skip { filed.sent.note is not none and filed.task is some(:step(_)) })
      and state.incidents.row(id) is some(stored)
      and identical(stored, result)
  }

  earlier = error.found(state.incidents.get(id))
  next = earlier.progress.report_count + 1
  if number != next {
    fail error.conflict("The next report is {next}.", code: "not_next")
  }

  (progress, task) = state.edition_of(earlier, edition => {
    guide = Guide(edition.plan, earlier.progress, state.reports_of(id))
    if not guide.accepts(sent) {
      fail error.conflict("That can't be reported now.", code: "not_allowed")
    }

    guide.record(sent)
  })

  state.reports.insert((id, number), Filed {
    sent,
    task,
    reporter_id: tx.user_id,
    reported_at: tx.now,
  })

  incident = Incident { ..earlier, progress }
  state.incidents.put(id, incident)
  incident
}
