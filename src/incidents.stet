// The routes for engineers who are working through an edition.
import error
import json { Json }
import server/http { Created, Reply, Request, Response }
import server/verbs { Verbs }
import ./documents { Name }
import ./incident_views { IncidentView }
import ./progress { Progress }
import ./roles { Reader }
import ./state { Incident, State, database }

pub fn add_routes(edit router: http.Router<Text>) {
  router.write("POST /incidents", start)
  router.read("GET /incidents/:id", show)
}

// The engineer names the edition, so that they can't be given steps other than those they read.
data NewIncident is Json { runbook: Name, edition: Int }

fn start(reader: Reader, request: Request, new: NewIncident) -> Response {
  database.write(request, reader.caller, (state, _) => {
    progress = error.found(state.editions.read((new.runbook, new.edition), edition => {
      Progress.at_start(edition.plan.outline)
    }))

    if new.edition < state.editions.count_under(new.runbook) {
      fail error.conflict("There's a later edition.", code: "superseded")
    }

    id = state.incidents.size() + 1
    incident = Incident { runbook: new.runbook, edition: new.edition, progress }
    state.incidents.insert(id, incident)
    Created(incident_views.of_incident(state, id, incident)).respond()
  })
}

fn show(_: Reader, request: Request, id: Int) -> IncidentView {
  database.read(request, state => {
    incident_views.of_incident(state, id, error.found(state.incidents.get(id)))
  })
}
