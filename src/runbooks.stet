// The routes for drafting runbooks.
import error
import server/http { Created, Reply, Request, Response }
import server/verbs { Verbs }
import ./checks
import ./documents { Name, Runbook }
import ./revisions
import ./roles { Author }
import ./state { database }
import ./views { CheckView }

pub fn add_routes(edit router: http.Router<Text>) {
  router.write("PUT /runbooks/:name/revisions/:revision", save)
  router.read("GET /runbooks/:name/revisions/:revision/check", show_check)
}

// A draft is saved whether or not its check passes.
fn save(author: Author, request: Request, name: Name, revision: Int, content: Runbook) -> Response {
  database.write(request, author.caller, (state, tx) => {
    revisions.add(edit state.runbooks, tx, name, revision, content)
    checks.run(edit state, edit tx, name, revision)
    checks.discard_if_unused(edit state, name, revision - 1)

    summary = views.summary_of_check(state, name, revision) else panic("it was just checked")
    Created(summary).respond()
  })
}

fn show_check(_: Author, request: Request, name: Name, revision: Int) -> CheckView {
  database.read(request, state => error.found(views.of_check(state, name, revision)))
}
