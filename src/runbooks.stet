// The routes for drafting runbooks.
import error
import format
import json { Json }
import server/http { Created, Reply, Request, Response }
import server/saved_state { Tx }
import server/verbs { Verbs }
import ./accounts
import ./checks
import ./documents { Name, Runbook }
import ./legibility
import ./paging { Page }
import ./revisions { RevisionView }
import ./roles { Author }
import ./room
import ./state { State, database }
import ./validity
import ./views { CheckSummary, CheckView }

pub fn add_routes(edit router: http.Router<Text>) {
  router.read("GET /runbooks", list)
  router.read("GET /runbooks/:name", show_latest)
  router.read("GET /runbooks/:name/revisions/:revision", show)
  router.with(
    revisions.large_body,
    group => group.write("PUT /runbooks/:name/revisions/:revision", save),
  )
  router.read("GET /runbooks/:name/revisions/:revision/check", show_check)
}

// A draft is saved whether or not its check passes.
fn save(author: Author, request: Request, name: Name, revision: Int, content: Runbook) -> Response {
  legibility.refuse_unseen_text(content.title, content.steps)
  room.write(request, author.caller, (state, tx) => {
    add_revision(edit state, edit tx, name, revision, content)
    summary = views.summary_of_check(state, name, revision) else panic("it was just checked")
    Created(summary).respond()
  })
}

fn add_revision(edit state: State, edit tx: Tx, name: Str, revision: Int, content: Runbook) {
  claim if succeeds and validity.is_valid(old state) { validity.is_valid(state) }

  revisions.add(edit state.runbooks, tx, name, revision, content)
  checks.run(edit state, edit tx, name, revision)
  checks.discard_if_unused(edit state, name, revision - 1)
  proof validity.holds_part_by_part(old state, state)
}

fn show_check(_: Author, request: Request, name: Name, revision: Int) -> CheckView {
  database.read(request, state => error.found(views.of_check(state, name, revision)))
}

fn show_latest(_: Author, request: Request, name: Name) -> RevisionView<Runbook> {
  accounts.read_with_names(
    request,
    (state, names) => revisions.view(state.runbooks, names, name, none),
  )
}

fn show(_: Author, request: Request, name: Name, revision: Int) -> RevisionView<Runbook> {
  accounts.read_with_names(
    request,
    (state, names) => revisions.view(state.runbooks, names, name, revision),
  )
}

data Listed { title: Text, check: format.Flat<CheckSummary>, published_revision: Int? }
Listed is Json { writes_null = true }

fn list(_: Author, request: Request, wanted: paging.Wanted) -> Page<Listed> {
  database.read(
    request,
    state => revisions.page_of_latest(state.runbooks, wanted, (name, revision) => {
      title = state.runbooks.read((name, revision), saved => saved.content.title)
        else panic("a name's count is its latest number")
      check =
        views.summary_of_check(state, name, revision) else panic("the latest revision has a check")
      Listed {
        title,
        check: format.Flat(check),
        published_revision: state.published_revision(name),
      }
    }),
  )
}
