// The routes for shared procedures.
import error
import json { Json }
import server/http { Created, Reply, Request, Response }
import server/saved_state { Tx }
import server/verbs { Verbs }
import ./accounts
import ./checks
import ./documents { Name, Procedure }
import ./legibility
import ./paging { Page }
import ./revisions { RevisionView }
import ./roles { Author }
import ./room
import ./sources
import ./state { State, database }
import ./validity
import ./views

pub fn add_routes(edit router: http.Router<Text>) {
  router.read("GET /procedures", list)
  router.read("GET /procedures/:name", show_latest)
  router.read("GET /procedures/:name/revisions/:revision", show)
  router.read("GET /procedures/:name/callers", list_callers)
  router.with(
    revisions.large_body,
    group => group.write("PUT /procedures/:name/revisions/:revision", save),
  )
}

data Saved is Json { name: Text, revision: Int, rechecking: List<Text> }

fn save(
  author: Author,
  request: Request,
  name: Name,
  revision: Int,
  content: Procedure,
) -> Response {
  legibility.refuse_unseen_text(content.title, content.steps)
  room.write(request, author.caller, procedure: name, (state, tx) => {
    rechecking = add_revision(edit state, tx, name, revision, content)
    Created(Saved { name, revision, rechecking }).respond()
  })
}

// Returns the names of the runbooks that have to be rechecked.
fn add_revision(
  edit state: State,
  tx: Tx,
  name: Str,
  revision: Int,
  content: Procedure,
) -> List<Text> {
  claim if succeeds and validity.is_valid(old state) { validity.is_valid(state) }

  revisions.add(edit state.procedures, tx, name, revision, content)
  rechecking = checks.queue_callers(edit state, tx, name)

  // Checks and editions stay true to the revisions that they pin, since those are all still there.
  prove sources.keeps_rows(old state.procedures, state.procedures)
  proof validity.holds_part_by_part(old state, state)
  rechecking
}

fn show_latest(_: Author, request: Request, name: Name) -> RevisionView<Procedure> {
  accounts.read_with_names(
    request,
    (state, names) => revisions.view(state.procedures, names, name, none),
  )
}

fn show(_: Author, request: Request, name: Name, revision: Int) -> RevisionView<Procedure> {
  accounts.read_with_names(
    request,
    (state, names) => revisions.view(state.procedures, names, name, revision),
  )
}

data Listed is Json { procedure: Text, title: Text, revision: Int }

fn list(_: Author, request: Request, wanted: paging.Wanted) -> Page<Listed> {
  database.read(
    request,
    state => revisions.page_of_latest(state.procedures, wanted, (name, revision) => {
      title = state.procedures.read((name, revision), saved => saved.content.title)
        else panic("a name's count is its latest number")
      Listed { procedure: name, title, revision }
    }),
  )
}

data Callers is Json { callers: List<Caller> }
data Caller { runbook: Text, revision: Int, status: views.Status }

// After a change, this shows its author which runbooks it has broken.
fn list_callers(_: Author, request: Request, name: Name) -> Callers {
  database.read(request, state => {
    if state.procedures.count_under(name) == 0 { fail error.not_found() }

    Callers {
      callers: state.checks_that_call(name).map(((runbook, revision)) => {
        check = views.summary_of_check(state, runbook, revision) else panic("the index has it")
        Caller { runbook, revision, status: check.status }
      }),
    }
  })
}
