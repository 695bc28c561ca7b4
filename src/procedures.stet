// The routes for shared procedures.
import error
import json { Json }
import server/http { Created, Reply, Request, Response }
import server/verbs { Verbs }
import ./documents { Name, Procedure }
import ./roles { Author }
import ./state { database, Revision }

pub fn add_routes(edit router: http.Router<Text>) {
  router.write("PUT /procedures/:name/revisions/:revision", save)
}

data Saved is Json { name: Text, revision: Int }

// The author names the new revision's number, so of two who edit the same one, the second is told.
fn save(
  author: Author,
  request: Request,
  name: Name,
  revision: Int,
  content: Procedure,
) -> Response {
  database.write(request, author.caller, (state, tx) => {
    next = state.procedures.count_under(name) + 1
    if revision != next {
      fail error.conflict("The next revision is {next}.", code: "not_next")
    }

    saved = Revision { author_id: tx.user_id, saved_at: tx.now, content }
    state.procedures.insert((name, revision), saved)
    Created(Saved { name, revision }).respond()
  })
}
