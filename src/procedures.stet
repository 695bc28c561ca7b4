// The routes for shared procedures.
import json { Json }
import server/http { Created, Reply, Request, Response }
import server/verbs { Verbs }
import ./checks
import ./documents { Name, Procedure }
import ./revisions
import ./roles { Author }
import ./state { database }

pub fn add_routes(edit router: http.Router<Text>) {
  router.write("PUT /procedures/:name/revisions/:revision", save)
}

data Saved is Json { name: Text, revision: Int, rechecking: List<Text> }

fn save(
  author: Author,
  request: Request,
  name: Name,
  revision: Int,
  content: Procedure,
) -> Response {
  database.write(request, author.caller, (state, tx) => {
    revisions.add(edit state.procedures, tx, name, revision, content)
    rechecking = checks.queue_callers(edit state, tx, name)
    Created(Saved { name, revision, rechecking }).respond()
  })
}
