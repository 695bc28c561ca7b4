// The route by which a reviewer publishes.
import error
import json { Json }
import server/http { Created, Reply, Request, Response }
import server/saved_state { Tx }
import server/verbs { Verbs }
import ./checks
import ./documents { Name }
import ./expansion { Pin }
import ./roles { Reviewer, Role }
import ./state { Edition, State, database }

pub fn add_routes(edit router: http.Router<Text>) {
  router.write("POST /runbooks/:name/revisions/:revision/publish", publish)
}

// The reviewer names the check that they read. Each recheck has a new id, so they can't publish
// steps that a procedure gained after they looked.
data Approval is Json { check: Text }

data Published is Json { runbook: Text, edition: Int, revision: Int, procedures: List<Pin> }

fn publish(
  reviewer: Reviewer,
  request: Request,
  name: Name,
  revision: Int,
  approval: Approval,
) -> Response {
  database.write(request, reviewer.caller, (state, tx) => {
    edition = approve(state, tx, name, revision, approval.check)
    replaced = state.published_revision(name)
    number = state.editions.count_under(name) + 1
    published = Published { runbook: name, edition: number, revision, procedures: edition.pins }
    state.editions.insert((name, number), edition)
    if replaced is some(earlier) { checks.discard_if_unused(edit state, name, earlier) }
    Created(published).respond()
  })
}

// Returns the edition to publish, or fails with the reason that there's none.
fn approve(state: State, tx: Tx, name: Str, revision: Int, check_id: Str) -> Edition {
  // The route has tested the role too, but the rules are about this one.
  if tx.role < Role.reviewer.level { fail error.forbidden() }

  runbook = error.found(state.runbooks.get((name, revision)))
  if runbook.author_id == tx.user_id {
    fail error.forbidden("Someone else has to review what you wrote.", code: "own_revision")
  }

  check = state.checks.get((name, revision))
    else fail error.conflict("There's a later revision.", code: "superseded")
  if check.id != check_id or not state.is_up_to_date(check.report) {
    fail error.conflict("That check isn't current. Review the new one.", code: "outdated_check")
  }

  plan = check.report.plan else fail failed_check()
  if not plan.is_publishable() { fail failed_check() }

  if state.latest_edition(name, edition => edition.check_id == check_id) == true {
    fail error.conflict("That's already published.", code: "already_published")
  }

  Edition {
    revision,
    title: runbook.content.title,
    check_id,
    reviewer_id: tx.user_id,
    published_at: tx.now,
    pins: check.report.pins,
    plan,
  }
}

fn failed_check() -> error.Error {
  error.conflict("That check found problems.", code: "failed_check")
}
