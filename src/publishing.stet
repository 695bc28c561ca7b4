// The route by which a reviewer publishes.
import error
import json { Json }
import server/http { Created, Reply, Request, Response }
import server/saved_state { Tx }
import server/verbs { Verbs }
import ./checks
import ./documents { Name }
import ./expansion { Pin }
import ./plans { Plan }
import ./roles { Reviewer, Role }
import ./room
import ./state { Edition, State }
import ./validity

pub fn add_routes(edit router: http.Router<Text>) {
  router.write("POST /runbooks/:name/revisions/:revision/publish", publish)
}

// The reviewer names the check that they read. Each recheck has a new id, so they can't publish
// steps that a procedure gained after they looked.
data Approval is Json { check: Text }

data Published is Json { runbook: Text, edition: Int, revision: Int, procedures: List<Pin> }

fn publish(
  reviewer: Reviewer,
  request: Request,
  name: Name,
  revision: Int,
  approval: Approval,
) -> Response {
  // `State.rules` goes on from here: an edition is a copy of the stored check that has its id.
  claim before State.add_edition(_, runbook, edition) {
    runbook == name and edition.revision == revision and edition.check_id == approval.check
  }

  room.write(request, reviewer.caller, (state, tx) => {
    Created(publish_check(edit state, tx, name, revision, approval.check)).respond()
  })
}

fn publish_check(edit state: State, tx: Tx, name: Str, revision: Int, check_id: Str) -> Published {
  claim if succeeds and validity.is_valid(old state) { validity.is_valid(state) }

  edition = approve(state, tx, name, revision, check_id)
  procedures = edition.pins
  number = supersede(edit state, name, edition)
  proof validity.holds_part_by_part(old state, state)
  Published { runbook: name, edition: number, revision, procedures }
}

// Adds a runbook's next edition, and returns its number.
fn supersede(edit state: State, name: Str, take edition: Edition) -> Int {
  claim if validity.is_numbered(old state.editions) { validity.is_numbered(state.editions) }
  claim if validity.is_numbered(old state.editions)
      and validity.checks_are_kept(old state)
      and (old state.checks).row((name, (old edition).revision)) is not none {
    validity.checks_are_kept(state)
  }

  replaced = state.published_revision(name)
  number = state.add_edition(name, edition)
  if replaced is some(earlier) { checks.discard_if_unused(edit state, name, earlier) }
  number
}

// Returns the edition to publish, or fails with the reason that there's none.
fn approve(state: State, tx: Tx, name: Str, revision: Int, check_id: Str) -> Edition {
  // A reviewer is never refused a good check.
  claim if tx.role >= Role.reviewer.level
      and state.runbooks.row((name, revision)) is some(runbook)
      and runbook.author_id != tx.user_id
      and state.checks.row((name, revision)) is some(check)
      and check.id == check_id
      and validity.is_valid(state)
      and state.rechecks.row((name, revision)) is none
      and check.outcome.plan is some(plan)
      and plan.is_publishable()
      and every pin in check.outcome.pins { not state.needs_second_reader(pin, tx.user_id) }
      and every number: Int { state.editions.row((name, number))?.check_id != check_id } {
    succeeds
  }

  claim if succeeds and validity.is_valid(state) {
    validity.has_second_readers(state, name, result)
  }

  // The route has tested the role too, but the rules are about this one.
  if tx.role < Role.reviewer.level { fail error.forbidden() }

  runbook = error.found(state.runbooks.get((name, revision)))
  if runbook.author_id == tx.user_id {
    fail error.forbidden("Someone else has to review what you wrote.", code: "own_revision")
  }

  check = state.checks.get((name, revision))
    else fail error.conflict("There's a later revision.", code: "superseded")
  if check.id != check_id or not state.is_up_to_date(check.outcome) {
    fail error.conflict("That check isn't current. Review the new one.", code: "outdated_check")
  }

  plan = check.outcome.plan else fail failed_check()
  if not plan.is_publishable() { fail unpublishable(plan) }

  if state.latest_edition(name, edition => edition.check_id == check_id) == true {
    fail error.conflict("That's already published.", code: "already_published")
  }

  if check.outcome.pins.first_where(pin => state.needs_second_reader(pin, tx.user_id))
      is some(own) {
    fail own_procedure(own)
  }

  Edition {
    revision,
    title: runbook.content.title,
    check_id,
    reviewer_id: tx.user_id,
    published_at: tx.now,
    pins: check.outcome.pins,
    plan,
  }
}

fn failed_check() -> error.Error {
  error.conflict("That check found problems.", code: "failed_check")
}

// The next two put a Name in their messages, which are logged. A Name can't disturb a log.

// A check from before losses needed warnings doesn't list them, so the reviewer is told here.
fn unpublishable(plan: Plan) -> error.Error {
  loss = plan.unwarned_losses().first() else return failed_check()
  error.conflict(
    error.any_text("Step {loss.step} ({loss.name}) loses a condition, and needs a warning."),
    code: "failed_check",
  )
}

fn own_procedure(pin: Pin) -> error.Error {
  error.forbidden(
    error.any_text(
      "Someone else has to review revision {pin.revision} of {pin.procedure}, which you saved."
    ),
    code: "own_procedure",
  )
}
