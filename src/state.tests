// These tests break each rule in `State.rules` on purpose. The routes never do, so nothing else
// would notice if a rule were weakened or removed.
import ./checks
import ./samples

fn is_allowed(before: State, make_edit: fn(edit State)) -> Bool {
  is_allowed_for("ann", :reviewer, before, make_edit)
}

fn is_allowed_for(user_id: Str, role: Role, before: State, make_edit: fn(edit State)) -> Bool {
  var after = copy before, tx = saved_state.fake_tx(user_id, Moment.epoch(), role.level)
  make_edit(edit after)
  saved_state.run_rules(before, after, edit tx)
  tx.broken_rule is none
}

fn procedure_revision(title: documents.Title) -> Revision<Procedure> {
  content = Procedure { title, steps: [samples.step("a")] }
  Revision { author_id: "pat", saved_at: Moment.epoch(), content }
}

test "a procedure's revision never changes" {
  var before = State {}
  before.procedures.put(("drain", 1), procedure_revision("Old"))
  expect is_allowed(before, state => state.procedures.put(("drain", 2), procedure_revision("New")))
  expect not is_allowed(
    before,
    state => state.procedures.put(("drain", 1), procedure_revision("New")),
  )
  expect not is_allowed(before, state => state.procedures.remove(("drain", 1)))
}

fn runbook_revision(author_id: Str) -> Revision<Runbook> {
  content = samples.runbook("+up", ["normal +up"], [samples.call("drain")])
  Revision { author_id, saved_at: Moment.epoch(), content }
}

test "a runbook's revision never changes" {
  var before = State {}
  before.runbooks.put(("restart", 1), runbook_revision("bo"))
  expect is_allowed(before, state => state.runbooks.put(("restart", 2), runbook_revision("ann")))
  expect not is_allowed(
    before,
    state => state.runbooks.put(("restart", 1), runbook_revision("ann")),
  )
}

const restart: (Text, Int) = ("restart", 1)

// Bo's runbook calls Pat's "drain", and has passed its check.
fn with_checked_runbook() -> State {
  var state = State {}, tx = saved_state.fake_tx("bo", Moment.epoch())
  state.procedures.put(("drain", 1), procedure_revision("Old"))
  state.runbooks.put(restart, runbook_revision("bo"))
  checks.run(edit state, edit tx, "restart", 1)
  state
}

fn change_drain(edit state: State) {
  state.procedures.put(("drain", 2), procedure_revision("New"))
}

test "a procedure can't change without its callers being queued" {
  expect not is_allowed(with_checked_runbook(), state => change_drain(edit state))
  expect is_allowed(with_checked_runbook(), state => {
    change_drain(edit state)
    state.rechecks.put(restart, Moment.epoch())
  })
}

test "an outdated check can't leave the queue until it's made again" {
  var before = with_checked_runbook(), tx = saved_state.fake_tx("", Moment.epoch() + 1s)
  change_drain(edit before)
  before.rechecks.put(restart, Moment.epoch())
  expect not is_allowed(before, state => state.rechecks.remove(restart))
  expect not is_allowed(before, state => state.checks.remove(restart))
  expect is_allowed(before, state => checks.run(edit state, edit tx, "restart", 1))
}

test "a check that's already outdated can't be stored" {
  var before = with_checked_runbook()
  outdated = before.checks.get(restart) else panic("it's been checked")
  before.checks.remove(restart)
  expect is_allowed(before, state => state.checks.put(restart, outdated))
  change_drain(edit before)
  expect not is_allowed(before, state => state.checks.put(restart, outdated))
}

test "a check can't change and keep its id, or go back to an earlier one" {
  before = with_checked_runbook()
  var check = before.checks.get(restart) else panic("it's been checked")
  if edit check.outcome.plan is some(plan) {
    plan.outline.steps[0].action.instruction = "Something else."
  }

  expect not is_allowed(before, state => state.checks.put(restart, check))
  expect not is_allowed(before, state => state.checks.put(restart, Check { ..check, id: "" }))
  expect is_allowed(before, state => state.checks.put(restart, Check {
    ..check,
    id: check.id + "0",
  }))
}

fn edition_of(state: State, reviewer_id: Str) -> Edition {
  check = state.checks.get(restart) else panic("it's been checked")
  Edition {
    revision: 1,
    title: "Restart",
    check_id: check.id,
    reviewer_id,
    published_at: Moment.epoch(),
    pins: check.outcome.pins,
    plan: check.outcome.plan else panic("its calls were expanded"),
  }
}

fn may_publish(user_id: Str, role: Role, before: State, edition: Edition) -> Bool {
  is_allowed_for(user_id, role, before, state => state.editions.put(("restart", 1), edition))
}

test "an edition is added by the reviewer that it names, who didn't write it" {
  before = with_checked_runbook()
  expect may_publish("ann", :reviewer, before, edition_of(before, "ann"))
  expect not may_publish("ann", :author, before, edition_of(before, "ann"))
  expect not may_publish("ann", :reviewer, before, edition_of(before, "cy"))
  expect not may_publish("bo", :admin, before, edition_of(before, "bo"))
}

test "a procedure's author can't publish it until someone else has published that revision" {
  var before = with_checked_runbook()
  own = edition_of(before, "pat")
  expect not may_publish("pat", each(Role.reviewer, Role.admin), before, own)

  before.editions.put(("other", 1), own)
  before.editions.put(("other", 2), Edition {
    ..own,
    reviewer_id: "cy",
    pins: [Pin { procedure: "drain", revision: 2 }, Pin { procedure: "drain-2", revision: 1 }],
  })

  expect not may_publish("pat", :reviewer, before, own)
  before.editions.put(("other", 3), edition_of(before, "cy"))
  expect may_publish("pat", :reviewer, before, own)
}

test "a plan with an unwarned loss can't be published, whatever its check says" {
  var before = with_checked_runbook(), tx = saved_state.fake_tx("bo", Moment.epoch())
  content = samples.runbook(
    "+up +data",
    ["normal +up"],
    [
      samples.step("stop -up", warning: "It stays down."),
      samples.step("wipe -data", warning: "The data goes."),
    ],
  )

  before.runbooks.put(restart, Revision { ..runbook_revision("bo"), content })
  checks.run(edit before, edit tx, "restart", 1)
  expect may_publish("ann", :reviewer, before, edition_of(before, "ann"))
  _ = before.checks.update(restart, check => {
    if edit check.outcome.plan is some(plan) { plan.outline.steps[1].warnings.clear() }
  })

  expect not may_publish("ann", :reviewer, before, edition_of(before, "ann"))
}

test "an edition is a copy of a check that's up to date" {
  var before = with_checked_runbook(), edition = edition_of(before, "ann")
  match each(0..4) {
    0 => edition.pins[0].revision = 2
    1 => edition.plan.outline.steps[0].action.instruction = "Something else."
    2 => edition.check_id = "another"
    else => change_drain(edit before)
  }

  expect not may_publish("ann", :reviewer, before, edition)
}

test "a plan with an unwarned point of no return can't be published, whatever its check says" {
  var before = with_checked_runbook()
  _ = before.checks.update(restart, check => {
    if edit check.outcome.plan is some(plan) { plan.recoveries[0].if_it_fails = none }
  })

  expect not may_publish("ann", :reviewer, before, edition_of(before, "ann"))
}

test "an edition never changes" {
  var before = with_checked_runbook()
  before.editions.put(("restart", 1), edition_of(before, "cy"))
  expect not may_publish("ann", :reviewer, before, edition_of(before, "ann"))
  expect not is_allowed(before, state => state.editions.remove(("restart", 1)))
}

test "a check is outdated once a procedure that it lacked is added" {
  var state = State {}
  outcome = checker.check(runbook_revision("bo").content, state.procedures)
  expect state.is_up_to_date(outcome)
  state.procedures.put(("drain", 1), procedure_revision("New"))
  expect not state.is_up_to_date(outcome)
}

fn with_incident() -> State {
  var state = with_checked_runbook()
  edition = edition_of(state, "cy")
  for key in [("restart", 1), ("restart", 2), ("other", 1)] { state.editions.put(key, edition) }
  progress = Progress.at_start(edition.plan.outline)
  state.incidents.put(1, Incident { runbook: "restart", edition: 1, progress })
  state
}

test "an incident has an edition, and keeps it" {
  before = with_incident()
  incident = before.incidents.get(1) else panic("it's been started")
  for moved in [Incident { ..incident, edition: 2 }, Incident { ..incident, runbook: "other" }] {
    expect is_allowed(before, state => state.incidents.put(2, moved))
    expect not is_allowed(before, state => state.incidents.put(1, moved))
  }

  expect not is_allowed(before, state => state.incidents.put(2, Incident {
    ..incident,
    edition: 3,
  }))

  expect not is_allowed(before, state => state.incidents.remove(1))
}

test "a report never changes" {
  var before = with_incident()
  filed = Filed {
    sent: reports.Sent { kind: :close },
    task: none,
    reporter_id: "ed",
    reported_at: Moment.epoch(),
  }

  before.reports.put((1, 1), filed)
  expect is_allowed(before, state => state.reports.put((1, 2), filed))
  expect not is_allowed(before, state => state.reports.put((1, 1), Filed {
    ..filed,
    reporter_id: "cy",
  }))

  expect not is_allowed(before, state => state.reports.remove((1, 1)))
}
