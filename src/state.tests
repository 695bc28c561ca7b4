// These tests break each rule in `State.rules` on purpose. The routes never do, so nothing else
// would notice if a rule were weakened or removed.
import ./samples

fn is_allowed(before: State, make_edit: fn(edit State)) -> Bool {
  var after = copy before, tx = saved_state.fake_tx("ann", Moment.epoch())
  make_edit(edit after)
  saved_state.run_rules(before, after, edit tx)
  tx.broken_rule is none
}

fn procedure_revision(title: documents.Title) -> Revision<Procedure> {
  content = Procedure { title, steps: [samples.step("a")] }
  Revision { author_id: "ann", saved_at: Moment.epoch(), content }
}

test "a procedure's revision never changes" {
  var before = State {}
  before.procedures.put(("drain", 1), procedure_revision("Old"))
  expect is_allowed(before, state => state.procedures.put(("drain", 2), procedure_revision("New")))
  expect not is_allowed(
    before,
    state => state.procedures.put(("drain", 1), procedure_revision("New")),
  )
  expect not is_allowed(before, state => state.procedures.remove(("drain", 1)))
}

fn runbook_revision(author_id: Str) -> Revision<Runbook> {
  content = samples.runbook("+up", ["normal +up"], [samples.call("drain")])
  Revision { author_id, saved_at: Moment.epoch(), content }
}

test "a runbook's revision never changes" {
  var before = State {}
  before.runbooks.put(("restart", 1), runbook_revision("bo"))
  expect is_allowed(before, state => state.runbooks.put(("restart", 2), runbook_revision("ann")))
  expect not is_allowed(
    before,
    state => state.runbooks.put(("restart", 1), runbook_revision("ann")),
  )
}
