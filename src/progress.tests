import ./checker
import ./documents { Runbook }
import ./samples { runbook, saved, step }

fn plan_of(written: Runbook) -> Plan {
  plan = checker.check(written, saved()).plan else panic("it has no calls")
  expect plan.is_publishable()
  plan
}

// Sends a report of each of these types. None is an observation.
fn Progress.take_in(edit self, plan: Plan, kinds: Str) {
  for name in kinds.words() {
    sent = Sent { kind: Kind.from_name(name) else panic("it's a type of report"), note: "A note." }
    expect @accepts(plan, Sightings {}, sent)
    _ = @record(plan, Sightings {}, sent)
  }
}

fn Progress.allowed(self, plan: Plan) -> List<Kind> {
  Kind.all.filter(kind => @allows(plan, Sightings {}, kind))
}

test "after 2,000 reports, an incident can only be closed" {
  plan = plan_of(runbook("+up", ["normal +up"], [step("a"), step("b")]))
  var progress = Progress.at_start(plan.outline)
  progress.take_in(plan, "failed retry ".repeat(999) + "failed")
  expect progress.allowed(plan) == [:done, :retry, :back_out, :close]
  progress.take_in(plan, "done")
  expect progress.allowed(plan) == [:close] and progress.next(plan.outline) == :step(1)
  progress.take_in(plan, "close")
  expect progress.allowed(plan).is_empty()
}

test "a skip counts toward the 2,000 reports" {
  plan = plan_of(runbook("+up", ["normal +up"], [step("a"), step("b"), step("c")]))
  var progress = Progress.at_start(plan.outline)
  progress.take_in(plan, "failed retry ".repeat(999) + "done skip")
  expect progress.allowed(plan) == [:close] and progress.next(plan.outline) == :step(2)
}

// Whether the next of these steps may be skipped, after these reports.
fn may_skip(start: Str, steps: [Str], kinds: Str = "") -> Bool {
  plan = plan_of(runbook("+up {start}", ["normal +up"], steps.map(words => step(words))))
  var progress = Progress.at_start(plan.outline)
  progress.take_in(plan, kinds)
  progress.allows(plan, Sightings {}, :skip)
}

test "a skip is refused just when some later step would have unmet requirements" {
  expect not may_skip("-copy", ["save +copy", "look", "look", "use ?copy"])
  expect not may_skip("", ["unlock -lock", "look", "use !lock"])
  expect may_skip("+copy", ["save +copy", "look", "use ?copy"])
  expect may_skip("-copy", ["save +copy", "save-again +copy", "use ?copy"])
  expect may_skip("-copy", ["save +copy", "save-again +copy", "use ?copy"], "done")
  expect not may_skip("-copy", ["save +copy", "save-again +copy", "use ?copy"], "skip")
}

test "an atomic step that has failed can't be skipped, though it changed nothing" {
  plan = plan_of(runbook("+up", ["normal +up"], [step("a +a", is_atomic: true)]))
  var progress = Progress.at_start(plan.outline)
  progress.take_in(plan, "failed retry")
  expect progress.allowed(plan) == [:done, :failed, :back_out, :close]
}
