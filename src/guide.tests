import ./checker
import ./documents { Runbook }
import ./samples { runbook, saved, step }

// An incident on a runbook that has no calls, and what would be stored of it.
data Trial { plan: Plan, progress: Progress, reports: List<Filed> = [] }

fn Trial.new(written: Runbook) -> Trial {
  plan = checker.check(written, saved()).plan else panic("it has no calls")
  expect plan.is_publishable()
  Trial { progress: Progress.at_start(plan.outline), plan }
}

// Sends a report of each of these types. None is an observation.
fn Trial.take_in(edit self, kinds: Str) {
  for name in kinds.words() {
    sent = Sent { kind: Kind.from_name(name) else panic("it's a type of report"), note: "A note." }
    guide = Guide(@plan, @progress, @reports)
    expect guide.accepts(sent)
    (progress, task) = guide.record(sent)
    @progress = progress
    @reports.push(Filed { sent, task, reporter_id: "ed", reported_at: Moment.epoch() })
  }
}

fn Trial.allowed(self) -> List<Kind> {
  guide = Guide(@plan, @progress, @reports)
  Kind.all.filter(kind => guide.allows(kind))
}

fn Trial.next(self) -> Task? { @progress.next(@plan.outline) }

test "after 2,000 reports, an incident can only be closed" {
  var trial = Trial(runbook("+up", ["normal +up"], [step("a"), step("b")]))
  trial.take_in("failed retry ".repeat(999) + "failed")
  expect trial.allowed() == [:done, :retry, :back_out, :close]
  trial.take_in("done")
  expect trial.allowed() == [:close] and trial.next() == :step(1)
  trial.take_in("close")
  expect trial.allowed().is_empty()
}

test "a skip counts toward the 2,000 reports" {
  var trial = Trial(runbook("+up", ["normal +up"], [step("a"), step("b"), step("c")]))
  trial.take_in("failed retry ".repeat(999) + "done skip")
  expect trial.allowed() == [:close] and trial.next() == :step(2)
}

// Whether the next of these steps may be skipped, after these reports.
fn may_skip(start: Str, steps: [Str], kinds: Str = "") -> Bool {
  var trial = Trial(runbook("+up {start}", ["normal +up"], steps.map(words => step(words))))
  trial.take_in(kinds)
  trial.allowed().has(:skip)
}

test "a skip is refused just when some later step would have unmet requirements" {
  expect not may_skip("-copy", ["save +copy", "look", "look", "use ?copy"])
  expect not may_skip("", ["unlock -lock", "look", "use !lock"])
  expect may_skip("+copy", ["save +copy", "look", "use ?copy"])
  expect may_skip("-copy", ["save +copy", "save-again +copy", "use ?copy"])
  expect may_skip("-copy", ["save +copy", "save-again +copy", "use ?copy"], "done")
  expect not may_skip("-copy", ["save +copy", "save-again +copy", "use ?copy"], "skip")
}

test "an atomic step that has failed can't be skipped, though it changed nothing" {
  var trial = Trial(runbook("+up", ["normal +up"], [step("a +a", is_atomic: true)]))
  trial.take_in("failed retry")
  expect trial.allowed() == [:done, :failed, :back_out, :close]
}
