// Makes the stored checks, and keeps them up to date as procedures change.
import tasks
import server/http
import server/saved_state { Tx }
import ./checker
import ./room
import ./sources
import ./state { Check, State, database }
import ./validity

// Checks a revision of a runbook against the latest revision of each procedure.
pub fn run(edit state: State, edit tx: Tx, name: Str, revision: Int) {
  claim state.rechecks.row((name, revision)) is none
  claim state.checks.row((name, revision)) is some(check)
    and sources.pins_the_latest(check.outcome.pins, check.outcome.called, state.procedures)

  runbook = state.runbooks.get((name, revision)) else panic("only a saved revision is checked")
  outcome = checker.check(runbook.content, state.procedures)
  state.checks.put((name, revision), Check { id: tx.new_id(), checked_at: tx.now, outcome })
  state.rechecks.remove((name, revision))
}

// Only a runbook's latest revision and its published one are kept checked.
pub fn discard_if_unused(edit state: State, name: Str, revision: Int) {
  if revision == state.runbooks.count_under(name) or state.published_revision(name) == revision {
    return
  }

  state.checks.remove((name, revision))
  state.rechecks.remove((name, revision))
}

// A procedure may have thousands of callers, which is too many to check while other writers wait.
// So its change only queues them. Returns their names.
pub fn queue_callers(edit state: State, tx: Tx, procedure: Str) -> List<Text> {
  claim identical(state.checks, old state.checks)
  claim every key: (Text, Int) {
    (state.rechecks.row(key) is not none)
      == ((old state.rechecks).row(key) is not none
        or (state.checks.row(key) is some(check)
          and any name in check.outcome.called { name == procedure }))
  }

  callers = state.checks_that_call(procedure)
  for key in callers {
    if not state.rechecks.has(key) { state.rechecks.insert(key, tx.now) }
  }

  var names = callers.map(key => key.0)
  names.dedup()
  names
}

const retry_delay = 10s

// This isn't `jobs.when_due`, since a recheck mustn't wait for a clock that has been set back, and
// has to know how much memory is left.
pub fn recheck_in_background(edit router: http.Router<Text>) {
  router.background(
    () => while not tasks.is_canceled() {
      queued = database.watch(state => state.rechecks.size() > 0)
      if queued.key.wait_until(test: () => queued.is_due()) and not recheck_all() {
        _ = tasks.sleep(retry_delay)
      }
    }
  )
}

// Returns false if any recheck failed. That one stays queued, and doesn't hold up the others.
fn recheck_all() -> Bool {
  queue = database.state().rechecks.all().keys()
  var all_done = true
  for key in queue {
    if tasks.sleep(0s) != :woke { break }

    tasks.isolated(() => {
      room.recheck(key, (state, tx) => recheck(edit state, edit tx, key))
    }) catch e {
      if all_done { Log.line("a recheck failed, and will be tried again: {e}") }
      all_done = false
    }
  }

  all_done
}

fn recheck(edit state: State, edit tx: Tx, key: (Text, Int)) {
  claim if validity.is_valid(old state) { validity.is_valid(state) }

  // A later revision or edition may have replaced it since the queue was read.
  if state.rechecks.has(key) { run(edit state, edit tx, key.0, key.1) }
}
