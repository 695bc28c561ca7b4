// Makes the stored checks.
import server/saved_state { Tx }
import ./checker
import ./state { Check, State }

// Checks a revision of a runbook against the latest revision of each procedure.
pub fn run(edit state: State, edit tx: Tx, name: Str, revision: Int) {
  runbook = state.runbooks.get((name, revision)) else panic("only a saved revision is checked")
  report = checker.check(runbook.content, procedure => {
    latest = state.procedures.count_under(procedure)
    (latest, (try state.procedures.get((procedure, latest))).content)
  })

  state.checks.put((name, revision), Check { id: tx.new_id(), checked_at: tx.now, report })
}
