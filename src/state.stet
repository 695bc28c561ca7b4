// The stored data, and the rules that every change to it has to follow.
import server/saved_state { Tx }
import server/store
import ./checker { Report }
import ./documents { Procedure, Runbook }
import ./revisions { History, Revision }

pub data Check { id: Text, checked_at: Moment, report: Report }

pub type State {
  pub procedures: History<Revision<Procedure>> = store.Table(),
  pub runbooks: History<Revision<Runbook>> = store.Table(),

  // By runbook and revision. Only a runbook's latest revision has one.
  pub checks: store.Table<(Text, Int), Check> = store.Table(),
}

pub State is store.Tables

pub const database = saved_state.Database<State>.new()

pub State is saved_state.Stored {
  keeps_members = true

  fn rules(before: State, after: State, edit tx: Tx) {
    // A new table won't compile until it's listed here.
    State { procedures, runbooks, checks: _ } = after

    history_is_fixed = procedures.all_old_rows(before.procedures, _ => false)
      and runbooks.all_old_rows(before.runbooks, _ => false)
    kept_history = tx.keeps_rule("a revision never changes", history_is_fixed)
    proved require kept_history
  }
}
