// The stored data, and the rules that every change to it has to follow.
import server/saved_state { Tx }
import server/store
import ./checker { Report }
import ./documents { Procedure, Runbook }
import ./revisions { History, Revision }

pub data Check { id: Text, checked_at: Moment, report: Report }

// `called` finds the checks that a change to a procedure would affect.
pub data CheckIndexes { called: store.Index<Text> }

pub CheckIndexes is store.Indexes<(Text, Int), Check> {
  fn add_keys(edit self, _key: (Text, Int), check: Check) {
    for procedure in check.report.called { @called.add(procedure) }
  }
}

pub data RecheckIndexes { due: store.Due }

pub RecheckIndexes is store.Indexes<(Text, Int), Moment> {
  fn add_keys(edit self, _key: (Text, Int), asked_at: Moment) { @due.add(asked_at) }
}

pub type State {
  pub procedures: History<Revision<Procedure>> = store.Table(),
  pub runbooks: History<Revision<Runbook>> = store.Table(),

  // By runbook and revision. Only a runbook's latest revision has one.
  pub checks: store.Table<(Text, Int), Check, store.InMemory, CheckIndexes> = store.Table(),

  // The checks that a changed procedure has outdated, and that are waiting to be made again.
  pub rechecks: store.Table<(Text, Int), Moment, store.InMemory, RecheckIndexes> = store.Table(),
}

pub State is store.Tables

pub const database = saved_state.Database<State>.new()

pub State is saved_state.Stored {
  keeps_members = true

  fn rules(before: State, after: State, edit tx: Tx) {
    // A new table won't compile until it's listed here.
    State { procedures, runbooks, checks, rechecks } = after

    history_is_fixed = procedures.all_old_rows(before.procedures, _ => false)
      and runbooks.all_old_rows(before.runbooks, _ => false)
    kept_history = tx.keeps_rule("a revision never changes", history_is_fixed)
    proved require kept_history

    // Between them, these two keep every check either up to date or waiting for its recheck.
    callers_wait = procedures.all_changes(before.procedures, ((name, _), _, _) => {
      after.checks_that_call(name).all(key => rechecks.has(key))
    })

    tx.guard_rule("a changed procedure's callers are rechecked", callers_wait)

    checks_are_fresh = checks.all_changes(before.checks, (key, _, _) => after.is_settled(key))
      and rechecks.all_changes(before.rechecks, (key, _, _) => after.is_settled(key))
    tx.guard_rule("an outdated check waits for its recheck", checks_are_fresh)
  }
}

pub fn State.checks_that_call(self, procedure: Str) -> List<(Text, Int)> {
  @checks.all_with_key(it => it.called, procedure).keys()
}

// True if the report was made with the latest revision of each procedure that it calls, or with
// none because there is none.
pub fn State.is_up_to_date(self, report: Report) -> Bool {
  report.called.all(procedure => {
    pinned = report.pins.first_where(pin => pin.procedure == procedure)?.revision else 0
    pinned == @procedures.count_under(procedure)
  })
}

fn State.is_settled(self, key: (Text, Int)) -> Bool {
  if @rechecks.has(key) { return @checks.has(key) }
  @checks.read(key, check => @is_up_to_date(check.report)) else true
}
