// The stored data, and the rules that every change to it has to follow.
import server/saved_state { Tx }
import server/store
import ./documents { Procedure }

pub data Revision<T> { author_id: Text, saved_at: Moment, content: T }

// Rows by name and number. Each name's numbers count up from 1, so its count is its latest number.
pub type History<Row: Copy + Owned> = store.Table<(Text, Int), Row>

pub type State { pub procedures: History<Revision<Procedure>> = store.Table() }
pub State is store.Tables

pub const database = saved_state.Database<State>.new()

pub State is saved_state.Stored {
  keeps_members = true

  fn rules(before: State, after: State, edit tx: Tx) {
    State { procedures } = after  // A new table won't compile until it's listed here.

    history_is_fixed = procedures.all_old_rows(before.procedures, _ => false)
    kept_history = tx.keeps_rule("a revision never changes", history_is_fixed)
    proved require kept_history
  }
}
