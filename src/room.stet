// Keeps room in memory for incidents. Every change that saves a revision, a check or an edition has
// to be made through here, since the store would let those use all that there is.
import bytes
import error
import runtime
import server/http { Request, Response, SignedIn }
import server/rules
import server/saved_state { Edit }
import server/store
import ./state { State, database }
import ./validity

// Like `database.write`, but fails if there's no room for what the change adds. If it revises a
// procedure, name that.
pub inline fn write(
  request: Request,
  caller: SignedIn<Text>,
  procedure: Str? = none,
  change: Edit<State, Response>,
) -> Response {
  room = Room.now()
  database.write(request, caller, (state, tx) => {
    before = copy state
    response = change(edit state, edit tx)
    room.take(edit state, before, purpose_of_write(before, procedure))
    response
  })
}

// If a procedure has a caller whose recheck is waiting, its new revision may take back a change
// that doesn't fit.
fn purpose_of_write(before: State, procedure: Str?) -> Purpose {
  name = procedure else return :save
  if before.checks_that_call(name).any(key => before.rechecks.has(key)) {
    :take_back
  } else {
    :save
  }
}

// Makes a queued check again, by `change`. Each check has its own copy of a procedure's steps, so
// one revision can ask for more memory than there is. So a check only grows if there's room, and
// one that keeps or shrinks its size needs none.
pub inline fn recheck(key: (Text, Int), change: Edit<State>) {
  room = Room.now()
  database.change(rules.no_caller(), (state, tx) => {
    before = copy state
    change(edit state, edit tx)
    if size_of_check(state, key) > size_of_check(before, key) {
      room.take(edit state, before, :recheck)
    }
  })
}

// A check that has been discarded since it was queued takes no room.
fn size_of_check(state: State, key: (Text, Int)) -> Int {
  state.checks.read(key, check => size_of(check)) else 0
}

// ## How much room there is

// The store refuses whatever adds data once this much of the memory limit is in use.
const full_percent = 75

// An incident's 2,000 longest notes only take 4 MB, but a reply that shows them takes several times
// that while it's made and sent, and has to fit in the room too.
const kept_percent = 5
const least_kept_bytes = 32 << 20

// Each purpose stops this far short of the room that's kept. Rechecks stop first, since one change
// can ask for more of them than there's memory for. The largest procedure fits in what saves leave.
table Purpose | margin: Int {
  recheck     | 24 << 20
  save        | 16 << 20
  take_back   | 0
}

// How many bytes there were to spare, and how many had been `taken` by then. There's no number if
// memory has no limit.
type Room { spare: Int?, taken: Int }

// A change can't read how much memory is in use, so call this just before it. Others may come
// first, and `take` allows for those.
fn Room.now() -> Room {
  taken = taken_in(database.state())
  limit = runtime.read(:memory_limit) else return Room { spare: none, taken }
  in_use = runtime.read(:memory_long_lived) else panic("memory that has a limit is measured")
  kept = max(limit / 100 * kept_percent, least_kept_bytes)
  Room { spare: limit / 100 * full_percent - kept - in_use, taken }
}

// `room_taken` has just this row. State says why it's a table.
const only_row = 0

fn taken_in(state: State) -> Int { state.room_taken.get(only_row) else 0 }

// Fails unless there's room for what a change has added since `before`. One that frees more than it
// adds always has room.
fn Room.take(self, edit state: State, before: State, purpose: Purpose) {
  claim if validity.is_valid(old state) { validity.is_valid(state) }

  var change = Change {}
  change.count(before.procedures, state.procedures)
  change.count(before.runbooks, state.runbooks)
  change.count(before.editions, state.editions)
  change.count(before.checks, state.checks)
  change.count(before.rechecks, state.rechecks)
  if change.most_added <= change.least_freed { return }

  taken = taken_in(state) + change.most_added
  if @spare is some(spare) and taken - @taken > spare - purpose.margin {
    fail error.with_client_message(
      error.new(507, "the rest of memory is kept for incidents", code: "memory"),
      "there's no room to save it",
    )
  }

  state.room_taken.put(only_row, taken)
}

// A stored row takes up to twice its size, and this for its key and its entries in indexes.
const row_overhead = 256

data Change { most_added: Int = 0, least_freed: Int = 0 }

fn Change.count<K: store.SavedKey, Row: Copy + Owned + Equal, By: store.Indexes<K, Row>>(
  edit self,
  before: store.Table<K, Row, store.InMemory, By>,
  after: store.Table<K, Row, store.InMemory, By>,
) {
  _ = after.all_changes(before, (_, earlier, later) => {
    if earlier is some(row) { @least_freed += size_of(row) }
    if later is some(row) { @most_added += 2 * size_of(row) + row_overhead }
    true
  })
}

fn size_of<Row: Owned>(row: Row) -> Int { bytes.memory_size(row) else panic("a row is plain data") }
