// Numbered revisions, which runbooks and procedures both have.
import error
import json { Json }
import server/http
import server/saved_state { Tx }
import server/store
import ./accounts
import ./documents { Procedure }
import ./paging { Page }
import ./validity

// Rows by name and number. Each name's numbers count up from 1, so its count is its latest number.
pub type Numbered<Row: Copy + Owned, By: store.Indexes<(Text, Int), Row> = store.NoIndexes> =
  store.Table<(Text, Int), Row, store.InMemory, By>

pub data Revision<T> { author_id: Text, saved_at: Moment, content: T }

pub type Procedures = Numbered<Revision<Procedure>>

// For the routes that save a revision. The largest document, written compactly, is nearly 4 MB.
pub const large_body = http.Options { max_body: 5 << 20, cpu: 2s }

// The author names the new revision's number, so of two who edit the same one, the second is told.
pub fn add<T: Copy + Owned>(
  edit rows: Numbered<Revision<T>>,
  tx: Tx,
  name: Str,
  number: Int,
  take content: T,
) {
  claim if validity.is_numbered(old rows) { validity.is_numbered(rows) }

  next = rows.count_under(name) + 1
  if number != next {
    fail error.conflict("The next revision is {next}.", code: "not_next")
  }

  rows.insert((name, number), Revision { author_id: tx.user_id, saved_at: tx.now, content })
}

// A page with an item for each name, in order, which is made from that name's latest number.
pub fn page_of_latest<Row: Copy + Owned, By: store.Indexes<(Text, Int), Row>, Item: Owned>(
  rows: Numbered<Row, By>,
  wanted: paging.Wanted,
  to_item: fn(Str, Int) -> Item,
) -> Page<Item> {
  var items = List<Item>(), last = wanted.after
  while rows.all().after(last).limit(1).keys().first() is some((name, _)) {
    if items.size == wanted.limit { return Page { items, next: last } }
    items.push(to_item(name, rows.count_under(name)))
    last = name
  }

  Page { items, next: none }
}

pub data RevisionView<T> { name: Text, revision: Int, author: Text, saved_at: Moment, content: T }
pub RevisionView<T: Json> is Json

// With no number, this returns the latest revision.
pub fn view<T: Copy + Owned>(
  rows: Numbered<Revision<T>>,
  names: accounts.Names,
  name: Str,
  wanted: Int?,
) -> RevisionView<T> {
  revision = wanted else rows.count_under(name)
  Revision { author_id, saved_at, content } = error.found(rows.get((name, revision)))
  RevisionView { name, revision, author: names.of(author_id), saved_at, content }
}
