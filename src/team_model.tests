// A plain model of what a server should have, after a team has saved, reviewed and published. It
// has no stored checks and no queue: it works everything out again from the documents.
import ./documents { Runbook }
import ./model { Shelf }

// What a check of one revision should say, with the procedures as they were at some moment.
pub data Verdict {
  revision: Int,
  reached: Map<Text, Int>,  // each procedure's revision, or 0 if it's missing
  passed: Runbook?,         // with its calls written out, if it may be published
}

pub data Book { revisions: List<Runbook> = [], editions: List<Verdict> = [] }

pub data Team {
  shelf: Shelf = Map(),
  latest: Map<Text, Int> = Map(),
  books: Map<Text, Book> = Map(),
  saved_by: Map<(Text, Int), Text> = Map(),  // who saved each revision of a procedure
  published: List<(Text, Verdict)> = [],     // every runbook's editions, and who published each
}

fn Team.book(self, name: Str) -> Book { @books.get(name) else Book {} }

// The revisions that are kept checked.
pub fn Team.in_use(self, name: Str) -> List<Int> {
  book = @book(name)
  var revisions = List<Int>()
  if book.editions.last() is some(edition) { revisions.push(edition.revision) }
  if not book.revisions.is_empty() { revisions.push_unique(book.revisions.size) }
  revisions
}

pub fn Team.verdict(self, name: Str, revision: Int) -> Verdict {
  runbook = @book(name).revisions[revision - 1]
  flat = model.written_out(runbook, @shelf)
  Verdict {
    revision,
    reached: Map.of(
      model.reached(runbook.steps, @shelf).keys(),
      procedure => (procedure, @latest.get(procedure) else 0),
    ),
    passed: if flat is some(steps) and model.may_be_published(steps) { flat } else { none },
  }
}

pub fn Verdict.pins(self) -> Map<Text, Int> {
  var pins = copy @reached
  pins.retain((_, revision) => revision > 0)
  pins
}

pub fn Team.callers(self, procedure: Str) -> List<Text> {
  @books.keys()
    .sorted()
    .filter(name => @in_use(name).any(revision => @verdict(name, revision).reached.has(procedure)))
}

// The error that a reviewer gets if they now publish a check that they read earlier.
pub fn Team.refusal(self, reviewer: Str, name: Str, reviewed: Verdict) -> Text? {
  if not @in_use(name).has(reviewed.revision) { return "superseded" }
  if @verdict(name, reviewed.revision) != reviewed { return "outdated_check" }
  if reviewed.passed is none { return "failed_check" }
  if @book(name).editions.last() == reviewed { return "already_published" }

  for procedure, revision in reviewed.pins() {
    was_read = @published.any(((publisher, edition)) => {
      publisher != reviewer and edition.reached.get(procedure) == revision
    })

    if @saved_by[(procedure, revision)] == reviewer and not was_read { return "own_procedure" }
  }

  none
}

pub fn Team.standing(self, name: Str, number: Int) -> Text {
  editions = @book(name).editions
  if number < editions.size { return "superseded" }

  now = @verdict(name, editions[number - 1].revision)
  if now == editions[number - 1] {
    "current"
  } else if now.passed is none {
    "recheck_failed"
  } else {
    "recheck_passed"
  }
}
