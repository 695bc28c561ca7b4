// The stored data, and the rules that every change to it has to follow.
import server/saved_state { Tx }
import server/store
import ./checker { Outcome }
import ./documents { Procedure, Runbook, Title }
import ./expansion { Pin }
import ./histories
import ./plans { Plan }
import ./progress { Progress }
import ./reports { Filed }
import ./revisions { Numbered, Revision }
import ./roles { Role }
import ./sources
import ./validity

pub data Check { id: Text, checked_at: Moment, outcome: Outcome }
pub Check is store.Row { outcome as "report" }

// `called` finds the checks that a change to a procedure would affect.
pub data CheckIndexes { called: store.Index<Text> }

pub CheckIndexes is store.Indexes<(Text, Int), Check> {
  fn add_keys(edit self, _key: (Text, Int), check: Check) {
    claim every procedure: Text {
      @called.has(procedure)
        == ((old @called).has(procedure) or any name in check.outcome.called { name == procedure })
    }

    for procedure in check.outcome.called { @called.add(procedure) }
  }
}

// A published runbook. It has its own copy of every step, so nothing that's saved later can alter
// it.
pub data Edition {
  revision: Int,
  title: Title,
  check_id: Text,
  reviewer_id: Text,
  published_at: Moment,
  pins: List<Pin>,
  plan: Plan,
}

// `pinned` finds the editions that have a procedure's revision.
pub data EditionIndexes { pinned: store.Index<(Text, Int)> }

pub EditionIndexes is store.Indexes<(Text, Int), Edition> {
  fn add_keys(edit self, _key: (Text, Int), edition: Edition) {
    claim every revision: (Text, Int) {
      @pinned.has(revision)
        == ((old @pinned).has(revision)
          or any pin in edition.pins { pin.procedure == revision.0 and pin.revision == revision.1 })
    }

    for pin in edition.pins { @pinned.add((pin.procedure, pin.revision)) }
  }
}

// One use of an edition, which it names by its runbook and its number.
pub data Incident { runbook: Text, edition: Int, progress: Progress }

// `closed` finds the incidents that are closed, or those that are open.
pub data IncidentIndexes { closed: store.Index<Bool> }

pub IncidentIndexes is store.Indexes<Int, Incident> {
  fn add_keys(edit self, _id: Int, incident: Incident) { @closed.add(incident.progress.is_closed) }
}

pub type State {
  pub procedures: Numbered<Revision<Procedure>> = store.Table(),
  pub runbooks: Numbered<Revision<Runbook>> = store.Table(),
  pub readonly editions: Numbered<Edition, EditionIndexes> = store.Table(),

  // By runbook and revision. A runbook's latest revision has one, and so has its published one.
  pub checks: store.Table<(Text, Int), Check, store.InMemory, CheckIndexes> = store.Table(),

  // The checks that a changed procedure has outdated, and since when each has been waiting.
  pub rechecks: store.Table<(Text, Int), Moment> = store.Table(),

  // By id. Ids count up from 1.
  pub incidents: store.Table<Int, Incident, store.InMemory, IncidentIndexes> = store.Table(),

  // By incident and number. Each incident's numbers count up from 1.
  pub reports: store.Table<(Int, Int), Filed> = store.Table(),

  // Its one row counts the bytes that room.stet has let changes add since the server started. The
  // count is in the State so that each change sees what the earlier ones took, and one that fails
  // takes nothing. It's a table because a plain field would be saved, and a table needn't be.
  pub room_taken: store.Table<Int, Int, store.Unsaved> = store.Table(),
}

pub State is store.Tables

pub proof fn a_new_state_is_valid() {
  claim validity.is_valid(State {}) and histories.are_valid(State {})
}

pub const database = saved_state.Database<State>.new()

pub State is saved_state.Stored {
  keeps_members = true

  fn rules(before: State, after: State, edit tx: Tx) {
    // A new table won't compile until it's listed here.
    State { procedures, runbooks, editions, checks, rechecks, incidents, reports, room_taken: _ } =
      after

    are_fixed = procedures.all_old_rows(before.procedures, _ => false)
      and runbooks.all_old_rows(before.runbooks, _ => false)
      and editions.all_old_rows(before.editions, _ => false)
    kept_fixed = tx.keeps_rule("a revision or an edition never changes", are_fixed)
    proved require kept_fixed

    are_sound = editions.all_changes(before.editions, (_, _, added) => {
      added is some(edition) and edition.plan.is_publishable()
    })

    kept_sound = tx.keeps_rule("every published step has a way back or a warning", are_sound)
    proved require kept_sound

    are_as_checked = editions.all_changes(before.editions, ((name, _), _, added) => {
      added is some(edition)
        and before.checks.get((name, edition.revision)) is some(check)
        and check.id == edition.check_id
        and check.outcome.plan == edition.plan
        and check.outcome.pins == edition.pins
        and before.is_up_to_date(check.outcome)
    })

    kept_as_checked = tx.keeps_rule("an edition is a copy of an up-to-date check", are_as_checked)
    proved require kept_as_checked

    are_reviewed = editions.all_changes(before.editions, ((name, _), _, added) => {
      added is some(edition)
        and edition.reviewer_id == tx.user_id
        and tx.role >= Role.reviewer.level
        and before.runbooks.get((name, edition.revision)) is some(runbook)
        and runbook.author_id != tx.user_id
    })

    kept_reviewed = tx.keeps_rule("a reviewer publishes, who isn't the author", are_reviewed)
    proved require kept_reviewed

    are_read = editions.all_changes(before.editions, (_, _, added) => {
      added is some(edition)
        and edition.pins.all(pin => not before.needs_second_reader(pin, tx.user_id))
    })

    kept_read = tx.keeps_rule("nobody publishes their own procedure unread", are_read)
    proved require kept_read

    // A reviewer names a check by its id. Ids only go up, so one never comes to mean another
    // outcome.
    ids_are_new = checks.all_changes(before.checks, (_, earlier, later) => {
      if earlier is some(replaced) and later is some(check) { replaced.id < check.id } else { true }
    })

    tx.guard_rule("a check that changes gets a new id", ids_are_new)

    // Between them, these two keep every check either up to date or waiting for its recheck.
    callers_wait = procedures.all_changes(before.procedures, ((name, _), _, _) => {
      after.checks_that_call(name).all(key => rechecks.has(key))
    })

    kept_callers = tx.keeps_rule("a changed procedure's callers are rechecked", callers_wait)
    proved require kept_callers

    checks_are_fresh = checks.all_changes(before.checks, (key, _, _) => after.is_settled(key))
      and rechecks.all_changes(before.rechecks, (key, _, _) => after.is_settled(key))
    tx.guard_rule("an outdated check waits for its recheck", checks_are_fresh)

    keep_editions = incidents.all_changes(before.incidents, (_, earlier, later) => {
      later is some(incident)
        and editions.has((incident.runbook, incident.edition))
        and if earlier is some(was) {
          was.runbook == incident.runbook and was.edition == incident.edition
        } else {
          true
        }
    })

    kept_editions = tx.keeps_rule("an incident keeps its edition", keep_editions)
    proved require kept_editions

    reports_are_fixed = reports.all_old_rows(before.reports, _ => false)
    kept_reports = tx.keeps_rule("a report never changes", reports_are_fixed)
    proved require kept_reports

    // These are only proved, and never run. Unlike the rules above, they start from valid data.
    if not tx.skips_proof {
      proved require if validity.is_valid(before) { validity.is_valid(after) }
      proved require if validity.is_valid(before) { checks_are_fresh }
      proved require if histories.are_valid(before) { histories.are_valid(after) }
      proved require if validity.is_valid(before) {
        every name: Text, number: Int {
          if before.editions.row((name, number)) is none
              and editions.row((name, number)) is some(added) {
            validity.has_second_readers(before, name, added)
          }
        }
      }
    }
  }
}

// This is the only way to add an edition, so that a claim can say who calls it and with what.
// Returns its number.
pub fn State.add_edition(edit self, name: Str, take edition: Edition) -> Int {
  claim if validity.is_numbered(old @editions) { validity.is_numbered(@editions) }

  number = @editions.count_under(name) + 1
  @editions.insert((name, number), edition)
  number
}

// Reads from a runbook's latest edition, without copying it. Returns none if it's unpublished.
pub fn State.latest_edition<R: Owned>(self, name: Str, part: fn(Edition) -> R) -> R? {
  @editions.read((name, @editions.count_under(name)), part)
}

// Reads from an incident's edition, without copying it.
pub fn State.edition_of<R: Owned, E>(self, incident: Incident, part: fn(Edition) -> R fails E) -> R
    fails E {
  @editions.read((incident.runbook, incident.edition), part) else panic("an edition is kept")
}

pub fn State.reports_of(self, incident_id: Int) -> List<Filed> {
  @reports.all().under(incident_id).values()
}

pub fn State.published_revision(self, name: Str) -> Int? {
  @latest_edition(name, edition => edition.revision)
}

// True if this member saved the procedure's revision, and nobody else has published it yet.
pub fn State.needs_second_reader(self, pin: Pin, member_id: Str) -> Bool {
  // The rules and the route that publishes both call this, so only a claim would notice a slip.
  claim result
    == (@procedures.row((pin.procedure, pin.revision))?.author_id == member_id
      and not validity.is_published_by_another(self, pin, member_id))

  revision = (pin.procedure, pin.revision)
  if @procedures.read(revision, saved => saved.author_id == member_id) != true { return false }

  // An older edition may have been published by the procedure's own author.
  for row in @editions.all_with_key(it => it.pinned, revision) {
    if @editions.read(row.key(), edition => edition.reviewer_id != member_id) == true {
      return false
    }
  }

  true
}

pub fn State.checks_that_call(self, procedure: Str) -> List<(Text, Int)> {
  claim every key: (Text, Int) {
    result.has(key)
      == (@checks.row(key) is some(check)
        and any name in check.outcome.called { name == procedure })
  }

  @checks.all_with_key(it => it.called, procedure).keys()
}

// True if the outcome was made with the latest revision of each procedure that it calls, or with
// none because there is none.
pub fn State.is_up_to_date(self, outcome: Outcome) -> Bool {
  // The rules and the route that publishes both call this, so only a claim would notice a slip in
  // it.
  claim if result {
    every pin in outcome.pins { pin.revision == @procedures.count_under(pin.procedure) }
  }

  claim if validity.is_numbered(@procedures)
      and sources.pins_the_latest(outcome.pins, outcome.called, @procedures) {
    result
  }

  outcome.pins.all(pin => pin.revision == @procedures.count_under(pin.procedure))
    and outcome.called.all(procedure => {
      outcome.pins.any(pin => pin.procedure == procedure) or @procedures.count_under(procedure) == 0
    })
}

fn State.is_settled(self, key: (Text, Int)) -> Bool {
  claim if validity.is_valid(self) { result }

  if @rechecks.has(key) { return @checks.has(key) }
  @checks.read(key, check => @is_up_to_date(check.outcome)) else true
}
