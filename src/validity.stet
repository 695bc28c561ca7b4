// What's true of all the stored data at once. Nothing here runs: it's proved of a new server, and
// `State.rules` has a proof that each change keeps it true.
import server/store
import ./documents { Name }
import ./expansion { Pin }
import ./revisions { Numbered }
import ./sources
import ./state { Edition, State }

pub spec fn is_valid(state: State) -> Bool {
  is_numbered(state.procedures)
    and is_numbered(state.runbooks)
    and is_numbered(state.editions)
    and checks_are_true(state)
    and editions_are_true(state)
    and checks_are_kept(state)
    and outdated_checks_wait(state)
}

// The prover can't show all at once that a change keeps the data valid. Citing this at the end of
// the change has it show one part at a time.
pub proof fn holds_part_by_part(before: State, after: State) {
  require if is_valid(before) { is_numbered(after.procedures) }
  require if is_valid(before) { is_numbered(after.runbooks) }
  require if is_valid(before) { is_numbered(after.editions) }
  require if is_valid(before) { checks_are_true(after) }
  require if is_valid(before) { editions_are_true(after) }
  require if is_valid(before) { checks_are_kept(after) }
  require if is_valid(before) { outdated_checks_wait(after) }
  claim if is_valid(before) { is_valid(after) }
}

// Each name's numbers count up from 1 with no gaps, so its count is its latest number.
pub spec fn is_numbered<Row: Copy + Owned, By: store.Indexes<(Text, Int), Row>>(
  rows: Numbered<Row, By>,
) -> Bool {
  every name: Text, number: Int {
    (rows.row((name, number)) is not none) == (1 <= number <= rows.count_in(:under(name)))
  }
}

// Each check is of the revision that it's filed under.
pub spec fn checks_are_true(state: State) -> Bool {
  every key: (Text, Int) {
    if state.checks.row(key) is some(check) {
      state.runbooks.row(key) is some(runbook)
        and check.outcome.is_true_to(runbook.content, state.procedures)
    }
  }
}

// Each edition is its revision of the runbook, with the procedure revisions that it names.
pub spec fn editions_are_true(state: State) -> Bool {
  every name: Text, number: Int {
    if state.editions.row((name, number)) is some(edition) {
      state.runbooks.row((name, edition.revision)) is some(runbook)
        and edition.title == runbook.content.title
        and sources.are_saved(edition.pins, state.procedures)
        and sources.is_outline_of(
          edition.plan.outline,
          runbook.content,
          sources.shelf_of(edition.pins, state.procedures),
        )
    }
  }
}

// True of a runbook's latest revision, and of the one in its latest edition.
pub spec fn is_in_use(state: State, name: Text, revision: Int) -> Bool {
  edition = state.editions.count_in(:under(name))
  (revision >= 1 and revision == state.runbooks.count_in(:under(name)))
    or (0 <= edition <= Int.max_value()
      and state.editions.row((name, edition))?.revision == revision)
}

// A revision without a check wouldn't be found among a procedure's callers.
pub spec fn checks_are_kept(state: State) -> Bool {
  every name: Text, revision: Int {
    (state.checks.row((name, revision)) is not none) == is_in_use(state, name, revision)
  }
}

pub spec fn outdated_checks_wait(state: State) -> Bool {
  every key: (Text, Int) {
    match state.checks.row(key) {
      some(check) => state.rechecks.row(key) is not none
        or sources.pins_the_latest(check.outcome.pins, check.outcome.called, state.procedures)
      none => state.rechecks.row(key) is none
    }
  }
}

// Someone other than this member has published an edition that pins the revision.
pub spec fn is_published_by_another(state: State, pin: Pin, member_id: Str) -> Bool {
  any key: (Text, Int) {
    state.editions.row(key) is some(edition)
      and edition.pins.has(pin)
      and edition.reviewer_id != member_id
  }
}

// Rule 7, of an edition that's about to be added: whoever saved a revision that it uses, someone
// else publishes that now or has done before. Older editions may break it, so it isn't in
// `is_valid`.
pub spec fn has_second_readers(state: State, name: Str, edition: Edition) -> Bool {
  state.runbooks.row((name, edition.revision)) is some(runbook)
    and runbook.author_id != edition.reviewer_id
    and every pin in edition.pins {
      state.procedures.row((pin.procedure, pin.revision)) is some(saved)
        and (saved.author_id != edition.reviewer_id
          or is_published_by_another(state, pin, saved.author_id))
    }
}

// The harm that rule 4 is there to prevent, in terms of the documents and not of the `called`
// index: a runbook reaches a procedure, and its check is of an older revision with no recheck to
// come.
pub proof fn no_caller_is_missed(
  state: State,
  name: Text,
  revision: Int,
  procedure: Name,
  depth: Int,
) {
  require is_valid(state), is_in_use(state, name, revision)
  claim state.runbooks.row((name, revision)) is some(runbook)
    and state.checks.row((name, revision)) is some(check)
    and if sources.reaches(runbook.content.steps, procedure, state.procedures, depth)
        and sources.latest(state.procedures, procedure) is not none {
          state.rechecks.row((name, revision)) is not none
            or sources.is_cut_short(check.outcome.problems)
            or any pin in check.outcome.pins {
              pin.procedure == procedure
                and pin.revision == sources.latest_number(state.procedures, procedure)
            }
        }

  if state.runbooks.row((name, revision)) is some(runbook)
      and state.checks.row((name, revision)) is some(check)
      and state.rechecks.row((name, revision)) is none
      and not sources.is_cut_short(check.outcome.problems) {
    sources.reached_is_called(
      runbook.content.steps, procedure, state.procedures, depth, check.outcome.called,
      check.outcome.pins,
    )
  }
}
