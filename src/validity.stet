// What's true of all the stored data at once. Nothing here runs: it's proved of a new server, and
// `State.rules` has a proof that each change keeps it true.
import ./checker { Report }
import ./revisions { History, Procedures }
import ./sources
import ./state { State }

pub spec fn is_valid(state: State) -> Bool {
  is_numbered(state.procedures)
    and is_numbered(state.runbooks)
    and is_numbered(state.editions)
    and checks_are_true(state)
    and editions_are_true(state)
}

pub proof fn a_new_state_is_valid() { claim is_valid(State {}) }

// Each name's numbers count up from 1 with no gaps, so its count is its latest number.
pub spec fn is_numbered<Row: Copy + Owned>(history: History<Row>) -> Bool {
  every name: Text, number: Int {
    (history.row((name, number)) is not none) == (1 <= number <= history.count_in(:under(name)))
  }
}

// Each check is of the revision that it's filed under.
pub spec fn checks_are_true(state: State) -> Bool {
  every key: (Text, Int) {
    if state.checks.row(key) is some(check) {
      state.runbooks.row(key) is some(runbook)
        and check.report.is_true_to(runbook.content, state.procedures)
    }
  }
}

// Each edition is its revision of the runbook, with the procedure revisions that it names.
pub spec fn editions_are_true(state: State) -> Bool {
  every name: Text, number: Int {
    if state.editions.row((name, number)) is some(edition) {
      state.runbooks.row((name, edition.revision)) is some(runbook)
        and edition.title == runbook.content.title
        and sources.are_saved(edition.pins, state.procedures)
        and sources.is_outline_of(
          edition.plan.outline,
          runbook.content,
          sources.shelf_of(edition.pins, state.procedures),
        )
    }
  }
}
