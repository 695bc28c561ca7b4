// The routes for engineers who read what's published.
import error
import format
import json { Json }
import server/http { Request, Response }
import server/verbs { Verbs }
import ./accounts
import ./documents { Action, Name, SafeState }
import ./expansion { Pin }
import ./outlines { Outline }
import ./paging { Page }
import ./plans { WayBack }
import ./printout
import ./revisions
import ./roles { Reader }
import ./state { Edition, State, database }
import ./views { PlanView, StepView, WayBackView }

pub fn add_routes(edit router: http.Router<Text>) {
  router.read("GET /published", list)
  router.read("GET /published/:name", show_latest)
  router.read("GET /published/:name/editions/:edition", show)
  router.read("GET /published/:name/text", print_latest)
  router.read("GET /published/:name/editions/:edition/text", print)

  // A step's number only means something in one edition, and another may be published mid-incident.
  router.read("GET /published/:name/editions/:edition/steps/:step", show_step)
}

// What has happened since an edition was published. The three about a recheck mean that one of its
// procedures has changed. The edition itself still has the revisions that it was checked with.
pub type Standing = current | rechecking | recheck_passed | recheck_failed | superseded

// Readers hear of a changed procedure at once, and not only when its recheck is done.
spec fn is_told_truly(
  told: Standing,
  state: State,
  name: Str,
  number: Int,
  edition: Edition,
) -> Bool {
  is_latest = number >= state.editions.count_in(:under(name))
  is_queued = state.rechecks.row((name, edition.revision)) is not none
  check = state.checks.row((name, edition.revision))
  (told == :superseded) == not is_latest
    and (told == :rechecking) == (is_latest and is_queued)
    and (told == :recheck_failed)
      == (is_latest
        and not is_queued
        and check is some(made)
        and not made.outcome.problems.is_empty())
    and (if told == :current { check?.id == edition.check_id })
}

pub fn standing_of(state: State, name: Str, number: Int, edition: Edition) -> Standing {
  claim is_told_truly(result, state, name, number, edition)

  if number < state.editions.count_under(name) { return :superseded }

  check = views.summary_of_check(state, name, edition.revision)
    else panic("a published revision is kept checked")
  match check.status {
    :rechecking => :rechecking
    :failed => :recheck_failed
    :passed => if check.check == edition.check_id { :current } else { :recheck_passed }
  }
}

pub data EditionSummary is Json {
  runbook: Text,
  title: Text,
  edition: Int,
  revision: Int,
  standing: Standing,
  reviewer: Text,
  published_at: Moment,
  procedures: List<Pin>,
}

fn summary_of(state: State, names: accounts.Names, name: Str, number: Int) -> EditionSummary? {
  state.editions.read((name, number), edition => EditionSummary {
    runbook: name,
    title: edition.title,
    edition: number,
    revision: edition.revision,
    standing: standing_of(state, name, number, edition),
    reviewer: names.of(edition.reviewer_id),
    published_at: edition.published_at,
    procedures: edition.pins,
  })
}

fn list(_: Reader, request: Request, wanted: paging.Wanted) -> Page<EditionSummary> {
  accounts.read_with_names(request, (state, names) => {
    revisions.page_of_latest(state.editions, wanted, (name, number) => {
      summary_of(state, names, name, number) else panic("a name's count is its latest number")
    })
  })
}

pub data EditionView is Json { summary: format.Flat<EditionSummary>, plan: PlanView }

// With no number, this returns the latest edition.
fn view_of_edition(state: State, names: accounts.Names, name: Str, wanted: Int?) -> EditionView {
  claim if succeeds {
    spec summary = result.summary.value
    summary.edition == (wanted else state.editions.count_in(:under(name)))
      and state.editions.row((name, summary.edition)) is some(edition)
      and summary.revision == edition.revision
      and summary.procedures == edition.pins
      and is_told_truly(summary.standing, state, name, summary.edition, edition)
      and result.plan.shows(edition.plan)
  }

  number = wanted else state.editions.count_under(name)
  EditionView {
    summary: format.Flat(error.found(summary_of(state, names, name, number))),
    plan: error.found(state.editions.read((name, number), edition => views.of_plan(edition.plan))),
  }
}

fn read_edition(request: Request, name: Str, wanted: Int?) -> EditionView {
  accounts.read_with_names(request, (state, names) => view_of_edition(state, names, name, wanted))
}

fn show_latest(_: Reader, request: Request, name: Name) -> EditionView {
  read_edition(request, name, none)
}

fn show(_: Reader, request: Request, name: Name, edition: Int) -> EditionView {
  read_edition(request, name, edition)
}

fn print_latest(_: Reader, request: Request, name: Name) -> Response {
  http.text(200, printout.text_of(read_edition(request, name, none)))
}

fn print(_: Reader, request: Request, name: Name, edition: Int) -> Response {
  http.text(200, printout.text_of(read_edition(request, name, edition)))
}

// One step, with the whole text of its ways back.
data Instructions { undo_steps: List<Action>, safe_state: SafeState }

data StepInFull {
  standing: Standing,
  step: StepView,
  if_it_fails: Instructions?,
  once_done: Instructions?,
}

StepInFull is Json { writes_null = true }

fn instructions(outline: Outline, way: WayBack) -> Instructions {
  Instructions {
    undo_steps: way.undo_steps.map(position => outline.undo_steps[position].action),
    safe_state: outline.safe_states[way.safe_state],
  }
}

// These are what an engineer gets by looking up the numbers and the name of a way back in the whole
// edition, where each number and each name means one thing.
spec fn spells_out(full: Instructions?, shown: WayBackView?, whole: PlanView) -> Bool {
  way = shown else return full is none
  full is some(given)
    and given.undo_steps.size == way.undo_steps.size
    and every turn, number in way.undo_steps {
      whole.undo_steps.get(number - 1) is some(undo)
        and undo.number == number
        and undo.action.value == given.undo_steps[turn]
    }
    and given.safe_state.name == way.safe_state
    and whole.safe_states.has(given.safe_state)
    and every safe in whole.safe_states {
      if safe.name == way.safe_state { safe == given.safe_state }
    }
}

fn step_in_full(state: State, name: Str, number: Int, step: Int) -> StepInFull {
  claim succeeds
    == (state.editions.row((name, number)) is some(edition)
      and 1 <= step <= edition.plan.outline.steps.size)
  claim if succeeds and state.editions.row((name, number)) is some(edition) {
    is_told_truly(result.standing, state, name, number, edition)
  }

  claim if succeeds and state.editions.row((name, number)) is some(edition) {
    result.step.shows(edition.plan, step - 1) and every whole: PlanView {
      if whole.shows(edition.plan) {
        spells_out(result.if_it_fails, whole.steps[step - 1].if_it_fails, whole)
          and spells_out(result.once_done, whole.steps[step - 1].once_done, whole)
      }
    }
  }

  edition = error.found(state.editions.get((name, number)))
  plan = edition.plan
  if not (1 <= step <= plan.recoveries.size) { fail error.not_found() }

  recovery = plan.recoveries[step - 1]
  StepInFull {
    standing: standing_of(state, name, number, edition),
    step: views.of_step(plan, step - 1),
    if_it_fails: recovery.if_it_fails.map(way => instructions(plan.outline, way)),
    once_done: recovery.once_done.map(way => instructions(plan.outline, way)),
  }
}

fn show_step(_: Reader, request: Request, name: Name, edition: Int, step: Int) -> StepInFull {
  database.read(request, state => step_in_full(state, name, edition, step))
}
