// Plans and checks as clients see them. Steps and undo steps are numbered from 1.
import format
import json { Json }
import ./documents { Action, Name, SafeState, Situation }
import ./expansion { Pin }
import ./plans { Mark, Plan, Recovery, WayBack }
import ./problems { Problem }
import ./state { Check, State }

pub data WayBackView { undo_steps: List<Int>, safe_state: Name }

// A way back is null if there's no checked one.
pub data StepView {
  number: Int,
  mark: Mark,
  warnings: List<Text>,
  action: format.Flat<Action>,
  atomic: Bool,
  via: List<Name>,
  if_it_fails: WayBackView?,
  once_done: WayBackView?,
}

pub StepView is Json { writes_null = true }

pub data UndoStepView { number: Int, undoes_step: Int, action: format.Flat<Action> }

pub data PlanView is Json {
  start: Situation,
  safe_states: List<SafeState>,
  points_of_no_return: List<Int>,
  steps: List<StepView>,
  undo_steps: List<UndoStepView>,
}

pub fn of_plan(plan: Plan) -> PlanView {
  claim result.shows(plan)

  outline = plan.outline
  steps = List.filled_by(outline.steps.size, at => of_step(plan, at))
  PlanView {
    start: outline.start,
    safe_states: outline.safe_states,
    points_of_no_return: steps
      .filter(step => step.mark == :point_of_no_return)
      .map(step => step.number),
    steps,
    undo_steps: List.filled_by(outline.undo_steps.size, at => of_undo_step(plan, at)),
  }
}

pub fn of_step(plan: Plan, at: Size) -> StepView {
  require at < plan.recoveries.size
  claim result.shows(plan, at)

  of_step_with(plan, at, plan.recoveries[at], plan.mark(at))
}

// A step, with ways back that needn't be the plan's own.
pub fn of_step_with(plan: Plan, at: Size, recovery: Recovery, mark: Mark) -> StepView {
  step = plan.outline.steps[at]
  StepView {
    number: at + 1,
    mark,
    warnings: plans.warnings_before(step, mark),
    action: format.Flat(step.action),
    atomic: step.atomic,
    via: step.via,
    if_it_fails: recovery.if_it_fails.map(way => of_way_back(plan, way)),
    once_done: recovery.once_done.map(way => of_way_back(plan, way)),
  }
}

pub fn of_undo_step(plan: Plan, at: Size) -> UndoStepView {
  undo = plan.outline.undo_steps[at]
  UndoStepView { number: at + 1, undoes_step: undo.undoes + 1, action: format.Flat(undo.action) }
}

pub fn of_way_back(plan: Plan, way: WayBack) -> WayBackView {
  WayBackView {
    undo_steps: way.undo_steps.map(position => Int(position) + 1),
    safe_state: plan.outline.safe_states[way.safe_state].name,
  }
}

// ## What it is to show a plan faithfully

spec fn shows_way(shown: WayBackView?, plan: Plan, way: WayBack?) -> Bool {
  back = way else return shown is none
  shown is some(view)
    and view.undo_steps.size == back.undo_steps.size
    and every turn, position in back.undo_steps { view.undo_steps[turn] == position + 1 }
    and plan.outline.safe_states.get(back.safe_state)?.name == view.safe_state
}

pub spec fn StepView.shows(self, plan: Plan, at: Int) -> Bool {
  step = plan.outline.steps.get(at) else return false
  recovery = plan.recoveries[at]
  @number == at + 1
    and @action.value == step.action
    and @atomic == step.atomic
    and @via == step.via
    and every warning in step.warnings { @warnings.has(warning) }
    and @mark == plan.mark(at)
    and (@mark == :recoverable) == (@if_it_fails is not none and @once_done is not none)
    and (@mark == :recoverable or not @warnings.is_empty())
    and shows_way(@if_it_fails, plan, recovery.if_it_fails)
    and shows_way(@once_done, plan, recovery.once_done)
}

pub spec fn PlanView.shows(self, plan: Plan) -> Bool {
  outline = plan.outline
  @start == outline.start
    and @safe_states == outline.safe_states
    and @steps.size == outline.steps.size
    and every at, step in @steps { step.shows(plan, at) }
    and every number: Int {
      @points_of_no_return.has(number)
        == any step in @steps { step.number == number and step.mark == :point_of_no_return }
    }
    and @undo_steps.size == outline.undo_steps.size
    and every at, undo in outline.undo_steps {
      @undo_steps[at].number == at + 1
        and @undo_steps[at].undoes_step == undo.undoes + 1
        and @undo_steps[at].action.value == undo.action
    }
}

// ## Checks

pub type Status = passed | failed | rechecking

fn status_of(check: Check, is_queued: Bool) -> Status {
  if is_queued { :rechecking } else if check.outcome.has_passed() { :passed } else { :failed }
}

// A check without its plan or its problems, which may be long.
pub data CheckSummary is Json {
  runbook: Text,
  revision: Int,
  check: Text,
  status: Status,
  checked_at: Moment,
  procedures: List<Pin>,
}

pub data CheckView is Json {
  summary: format.Flat<CheckSummary>,
  problems: List<Problem>,
  plan: PlanView?,
}

// These two return none unless the revision has a check.
pub fn summary_of_check(state: State, runbook: Str, revision: Int) -> CheckSummary? {
  state.checks.read((runbook, revision), check => CheckSummary {
    runbook,
    revision,
    check: check.id,
    status: status_of(check, state.rechecks.has((runbook, revision))),
    checked_at: check.checked_at,
    procedures: check.outcome.pins,
  })
}

pub fn of_check(state: State, runbook: Str, revision: Int) -> CheckView? {
  // The id that a reviewer will name comes with that check's own plan and revisions.
  claim (result is not none) == (state.checks.row((runbook, revision)) is not none)
  claim if result is some(view) and state.checks.row((runbook, revision)) is some(check) {
    view.summary.value.check == check.id
      and view.summary.value.procedures == check.outcome.pins
      and view.problems == check.outcome.problems
      and (view.summary.value.status == :rechecking)
        == (state.rechecks.row((runbook, revision)) is not none)
      and if check.outcome.plan is some(plan) {
        view.plan is some(shown) and shown.shows(plan)
      } else {
        view.plan is none
      }
  }

  summary = try summary_of_check(state, runbook, revision)
  state.checks.read((runbook, revision), check => CheckView {
    summary: format.Flat(summary),
    problems: check.outcome.problems,
    plan: check.outcome.plan.map(plan => of_plan(plan)),
  })
}
