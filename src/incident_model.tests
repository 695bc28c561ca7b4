// A slow, plain model of an incident, on the runbooks of model.tests. It lists every state that the
// system may be in, and reads the server's replies as a client would.
import json
import random
import ./documents { Action, Name, Runbook }
import ./engineer
import ./model

data Way { undo_steps: List<Int>, safe_state: Text }
Way is json.Json

// `point` is where the edition has its way back for now, as a step's number and a field's name.
// `tries` has the number of each undo step that's been tried, and whether it worked. `skipped` has
// the numbers of steps. Once a step has failed, `untried` has the states from before its first try,
// and `is_untouched` says that it's been seen to have changed nothing.
pub type Night {
  runbook: Runbook,
  states: List<Int>,
  status: Text = "running",
  is_closed: Bool = false,
  step: Int = 1,
  begun: Int = 0,
  skipped: List<Int> = [],
  point: (Int, Text)? = none,
  course: Way? = none,
  tries: List<(Int, Bool)> = [],
  untried: List<Int>? = none,
  is_untouched: Bool = false,
  has_observed: Bool = false,
}

pub fn Night.new(take runbook: Runbook) -> Night {
  Night { states: model.states_after(runbook, 0), runbook }
}

// The undo steps of the first `count` steps. U1 comes first.
fn Night.undo_steps(self, count: Int) -> List<Action> {
  var all = List<Action>()
  for at in 0..count { all.extend(model.step_at(@runbook, at).undo) }
  all
}

fn Night.undoes_a_skip(self, number: Int) -> Bool {
  @skipped.any(step => @undo_steps(step - 1).size < number <= @undo_steps(step).size)
}

// What's next, or has failed.
fn Night.action(self) -> Action {
  if @course is some(way) { return @undo_steps(@begun)[way.undo_steps[0] - 1] }
  model.step_at(@runbook, @step - 1).action.value
}

fn Night.is_sure(self, holds: [Name], absent: [Name]) -> Bool {
  @states.all(state => model.fits(state, holds, absent))
}

fn Night.conditions(self) -> List<Name> {
  var named = @runbook.start.holds + @runbook.start.absent
  for safe in @runbook.safe_states { named.extend(safe.holds + safe.absent) }
  var actions = @undo_steps(@runbook.steps.size)
  for at in 0..@runbook.steps.size { actions.push(model.step_at(@runbook, at).action.value) }
  for it in actions {
    named.extend(it.requires + it.requires_absent + it.establishes + it.removes)
  }

  Set.of(named).keys().sorted()
}

fn Night.unknown(self) -> List<Name> {
  @conditions().filter(name => not @is_sure([name], []) and not @is_sure([], [name]))
}

// The step hasn't failed, and rule 2 could be kept to the end without it.
fn Night.can_skip(self) -> Bool {
  var states = @states
  for at in @step..@runbook.steps.size {
    later = model.step_at(@runbook, at).action.value
    if not model.can_run(states, later) { return false }
    states = model.run(states, later, model.whole)
  }

  @point != (@step, "if_it_fails")
}

fn Night.allowed(self, has_way_back: Bool) -> List<Text> {
  if @is_closed { return [] }

  var kinds = List<Text>()
  if @status is "running" | "backing_out" { kinds = ["done", "failed"] }
  if @status == "running" and @can_skip() { kinds.push("skip") }
  if @status == "failed" {
    if @is_sure(@action().establishes, @action().removes) { kinds.push("done") }
    if model.can_run(@states, @action()) { kinds.push("retry") }
    if not @unknown().is_empty() { kinds.push("observed") }
  }

  if has_way_back and @status is "running" | "failed" | "finished" { kinds.push("back_out") }
  kinds + ["close"]
}

// ## The way back

fn Night.works(self, way: Way) -> Bool {
  var states = @states
  for number in way.undo_steps {
    undo = @undo_steps(@begun).get(number - 1) else return false
    if @undoes_a_skip(number) or not model.can_run(states, undo) { return false }
    states = model.run(states, undo, model.whole)
  }

  @runbook.safe_states.any(safe => {
    safe.name == way.safe_state and states.all(state => model.fits(state, safe.holds, safe.absent))
  })
}

// Whether an undo step's latest try worked, if it's had one.
fn Night.outcome(self, number: Int) -> Bool? { @tries.last_where(it => it.0 == number)?.1 }

fn Night.can_recover_by(self, is_usable: fn(Int) -> Bool) -> Bool {
  var runbook = @runbook, number = 0
  for edit entry in runbook.steps {
    if edit entry is :step(step) {
      var kept = List<Action>()
      for undo in step.undo {
        number += 1
        if is_usable(number) and not @undoes_a_skip(number) { kept.push(undo) }
      }

      step.undo = kept
    }
  }

  model.can_recover(runbook, @states, @begun)
}

fn way_at(node: json.Node) -> Way? {
  if node.has_value() { node.decode<Way>() } else { none }
}

fn Night.editions_own(self, plan: json.Node) -> Way? {
  (step, field) = try @point
  own = try way_at(plan.at("steps").item(step - 1).at(field))
  if @skipped.is_empty() or @works(own) { own } else { none }
}

fn Night.as_if_untried(self) -> Night {
  point = if @step > 1 { (@step - 1, Text("once_done")) } else { none }
  Night { ..self, begun: @step - 1, point, is_untouched: false }
}

fn Night.has_way_back(self, plan: json.Node) -> Bool {
  (@course is none and @editions_own(plan) is not none)
    or @can_recover_by(number => @outcome(number) != false)
}

// Each condition that the failed step would have changed was known before it, and is so again.
fn Night.is_as_before(self) -> Bool {
  before = Night { ..self, states: @untried else return false }
  established = @action().establishes.filter(name => not before.is_sure([name], []))
  removed = @action().removes.filter(name => not before.is_sure([], [name]))
  established.size + removed.size > 0
    and before.is_sure(removed, established)
    and @is_sure(removed, established)
}

fn Night.expect_way_back(self, shown: Way?, plan: json.Node) {
  if shown is some(way) { expect @works(way) }
  if @is_closed {
    expect shown is none
  } else if @status is "backing_out" | "backed_out" {
    expect shown == @course
  } else if @is_untouched and @as_if_untried().has_way_back(plan) {
    @as_if_untried().expect_way_back(shown, plan)
  } else if @course is none and @editions_own(plan) is some(own) {
    expect shown == own
  } else {
    @expect_searched(shown)
  }
}

// The rules leave a choice of ways, so this tests the one that's shown.
fn Night.expect_searched(self, shown: Way?) {
  expect (shown is not none) == @can_recover_by(number => @outcome(number) != false)
  way = shown else return
  for number in way.undo_steps {
    if @outcome(number) is some(has_worked) {
      expect has_worked and not @can_recover_by(other => @outcome(other) is none)
    }
  }

  for undo_steps in model.with_fewer(way.undo_steps, number => @outcome(number) is not none) {
    expect not @works(Way { ..way, undo_steps })
  }
}

// Rules 1, 2 and 10, of the ways back and the warnings that come with the step that's next.
// Whatever has been reported, they're what the incident will say once that step has failed or been
// done.
fn Night.expect_step(self, shown: json.Node, plan: json.Node, has_way_back: Bool) {
  expect shown.at("number").int() == @step
  var is_stuck = false
  for (kind, field) in [("failed", "if_it_fails"), ("done", "once_done")] {
    var later = copy self
    later.take_in(kind, none)
    later.expect_way_back(way_at(shown.at(field)), plan)
    if not shown.at(field).has_value() { is_stuck = true }
  }

  if @skipped.is_empty() and not @has_observed {
    expect shown.json() == plan.at("steps").item(@step - 1).json()
    return
  }

  is_past = not has_way_back and any earlier in 1..@step { not @skipped.has(earlier) }
  (mark, warnings) = (shown.at("mark").text(), shown.at("warnings").decode<List<Text>>())
  expect (mark == "recoverable") == not is_stuck
  expect (mark == "past_no_return") == (is_stuck and is_past)
  expect warnings.any(warning => warning.contains("point of no return")) == is_stuck
  if model.step_at(@runbook, @step - 1).warning is some(own) { expect warnings.has(own) }
}

// ## Replies and reports

// Compares a reply with the model. `edition` is what the route for the whole edition sent.
pub fn Night.expect_shown(self, reply: Str, edition: Str) {
  (shown, published) = (json.parse(reply), json.parse(edition))
  expect shown.at("status").text() == @status and shown.at("closed").bool() == @is_closed

  (all, conditions) = (@conditions(), shown.at("conditions"))
  expect engineer.names_at(conditions, "holds") == all.filter(name => @is_sure([name], []))
  expect engineer.names_at(conditions, "absent") == all.filter(name => @is_sure([], [name]))
  expect engineer.names_at(conditions, "unknown") == @unknown()

  way = way_at(shown.at("way_back"))
  @expect_way_back(way, published.at("plan"))
  expect shown.at("allowed").decode<List<Text>>() == @allowed(way is not none)

  // Rules 2 and 8.
  if not @is_closed and @status is "running" | "backing_out" {
    next = shown.at("next").at(if @status == "running" { "step" } else { "undo_step" })
    expect engineer.action_in(next) == @action() and model.can_run(@states, @action())
    if @status == "running" { @expect_step(next, published.at("plan"), way is not none) }
  } else {
    expect not shown.at("next").has_value()
  }

  if @status == "backed_out" {
    expect @runbook.safe_states.any(safe => @is_sure(safe.holds, safe.absent))
  }
}

// Draws a report in answer to a reply. Returns it, and whether it should be accepted. If so, the
// model has taken it in.
pub fn Night.draw_report(edit self, edit rng: random.Rng, reply: Str) -> (Text, Bool) {
  way = way_at(json.parse(reply).at("way_back"))
  allowed = @allowed(way is not none)
  var kind = ["done", "failed", "skip", "retry", "observed", "back_out", "close"][rng.below(7)]

  // Most are allowed, and few end the incident early, so that undo steps get to fail.
  for _ in 0..4 {
    is_early = kind == "back_out" and @status == "running"
    if allowed.has(kind) and kind != "close" and not is_early { break }
    kind = ["done", "done", "failed", "skip", "retry", "observed", "back_out"][rng.below(7)]
  }

  if kind == "observed" { return @draw_observation(edit rng, allowed.has(kind)) }
  if allowed.has(kind) { @take_in(kind, way) }
  var body = json.object().put("type", kind)
  if kind == "skip" { body = body.put("note", "It doesn't apply.") }
  (body.finish(), allowed.has(kind))
}

fn Night.draw_observation(edit self, edit rng: random.Rng, is_allowed: Bool) -> (Text, Bool) {
  var holds = List<Name>(), absent = List<Name>()
  names = Set.of([@conditions(), @unknown(), @unknown()].filter_map(some_names => {
    if rng.below(3) == 0 { none } else { Name(try rng.choice(some_names)) }
  }))

  for name in if names.is_empty() { [@conditions()[0]] } else { names.keys() } {
    if rng.below(2) == 0 { holds.push(name) } else { absent.push(name) }
  }

  // By chance alone, a failed step would seldom be seen to have changed nothing.
  if rng.below(2) == 0 and @untried is some(before) and not @unknown().is_empty() {
    holds = @unknown().filter(name => model.fits(before[0], [name], []))
    absent = @unknown().filter(name => not holds.has(name))
  }

  is_accepted = is_allowed and (holds + absent).all(name => @unknown().has(name))
  if is_accepted {
    @states.retain(state => model.fits(state, holds, absent))
    @has_observed = true
    if @course is none { @is_untouched = @is_as_before() }
  }

  body = json.object().put("type", "observed").put("holds", holds).put("absent", absent).finish()
  (body, is_accepted)
}

fn Night.take_in(edit self, kind: Str, way: Way?) {
  match kind {
    "done" => @finish_task()
    "failed" => @fail_task()
    "skip" => @skip_step()
    "back_out" => @course = way
    "close" => @is_closed = true
    else => {}
  }

  if kind == "close" { return }
  @status = match @course {
    _ if kind == "failed" => "failed"
    some(left) => if left.undo_steps.is_empty() { "backed_out" } else { "backing_out" }
    none => if @step > @runbook.steps.size { "finished" } else { "running" }
  }
}

fn Night.finish_task(edit self) {
  @states = model.run(@states, @action(), model.whole)
  if edit @course is some(way) { return @tries.push((way.undo_steps.remove(0), true)) }
  @begun = @step
  @point = (@step, "once_done")
  @step += 1
  @untried = none
  @is_untouched = false
}

fn Night.skip_step(edit self) {
  @skipped.push(@step)
  @point = (@step, "once_done")
  @step += 1
}

fn Night.fail_task(edit self) {
  if @course is some(way) {
    @tries.push((way.undo_steps[0], false))
  } else {
    @point = (@step, "if_it_fails")
    @untried = @untried else @states
    @is_untouched = false
    if model.step_at(@runbook, @step - 1).atomic { return }
    @begun = @step
  }

  @states = model.run(@states, @action(), model.every_state())
}
