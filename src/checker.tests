import json
import random
import ./documents { Entry, SafeState, are_disjoint }
import ./model
import ./problems { UnwarnedLoss }
import ./samples { call, rebuild, runbook, saved, step, unrelated_steps }

fn checked(safe_states: [Str], take steps: List<Entry>) -> Outcome {
  procedures = saved([("wipe", [step("wipe -data")])])
  outcome = check(runbook("+up +data -copy", safe_states, steps), procedures)
  expect outcome.has_passed() == (outcome.plan is some(plan) and plan.is_publishable())
  outcome
}

fn problems_of(outcome: Outcome) -> Text {
  outcome.problems
    .map(problem => match problem {
      :unmet_requirements(it) => "{it.step} needs {it.unmet.join(" ")}"
      :missing_warning(it) => "{it.step} {it.no_way_back} lacks {it.nearest.unmet.join(" ")}"
      :unwarned_loss(it) => "{it.step} loses {it.lost.join(" ")}"
      else => "{problem}"
    })
    .join("; ")
}

fn marks_of(outcome: Outcome) -> List<plans.Mark> {
  plan = outcome.plan else panic("there's no plan")
  List.filled_by(plan.recoveries.size, at => plan.mark(at))
}

const normal = "normal +up +data"

test "each step whose requirements are unmet is reported" {
  outcome = checked([normal], [step("a ?copy"), step("b ?up !data"), step("c !misspelled")])
  expect problems_of(outcome) == "1 needs copy; 2 needs data; 3 needs misspelled"
}

test "an undo step can't rely on its step having finished, unless that's atomic" {
  undo = ["start !up +up"]
  expect problems_of(checked([normal], [step("stop -up", undo)])) == "1 if_it_fails lacks up"
  expect checked([normal], [step("stop -up", undo, is_atomic: true)]).has_passed()
}

test "an atomic step that can't be undone needs its warning before it, even if it's the last" {
  wipe = step("wipe -data", is_atomic: true)
  expect problems_of(checked([normal], [wipe])) == "1 once_done lacks data"
  expect problems_of(checked([normal], [wipe, step("next", warning: "Late.")]))
    == "1 once_done lacks data"
}

test "the undo step of a later step is no way back" {
  outcome = checked([normal], [step("stop -up"), step("other", ["start +up"])])
  expect problems_of(outcome) == "1 if_it_fails lacks up"
}

test "one warning lasts until there's a way back again" {
  var steps: List<Entry> = [
    step("note"),
    step("wipe -data", warning: "The data goes."),
    step("reload +data"),
    step("stop -up"),
  ]

  outcome = checked([normal], steps)
  expect marks_of(outcome)
    == [:recoverable, :point_of_no_return, :past_no_return, :point_of_no_return]
  expect problems_of(outcome) == "4 if_it_fails lacks up"
  steps[3] = step("stop -up", warning: "It stays down.")
  expect checked([normal], steps).has_passed()
}

test "a backup that was made first turns a point of no return into a recoverable step" {
  wipe = step("wipe -data", ["restore ?copy +data"])
  expect not checked([normal], [wipe]).has_passed()
  expect marks_of(checked([normal], [step("back-up +copy"), wipe])) == [:recoverable, :recoverable]
}

test "a call's warning covers the procedure's points of no return" {
  expect not checked([normal], [call("wipe")]).has_passed()
  expect checked([normal], [call("wipe", "The data goes.")]).has_passed()
}

test "a runbook that calls a missing procedure has no plan" {
  expect checked([normal], [call("missing")]).plan is none
}

fn problems_in(drafted: Runbook) -> Text { problems_of(check(drafted, saved())) }

test "an early warning doesn't cover a later loss" {
  expect problems_in(rebuild(step("wipe -old-data"))) == "3 loses old-data"

  warned = check(rebuild(step("wipe -old-data", warning: "The old data goes.")), saved())
  expect warned.has_passed()
  expect marks_of(warned)
    == [:point_of_no_return, :past_no_return, :past_no_return, :past_no_return]
}

test "a condition isn't lost if the step's own undo step can put it back" {
  wipe = step("wipe -old-data", ["put-back ?backup +old-data"])
  expect problems_in(rebuild(wipe)) == "3 loses old-data"
  expect problems_in(rebuild(wipe, look: "look +backup")) == ""
}

test "a condition that may have held is lost, but not one that was known to be absent" {
  expect problems_in(rebuild(step("wipe -old-data"), start: "-old-data")) == ""
  expect problems_in(rebuild(step("wipe -old-data"), start: "")) == "3 loses old-data"
  expect problems_in(rebuild(step("wipe -old-data"), look: "look -old-data")) == "2 loses old-data"
}

test "a loss at the point of no return is only a missing warning" {
  var drafted = rebuild(step("wipe -old-data"))
  drafted.safe_states.push(SafeState { name: "as-before", holds: ["old-data", "alerts-on"] })
  outcome = check(drafted, saved())
  expect outcome.problems is [:missing_warning(problem)] and problem.step == 3
}

fn loses_with(undo: [Str]) -> Bool {
  not check(rebuild(step("wipe -old-data +wiped", undo)), saved()).has_passed()
}

test "to find a loss, a step's undo steps are gone through once, in order, once it's done" {
  (fetch, put_back) = ("fetch +backup", "put-back ?backup +old-data")
  expect not loses_with([fetch, put_back]) and loses_with([put_back, fetch])
  expect not loses_with(["needy ?more", "put-back ?wiped !old-data +old-data"])
  expect loses_with(["put-back +old-data", "drop -old-data"])
}

test "another step's undo step doesn't make up for a loss" {
  var drafted = rebuild(step("wipe -old-data", is_atomic: each(false, true)))
  drafted.steps[each(1, 3)] = step("other", ["put-back +old-data"])
  expect problems_in(drafted) == "3 loses old-data"
}

test "losses come after the other problems, and name each condition once, as written" {
  outcome = checked(
    [normal],
    [
      step("stop -up", warning: "It stays down."),
      step("wipe -z -data -copy -z -a"),
      step("drop -more"),
      step("reload ?copy +up +data"),
      step("stop -up"),
    ],
  )

  expect problems_of(outcome)
    == "4 needs copy; 5 if_it_fails lacks up; 2 loses z data a; 3 loses more"
}

test "a step that has its ways back may lose something without a warning" {
  expect checked([normal], [step("tidy -logs")]).has_passed()
}

test "a long runbook passes, though one of its undo steps has to be left out" {
  all_hold = samples.unrelated_conditions(100)
  first: List<Entry> = [step("wipe -data", ["restore ?copy +data"]), step("x", ["drop -copy"])]
  drafted =
    runbook("{all_hold} +data +copy", ["normal {all_hold} +data"], first + unrelated_steps(100))
  expect problems_of(check(drafted, saved())).first_bytes(60) == ""
}

test "a long rolling upgrade passes, though its all-clear mustn't be undone" {
  outcome = check(samples.rolling(each(17, 39), notify: step("notify")), saved())
  expect problems_of(outcome).first_bytes(60) == ""
  expect marks_of(outcome).all(mark => mark == :recoverable)
}

fn expect_as_in_model(outcome: Outcome, written_out: Runbook) {
  plan = outcome.plan else panic("the model could write out its calls")
  expect outcome.has_passed() == plan.is_publishable()
  expect outcome.has_passed() == model.may_be_published(written_out)
  expect plan.recoveries.size == written_out.steps.size
  for at, recovery in plan.recoveries {
    expect (recovery.if_it_fails is not none) == model.can_recover_if_it_fails(written_out, at)
    expect (recovery.once_done is not none) == model.can_recover_once_done(written_out, at)
  }

  var expected = List<Problem>()
  for at, entry in written_out.steps {
    :step(written) = entry else panic("its calls have been written out")
    lost = model.lost_by(written_out, at)
    if plan.mark(at) == :past_no_return and written.warning is none and not lost.is_empty() {
      name = written.action.value.name
      expected.push(:unwarned_loss(UnwarnedLoss { step: at + 1, name, lost }))
    }
  }

  expect outcome.problems == outcome.problems.filter(it => it is not :unwarned_loss(_)) + expected
}

test "the checker agrees with a model that tries every real state" (seed: u64) {
  var rng = random.new(seed)
  for _ in 0..20 {
    drawn = model.draw_runbook(edit rng)
    expect_as_in_model(check(drawn, saved()), drawn)
  }
}

test "it agrees too when calls are nested, repeated, circular or to a missing procedure" (
  seed: u64,
) {
  var rng = random.new(seed)
  for _ in 0..10 {
    shelf = model.draw_shelf(edit rng)
    drawn = model.draw_runbook(edit rng, model.procedure_names)
    outcome = check(drawn, saved(shelf.map((name, steps) => (name[..], steps)), revision: 2))

    reached = model.reached(drawn.steps, shelf).keys().sorted()
    expect outcome.called.sorted() == reached
    expect outcome.pins.map(pin => "{pin.procedure} {pin.revision}").sorted()
      == reached.filter(name => shelf.has(name)).map(name => "{name} 2")
    match model.written_out(drawn, shelf) {
      some(written_out) => expect_as_in_model(outcome, written_out)
      none => expect outcome.plan is none and not outcome.has_passed()
    }
  }
}

test "unrelated steps, however many, don't change which ways back there are" (seed: u64) {
  var rng = random.new(seed)
  var drawn = model.draw_runbook(edit rng)
  drawn.steps.insert(0, step("look"))

  var long = copy drawn
  own = List.filled_by(190, i => Name("own{i}"))
  long.start.holds.extend(own)
  long.safe_states = drawn.safe_states.map(safe => SafeState { ..safe, holds: safe.holds + own })
  for entry in unrelated_steps(190) { long.steps.insert(1 + rng.below(long.steps.size), entry) }

  plan = check(long, saved()).plan else panic("it has no calls")
  var next = 0, has_way_back = false
  for at, recovery in plan.recoveries {
    if plan.outline.steps[at].action.removes.any(condition => own.has(condition)) {
      expect (recovery.if_it_fails is not none) == has_way_back
    } else {
      expect (recovery.if_it_fails is not none) == model.can_recover_if_it_fails(drawn, next)
      has_way_back = model.can_recover_once_done(drawn, next)
      next += 1
    }

    expect (recovery.once_done is not none) == has_way_back
  }
}

// Whether the model has a way back to each of a runbook's safe states, if each step fails and once
// it's done. The first entry is for before any step.
fn ways_by_safe_state(drawn: Runbook) -> List<List<Bool>> {
  drawn.safe_states.map(safe => {
    only = Runbook { ..drawn, safe_states: [safe] }
    var ways: List<Bool> = [model.can_recover(only, model.states_after(only, 0), 0)]
    for at in 0..only.steps.size {
      ways.push(model.can_recover_if_it_fails(only, at))
      ways.push(model.can_recover_once_done(only, at))
    }

    ways
  })
}

// One of many small runbooks that share no condition, and how many of its steps have been used.
data Part { runbook: Runbook, ways: List<List<Bool>>, used: Size = 0 }

// Its start is its second safe state, and it always has a way back to that. In the end, the way has
// to spoil something that the state needs before it can mend the rest, so it takes a real search.
fn draw_roundabout(edit rng: random.Rng) -> Runbook {
  loop {
    var drawn = model.draw_runbook(edit rng)
    (holds, absent) = (drawn.start.holds, drawn.start.absent)
    if holds.size + absent.size < 3 { continue }
    drawn.safe_states = [SafeState { name: "start", holds, absent }]
    if is_roundabout(drawn) and not ways_by_safe_state(drawn)[0].has(false) {
      drawn.safe_states.insert(0, model.draw_runbook(edit rng).safe_states[0])
      return drawn
    }
  }
}

fn is_roundabout(drawn: Runbook) -> Bool {
  (safe, count) = (drawn.safe_states[0], drawn.steps.size)
  var direct = copy drawn
  for edit entry in direct.steps {
    if edit entry is :step(step) {
      step.undo = step.undo.filter(undo => {
        are_disjoint(undo.removes, safe.holds) and are_disjoint(undo.establishes, safe.absent)
      })
    }
  }

  model.can_recover_once_done(drawn, count - 1)
    and not model.can_recover_once_done(direct, count - 1)
}

fn part_of(drawn: Runbook, number: Int) -> Part {
  var renamed = json.encode(drawn)
  for name in ["a", "b", "c", "d"] {
    renamed = renamed.replace("\"{name}\"", "\"{name}{number}\"")
  }

  Part { runbook: json.decode<Runbook>(renamed), ways: ways_by_safe_state(drawn) }
}

test "many unrelated runbooks, shuffled into one, have a way back just when they all do" (
  seed: u64,
) {
  var rng = random.new(seed)
  kinds = List.filled_by(3, _ => draw_roundabout(edit rng))
  var parts = List.filled_by(25, number => part_of(kinds[number % 3], number))

  // This one may lose its way back, and then so does the whole.
  var last = model.draw_runbook(edit rng)
  last.safe_states = List.filled_by(2, i => {
    SafeState { ..last.safe_states[rng.below(last.safe_states.size)], name: Name("safe{i}") }
  })

  if rng.below(2) == 0 { parts.push(part_of(last, parts.size)) }
  var whole = copy parts[0].runbook, turns = List<Size>()
  for number, part in parts {
    turns.grow_by(part.runbook.steps.size, number)
    if number == 0 { continue }
    whole.start.holds.extend(part.runbook.start.holds)
    whole.start.absent.extend(part.runbook.start.absent)
    whole.safe_states = List.filled_by(2, i => {
      (safe, more) = (whole.safe_states[i], part.runbook.safe_states[i])
      SafeState { ..safe, holds: safe.holds + more.holds, absent: safe.absent + more.absent }
    })
  }

  rng.shuffle(edit turns)
  var steps = List<Entry>(), expected = List<(Bool, Bool)>()
  for turn in turns {
    steps.push(parts[turn].runbook.steps[parts[turn].used])
    parts[turn].used += 1
    expected.push((all_have_a_way(parts, failed: turn), all_have_a_way(parts)))
  }

  whole.steps = steps
  plan = check(whole, saved()).plan else panic("it's within the limits")
  for at, recovery in plan.recoveries {
    expect (recovery.if_it_fails is not none, recovery.once_done is not none) == expected[at]
  }
}

// Whether the parts can all reach the same safe state. The latest step of one may have failed.
fn all_have_a_way(parts: [Part], failed: Size? = none) -> Bool {
  any safe in 0..2 {
    every number, part in parts {
      part.ways[safe][2 * part.used - if failed == number { 1 } else { 0 }]
    }
  }
}

test "a rolling upgrade has all its ways back, wherever its all-clear comes" (seed: u64) {
  var rng = random.new(seed)
  hosts = 39 - rng.below(2) * rng.below(39)
  drafted = samples.rolling(hosts, rng.below(5 * hosts + 1), step("notify"))
  expect marks_of(check(drafted, saved())).all(mark => mark == :recoverable)
}
