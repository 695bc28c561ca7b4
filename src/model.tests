// A slow, plain checker for runbooks that have four conditions. It shares no code with
// the real one. Where that tracks what's known, this lists every state that the system may be in.
import random
import ./documents { Action, Entry, Name, Prose, Runbook, Step }
import ./engineer { Told, WayOut }
import ./samples

const conditions = ["a", "b", "c", "d"]

// A state is a number, with a bit for each condition that holds.
const state_count = 16

fn bits(names: [Name]) -> Int {
  names.sum(
    name => 1 << (conditions.find_where(it => it == name) else panic("it's one of the four"))
  )
}

pub fn fits(state: Int, holds: [Name], absent: [Name]) -> Bool {
  (state & bits(holds)) == bits(holds) and (state & bits(absent)) == 0
}

pub fn can_run(states: [Int], action: Action) -> Bool {
  states.all(state => fits(state, action.requires, action.requires_absent))
}

// The states after the action's effects on just the conditions in each of `parts`.
pub fn run(states: [Int], action: Action, parts: [Int]) -> List<Int> {
  var next = List<Int>()
  for state in states {
    for part in parts {
      next.push_unique((state | (bits(action.establishes) & part)) & ~(bits(action.removes) & part))
    }
  }

  next.sorted()
}

pub const whole = [state_count - 1]

pub fn every_state() -> List<Int> { List.filled_by(state_count, state => Int(state)) }

pub fn step_at(runbook: Runbook, at: Int) -> Step {
  :step(step) = runbook.steps[at] else panic("its calls have been written out")
  step
}

pub fn states_after(runbook: Runbook, count: Int) -> List<Int> {
  var states = every_state().filter(state => fits(state, runbook.start.holds, runbook.start.absent))
  for at in 0..count {
    states = run(states, step_at(runbook, at).action.value, whole)
  }

  states
}

// Whether one series of undo steps takes all of these states to the same safe state.
pub fn can_recover(runbook: Runbook, take states: List<Int>, begun: Int) -> Bool {
  var seen: List<List<Int>> = [states], next = 0
  while next < seen.size {
    now = seen[next]
    next += 1
    if runbook.safe_states.any(safe => now.all(state => fits(state, safe.holds, safe.absent))) {
      return true
    }

    for at in 0..begun {
      for undo in step_at(runbook, at).undo {
        if can_run(now, undo) { seen.push_unique(run(now, undo, whole)) }
      }
    }
  }

  false
}

// Every series that's left when one or more of the repeats are taken out of this one.
pub fn with_fewer(series: [Int], is_repeat: fn(Int) -> Bool) -> List<List<Int>> {
  var all: List<List<Int>> = [[]]
  for item in series {
    longer = all.map(start => start + [item])
    all = if is_repeat(item) { all + longer } else { longer }
  }

  all.filter(left => left.size < series.size)
}

// The states that a failure may leave, and how many steps have then begun.
fn after_failure(runbook: Runbook, at: Int) -> (List<Int>, Int) {
  (step, before) = (step_at(runbook, at), states_after(runbook, at))
  if step.atomic { (before, at) } else { (run(before, step.action.value, every_state()), at + 1) }
}

pub fn can_recover_if_it_fails(runbook: Runbook, at: Int) -> Bool {
  (states, begun) = after_failure(runbook, at)
  can_recover(runbook, states, begun)
}

pub fn can_recover_once_done(runbook: Runbook, at: Int) -> Bool {
  can_recover(runbook, states_after(runbook, at + 1), at + 1)
}

// What a step may have taken away that isn't surely back after one pass through its own undo steps.
pub fn lost_by(runbook: Runbook, at: Int) -> List<Name> {
  (step, before) = (step_at(runbook, at), states_after(runbook, at))
  var states = states_after(runbook, at + 1)
  for undo in step.undo {
    if can_run(states, undo) { states = run(states, undo, whole) }
  }

  Set.of(step.action.value.removes).keys().filter(condition => {
    before.any(state => fits(state, [condition], []))
      and states.any(state => fits(state, [], [condition]))
  })
}

pub fn may_be_published(runbook: Runbook) -> Bool {
  var is_warned = false
  for at in 0..runbook.steps.size {
    step = step_at(runbook, at)
    if not can_run(states_after(runbook, at), step.action.value) { return false }
    if step.warning is not none { is_warned = true }

    is_back = can_recover_once_done(runbook, at)
    is_stuck = not (is_back and can_recover_if_it_fails(runbook, at))
    if is_stuck and not is_warned { return false }
    if is_stuck and step.warning is none and not lost_by(runbook, at).is_empty() { return false }
    if is_back { is_warned = false }
  }

  true
}

// Does what the engineer is told to, from each of these states.
fn expect_way_out(runbook: Runbook, take states: List<Int>, begun: Int, told: WayOut?) {
  expect (told is not none) == can_recover(runbook, states, begun)
  way = told else return
  for undo in way.undo_steps {
    expect runbook.steps[..begun].any(entry => entry is :step(step) and step.undo.has(undo))
    expect can_run(states, undo)
    states = run(states, undo, whole)
  }

  expect runbook.safe_states.has(way.safe_state)
  expect states.all(state => fits(state, way.safe_state.holds, way.safe_state.absent))
}

// Rules 1, 2 and 6, of what the engineer is told and of the steps that the authors wrote.
pub fn expect_safe_to_follow(runbook: Runbook, told: Told) {
  expect told.start == runbook.start and told.steps.size == runbook.steps.size
  for at, shown in told.steps {
    step = step_at(runbook, at)
    expect shown.action == step.action.value
    if step.warning is some(warning) { expect shown.warnings.has(warning) }

    (failed, begun) = after_failure(runbook, at)
    expect_way_out(runbook, failed, begun, shown.if_it_fails)
    expect_way_out(runbook, states_after(runbook, at + 1), at + 1, shown.once_done)

    is_stuck = shown.if_it_fails is none or shown.once_done is none
    was_free = at == 0 or told.steps[at - 1].once_done is not none
    if is_stuck { expect not shown.warnings.is_empty() }
    if is_stuck and not lost_by(runbook, at).is_empty() { expect step.warning is not none }
    expect told.points_of_no_return.has(at + 1) == (is_stuck and was_free)
  }
}

// The steps of each procedure's latest revision.
pub type Shelf = Map<Text, List<Entry>>

// Replaces one call after another with its procedure's steps, which is what the functions above
// need. Returns none if a procedure is missing or calls itself.
pub fn written_out(take runbook: Runbook, shelf: Shelf) -> Runbook? {
  for name in reached(runbook.steps, shelf) {
    if reached(try shelf.get(name), shelf).has(name) { return none }
  }

  while runbook.steps.find_where(entry => entry is :call(_)) is some(at) {
    :call(call) = runbook.steps[at] else panic("it was just found")
    var inner = shelf.get(call.procedure) else panic("none is missing")
    for edit entry in inner {
      match edit entry {
        :step(step) => step.warning = step.warning else call.warning
        :call(nested) => nested.warning = nested.warning else call.warning
      }
    }

    runbook.steps = runbook.steps[..at] + inner + runbook.steps[at + 1..]
  }

  runbook
}

// The procedures that these entries call, directly or not, including any that are missing.
pub fn reached(entries: [Entry], shelf: Shelf) -> Set<Text> {
  var names = Set<Text>(), waiting = copy entries
  while waiting.pop() is some(entry) {
    if entry is :call(call) and not names.has(call.procedure) {
      names.add(call.procedure)
      if shelf.get(call.procedure) is some(inner) { waiting.extend(inner) }
    }
  }

  names
}

// Gives each condition one of two marks, with this chance in 100, in the notation of samples.tests.
fn draw_marks(edit rng: random.Rng, marks: [Str], chance: Int) -> Text {
  var words = ""
  for condition in conditions {
    if rng.below(100) < chance { words.add(" {marks[rng.below(2)]}{condition}") }
  }

  words
}

fn draw_action(edit rng: random.Rng, needs: Int) -> Text {
  "x{rng.below(1_000)}{draw_marks(edit rng, ["?", "!"], needs)}{draw_marks(edit rng, ["+", "-"], 40)}"
}

pub const procedure_names = ["p", "q", "r"]

fn draw_warning(edit rng: random.Rng, chance: Int) -> Prose? {
  if rng.below(100) < chance { Prose("Careful {rng.below(1_000)}.") } else { none }
}

// If there's anything to call, about one entry in three is a call.
fn draw_entries(edit rng: random.Rng, most: Size, callable: [Str]) -> List<Entry> {
  List.filled_by(1 + rng.below(most), _ => {
    if rng.below(3) == 0 and rng.choice(callable) is some(name) {
      return samples.call(name, draw_warning(edit rng, 30))
    }

    undo = List.filled_by(rng.below(4), _ => draw_action(edit rng, 20))
    samples.step(
      draw_action(edit rng, 5),
      undo.map(words => words[..]),
      is_atomic: rng.below(3) == 0,
      warning: draw_warning(edit rng, 50),
    )
  })
}

// A procedure mostly calls those after it, so that cycles are rare.
pub fn draw_procedure(edit rng: random.Rng, which: Size) -> List<Entry> {
  first_callable = if rng.below(8) == 0 { 0 } else { which + 1 }
  draw_entries(edit rng, 3, procedure_names[first_callable..])
}

pub fn draw_shelf(edit rng: random.Rng) -> Shelf {
  var shelf = Map<Text, List<Entry>>()
  for which, name in procedure_names {
    if rng.below(12) > 0 { shelf[name] = draw_procedure(edit rng, which) }
  }

  shelf
}

pub fn draw_runbook(edit rng: random.Rng, callable: [Str] = []) -> Runbook {
  safe_states = List.filled_by(1 + rng.below(2), i => {
    marks = draw_marks(edit rng, ["+", "-"], 70)
    "safe{i}{if marks.is_empty() { " +a" } else { marks }}"
  })

  steps = draw_entries(edit rng, 5, callable)
  samples.runbook(draw_marks(edit rng, ["+", "-"], 85), safe_states.map(words => words[..]), steps)
}

// Few drawn runbooks pass, so this draws until one does.
pub fn draw_publishable(edit rng: random.Rng, shelf: Shelf) -> Runbook {
  loop {
    drawn = draw_runbook(edit rng, procedure_names)
    if written_out(drawn, shelf) is some(flat) and may_be_published(flat) { return drawn }
  }
}
