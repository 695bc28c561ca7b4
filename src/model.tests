// A slow, plain checker for runbooks that have four conditions and no calls. It shares no code with
// the real one. Where that tracks what's known, this lists every state that the system may be in.
import random
import ./documents { Action, Name, Runbook, Step }
import ./samples

const conditions = ["a", "b", "c", "d"]

// A state is a number, with a bit for each condition that holds.
const state_count = 16

fn bits(names: [Name]) -> Int {
  names.sum(
    name => 1 << (conditions.find_where(it => it == name) else panic("it's one of the four"))
  )
}

fn fits(state: Int, holds: [Name], absent: [Name]) -> Bool {
  (state & bits(holds)) == bits(holds) and (state & bits(absent)) == 0
}

fn can_run(states: [Int], action: Action) -> Bool {
  states.all(state => fits(state, action.requires, action.requires_absent))
}

// The states after the action's effects on just the conditions in each of `parts`.
fn run(states: [Int], action: Action, parts: [Int]) -> List<Int> {
  var next = List<Int>()
  for state in states {
    for part in parts {
      next.push_unique((state | (bits(action.establishes) & part)) & ~(bits(action.removes) & part))
    }
  }

  next.sorted()
}

const whole = [state_count - 1]

fn every_state() -> List<Int> { List.filled_by(state_count, state => Int(state)) }

fn step_at(runbook: Runbook, at: Int) -> Step {
  :step(step) = runbook.steps[at] else panic("it has no calls")
  step
}

fn states_after(runbook: Runbook, count: Int) -> List<Int> {
  var states = every_state().filter(state => fits(state, runbook.start.holds, runbook.start.absent))
  for at in 0..count {
    states = run(states, step_at(runbook, at).action.value, whole)
  }

  states
}

// Whether one series of undo steps takes all of these states to the same safe state.
fn can_recover(runbook: Runbook, take states: List<Int>, begun: Int) -> Bool {
  var seen: List<List<Int>> = [states], next = 0
  while next < seen.size {
    now = seen[next]
    next += 1
    if runbook.safe_states.any(safe => now.all(state => fits(state, safe.holds, safe.absent))) {
      return true
    }

    for at in 0..begun {
      for undo in step_at(runbook, at).undo {
        if can_run(now, undo) { seen.push_unique(run(now, undo, whole)) }
      }
    }
  }

  false
}

pub fn can_recover_if_it_fails(runbook: Runbook, at: Int) -> Bool {
  (step, before) = (step_at(runbook, at), states_after(runbook, at))
  if step.atomic { return can_recover(runbook, before, at) }
  can_recover(runbook, run(before, step.action.value, every_state()), at + 1)
}

pub fn can_recover_once_done(runbook: Runbook, at: Int) -> Bool {
  can_recover(runbook, states_after(runbook, at + 1), at + 1)
}

pub fn may_be_published(runbook: Runbook) -> Bool {
  var is_warned = false
  for at in 0..runbook.steps.size {
    step = step_at(runbook, at)
    if not can_run(states_after(runbook, at), step.action.value) { return false }
    if step.warning is not none { is_warned = true }

    is_back = can_recover_once_done(runbook, at)
    if not is_warned and not (is_back and can_recover_if_it_fails(runbook, at)) { return false }
    if is_back { is_warned = false }
  }

  true
}

// Gives each condition one of two marks, with this chance in 100, in the notation of samples.tests.
fn draw_marks(edit rng: random.Rng, marks: [Str], chance: Int) -> Text {
  var words = ""
  for condition in conditions {
    if rng.below(100) < chance { words.add(" {marks[rng.below(2)]}{condition}") }
  }

  words
}

fn draw_action(edit rng: random.Rng, needs: Int) -> Text {
  "x{draw_marks(edit rng, ["?", "!"], needs)}{draw_marks(edit rng, ["+", "-"], 40)}"
}

pub fn draw_runbook(edit rng: random.Rng) -> Runbook {
  safe_states = List.filled_by(1 + rng.below(2), i => {
    marks = draw_marks(edit rng, ["+", "-"], 70)
    "safe{i}{if marks.is_empty() { " +a" } else { marks }}"
  })

  steps = List.filled_by(1 + rng.below(5), _ => {
    undo = List.filled_by(rng.below(4), _ => draw_action(edit rng, 20))
    samples.step(
      draw_action(edit rng, 5),
      undo.map(words => words[..]),
      is_atomic: rng.below(3) == 0,
      warning: if rng.below(2) == 0 { "Careful." } else { none },
    )
  })

  samples.runbook(draw_marks(edit rng, ["+", "-"], 85), safe_states.map(words => words[..]), steps)
}
