// The claims say that a plan which passes is right. These tests show that right ones do pass.
import ./documents { Action, SafeState, Situation }
import ./outlines { OutlineStep, UndoStep }

// Two steps, "drain" and then "stop". Undoing the first needs the second undone.
fn two_steps(is_atomic: Bool) -> Outline {
  drain = Action { name: "drain", instruction: "Go.", removes: ["serving"] }
  stop = Action { name: "stop", instruction: "Go.", requires_absent: ["serving"], removes: ["up"] }
  undrain = Action {
    name: "undrain",
    instruction: "Go.",
    requires: ["up"],
    establishes: ["serving"],
  }

  restart = Action { name: "restart", instruction: "Go.", establishes: ["up"] }
  Outline {
    start: Situation { holds: ["serving", "up"] },
    safe_states: [SafeState { name: "normal", holds: ["serving"] }],
    steps: [OutlineStep { action: drain }, OutlineStep { action: stop, atomic: is_atomic }],
    undo_steps: [UndoStep { undoes: 0, action: undrain }, UndoStep { undoes: 1, action: restart }],
  }
}

fn way(undo_steps: [Size]) -> WayBack { WayBack { undo_steps: copy undo_steps, safe_state: 0 } }

fn works_if_stop_fails(is_atomic: Bool, take if_it_fails: WayBack) -> Bool {
  first = Recovery { if_it_fails: way([0]), once_done: way([0]) }
  second = Recovery { if_it_fails, once_done: way([1, 0]) }
  Plan { outline: two_steps(is_atomic), recoveries: [first, second] }.ways_back_work()
}

test "a way back has to work whether or not the failed step took effect" {
  expect works_if_stop_fails(false, way([1, 0]))
  expect not works_if_stop_fails(false, way([0]))
  expect not works_if_stop_fails(false, way([0, 1]))
}

test "an atomic step that fails has done nothing, so it isn't undone" {
  expect works_if_stop_fails(true, way([0]))
  expect not works_if_stop_fails(true, way([1, 0]))
}

test "a way back has to reach a declared safe state, by undo steps that exist" {
  expect not works_if_stop_fails(false, way([]))
  expect not works_if_stop_fails(false, way([1]))
  expect not works_if_stop_fails(false, way([1, 0, 2]))
  expect not works_if_stop_fails(false, WayBack { undo_steps: [1, 0], safe_state: 1 })
}

fn without_ways_back() -> Plan {
  stuck = Recovery { if_it_fails: none, once_done: none }
  Plan { outline: two_steps(false), recoveries: [stuck, stuck] }
}

test "a plan isn't publishable unless its author's warning comes before the point of no return" {
  var plan = without_ways_back()
  plan.outline.steps[1].warnings.push("Too late.")
  expect not plan.is_publishable()
  plan.outline.steps[0].warnings.push("In time.")
  expect plan.is_publishable()
}

test "a plan isn't publishable if a step past the point of no return has a loss and no warning" {
  var plan = without_ways_back()
  plan.outline.steps[0].warnings.push("In time.")
  expect plan.is_publishable()
  plan.outline.undo_steps[1].action.requires.push("unheard-of")
  expect not plan.is_publishable()
  plan.outline.steps[1].warnings.push("It stays down.")
  expect plan.is_publishable()
}

test "a plan isn't publishable if a step can't run, or a way back doesn't work" {
  var plan = without_ways_back()
  plan.outline.steps[0].warnings.push("In time.")
  if each(true, false) {
    plan.outline.steps[1].action.requires.push("unheard-of")
  } else {
    plan.recoveries[1].once_done = way([0])
  }

  expect not plan.is_publishable()
}
