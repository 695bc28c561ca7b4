import random
import ./documents { Action, Entry, Runbook }
import ./expansion
import ./model
import ./samples { runbook, saved, step, unrelated_conditions, unrelated_steps }

// Describes the way back once all of these steps are done.
fn way_back(start: Str, safe_states: [Str], take steps: List<Entry>) -> Text {
  outline = expansion.expand(runbook(start, safe_states, steps), saved()).outline
  var known = Knowledge.of(outline.start), search = Search(outline)
  for done in outline.steps { known.complete(done.action) }
  match search.find(known, outline.steps.size) {
    :found(way) => {
      names = way.undo_steps.map(position => outline.undo_steps[position].action.name)
      "{names.join(" ")} => {outline.safe_states[way.safe_state].name}"
    }
    :dead_end(end) if end.search_gave_up => "gave up"
    :dead_end(end) => "{end.safe_state} needs {end.unmet.join(" ")}"
  }
}

test "steps are undone latest first, even those that the safe state doesn't mention" {
  expect way_back(
    "+serving +up",
    ["normal +serving"],
    [
      step("drain -serving", ["undrain +serving", "tell-team"]),
      step("stop -up", ["start +up", "warm-cache"]),
    ],
  ) == "start warm-cache undrain tell-team => normal"
}

test "undoing stops at the first safe state" {
  steps: List<Entry> = [
    step("drain -serving", ["undrain +serving"]),
    step("stop -up", ["start +up"]),
  ]
  expect way_back("+serving +up", ["normal +serving +up", "drained +up -serving"], steps)
    == "start => drained"
  expect way_back("+serving +up", ["off -up"], steps) == " => off"
}

test "an undo step waits until its requirements are met" {
  expect way_back(
    "+a +b",
    ["normal +a +b"],
    [step("first -a", ["un-first +a"]), step("second -b", ["un-second ?a +b"])],
  ) == "un-first un-second => normal"
}

test "a dead end names what the nearest safe state lacks" {
  expect way_back(
    "+up +data",
    ["far +x +y +z", "normal +up +data"],
    [step("stop -up", ["start +up"]), step("wipe -data", ["restore ?backup +data"])],
  ) == "normal needs data"
}

test "an undo step that would spoil the way back is left out" {
  expect way_back(
    "+up +backup",
    ["normal +up"],
    [step("wipe -up", ["restore ?backup +up"]), step("label", ["delete-backup -backup"])],
  ) == "restore => normal"
}

test "undo steps are reordered or repeated if they have to be" {
  expect way_back(
    "+up +a +b",
    ["normal +up +a +b"],
    [
      step("first -a", ["redo-a ?up -up +a"]),
      step("second -b", ["redo-b ?up -up +b"]),
      step("stop -up", ["start +up"]),
    ],
  ) == "start redo-b start redo-a start => normal"
}

test "many unrelated undo steps don't hide a way back, or the lack of one" {
  (all_hold, steps) = (unrelated_conditions(190), unrelated_steps(190))
  (start, safe) = ("{all_hold} +data +backup", "normal {all_hold} +data")
  spoiled = steps + [step("wipe -data", ["restore ?backup +data"]), step("x", ["drop -backup"])]
  expect way_back(start, [safe], spoiled).ends_with("u1 u0 => normal")
  expect way_back(start, [safe], steps + [step("wipe -data")]) == "normal needs data"
}

test "a search that's too large says that it gave up" {
  (all_hold, steps) = (unrelated_conditions(40), unrelated_steps(40))
  seesaw = step("both -a -b", ["left +a -b", "right +b -a"])
  safe = "normal {all_hold} +a +b"
  expect way_back(all_hold, [safe], steps + [seesaw]) == "normal needs a"

  // This one spoils 15 of the others, so their order may matter.
  spoils = List.filled_by(15, i => "-own{i}").join(" ")
  tangled = step("both -a -b", ["left +a -b {spoils}", "right +b -a"])
  expect way_back(all_hold, [safe], steps + [tangled]) == "gave up"
}

test "a safe state that one group can't reach is given up for another" {
  // The later group is already as "mixed" wants it, but the earlier one can't be.
  expect way_back(
    "+a +b +c +d",
    ["mixed +a +b -c", "normal +a -b +c +d"],
    [
      step("first -a", ["left +a -b", "right +b -a"]),
      step("second -c", ["redo-c +c -d", "redo-d +d", "drop-c -c"]),
    ],
  ) == "redo-c redo-d left => normal"
}

test "undo steps that are too tangled to search are still tried in their usual order" {
  var start = "+idle -notice", steps = List<Entry>()
  for i in 0..40 {
    start.add(" +up{i} -new{i}")
    steps.push(step("stop{i} -up{i} -idle", ["unstop{i} +up{i} +idle"]))
    steps.push(step("swap{i} +new{i}", [
      "ready{i} !up{i} +ready",
      "back{i} ?ready !up{i} -new{i} -ready",
    ]))
    steps.push(step("start{i} +up{i} +idle", ["unstart{i} ?idle -up{i} -idle"]))
  }

  steps.push(step("all-clear -notice", ["renotify +notice"]))
  way = way_back(start, ["normal {start}"], steps)
  expect way.starts_with("unstart39 ready39 back39 unstop39 unstart38 ")
    and way.words().count() == 162
}

// Describes a way from `known` to `safe`, by these undo steps, of which some have been tried.
fn way_again(known: Str, safe: Str, undo: [Str], failed: Str = "", done: Str = "") -> Text {
  outline = expansion.expand(runbook(known, ["safe {safe}"], [step("a", undo)]), saved()).outline
  var search = Search(outline)
  way = search.find_again(
    Knowledge.of(outline.start),
    1,
    named(outline, failed),
    named(outline, done),
  ) else return "none"
  way.undo_steps.map(position => outline.undo_steps[position].action.name).join(" ")
}

fn named(outline: Outline, names: Str) -> Set<Size> {
  Set.of(names.words().map(name => {
    outline.undo_steps.find_where(undo => undo.action.name == name) else panic("it's an undo step")
  }))
}

test "an undo step that has failed is left out, even if there's no way without it" {
  undo = ["gently +up", "force +up", "tell-team"]
  expect way_again("", "+up", undo, failed: "gently") == "force tell-team"
  expect way_again("", "+up", undo, failed: "gently force") == "none"
}

test "an undo step that's been done isn't repeated if another will do" {
  expect way_again("", "+up", ["gently +up", "force +up", "tell-team"], done: "gently")
    == "force tell-team"
}

test "a way that needs one repeat has no others" {
  undo = ["page", "stop -db", "start !db +db", "unlock +open", "mount ?open +disk", "tell-team"]
  done = "page stop start unlock mount"
  expect way_again("+db +open", "+db +disk", undo, done: done) == "mount tell-team"
  expect way_again("+db", "+db +disk", undo, done: done) == "unlock mount tell-team"
  expect way_again("+open +disk", "+db +disk", undo, done: done) == "stop start tell-team"
}

// It stops or starts one of the model's conditions, and may need that or another to be some way.
fn draw_switch(edit rng: random.Rng) -> Text {
  (names, which) = (["a", "b", "c", "d"], rng.below(4))
  (effect, before) = [("+", "!"), ("-", "?")][rng.below(2)]
  var words = "switch {effect}{names[which]}"
  if rng.below(2) == 0 { words.add(" {before}{names[which]}") }
  if rng.below(4) == 0 {
    words.add(" {["?", "!", "+", "-"][rng.below(4)]}{names[(which + 1 + rng.below(3)) % 4]}")
  }

  words
}

test "no combination of its repeats can be left out of a way" (seed: u64) {
  var rng = random.new(seed)
  for _ in 0..20 {
    undo = List.filled_by(10, _ => draw_switch(edit rng))
    known = ["+a +b +c", "+a +b -d", "+a +b +c -d"][rng.below(3)]
    drawn = runbook(known, ["safe +a +b +c +d"], [step("a", undo.map(words => words[..]))])
    (outline, actions) = (expansion.expand(drawn, saved()).outline, model.step_at(drawn, 0).undo)
    done = List.filled_by(10, position => Size(position)).filter(_ => rng.below(6) > 0)

    var search = Search(outline)
    way = search.find_again(Knowledge.of(outline.start), 1, Set(), Set.of(done)) else continue
    series = way.undo_steps.map(position => Int(position))
    expect works(drawn, series.map(position => actions[position]))
    for fewer in model.with_fewer(series, position => {
      done.any(it => it == position) or series.count(it => it == position) > 1
    }) {
      expect not works(drawn, fewer.map(position => actions[position]))
    }
  }
}

// Whether these actions take the runbook from its start to its first safe state.
fn works(drawn: Runbook, actions: [Action]) -> Bool {
  var states = model.states_after(drawn, 0)
  for action in actions {
    if not model.can_run(states, action) { return false }
    states = model.run(states, action, model.whole)
  }

  states.all(state => model.fits(state, drawn.safe_states[0].holds, drawn.safe_states[0].absent))
}

test "of 198 stops and their starts, only those are repeated that the way needs" {
  var up = "+hub", starts = List<Entry>(), stops = List<Entry>()
  for i in 0..99 {
    up.add(" +x{i} +y{i}")
    stops.push(step("s", ["stop-x{i} ?hub -x{i}", "stop-y{i} !x{i} -y{i}"]))
    starts.push(step("s", ["start-y{i} ?hub !y{i} +y{i}", "start-x{i} !x{i} ?y{i} +x{i}"]))
  }

  mend = step("s", ["stop-hub -hub", "mend !y7 +disk", "start-hub !hub +hub"])
  drafted = runbook(up, ["safe {up} +disk"], starts + [mend] + stops)
  outline = expansion.expand(drafted, saved()).outline
  done = Set.of(List.filled_by(outline.undo_steps.size, position => Size(position)))
  var search = Search(outline)
  way = search.find_again(Knowledge.of(outline.start), 199, Set(), done) else panic("there's one")
  expect way.undo_steps.map(position => outline.undo_steps[position].action.name).join(" ")
    == "stop-x7 stop-y7 mend start-y7 start-x7"
}
