import ./documents { Entry }
import ./expansion
import ./samples { runbook, saved, step, unrelated_conditions, unrelated_steps }

// Describes the way back once all of these steps are done.
fn way_back(start: Str, safe_states: [Str], take steps: List<Entry>) -> Text {
  outline = expansion.expand(runbook(start, safe_states, steps), saved()).outline
  var known = Knowledge.of(outline.start), search = Search(outline)
  for done in outline.steps { known.complete(done.action) }
  match search.find(known, outline.steps.size) {
    :found(way) => {
      names = way.undo_steps.map(position => outline.undo_steps[position].action.name)
      "{names.join(" ")} => {outline.safe_states[way.safe_state].name}"
    }
    :dead_end(end) if end.search_gave_up => "gave up"
    :dead_end(end) => "{end.safe_state} needs {end.unmet.join(" ")}"
  }
}

test "steps are undone latest first, even those that the safe state doesn't mention" {
  expect way_back(
    "+serving +up",
    ["normal +serving"],
    [
      step("drain -serving", ["undrain +serving", "tell-team"]),
      step("stop -up", ["start +up", "warm-cache"]),
    ],
  ) == "start warm-cache undrain tell-team => normal"
}

test "undoing stops at the first safe state" {
  steps: List<Entry> = [
    step("drain -serving", ["undrain +serving"]),
    step("stop -up", ["start +up"]),
  ]
  expect way_back("+serving +up", ["normal +serving +up", "drained +up -serving"], steps)
    == "start => drained"
  expect way_back("+serving +up", ["off -up"], steps) == " => off"
}

test "an undo step waits until its requirements are met" {
  expect way_back(
    "+a +b",
    ["normal +a +b"],
    [step("first -a", ["un-first +a"]), step("second -b", ["un-second ?a +b"])],
  ) == "un-first un-second => normal"
}

test "a dead end names what the nearest safe state lacks" {
  expect way_back(
    "+up +data",
    ["far +x +y +z", "normal +up +data"],
    [step("stop -up", ["start +up"]), step("wipe -data", ["restore ?backup +data"])],
  ) == "normal needs data"
}

test "an undo step that would spoil the way back is left out" {
  expect way_back(
    "+up +backup",
    ["normal +up"],
    [step("wipe -up", ["restore ?backup +up"]), step("label", ["delete-backup -backup"])],
  ) == "restore => normal"
}

test "undo steps are reordered or repeated if they have to be" {
  expect way_back(
    "+up +a +b",
    ["normal +up +a +b"],
    [
      step("first -a", ["redo-a ?up -up +a"]),
      step("second -b", ["redo-b ?up -up +b"]),
      step("stop -up", ["start +up"]),
    ],
  ) == "start redo-b start redo-a start => normal"
}

test "many unrelated undo steps don't hide a way back, or the lack of one" {
  (all_hold, steps) = (unrelated_conditions(190), unrelated_steps(190))
  (start, safe) = ("{all_hold} +data +backup", "normal {all_hold} +data")
  spoiled = steps + [step("wipe -data", ["restore ?backup +data"]), step("x", ["drop -backup"])]
  expect way_back(start, [safe], spoiled).ends_with("u1 u0 => normal")
  expect way_back(start, [safe], steps + [step("wipe -data")]) == "normal needs data"
}

test "a search that's too large says that it gave up" {
  (all_hold, steps) = (unrelated_conditions(40), unrelated_steps(40))
  seesaw = step("both -a -b", ["left +a -b", "right +b -a"])
  safe = "normal {all_hold} +a +b"
  expect way_back(all_hold, [safe], steps + [seesaw]) == "normal needs a"

  // This one spoils 15 of the others, so their order may matter.
  spoils = List.filled_by(15, i => "-own{i}").join(" ")
  tangled = step("both -a -b", ["left +a -b {spoils}", "right +b -a"])
  expect way_back(all_hold, [safe], steps + [tangled]) == "gave up"
}

test "a safe state that one group can't reach is given up for another" {
  // The later group is already as "mixed" wants it, but the earlier one can't be.
  expect way_back(
    "+a +b +c +d",
    ["mixed +a +b -c", "normal +a -b +c +d"],
    [
      step("first -a", ["left +a -b", "right +b -a"]),
      step("second -c", ["redo-c +c -d", "redo-d +d", "drop-c -c"]),
    ],
  ) == "redo-c redo-d left => normal"
}

test "undo steps that are too tangled to search are still tried in their usual order" {
  var start = "+idle -notice", steps = List<Entry>()
  for i in 0..40 {
    start.add(" +up{i} -new{i}")
    steps.push(step("stop{i} -up{i} -idle", ["unstop{i} +up{i} +idle"]))
    steps.push(step("swap{i} +new{i}", [
      "ready{i} !up{i} +ready",
      "back{i} ?ready !up{i} -new{i} -ready",
    ]))
    steps.push(step("start{i} +up{i} +idle", ["unstart{i} ?idle -up{i} -idle"]))
  }

  steps.push(step("all-clear -notice", ["renotify +notice"]))
  way = way_back(start, ["normal {start}"], steps)
  expect way.starts_with("unstart39 ready39 back39 unstop39 unstart38 ")
    and way.words().count() == 162
}
