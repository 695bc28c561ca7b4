import ./documents { Entry }
import ./expansion
import ./samples { runbook, step }

// Describes the way back once all of these steps are done.
fn way_back(start: Str, safe_states: [Str], take steps: List<Entry>) -> Text {
  outline = expansion.expand(runbook(start, safe_states, steps), _ => none).outline
  var known = Knowledge.of(outline.start), search = Search(outline)
  for done in outline.steps { known.complete(done.action) }
  match search.find(known, outline.steps.size) {
    :found(way) => {
      names = way.undo_steps.map(position => outline.undo_steps[position].action.name)
      "{names.join(" ")} => {outline.safe_states[way.safe_state].name}"
    }
    :dead_end(end) => "{end.safe_state} needs {end.unmet.join(" ")}"
  }
}

test "steps are undone latest first, even those that the safe state doesn't mention" {
  expect way_back(
    "+serving +up",
    ["normal +serving"],
    [
      step("drain -serving", ["undrain +serving", "tell-team"]),
      step("stop -up", ["start +up", "warm-cache"]),
    ],
  ) == "start warm-cache undrain tell-team => normal"
}

test "undoing stops at the first safe state" {
  steps: List<Entry> = [
    step("drain -serving", ["undrain +serving"]),
    step("stop -up", ["start +up"]),
  ]
  expect way_back("+serving +up", ["normal +serving +up", "drained +up -serving"], steps)
    == "start => drained"
  expect way_back("+serving +up", ["off -up"], steps) == " => off"
}

test "an undo step waits until its requirements are met" {
  expect way_back(
    "+a +b",
    ["normal +a +b"],
    [step("first -a", ["un-first +a"]), step("second -b", ["un-second ?a +b"])],
  ) == "un-first un-second => normal"
}

test "a dead end names what the nearest safe state lacks" {
  expect way_back(
    "+up +data",
    ["far +x +y +z", "normal +up +data"],
    [step("stop -up", ["start +up"]), step("wipe -data", ["restore ?backup +data"])],
  ) == "normal needs data"
}
