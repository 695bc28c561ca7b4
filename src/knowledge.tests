// The claims say that what's known is true. These tests show that no more is forgotten than has to
// be.

const switch_over = Action {
  name: "switch",
  instruction: "Switch over.",
  establishes: ["new_up", "logging"],
  removes: ["old_up", "frozen"],
}

fn at_start() -> Knowledge {
  Knowledge.of(Situation { holds: ["old_up", "logging", "paged"], absent: ["new_up", "frozen"] })
}

test "a condition that was never mentioned is neither held nor absent" {
  expect at_start().assures(["old_up"], ["new_up"])
  expect not at_start().assures(["other"], []) and not at_start().assures([], ["other"])
  expect at_start().unmet(["old_up", "new_up"], ["frozen", "other"]) == ["new_up", "other"]
}

test "a completed action has all of its effects" {
  var known = at_start()
  known.complete(switch_over)
  expect known.assures(["new_up", "logging", "paged"], ["old_up", "frozen"])
}

test "an interrupted action leaves unknown just what it would have changed" {
  var known = at_start()
  known.interrupt(switch_over)
  expect known.assures(["logging", "paged"], ["frozen"]) and known.facts.size == 3
}
