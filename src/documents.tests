fn is_accepted(step_fields: Str) -> Bool {
  procedure = `{"title":"T","steps":[{"type":"step","name":"a",` + step_fields + "}]}"
  _ = json.decode_strict<Procedure>(procedure) catch _ { return false }
  true
}

test "a step can't contradict itself" {
  expect is_accepted(`"instruction":"Go.","requires":["x"],"removes":["x"]`)
  expect not is_accepted(`"instruction":"Go.","requires":["x"],"requires_absent":["x"]`)
  expect not is_accepted(`"instruction":"Go.","establishes":["x"],"removes":["x"]`)
}

test "a misspelled field is refused, since ignoring it would drop a requirement" {
  expect not is_accepted(`"instruction":"Go.","require":["x"]`)
}

test "a warning has to say something, and can't control a terminal" {
  expect is_accepted(`"instruction":"Go.","warning":"Careful.\n\tReally."`)
  expect not is_accepted(`"instruction":"Go.","warning":" \u00a0"`)
  expect not is_accepted(`"instruction":"Go.","warning":"\u001b[8mCareful."`)
}

expect Name.of("db-1_up") is not none
expect Name.of(each("", "Upper", "two words", "a/b")) is none

fn are_accepted(start: Str, safe_states: Str) -> Bool {
  steps = `"steps":[{"type":"call","procedure":"a"}]`
  runbook = "\{\"title\":\"T\",\"start\":{start},\"safe_states\":[{safe_states}],{steps}}"
  _ = json.decode_strict<Runbook>(runbook) catch _ { return false }
  true
}

test "a runbook has a start that's possible, and safe states that mean something" {
  (start, up) = (`{"holds":["x"]}`, `{"name":"up","holds":["x"]}`)
  expect are_accepted(start, up)
  expect not are_accepted(`{"holds":["x"],"absent":["x"]}`, up)
  expect not are_accepted(start, "")
  expect not are_accepted(start, `{"name":"anything"}`)
  expect not are_accepted(start, `{"name":"up","holds":["x"],"absent":["x"]}`)
  expect not are_accepted(start, "{up},{up}")
}
