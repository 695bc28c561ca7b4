fn is_accepted(step_fields: Str) -> Bool {
  procedure = `{"title":"T","steps":[{"type":"step","name":"a",` + step_fields + "}]}"
  _ = json.decode_strict<Procedure>(procedure) catch _ { return false }
  true
}

test "a step can't contradict itself" {
  expect is_accepted(`"instruction":"Go.","requires":["x"],"removes":["x"]`)
  expect not is_accepted(`"instruction":"Go.","requires":["x"],"requires_absent":["x"]`)
  expect not is_accepted(`"instruction":"Go.","establishes":["x"],"removes":["x"]`)
}

test "a misspelled field is refused, since ignoring it would drop a requirement" {
  expect not is_accepted(`"instruction":"Go.","require":["x"]`)
}

test "a warning has to say something, and can't control a terminal" {
  expect is_accepted(`"instruction":"Go.","warning":"Careful.\n\tReally."`)
  expect not is_accepted(`"instruction":"Go.","warning":" \u00a0"`)
  expect not is_accepted(`"instruction":"Go.","warning":"\u001b[8mCareful."`)
}

expect Name.of("db-1_up") is not none
expect Name.of(each("", "Upper", "two words", "a/b")) is none
