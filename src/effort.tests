// Spends all that one search may, and returns how many tries that was.
fn Effort.use_up(edit self) -> Int {
  @begin_search()
  var tries = 0
  while not @has_run_out() {
    @spend(100)
    tries += 100
  }

  tries
}

test "each search may use its own tries, and half of the shared ones that are left" {
  var effort = Effort()
  effort.begin_search()
  effort.spend(500)
  expect effort.use_up() == 200_500
  expect effort.use_up() == 100_500
  for _ in 0..20 { _ = effort.use_up() }
  expect effort.use_up() == 500
}
