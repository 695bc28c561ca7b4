import ./samples { call, runbook, saved, step }

// Every procedure is at revision 7.
fn expanded(take steps: List<Entry>, shelf: [(Str, List<Entry>)]) -> Expansion {
  expand(runbook("+up", ["normal +up"], steps), saved(shelf, revision: 7))
}

fn over(measure: Measure, most: Int) -> List<Problem> {
  [:too_large(TooLarge { measure, limit: most })]
}

test "calls are replaced by their steps, and each procedure is pinned once" {
  made = expanded(
    [step("a", ["un-a"]), call("outer", "From the call."), call("inner")],
    [
      ("outer", [call("inner"), step("b", ["un-b1", "un-b2"], warning: "Its own.")]),
      ("inner", [step("c")]),
    ],
  )

  steps = made.outline.steps
  expect made.problems.is_empty()
  expect steps.map(it => "{it.action.name}:{it.via.join(">")}").join(" ")
    == "a: c:outer>inner b:outer c:inner"
  expect steps.map(it => it.warnings.join(" "))
    == ["", "From the call.", "From the call. Its own.", ""]
  expect made.outline.undo_steps.map(it => "{it.action.name}:{it.undoes}")
    == ["un-a:0", "un-b1:2", "un-b2:2"]
  expect made.pins
    == [Pin { procedure: "outer", revision: 7 }, Pin { procedure: "inner", revision: 7 }]
}

test "a missing procedure is a problem, and still counts as called" {
  made = expanded([call("missing"), call("missing"), call("there")], [("there", [step("a")])])
  expect made.problems == [:unknown_procedure(UnknownProcedure { procedure: "missing" })]
  expect made.called == ["missing", "there"]
}

test "a cycle of calls is a problem" {
  made = expanded([call("a")], [("a", [call("b")]), ("b", [call("c")]), ("c", [call("b")])])
  expect made.problems == [:call_cycle(CallCycle { procedures: ["b", "c", "b"] })]
}

test "steps and undo steps are limited once calls are expanded" {
  shelf: List<(Str, List<Entry>)> = [("p", List.filled(100, step("a", ["x", "y"])))]
  expect expanded([call("p"), call("p")], shelf).problems.is_empty()
  expect expanded([call("p"), call("p"), step("b")], shelf).problems == over(:steps, 200)
  expect expanded([step("b", ["x", "y", "z"]), call("p"), call("p")], shelf).problems
    == over(:undo_steps, 400)
}

test "conditions are limited" {
  steps = List.filled_by(85, i => step("a +x{i} -y{i}", ["b ?z{i}"]))
  expect expanded(steps, []).problems.is_empty()
  expect expanded(steps + [step("c !another")], []).problems == over(:conditions, 256)
}

// Procedure p1 calls p2 `width` times, and so on down to p`depth`, which has `last`.
fn nested(depth: Size, width: Size, last: Entry) -> List<Problem> {
  names = List.filled_by(depth, i => "p{i + 1}")
  var shelf = List<(Str, List<Entry>)>()
  for i, name in names {
    shelf.push(
      (name, if names.get(i + 1) is some(next) { List.filled(width, call(next)) } else { [last] })
    )
  }

  expanded([call("p1")], shelf).problems
}

test "calls that go too deep, or multiply, are cut off" {
  expect nested(10, 1, step("a")).is_empty()
  expect nested(11, 1, step("a")) == over(:call_depth, 10)
  expect nested(9, 200, call("missing")).has(over(:calls, 200)[0])
}
