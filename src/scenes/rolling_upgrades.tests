// Incidents on long runbooks, which upgrade one host after another.
import server/scenarios
import /src/main { with_server }
import /src/samples
import ./incident_helpers { reader_of, report, reported, way_in }

// Such as "4 3 2 to normal".
fn countdown(first: Int, last: Int) -> Text {
  "{List.filled_by(first - last + 1, i => "{first - i} ").join("")}to normal"
}

test "skipping a notice leaves a long rolling upgrade its way back" with scenarios {
  set_time_limit(2m)
  with_server(() => {
    hosts = each(18, 39)
    ed = reader_of(samples.rolling(hosts))
    upgraded = reported(ed, "skip" + " done".repeat(5 * hosts))
    expect upgraded.text_at("next.step.name") == "all-clear"
    expect upgraded.text_at("next.step.mark") == "recoverable"

    finished = report(ed, upgraded, "done")
    expect way_in(finished) == countdown(5 * hosts + 1, 2)
    expect report(ed, finished, "back_out").text_at("status") == "backing_out"
  })
}

test "a host that's down after a skipped notice and an early all-clear has a way back"
    with scenarios {
  set_time_limit(2m)
  with_server(() => {
    ed = reader_of(samples.rolling(28, all_clear_after: 5))
    var shown = reported(ed, "skip")
    for kind in ("done ".repeat(98) + "failed").words() {
      expect shown.text_at("next.step.mark") == "recoverable"
      shown = report(ed, shown, kind)
    }

    expect shown.int_at("reports.99.step") == 100
    expect way_in(shown) == countdown(100, 2).replace(" 7 ", " ")
  })
}
