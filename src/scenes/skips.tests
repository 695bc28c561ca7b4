// Skipping a step of an incident.
import tasks
import server/scenarios { power_loss, start }
import /src/main { with_server }
import /src/samples { step }
import ./helpers { member }
import ./incident_helpers {
  allowed_in, expect_not_allowed, put_report, reader_of, report, report_of, reported,
  start_incident, way_in,
}

test "a skip moves on, changes no condition, and is recorded with who sent it and why"
    with scenarios {
  with_server(() => {
    ed = reader_of(samples.bounce())
    started = start_incident(ed)
    expect allowed_in(started) == "done failed skip back_out close"

    skipped = report(ed, started, "skip")
    expect skipped.text_at("status") == "running" and skipped.int_at("next.step.number") == 2
    expect skipped.json_at("conditions")
      == `{"holds":["cache-up"],"absent":["notice"],"unknown":[]}`
    expect way_in(skipped) == "to normal"
    expect skipped.json_at("reports").replace(skipped.text_at("reports.0.at"), "now")
      == `[{"type":"skip","note":"No customers are affected.","step":1,"by":"ed","at":"now"}]`
  })
}

test "a skipped step isn't undone, and an undo step can't be skipped" with scenarios {
  with_server(() => {
    ed = reader_of(samples.bounce())
    stopped = reported(ed, "skip done")
    expect way_in(stopped) == "2 to normal"

    backing = report(ed, stopped, "back_out")
    expect backing.int_at("next.undo_step.number") == 2
    expect_not_allowed(ed, backing, report_of("skip"))
    expect report(ed, backing, "done").text_at("status") == "backed_out"
  })
}

test "the steps before a skipped one are still undone" with scenarios {
  with_server(() => {
    ed = reader_of(samples.bounce())
    skipped = reported(ed, "done skip")
    expect skipped.int_at("next.step.number") == 3 and way_in(skipped) == "1 to normal"
    expect skipped.json_at("conditions.holds") == `["cache-up","notice"]`

    later = report(ed, skipped, "done")
    expect later.int_at("next.step.number") == 4 and way_in(later) == "1 to normal"
  })
}

test "a step that has failed can't be skipped, even after a retry" with scenarios {
  with_server(() => {
    ed = reader_of(samples.bounce())
    failed = reported(ed, "skip failed")
    expect failed.json_at("conditions.unknown") == `["cache-up"]`
      and way_in(failed) == "2 to normal"
    expect_not_allowed(ed, failed, report_of("skip"))

    retried = report(ed, failed, "retry")
    expect retried.int_at("next.step.number") == 2
    expect allowed_in(retried) == "done failed back_out close"
    expect_not_allowed(ed, retried, report_of("skip"))

    done = report(ed, retried, "done")
    expect done.int_at("next.step.number") == 3
    expect allowed_in(done) == "done failed skip back_out close"
  })
}

test "a step can't be skipped if the one after it needs it" with scenarios {
  with_server(() => {
    ed = reader_of(samples.full_disk())
    expect_not_allowed(ed, start_incident(ed), report_of("skip"))
    expect_not_allowed(ed, reported(ed, "done"), report_of("skip"))

    unpurged = reported(ed, "done done skip")
    expect unpurged.int_at("next.step.number") == 4 and way_in(unpurged) == "2 1 to as-before"
  })
}

test "the step that's next doesn't say to undo a skipped one, though its edition does"
    with scenarios {
  with_server(() => {
    ed = reader_of(samples.bounce())
    (skipped, edition) = (reported(ed, "skip"), ed.get("/published/sample"))
    for occasion in ["if_it_fails", "once_done"] {
      expect way_in(edition, "plan.steps.1.{occasion}") == "2 1 to normal"
      expect way_in(skipped, "next.step.{occasion}") == "2 to normal"
    }

    expect skipped.text_at("next.step.mark") == "recoverable"
    expect skipped.json_at("next.step.warnings") == "[]"
  })
}

test "a step whose way back needed a skipped one is warned of as a point of no return"
    with scenarios {
  with_server(() => {
    ed = reader_of(
      samples.runbook(
        "+data -backup",
        ["normal +data"],
        [
          step("back-up +backup"),
          step("wipe -data", ["restore ?backup +data"]),
          step("load +data"),
        ],
      )
    )

    expect reported(ed, "done").text_at("next.step.mark") == "recoverable"

    skipped = reported(ed, "skip")
    expect skipped.text_at("next.step.mark") == "point_of_no_return"
    expect skipped.text_at("next.step.warnings.0").starts_with("This is a point of no return.")
    expect way_in(skipped) == "to normal" and way_in(skipped, "next.step.if_it_fails") == "none"

    wiped = report(ed, skipped, "done")
    expect wiped.text_at("next.step.mark") == "past_no_return" and way_in(wiped) == "none"
    expect allowed_in(wiped) == "done failed skip close"
  })
}

test "skipping a point of no return doesn't put the incident past it" with scenarios {
  with_server(() => {
    ed = reader_of(
      samples.runbook(
        "+data +up",
        ["normal +data +up"],
        [
          step("wipe -data", warning: "The data goes."),
          step("stop -up", ["start +up"], warning: "Tell the team."),
        ],
      )
    )

    expect reported(ed, "done").text_at("next.step.mark") == "past_no_return"

    skipped = reported(ed, "skip")
    expect skipped.text_at("next.step.mark") == "recoverable"
    expect skipped.json_at("next.step.warnings") == `["Tell the team."]`
    expect way_in(skipped, "next.step.once_done") == "1 to normal"
  })
}

test "skipping every step finishes an incident, which reads the same after a restart"
    with scenarios {
  with_server(() => {
    ed = reader_of(samples.bounce())
    finished = reported(ed, "skip skip skip skip")
    expect finished.text_at("status") == "finished" and way_in(finished) == "to normal"
    for at in 0..4 { expect finished.int_at("reports.{at}.step") == at + 1 }
    expect_not_allowed(ed, finished, report_of("skip"))

    stopped = reported(ed, "skip done")
    power_loss()
    start([])
    expect ed.get("/incidents/1").body == finished.body
    expect ed.get("/incidents/2").body == stopped.body
  })
}

test "a skip needs a note, no conditions, and the next number" with scenarios {
  with_server(() => {
    ed = reader_of(samples.bounce())
    started = start_incident(ed)
    for body in [
      `{"type":"skip"}`,
      `{"type":"skip","note":null}`,
      `{"type":"skip","note":""}`,
      `{"type":"skip","note":"\u200b"}`,
      `{"type":"skip","note":"Why.","holds":["notice"]}`,
      `{"type":"skip","note":"Why.","absent":[]}`,
    ] {
      expect put_report(ed, started, body).status() == 400
    }

    early = ed.put("/incidents/1/reports/2", report_of("skip"))
    expect early.status() == 409 and early.text_at("error") == "not_next"
    shown = ed.get("/incidents/1")
    expect shown.int_at("reports.size") == 0 and shown.int_at("next.step.number") == 1
  })
}

test "when one reader skips a step as another reports it done, only one of them counts"
    with scenarios {
  with_server(() => {
    readers = [reader_of(samples.bounce()), member("flo", :reader)]
    started = start_incident(readers[0])
    replies = simulate(only: [], () => tasks.map_index(2, i => {
      put_report(readers[i], started, report_of(["skip", "done"][i]))
    }))

    expect replies.map(reply => reply.status()).sorted() == [201, 409]
    shown = readers[0].get("/incidents/1")
    expect shown.int_at("next.step.number") == 2 and shown.int_at("reports.size") == 1
    expect way_in(shown) == if replies[0].status() == 201 { "to normal" } else { "1 to normal" }
  })
}
