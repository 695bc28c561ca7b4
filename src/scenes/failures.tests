// Incidents in which a step or an undo step fails.
import server/scenarios
import /src/main { with_server }
import /src/samples { step }
import ./incident_helpers {
  allowed_in, expect_not_allowed, observe, put_report, reader_of, report, report_of, reported,
  undrain, way_in,
}

test "a step that fails leaves its effects unknown, and can be retried or undone" with scenarios {
  with_server(() => {
    ed = reader_of(samples.full_disk())
    failed = reported(ed, "done failed")
    expect failed.text_at("status") == "failed" and failed.int_at("reports.1.step") == 2
    expect failed.json_at("conditions.unknown") == `["db-up"]` and failed.json_at("next") == "null"
    expect allowed_in(failed) == "retry observed back_out close"
    expect way_in(failed) == "2 1 to as-before"

    retried = report(ed, failed, "retry")
    expect retried.text_at("status") == "running" and retried.int_at("next.step.number") == 2
    expect way_in(retried) == "2 1 to as-before"

    backing = report(ed, retried, "back_out")
    expect backing.text_at("status") == "backing_out"
    expect backing.json_at("next.undo_step")
      == ed.get("/published/sample").json_at("plan.undo_steps.1")

    back = report(ed, backing, "done done")
    expect back.text_at("status") == "backed_out" and allowed_in(back) == "close"
    expect back.json_at("next") == "null" and way_in(back) == "to as-before"
  })
}

test "a step that may have spoiled its own requirement waits for the engineer to look"
    with scenarios {
  with_server(() => {
    ed = reader_of(samples.full_disk())
    failed = reported(ed, "failed")
    expect failed.json_at("conditions.unknown") == `["serving"]`
    for kind in ["retry", "done"] { expect_not_allowed(ed, failed, report_of(kind)) }

    untouched = put_report(ed, failed, `{"type":"observed","holds":["serving"]}`)
    expect allowed_in(untouched) == "retry back_out close"
    expect untouched.json_at("reports.1")
      .starts_with(`{"type":"observed","holds":["serving"],"by":`)

    drained = observe(ed, reported(ed, "failed"), "-serving")
    expect allowed_in(drained) == "done back_out close"
    expect report(ed, drained, "done").int_at("next.step.number") == 2
  })
}

test "an atomic step that fails has changed nothing" with scenarios {
  with_server(() => {
    ed = reader_of(samples.full_disk(is_stop_atomic: true))
    failed = reported(ed, "done failed")
    expect failed.json_at("conditions.unknown") == "[]"
    expect allowed_in(failed) == "retry back_out close" and way_in(failed) == "1 to as-before"
  })
}

test "an undo step that fails can be retried, or found to have worked" with scenarios {
  with_server(() => {
    ed = reader_of(samples.full_disk())
    failed = reported(ed, "done done back_out failed")
    expect failed.json_at("reports.3").starts_with(`{"type":"failed","undo_step":2,"by":`)
    expect failed.json_at("conditions.unknown") == `["db-up"]` and way_in(failed) == "none"
    expect report(ed, failed, "retry done done").text_at("status") == "backed_out"

    started = observe(ed, reported(ed, "done done back_out failed"), "+db-up")
    expect way_in(started) == "1 to as-before"
  })
}

test "after an undo step fails, the way back goes around it" with scenarios {
  with_server(() => {
    forceful = step("drain ?serving -serving", [undrain, "force +serving"])
    ed = reader_of(samples.full_disk(forceful))
    backing = reported(ed, "done done back_out")
    expect way_in(backing) == "3 1 2 to as-before"
    failed = report(ed, backing, "done failed")
    expect way_in(failed) == "2 to as-before"
    stuck = report(ed, failed, "back_out failed")
    expect way_in(stuck) == "none" and allowed_in(stuck) == "retry observed close"
  })
}

test "after an undo step fails, the way back doesn't stop a healthy database" with scenarios {
  with_server(() => {
    ed = reader_of(
      samples.runbook(
        "+agent +db -new-config",
        ["normal +agent +db -new-config"],
        [
          step("stop-agent -agent", ["start-agent +agent"]),
          step("configure !agent +new-config", ["unconfigure !agent -new-config"]),
          step("start-agent +agent", ["stop-agent -agent"]),
          step("stop-db -db", ["start-db !db +db"], is_atomic: true),
          step("stop-agent -agent", ["start-agent +agent"]),
          step("start-agent +agent", ["stop-agent -agent"]),
          step("start-db +db", ["stop-db -db"]),
        ],
      )
    )

    failed = reported(ed, "{"done ".repeat(7)} back_out {"done ".repeat(6)} failed")
    expect failed.int_at("reports.14.undo_step") == 1 and way_in(failed) == "5 to normal"

    backing = report(ed, failed, "back_out")
    expect backing.int_at("next.undo_step.number") == 5
    expect report(ed, backing, "done").text_at("status") == "backed_out"
  })
}

test "only the latest undo step to fail can be retried" with scenarios {
  with_server(() => {
    stop = step("stop -up", ["gently +up", "force +up"])
    ed = reader_of(samples.runbook("+up", ["normal +up"], [stop]))
    failed = reported(ed, "done back_out failed")
    expect way_in(failed) == "2 to normal"
    stuck = report(ed, failed, "back_out failed")
    expect way_in(stuck) == "none"

    retried = report(ed, stuck, "retry")
    expect retried.int_at("next.undo_step.number") == 2 and way_in(retried) == "2 to normal"
  })
}
