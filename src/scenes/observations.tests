// What an observation does to the ways back.
import server/scenarios { Reply, TestClient, kill, power_loss, start }
import /src/documents { Entry, Runbook }
import /src/main { with_server }
import /src/samples { step }
import ./incident_helpers {
  allowed_in, expect_not_allowed, observation, observe, outlook_in, reader_of, report, report_of,
  reported, way_in,
}

test "observing what's unknown can open a way back that the edition lacks" with scenarios {
  with_server(() => {
    ed = reader_of(samples.full_disk())
    failed = reported(ed, "done done failed")
    expect allowed_in(failed) == "retry observed close" and way_in(failed) == "none"
    expect_not_allowed(ed, failed, report_of("back_out"))
    for words in ["+serving", "-serving", "+old-logs -db-up", "+misspelled"] {
      expect_not_allowed(ed, failed, observation(words))
    }

    expect way_in(observe(ed, failed, "+old-logs")) == "2 1 to as-before"
    purged = observe(ed, reported(ed, "done done failed"), "-old-logs")
    expect way_in(purged) == "2 1 to fixed" and allowed_in(purged) == "done retry back_out close"
  })
}

fn migration() -> Runbook {
  samples.runbook(
    "+serving +old-schema",
    ["normal +serving +old-schema"],
    [
      step("drain -serving", ["undrain +serving"]),
      step("migrate -old-schema", ["restore +old-schema"]),
    ],
  )
}

test "a step that's seen to have changed nothing isn't undone" with scenarios {
  with_server(() => {
    ed = reader_of(migration())
    failed = reported(ed, "done failed")
    expect way_in(failed) == "2 1 to normal"

    intact = observe(ed, failed, "+old-schema")
    expect way_in(intact) == "1 to normal"
    backing = report(ed, intact, "back_out")
    expect backing.int_at("next.undo_step.number") == 1
    expect report(ed, backing, "done").text_at("status") == "backed_out"

    expect way_in(observe(ed, reported(ed, "done failed"), "-old-schema")) == "2 1 to normal"
  })
}

test "an untouched step stays out through a retry and a restart, until it's done or fails again"
    with scenarios {
  with_server(() => {
    ed = reader_of(migration())
    retried = report(ed, observe(ed, reported(ed, "done failed"), "+old-schema"), "retry")
    expect way_in(retried) == "1 to normal" and retried.int_at("next.step.number") == 2
    expect_not_allowed(ed, retried, report_of("skip"))
    for occasion in ["if_it_fails", "once_done"] {
      expect way_in(retried, "next.step.{occasion}") == "2 1 to normal"
    }

    power_loss()
    start([])
    expect ed.get("/incidents/1").body == retried.body
    expect way_in(report(ed, retried, each("failed", "done"))) == "2 1 to normal"
  })
}

// Ed has done the first of these two steps, and the second has failed.
fn with_second_failed(start: Str, first: Entry, second: Entry) -> (TestClient, Reply) {
  ed = reader_of(samples.runbook("+serving {start}", ["normal +serving"], [first, second]))
  (ed, reported(ed, "done failed"))
}

const drain_step = step("drain -serving", ["undrain +serving"])

test "every change of the failed step has to be seen undone since it last failed" with scenarios {
  with_server(() => {
    (ed, failed) =
      with_second_failed("+old -new +up", drain_step, step("migrate -old +new +up", ["restore"]))
    half_seen = observe(ed, failed, "+old")
    expect way_in(half_seen) == "2 1 to normal"

    again = observe(ed, report(ed, half_seen, "retry failed"), "-new")
    expect way_in(again) == "2 1 to normal"
    expect way_in(observe(ed, again, "+old")) == "1 to normal"
  })
}

test "a step that changes nothing, or what was unknown before it, is still undone" with scenarios {
  with_server(() => {
    (start, words, seen) =
      each(("+old", "migrate +old", "+other"), ("+old", "migrate -old -other", "+old +other"))

    (ed, failed) = with_second_failed(start, drain_step, step(words, ["restore -other"]))
    looked = observe(ed, failed, seen)
    expect way_in(looked) == "2 1 to normal"
    if seen.contains("old") {
      expect way_in(observe(ed, report(ed, looked, "retry failed"), seen)) == "2 1 to normal"
    }
  })
}

test "what was observed at an earlier step counts as known before a later one" with scenarios {
  with_server(() => {
    (ed, _) = with_second_failed("", drain_step, step("migrate -old", ["restore +old"]))
    failed = report(ed, observe(ed, reported(ed, "failed"), "+old"), "retry done failed")
    expect way_in(observe(ed, failed, "+old")) == "1 to normal"
  })
}

test "after an undo step fails, an untouched step is only undone if nothing else will do"
    with scenarios {
  with_server(() => {
    twice = step("drain -serving", ["undrain +serving", "force +serving"])
    (ed, failed) =
      with_second_failed("+old", twice, step("migrate -old", ["restore +old +serving"]))
    forced = report(ed, observe(ed, failed, "+old"), "back_out failed")
    expect way_in(forced) == "2 to normal"
    expect way_in(report(ed, forced, "back_out failed")) == "3 to normal"
  })
}

test "an observation made while backing out doesn't leave the failed step out" with scenarios {
  with_server(() => {
    (ed, failed) = with_second_failed("+old", drain_step, step("migrate -old", ["tell", "restore"]))
    looked = observe(ed, report(ed, failed, "back_out failed"), "+old")
    expect way_in(looked) == "3 1 to normal"
  })
}

test "after an observation, the point of no return is where the way back is really lost"
    with scenarios {
  with_server(() => {
    ed = reader_of(
      samples.runbook(
        "+data",
        ["normal +data"],
        [
          step("migrate -data", ["restore ?snapshot +data"], warning: "Needs a snapshot."),
          step("verify"),
          step("delete -snapshot", warning: "Gone."),
        ],
      )
    )

    retried = report(ed, observe(ed, reported(ed, "failed"), "+snapshot"), "retry")
    expect outlook_in(retried) == `recoverable; 1 to normal; 1 to normal; ["Needs a snapshot."]`
    migrated = report(ed, retried, "done")
    expect outlook_in(migrated) == "recoverable; 1 to normal; 1 to normal; []"
    expect outlook_in(report(ed, migrated, "done"))
      == `point_of_no_return; none; none; `
        + `["This is a point of no return. Once you begin, there may be no way back.","Gone."]`

    edition = ed.get("/published/sample")
    expect [0, 1, 2].map(at => edition.text_at("plan.steps.{at}.mark")).join(" ")
      == "point_of_no_return past_no_return past_no_return"
  })
}

test "a point of no return that's seen to have done its harm is retried as past it" with scenarios {
  with_server(() => {
    steps: List<Entry> = [drain_step, step("wipe -data", warning: "Gone.")]
    ed = reader_of(samples.runbook("+serving +data", ["normal +serving +data"], steps))
    retried = reported(ed, "done failed retry")
    expect retried.int_at("next.step.number") == 2
    expect outlook_in(retried)
      == `point_of_no_return; none; none; `
        + `["This is a point of no return. Once you begin, there may be no way back.","Gone."]`

    again = report(ed, observe(ed, report(ed, retried, "failed"), "-data"), "retry")
    expect outlook_in(again)
      == `past_no_return; none; none; `
        + `["You are past a point of no return. There may be no way back from this step.","Gone."]`
  })
}

test "a way back leaves out a skipped step and an untouched one together" with scenarios {
  with_server(() => {
    normal = "+serving +data -notice"
    steps: List<Entry> = [
      step("notify +notice", ["retract -notice"]),
      drain_step,
      step("wipe -data", ["load +data"]),
    ]
    ed = reader_of(samples.runbook(normal, ["normal {normal}"], steps))
    failed = reported(ed, "skip done failed")
    expect way_in(failed) == "3 2 to normal"
    intact = observe(ed, failed, "+data")
    expect way_in(intact) == "2 to normal"

    retried = report(ed, intact, "retry")
    expect way_in(retried) == "2 to normal" and retried.int_at("next.step.number") == 3
    expect outlook_in(retried) == "recoverable; 3 2 to normal; 3 2 to normal; []"

    kill()
    start([])
    expect ed.get("/incidents/1").body == retried.body
  })
}
