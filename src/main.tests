// These tests run the real server on a simulated network, disk and clock.
import json
import random
import tasks
import server/access_test { Customer }
import server/request_search
import server/scenarios { Reply, power_loss, start, wait }
import ./incident_model { Night }
import ./model
import ./samples { call, step }
import ./scenes/helpers {
  drain, drain_with, log_in, member, publish, publish_as_rechecked, rechecked, runbook_of,
}
import ./scenes/incident_helpers {
  allowed_in, expect_not_allowed, observe, put_report, reader_of, report, report_of, reported,
  start_incident, undrain, way_in,
}

pub fn with_server(scenario: fn()) {
  scenarios.run(main, settings: ["ADMIN_NAME=root", "ADMIN_PASSWORD=root password"], scenario)
}

test "an incident begins at step 1, knowing what its edition's start says" with scenarios {
  with_server(() => {
    var runbook = samples.full_disk()
    runbook.start.absent = ["paged"]
    runbook.steps.push(step("tell +told +all-clear"))
    (ed, ann) = (reader_of(runbook), log_in("ann"))
    started = start_incident(ed)
    expect started.status() == 201 and started.int_at("id") == 1
    expect started.text_at("runbook") == "sample" and started.int_at("edition") == 1
    expect started.text_at("standing") == "current" and started.json_at("closed") == "false"
    expect started.text_at("status") == "running"
    expect started.json_at("next.step") == ed.get("/published/sample").json_at("plan.steps.0")
    expect started.json_at("conditions")
      == `{"holds":["db-up","old-logs","serving"],"absent":["paged"],"unknown":["all-clear","told"]}`

    expect ann.get("/incidents/1").body == started.body
    expect ann.get("/incidents/2").status() == 404
    expect start_incident(ann).int_at("id") == 2
  })
}

test "only the latest edition starts an incident, whatever its standing" with scenarios {
  with_server(() => {
    (ed, ann) = (reader_of(samples.full_disk()), log_in("ann"))
    _ = ann.put("/procedures/drain/revisions/2", drain_with([]))
    _ = rechecked(ann, "sample", 1)
    expect start_incident(ed).text_at("standing") == "recheck_failed"

    _ = ann.put("/procedures/drain/revisions/3", drain)
    _ = publish_as_rechecked(log_in("root"), "sample")
    refused = start_incident(ed)
    expect refused.status() == 409 and refused.text_at("error") == "superseded"
    for edition in [-1, 0, 3] { expect start_incident(ed, edition: edition).status() == 404 }
    expect start_incident(ed, "missing").status() == 404
    expect start_incident(ed, edition: 2).int_at("id") == 2
  })
}

test "an incident goes through its steps, and is closed" with scenarios {
  with_server(() => {
    ed = reader_of(samples.full_disk())
    started = start_incident(ed)
    expect allowed_in(started) == "done failed back_out close" and way_in(started) == "to as-before"

    halfway = report(ed, started, "done done")
    expect halfway.int_at("next.step.number") == 3
      and halfway.int_at("next.step.warnings.size") == 2

    finished = report(ed, halfway, "done done")
    expect finished.text_at("status") == "finished" and finished.json_at("next") == "null"
    expect finished.json_at("way_back") == `{"undo_steps":[],"safe_state":"fixed"}`
    expect_not_allowed(ed, finished, report_of("done"))

    closed = report(ed, finished, "close")
    expect closed.text_at("status") == "finished" and closed.json_at("closed") == "true"
    expect allowed_in(closed) == "" and way_in(closed) == "none"
    expect_not_allowed(ed, closed, report_of("close"))
  })
}

test "an incident keeps its edition's steps through a later edition and a restart" with scenarios {
  with_server(() => {
    (ed, ann) = (reader_of(samples.full_disk()), log_in("ann"))
    _ = reported(ed, "done")
    reworded = drain_with([undrain]).replace("Do undrain.", "Rejoin the pool.")
    _ = ann.put("/procedures/drain/revisions/2", reworded)
    expect publish_as_rechecked(log_in("root"), "sample").int_at("edition") == 2

    power_loss()
    start([])
    shown = ed.get("/incidents/1")
    expect shown.int_at("reports.size") == 1 and shown.int_at("edition") == 1
    expect shown.text_at("standing") == "superseded"
    expect report(ed, shown, "back_out").text_at("next.undo_step.instruction") == "Do undrain."
  })
}

fn ids_in(page: Reply) -> List<Int> {
  List.filled_by(page.int_at("items.size"), at => page.int_at("items.{at}.id"))
}

test "open incidents and closed ones are listed apart, oldest first" with scenarios {
  with_server(() => {
    ed = reader_of(samples.full_disk())
    started = List.filled_by(12, _ => start_incident(ed))
    for id in [11, 2] { _ = report(ed, started[id - 1], "done done done done close") }

    closed = ed.get("/incidents?closed=true")
    expect ids_in(closed) == [2, 11] and closed.json_at("next") == "null"
    expect closed.json_at("items.0")
      == `{"id":2,"runbook":"sample","edition":1,"standing":"current","closed":true,`
        + `"status":"finished"}`

    first = ed.get("/incidents?limit=3")
    expect ids_in(first) == [1, 3, 4]
    _ = report(ed, started[3], "close")
    second = ed.get("/incidents?closed=false&after={first.text_at("next")}")
    expect ids_in(second) == [5, 6, 7, 8, 9, 10, 12] and second.json_at("next") == "null"
  })
}

test "a report is kept as it was sent, with who sent it and when" with scenarios {
  with_server(() => {
    (ed, ann) = (reader_of(samples.full_disk()), log_in("ann"))
    first = put_report(ann, start_incident(ed), `{"type":"done","note":"Slow.\nVery."}`)
    wait(1h)
    closed = report(ed, first, "close")
    (earlier, later) = (closed.text_at("reports.0.at"), closed.text_at("reports.1.at"))
    expect closed.json_at("reports").replace(earlier, "earlier").replace(later, "later")
      == `[{"type":"done","note":"Slow.\nVery.","step":1,"by":"ann","at":"earlier"},`
        + `{"type":"close","by":"ed","at":"later"}]`
    expect earlier.starts_with("2027-03-01T09:") and later.starts_with("2027-03-01T10:")
    expect closed.text_at("status") == "running" and closed.json_at("next") == "null"
  })
}

test "a report has to be well formed, and the next" with scenarios {
  with_server(() => {
    ed = reader_of(samples.full_disk())
    started = start_incident(ed)
    with_note = json.object().put("type", "done").put("note", "?").finish()
    for note in ["", " ", "\u{200b}", `\u001b[2J`, "x".repeat(2_001)] {
      expect put_report(ed, started, with_note.replace("?", note)).status() == 400
    }

    for body in [
      `{}`,
      `{"type":"pause"}`,
      `{"type":"done","step":1}`,
      `{"type":"done","holds":["serving"]}`,
      `{"type":"observed"}`,
      `{"type":"observed","holds":[],"absent":[]}`,
      `{"type":"observed","holds":["serving"],"absent":["db-up","serving"]}`,
    ] {
      expect put_report(ed, started, body).status() == 400
    }

    most = json.object().put("type", "observed").put("holds", List.filled(255, Text("serving")))
    expect put_report(ed, started, (copy most).put("absent", ["a"]).finish()).status() == 409
    expect put_report(ed, started, most.put("absent", ["a", "a"]).finish()).status() == 400

    expect ed.put("/incidents/2/reports/1", report_of("done")).status() == 404
    longest = put_report(ed, started, with_note.replace("?", "x".repeat(2_000)))
    _ = report(ed, longest, "close")
    for number in [-1, 0, 1, 2, 4] {
      refused = ed.put("/incidents/1/reports/{number}", report_of("done"))
      expect refused.status() == 409 and refused.text_at("error") == "not_next"
    }
  })
}

test "when two readers send the same report, it counts once" with scenarios {
  with_server(() => {
    ed = reader_of(samples.full_disk())
    (readers, started) = ([ed, member("flo", :reader)], start_incident(ed))
    expect put_report(member("wes", :waiting), started, report_of("done")).status() == 403

    replies = simulate(only: [], () => tasks.map_index(2, i => {
      put_report(readers[i], started, report_of("done"))
    }))

    expect replies.map(reply => reply.status()).sorted() == [201, 409]
    expect replies.any(reply => reply.status() == 409 and reply.text_at("error") == "not_next")
    shown = ed.get("/incidents/1")
    expect shown.int_at("next.step.number") == 2 and shown.int_at("reports.size") == 1
  })
}

test "whatever fails, a report that was acknowledged is kept, and counts once" with scenarios {
  with_server(() => {
    ed = reader_of(samples.full_disk())
    started = start_incident(ed)
    first_try = simulate(() => put_report(ed, started, report_of("done")))
    retry = put_report(ed, started, report_of("done"))
    if first_try.end is :status(201) { expect retry.text_at("error") == "not_next" }

    shown = ed.get("/incidents/1")
    expect shown.int_at("next.step.number") == 2 and shown.int_at("reports.size") == 1
  })
}

test "incidents agree with a model that lists every state the system may be in" (seed: u64)
    with scenarios {
  set_time_limit(2m)
  with_server(() => {
    (ann, root) = (member("ann", :author), log_in("root"))
    var rng = random.new(seed)
    for number in 1..=12 {
      drawn = model.draw_publishable(edit rng, Map())
      check = ann.put("/runbooks/drawn/revisions/{number}", json.encode(drawn))
      expect publish(root, "drawn", number, check).status() == 201
      edition = ann.get("/published/drawn").body
      for _ in 0..4 {
        var night = Night(drawn), shown = start_incident(ann, "drawn", number)
        for _ in 0..24 {
          night.expect_shown(shown.body, edition)
          (body, is_accepted) = night.draw_report(edit rng, shown.body)
          reply = put_report(ann, shown, body)
          expect reply.status() == if is_accepted { 201 } else { 409 }
          if is_accepted { shown = reply } else if allowed_in(shown) is "close" | "" { break }
        }
      }
    }
  })
}

// ## Skipping a step

test "a skip moves on, changes no condition, and is recorded with who sent it and why"
    with scenarios {
  with_server(() => {
    ed = reader_of(samples.bounce())
    started = start_incident(ed)
    expect allowed_in(started) == "done failed skip back_out close"

    skipped = report(ed, started, "skip")
    expect skipped.text_at("status") == "running" and skipped.int_at("next.step.number") == 2
    expect skipped.json_at("conditions")
      == `{"holds":["cache-up"],"absent":["notice"],"unknown":[]}`
    expect way_in(skipped) == "to normal"
    expect skipped.json_at("reports").replace(skipped.text_at("reports.0.at"), "now")
      == `[{"type":"skip","note":"No customers are affected.","step":1,"by":"ed","at":"now"}]`
  })
}

test "a skipped step isn't undone, and an undo step can't be skipped" with scenarios {
  with_server(() => {
    ed = reader_of(samples.bounce())
    stopped = reported(ed, "skip done")
    expect way_in(stopped) == "2 to normal"

    backing = report(ed, stopped, "back_out")
    expect backing.int_at("next.undo_step.number") == 2
    expect_not_allowed(ed, backing, report_of("skip"))
    expect report(ed, backing, "done").text_at("status") == "backed_out"
  })
}

test "the steps before a skipped one are still undone" with scenarios {
  with_server(() => {
    ed = reader_of(samples.bounce())
    skipped = reported(ed, "done skip")
    expect skipped.int_at("next.step.number") == 3 and way_in(skipped) == "1 to normal"
    expect skipped.json_at("conditions.holds") == `["cache-up","notice"]`

    later = report(ed, skipped, "done")
    expect later.int_at("next.step.number") == 4 and way_in(later) == "1 to normal"
  })
}

test "a step that has failed can't be skipped, even after a retry" with scenarios {
  with_server(() => {
    ed = reader_of(samples.bounce())
    failed = reported(ed, "skip failed")
    expect failed.json_at("conditions.unknown") == `["cache-up"]`
      and way_in(failed) == "2 to normal"
    expect_not_allowed(ed, failed, report_of("skip"))

    retried = report(ed, failed, "retry")
    expect retried.int_at("next.step.number") == 2
    expect allowed_in(retried) == "done failed back_out close"
    expect_not_allowed(ed, retried, report_of("skip"))

    done = report(ed, retried, "done")
    expect done.int_at("next.step.number") == 3
    expect allowed_in(done) == "done failed skip back_out close"
  })
}

test "a step can't be skipped if the one after it needs it" with scenarios {
  with_server(() => {
    ed = reader_of(samples.full_disk())
    expect_not_allowed(ed, start_incident(ed), report_of("skip"))
    expect_not_allowed(ed, reported(ed, "done"), report_of("skip"))

    unpurged = reported(ed, "done done skip")
    expect unpurged.int_at("next.step.number") == 4 and way_in(unpurged) == "2 1 to as-before"
  })
}

test "the step that's next doesn't say to undo a skipped one, though its edition does"
    with scenarios {
  with_server(() => {
    ed = reader_of(samples.bounce())
    (skipped, edition) = (reported(ed, "skip"), ed.get("/published/sample"))
    for occasion in ["if_it_fails", "once_done"] {
      expect way_in(edition, "plan.steps.1.{occasion}") == "2 1 to normal"
      expect way_in(skipped, "next.step.{occasion}") == "2 to normal"
    }

    expect skipped.text_at("next.step.mark") == "recoverable"
    expect skipped.json_at("next.step.warnings") == "[]"
  })
}

test "a step whose way back needed a skipped one is warned of as a point of no return"
    with scenarios {
  with_server(() => {
    ed = reader_of(
      samples.runbook(
        "+data -backup",
        ["normal +data"],
        [
          step("back-up +backup"),
          step("wipe -data", ["restore ?backup +data"]),
          step("load +data"),
        ],
      )
    )

    expect reported(ed, "done").text_at("next.step.mark") == "recoverable"

    skipped = reported(ed, "skip")
    expect skipped.text_at("next.step.mark") == "point_of_no_return"
    expect skipped.text_at("next.step.warnings.0").starts_with("This is a point of no return.")
    expect way_in(skipped) == "to normal" and way_in(skipped, "next.step.if_it_fails") == "none"

    wiped = report(ed, skipped, "done")
    expect wiped.text_at("next.step.mark") == "past_no_return" and way_in(wiped) == "none"
    expect allowed_in(wiped) == "done failed skip close"
  })
}

test "skipping a point of no return doesn't put the incident past it" with scenarios {
  with_server(() => {
    ed = reader_of(
      samples.runbook(
        "+data +up",
        ["normal +data +up"],
        [
          step("wipe -data", warning: "The data goes."),
          step("stop -up", ["start +up"], warning: "Tell the team."),
        ],
      )
    )

    expect reported(ed, "done").text_at("next.step.mark") == "past_no_return"

    skipped = reported(ed, "skip")
    expect skipped.text_at("next.step.mark") == "recoverable"
    expect skipped.json_at("next.step.warnings") == `["Tell the team."]`
    expect way_in(skipped, "next.step.once_done") == "1 to normal"
  })
}

test "skipping every step finishes an incident, which reads the same after a restart"
    with scenarios {
  with_server(() => {
    ed = reader_of(samples.bounce())
    finished = reported(ed, "skip skip skip skip")
    expect finished.text_at("status") == "finished" and way_in(finished) == "to normal"
    for at in 0..4 { expect finished.int_at("reports.{at}.step") == at + 1 }
    expect_not_allowed(ed, finished, report_of("skip"))

    stopped = reported(ed, "skip done")
    power_loss()
    start([])
    expect ed.get("/incidents/1").body == finished.body
    expect ed.get("/incidents/2").body == stopped.body
  })
}

test "a skip needs a note, no conditions, and the next number" with scenarios {
  with_server(() => {
    ed = reader_of(samples.bounce())
    started = start_incident(ed)
    for body in [
      `{"type":"skip"}`,
      `{"type":"skip","note":null}`,
      `{"type":"skip","note":""}`,
      `{"type":"skip","note":"\u200b"}`,
      `{"type":"skip","note":"Why.","holds":["notice"]}`,
      `{"type":"skip","note":"Why.","absent":[]}`,
    ] {
      expect put_report(ed, started, body).status() == 400
    }

    early = ed.put("/incidents/1/reports/2", report_of("skip"))
    expect early.status() == 409 and early.text_at("error") == "not_next"
    shown = ed.get("/incidents/1")
    expect shown.int_at("reports.size") == 0 and shown.int_at("next.step.number") == 1
  })
}

test "when one reader skips a step as another reports it done, only one of them counts"
    with scenarios {
  with_server(() => {
    readers = [reader_of(samples.bounce()), member("flo", :reader)]
    started = start_incident(readers[0])
    replies = simulate(only: [], () => tasks.map_index(2, i => {
      put_report(readers[i], started, report_of(["skip", "done"][i]))
    }))

    expect replies.map(reply => reply.status()).sorted() == [201, 409]
    shown = readers[0].get("/incidents/1")
    expect shown.int_at("next.step.number") == 2 and shown.int_at("reports.size") == 1
    expect way_in(shown) == if replies[0].status() == 201 { "to normal" } else { "1 to normal" }
  })
}

// Such as "4 3 2 to normal".
fn countdown(first: Int, last: Int) -> Text {
  "{List.filled_by(first - last + 1, i => "{first - i} ").join("")}to normal"
}

test "skipping a notice leaves a long rolling upgrade its way back" with scenarios {
  set_time_limit(2m)
  with_server(() => {
    hosts = each(18, 39)
    ed = reader_of(samples.rolling(hosts))
    upgraded = reported(ed, "skip" + " done".repeat(5 * hosts))
    expect upgraded.text_at("next.step.name") == "all-clear"
    expect upgraded.text_at("next.step.mark") == "recoverable"

    finished = report(ed, upgraded, "done")
    expect way_in(finished) == countdown(5 * hosts + 1, 2)
    expect report(ed, finished, "back_out").text_at("status") == "backing_out"
  })
}

test "a host that's down after a skipped notice and an early all-clear has a way back"
    with scenarios {
  set_time_limit(2m)
  with_server(() => {
    ed = reader_of(samples.rolling(28, all_clear_after: 5))
    var shown = reported(ed, "skip")
    for kind in ("done ".repeat(98) + "failed").words() {
      expect shown.text_at("next.step.mark") == "recoverable"
      shown = report(ed, shown, kind)
    }

    expect shown.int_at("reports.99.step") == 100
    expect way_in(shown) == countdown(100, 2).replace(" 7 ", " ")
  })
}

// ## Every route

// Everyone on a server is in one team, so its "customers" share everything.
fn set_up_team(name: Str) -> Customer {
  (admin, author) = (member("{name}-admin", :admin), member("{name}-author", :author))
  (reader, waiting) = (member("{name}-reader", :reader), member("{name}-waiting", :waiting))
  _ = author.put("/procedures/{name}/revisions/1", drain)
  check = author.put("/runbooks/{name}/revisions/1", runbook_of([call(name)]))
  _ = publish(admin, name, 1, check)
  _ = author.put("/runbooks/{name}/revisions/2", runbook_of([call(name), step("look")]))
  seen = observe(reader, report(reader, start_incident(reader, name), "failed"), "+serving")
  _ = report(reader, seen, "back_out")
  same = "{name}-spare password"
  passwords = json.object().put("old_password", same).put("new_password", same).finish()
  expect member("{name}-spare", :waiting).post("/password", passwords).status() == 200
  Customer {
    people: [admin, author, reader, waiting],
    refused: [
      (author, "/members/*"),
      (author, "POST /runbooks/:name/revisions/:revision/publish"),
      (reader, "/* except /published/* /incidents/* /join /login /logout /password /healthz"),
      (waiting, "/* except /join /login /logout /password /healthz"),
    ],
  }
}

test "each route refuses those who may not use it" with scenarios {
  set_time_limit(5m)
  access_test.run(with_server, set_up_team, [:shared("/*")])
}

// This sends thousands of generated requests, and fails if one breaks a rule in state.stet, causes
// a panic or gets a 500.
test "no sequence of requests breaks a rule" (seed: request_search.Seed) with scenarios {
  set_time_limit(5m)
  request_search.run(with_server, seed, set_up_team)
}
