// Starting, listing and closing incidents, and keeping their reports.
import json
import random
import tasks
import server/scenarios { Reply, power_loss, start, wait }
import /src/incident_model { Night }
import /src/main { with_server }
import /src/model
import /src/samples { step }
import ./helpers { drain, drain_with, log_in, member, publish, publish_as_rechecked, rechecked }
import ./incident_helpers {
  allowed_in, expect_not_allowed, outlook_in, put_report, reader_of, report, report_of, reported,
  start_incident, undrain, way_in,
}

test "an incident begins at step 1, knowing what its edition's start says" with scenarios {
  with_server(() => {
    var runbook = samples.full_disk()
    runbook.start.absent = ["paged"]
    runbook.steps.push(step("tell +told +all-clear"))
    (ed, ann) = (reader_of(runbook), log_in("ann"))
    started = start_incident(ed)
    expect started.status() == 201 and started.int_at("id") == 1
    expect started.text_at("runbook") == "sample" and started.int_at("edition") == 1
    expect started.text_at("standing") == "current" and started.json_at("closed") == "false"
    expect started.text_at("status") == "running"
    expect started.json_at("next.step") == ed.get("/published/sample").json_at("plan.steps.0")
    expect started.json_at("conditions")
      == `{"holds":["db-up","old-logs","serving"],"absent":["paged"],"unknown":["all-clear","told"]}`

    expect ann.get("/incidents/1").body == started.body
    expect ann.get("/incidents/2").status() == 404
    expect start_incident(ann).int_at("id") == 2
  })
}

test "only the latest edition starts an incident, whatever its standing" with scenarios {
  with_server(() => {
    (ed, ann) = (reader_of(samples.full_disk()), log_in("ann"))
    _ = ann.put("/procedures/drain/revisions/2", drain_with([]))
    _ = rechecked(ann, "sample", 1)
    expect start_incident(ed).text_at("standing") == "recheck_failed"

    _ = ann.put("/procedures/drain/revisions/3", drain)
    _ = publish_as_rechecked(log_in("root"), "sample")
    refused = start_incident(ed)
    expect refused.status() == 409 and refused.text_at("error") == "superseded"
    for edition in [-1, 0, 3] { expect start_incident(ed, edition: edition).status() == 404 }
    expect start_incident(ed, "missing").status() == 404
    expect start_incident(ed, edition: 2).int_at("id") == 2
  })
}

test "an incident goes through its steps, and is closed" with scenarios {
  with_server(() => {
    ed = reader_of(samples.full_disk())
    started = start_incident(ed)
    expect allowed_in(started) == "done failed back_out close" and way_in(started) == "to as-before"

    halfway = report(ed, started, "done done")
    expect halfway.int_at("next.step.number") == 3
      and halfway.int_at("next.step.warnings.size") == 2

    finished = report(ed, halfway, "done done")
    expect finished.text_at("status") == "finished" and finished.json_at("next") == "null"
    expect finished.json_at("way_back") == `{"undo_steps":[],"safe_state":"fixed"}`
    expect_not_allowed(ed, finished, report_of("done"))

    closed = report(ed, finished, "close")
    expect closed.text_at("status") == "finished" and closed.json_at("closed") == "true"
    expect allowed_in(closed) == "" and way_in(closed) == "none"
    expect_not_allowed(ed, closed, report_of("close"))
  })
}

test "backing out of a state that's already safe undoes nothing" with scenarios {
  with_server(() => {
    deploy = step("deploy +new", ["roll-back -new"])
    ed = reader_of(samples.runbook("-new", ["old -new", "new +new"], [deploy]))
    deployed = reported(ed, "done")
    expect way_in(deployed) == "to new"

    back = report(ed, deployed, "back_out")
    expect back.text_at("status") == "backed_out" and back.json_at("conditions.holds") == `["new"]`
  })
}

test "an undo step may remove what no safe state names, with no warning" with scenarios {
  with_server(() => {
    migrate = step("migrate -data", ["restore +data -orders"])
    ed = reader_of(samples.runbook("+data +orders", ["normal +data"], [migrate]))
    started = start_incident(ed)
    expect outlook_in(started) == "recoverable; 1 to normal; 1 to normal; []"

    back = report(ed, started, "done back_out done")
    expect back.text_at("status") == "backed_out"
    expect back.json_at("conditions.absent") == `["orders"]`
  })
}

test "an incident keeps its edition's steps through a later edition and a restart" with scenarios {
  with_server(() => {
    (ed, ann) = (reader_of(samples.full_disk()), log_in("ann"))
    _ = reported(ed, "done")
    reworded = drain_with([undrain]).replace("Do undrain.", "Rejoin the pool.")
    _ = ann.put("/procedures/drain/revisions/2", reworded)
    expect publish_as_rechecked(log_in("root"), "sample").int_at("edition") == 2

    power_loss()
    start([])
    shown = ed.get("/incidents/1")
    expect shown.int_at("reports.size") == 1 and shown.int_at("edition") == 1
    expect shown.text_at("standing") == "superseded"
    expect report(ed, shown, "back_out").text_at("next.undo_step.instruction") == "Do undrain."
  })
}

fn ids_in(page: Reply) -> List<Int> {
  List.filled_by(page.int_at("items.size"), at => page.int_at("items.{at}.id"))
}

test "open incidents and closed ones are listed apart, oldest first" with scenarios {
  with_server(() => {
    ed = reader_of(samples.full_disk())
    started = List.filled_by(12, _ => start_incident(ed))
    for id in [11, 2] { _ = report(ed, started[id - 1], "done done done done close") }

    closed = ed.get("/incidents?closed=true")
    expect ids_in(closed) == [2, 11] and closed.json_at("next") == "null"
    expect closed.json_at("items.0")
      == `{"id":2,"runbook":"sample","edition":1,"standing":"current","closed":true,`
        + `"status":"finished"}`

    first = ed.get("/incidents?limit=3")
    expect ids_in(first) == [1, 3, 4]
    _ = report(ed, started[3], "close")
    second = ed.get("/incidents?closed=false&after={first.text_at("next")}")
    expect ids_in(second) == [5, 6, 7, 8, 9, 10, 12] and second.json_at("next") == "null"
  })
}

test "a report is kept as it was sent, with who sent it and when" with scenarios {
  with_server(() => {
    (ed, ann) = (reader_of(samples.full_disk()), log_in("ann"))
    first = put_report(ann, start_incident(ed), `{"type":"done","note":"Slow.\nVery."}`)
    wait(1h)
    closed = report(ed, first, "close")
    (earlier, later) = (closed.text_at("reports.0.at"), closed.text_at("reports.1.at"))
    expect closed.json_at("reports").replace(earlier, "earlier").replace(later, "later")
      == `[{"type":"done","note":"Slow.\nVery.","step":1,"by":"ann","at":"earlier"},`
        + `{"type":"close","by":"ed","at":"later"}]`
    expect earlier.starts_with("2027-03-01T09:") and later.starts_with("2027-03-01T10:")
    expect closed.text_at("status") == "running" and closed.json_at("next") == "null"
  })
}

test "a report has to be well formed, and the next" with scenarios {
  with_server(() => {
    ed = reader_of(samples.full_disk())
    started = start_incident(ed)
    with_note = json.object().put("type", "done").put("note", "?").finish()
    for note in ["", " ", "\u{200b}", `\u001b[2J`, "x".repeat(2_001)] {
      expect put_report(ed, started, with_note.replace("?", note)).status() == 400
    }

    for body in [
      `{}`,
      `{"type":"pause"}`,
      `{"type":"done","step":1}`,
      `{"type":"done","holds":["serving"]}`,
      `{"type":"observed"}`,
      `{"type":"observed","holds":[],"absent":[]}`,
      `{"type":"observed","holds":["serving"],"absent":["db-up","serving"]}`,
    ] {
      expect put_report(ed, started, body).status() == 400
    }

    most = json.object().put("type", "observed").put("holds", List.filled(255, Text("serving")))
    expect put_report(ed, started, (copy most).put("absent", ["a"]).finish()).status() == 409
    expect put_report(ed, started, most.put("absent", ["a", "a"]).finish()).status() == 400

    expect ed.put("/incidents/2/reports/1", report_of("done")).status() == 404
    longest = put_report(ed, started, with_note.replace("?", "x".repeat(2_000)))
    _ = report(ed, longest, "close")
    for number in [-1, 0, 1, 2, 4] {
      refused = ed.put("/incidents/1/reports/{number}", report_of("done"))
      expect refused.status() == 409 and refused.text_at("error") == "not_next"
    }
  })
}

test "when two readers send the same report, it counts once" with scenarios {
  with_server(() => {
    ed = reader_of(samples.full_disk())
    (readers, started) = ([ed, member("flo", :reader)], start_incident(ed))
    expect put_report(member("wes", :waiting), started, report_of("done")).status() == 403

    replies = simulate(only: [], () => tasks.map_index(2, i => {
      put_report(readers[i], started, report_of("done"))
    }))

    expect replies.map(reply => reply.status()).sorted() == [201, 409]
    expect replies.any(reply => reply.status() == 409 and reply.text_at("error") == "not_next")
    shown = ed.get("/incidents/1")
    expect shown.int_at("next.step.number") == 2 and shown.int_at("reports.size") == 1
  })
}

test "whatever fails, a report that was acknowledged is kept, and counts once" with scenarios {
  with_server(() => {
    ed = reader_of(samples.full_disk())
    started = start_incident(ed)
    first_try = simulate(() => put_report(ed, started, report_of("done")))
    retry = put_report(ed, started, report_of("done"))
    if first_try.end is :status(201) { expect retry.text_at("error") == "not_next" }

    shown = ed.get("/incidents/1")
    expect shown.int_at("next.step.number") == 2 and shown.int_at("reports.size") == 1
  })
}

test "incidents agree with a model that lists every state the system may be in" (seed: u64)
    with scenarios {
  set_time_limit(2m)
  with_server(() => {
    (ann, root) = (member("ann", :author), log_in("root"))
    var rng = random.new(seed)
    for number in 1..=12 {
      drawn = model.draw_publishable(edit rng, Map())
      check = ann.put("/runbooks/drawn/revisions/{number}", json.encode(drawn))
      expect publish(root, "drawn", number, check).status() == 201
      edition = ann.get("/published/drawn").body
      for _ in 0..4 {
        var night = Night(drawn), shown = start_incident(ann, "drawn", number)
        for _ in 0..24 {
          night.expect_shown(shown.body, edition)
          (body, is_accepted) = night.draw_report(edit rng, shown.body)
          reply = put_report(ann, shown, body)
          expect reply.status() == if is_accepted { 201 } else { 409 }
          if is_accepted { shown = reply } else if allowed_in(shown) is "close" | "" { break }
        }
      }
    }
  })
}
