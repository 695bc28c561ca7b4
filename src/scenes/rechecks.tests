// Rechecking a procedure's callers once it has changed.
import json
import tasks
import server/scenarios { kill, move_clock, power_loss, set_disk_fault, start, wait }
import /src/main { with_server }
import /src/samples { call, step }
import ./helpers {
  calling, drafted, drain, drain_with, log_in, member, publish, rechecked, restart, runbook_of,
}

test "a changed procedure rechecks its callers, direct or not, and no others" with scenarios {
  with_server(() => {
    ann = member("ann", :author)
    _ = ann.put("/procedures/drain/revisions/1", drain)
    _ = ann.put("/procedures/outer/revisions/1", calling("drain"))
    _ = ann.put("/runbooks/direct/revisions/1", restart)
    _ = ann.put("/runbooks/indirect/revisions/1", runbook_of([call("outer")]))
    unrelated = ann.put("/runbooks/unrelated/revisions/1", runbook_of([step("look")]))

    changed = ann.put("/procedures/drain/revisions/2", drain_with([]))
    expect changed.json_at("rechecking") == `["direct","indirect"]`
    for name in ["direct", "indirect"] {
      expect rechecked(ann, name, 1).text_at("problems.0.type") == "missing_warning"
    }

    expect rechecked(ann, "unrelated", 1).text_at("check") == unrelated.text_at("check")

    _ = ann.put("/procedures/drain/revisions/3", drain)
    mended = rechecked(ann, "indirect", 1)
    expect mended.text_at("status") == "passed" and mended.int_at("procedures.1.revision") == 3
  })
}

test "a runbook is rechecked when a missing procedure arrives, or a call is added" with scenarios {
  with_server(() => {
    ann = member("ann", :author)
    _ = ann.put("/runbooks/restart/revisions/1", restart)
    _ = ann.put("/procedures/drain/revisions/1", calling("inner"))
    expect rechecked(ann, "restart", 1).text_at("problems.0.procedure") == "inner"
    _ = ann.put("/procedures/inner/revisions/1", drain)
    expect rechecked(ann, "restart", 1).text_at("status") == "passed"
  })
}

// This runs many times, with a crash, a power loss or a disk fault at each write in turn.
test "whatever fails, a procedure that was saved has its callers rechecked" with scenarios {
  with_server(() => {
    ann = member("ann", :author)
    _ = ann.put("/procedures/drain/revisions/1", drain)
    for name in ["a", "b"] { _ = ann.put("/runbooks/{name}/revisions/1", restart) }

    first_try = simulate(() => {
      reply = ann.put("/procedures/drain/revisions/2", drain_with([]))
      wait(2s)
      reply
    })

    retry = ann.put("/procedures/drain/revisions/2", drain_with([]))
    if first_try.end is :status(201) { expect retry.status() == 409 }
    for name in ["a", "b"] {
      check = rechecked(ann, name, 1)
      expect check.text_at("status") == "failed" and check.int_at("procedures.0.revision") == 2
    }
  })
}

test "a recheck that a crash put off runs, though the clock has been set back" with scenarios {
  with_server(() => {
    (ann, _, _) = drafted()
    _ = simulate(only: [:crash], () => ann.put("/procedures/drain/revisions/2", drain))
    kill()
    move_clock(-24h)
    start([])
    expect rechecked(ann, "restart", 1).text_at("status") == "passed"
  })
}

test "whatever the clock does around a procedure's change, its callers are rechecked"
    with scenarios {
  with_server(() => {
    (ann, _, _) = drafted()
    for name in ["a", "b"] { _ = ann.put("/runbooks/{name}/revisions/1", restart) }
    move_clock(each(-240h, 240h))

    // A slow disk keeps the rechecks waiting while the clock moves.
    set_disk_fault(:slow(1s))
    expect ann.put("/procedures/drain/revisions/2", drain_with([])).status() == 201
    move_clock(each(-87_600h, -10m, 240h))
    if each(false, true) {
      power_loss()
      start([])
    }

    set_disk_fault(:ok)
    root = log_in("root")  // A jump of years ends the earlier sessions.
    for name in ["a", "b", "restart"] {
      expect rechecked(root, name, 1).text_at("status") == "failed"
    }
  })
}

test "rechecks keep up with authors who save while they run" with scenarios {
  with_server(() => {
    (ann, _, _) = drafted()
    for name in ["a", "b"] { _ = ann.put("/runbooks/{name}/revisions/1", restart) }

    set_disk_fault(:slow(100ms))
    _ = ann.put("/procedures/drain/revisions/2", drain)
    saves = [("/runbooks/restart/revisions/2", restart), ("/procedures/drain/revisions/3", drain)]
    statuses =
      simulate(only: [], () => tasks.map_index(2, i => ann.put(saves[i].0, saves[i].1).status()))
    expect statuses == [201, 201]
    for (name, revision) in [("a", 1), ("b", 1), ("restart", 2)] {
      expect rechecked(ann, name, revision).int_at("procedures.0.revision") == 3
    }

    expect ann.get("/runbooks/restart/revisions/1/check").status() == 404
  })
}

test "the published revision is rechecked until another replaces it" with scenarios {
  with_server(() => {
    (ann, rex, check) = drafted()
    _ = publish(rex, "restart", 1, check)
    draft = ann.put("/runbooks/restart/revisions/2", runbook_of([step("look")]))
    expect ann.put("/procedures/drain/revisions/2", drain).json_at("rechecking") == `["restart"]`
    expect publish(rex, "restart", 1, rechecked(rex, "restart", 1)).int_at("edition") == 2

    expect publish(rex, "restart", 2, draft).int_at("edition") == 3
    expect ann.put("/procedures/drain/revisions/3", drain).json_at("rechecking") == "[]"
  })
}

test "the lists show an author what a change to a procedure has broken" with scenarios {
  with_server(() => {
    (ann, rex, check) = drafted()
    _ = publish(rex, "restart", 1, check)
    _ = ann.put("/runbooks/restart/revisions/2", runbook_of([call("drain", "It may stay out.")]))
    _ = ann.put("/procedures/drain/revisions/2", drain_with([]))
    for revision in [1, 2] { _ = rechecked(ann, "restart", revision) }

    expect ann.get("/procedures/drain/callers").json_at("callers")
      == `[{"runbook":"restart","revision":1,"status":"failed"},`
        + `{"runbook":"restart","revision":2,"status":"passed"}]`
    expect ann.get("/procedures").json_at("items")
      == `[{"procedure":"drain","title":"A procedure","revision":2}]`

    listed = ann.get("/runbooks")
    expect listed.int_at("items.size") == 1 and listed.text_at("items.0.status") == "passed"
    expect listed.int_at("items.0.revision") == 2
      and listed.int_at("items.0.published_revision") == 1
  })
}

test "a call's warning covers a point of no return that its procedure gains later" with scenarios {
  with_server(() => {
    ann = member("ann", :author)
    _ = ann.put("/procedures/p/revisions/1", json.encode(samples.procedure([step("look")])))
    slow = samples.runbook("+data", ["normal +data"], [call("p", "This takes ten minutes.")])
    check = ann.put("/runbooks/slow/revisions/1", json.encode(slow))
    expect publish(log_in("root"), "slow", 1, check).status() == 201

    longer = samples.procedure([step("look"), step("wipe -data")])
    _ = ann.put("/procedures/p/revisions/2", json.encode(longer))
    recheck = rechecked(ann, "slow", 1)
    expect recheck.text_at("status") == "passed"
    expect recheck.json_at("plan.steps.1.warnings")
      == `["This is a point of no return. Once you begin, there may be no way back.",`
        + `"This takes ten minutes."]`

    edition = ann.get("/published/slow")
    expect edition.text_at("standing") == "recheck_passed"
      and edition.int_at("plan.steps.size") == 1
  })
}
