// What a reviewer may publish.
import json
import tasks
import server/scenarios { TestClient, power_loss, start }
import /src/main { with_server }
import /src/roles { Role }
import /src/samples { call, rebuild, step }
import ./helpers {
  calling, drafted, drain, drain_with, join, log_in, member, publish, publish_as_rechecked,
  rechecked, restart, role_body, runbook_of,
}

test "a reviewer publishes a check that passed, once, unless they wrote the revision"
    with scenarios {
  with_server(() => {
    (ann, rex, check) = drafted()
    expect publish(member("bo", :author), "restart", 1, check).status() == 403
    expect publish(rex, "restart", 2, check).status() == 404
    expect publish(rex, "restart", 1, check).int_at("edition") == 1
    expect publish(rex, "restart", 1, check).text_at("error") == "already_published"

    own = rex.put("/runbooks/restart/revisions/2", restart)
    expect publish(rex, "restart", 2, own).text_at("error") == "own_revision"
    _ = ann.put("/runbooks/restart/revisions/3", restart)
    expect publish(log_in("root"), "restart", 2, own).text_at("error") == "superseded"
  })
}

test "a check that found any problem can't be published" with scenarios {
  with_server(() => {
    (ann, rex, _) = drafted()
    for i, entry in [step("wipe -data"), step("needy ?more"), call("missing")] {
      check = ann.put("/runbooks/bad/revisions/{i + 1}", runbook_of([entry]))
      expect publish(rex, "bad", i + 1, check).text_at("error") == "failed_check"
    }
  })
}

test "a review doesn't carry over to a changed procedure" with scenarios {
  with_server(() => {
    (ann, rex, check) = drafted()
    _ = ann.put("/procedures/drain/revisions/2", drain)
    expect publish(rex, "restart", 1, check).text_at("error") == "outdated_check"
    fresh = rechecked(rex, "restart", 1)
    expect publish(rex, "restart", 1, check).text_at("error") == "outdated_check"
    expect publish(rex, "restart", 1, fresh).int_at("procedures.0.revision") == 2
  })
}

test "two reviewers who race with a procedure's change publish at most what they read"
    with scenarios {
  with_server(() => {
    (ann, rex, check) = drafted()
    reviewers = [rex, log_in("root")]
    replies = simulate(only: [], () => tasks.map_index(3, i => {
      if i == 2 {
        return ann.put("/procedures/drain/revisions/2", drain_with([]))
      }

      publish(reviewers[i], "restart", 1, check)
    }))

    expect replies[2].status() == 201 and replies[..2].any(reply => reply.status() == 409)
    for reply in replies[..2] {
      if reply.status() != 409 { expect reply.int_at("procedures.0.revision") == 1 }
    }

    expect rechecked(rex, "restart", 1).text_at("status") == "failed"
  })
}

test "whatever fails, a publication that was acknowledged is kept, and is made once"
    with scenarios {
  with_server(() => {
    (_, rex, check) = drafted()
    first_try = simulate(() => publish(rex, "restart", 1, check))
    if first_try.end is :status(201) { expect rex.get("/published/restart").status() == 200 }

    _ = publish(rex, "restart", 1, check)
    expect rex.get("/published/restart").int_at("edition") == 1
  })
}

// ## Losses past a point of no return

const unwarned_wipe = step("wipe -old-data")

const warned_wipe = step("wipe -old-data", warning: "The old data goes.")

const loss_at_wipe = `[{"type":"unwarned_loss","step":3,"name":"wipe","lost":["old-data"]}]`

test "a loss past the point of no return needs its own warning to be published" with scenarios {
  with_server(() => {
    (ann, rev) = (member("ann", :author), member("rev", :reviewer))
    failed = ann.put("/runbooks/rebuild/revisions/1", json.encode(rebuild(unwarned_wipe)))
    expect rechecked(ann, "rebuild", 1).json_at("problems") == loss_at_wipe
    refused = publish(rev, "rebuild", 1, failed)
    expect refused.status() == 409 and refused.text_at("error") == "failed_check"

    passed = ann.put("/runbooks/rebuild/revisions/2", json.encode(rebuild(warned_wipe)))
    expect publish(rev, "rebuild", 2, passed).status() == 201
    shown = ann.get("/published/rebuild")
    expect shown.text_at("plan.steps.2.mark") == "past_no_return"
    expect shown.json_at("plan.points_of_no_return") == "[1]"
  })
}

test "a procedure that drops the warning of its loss fails its callers, unless the call has one"
    with scenarios {
  with_server(() => {
    (ann, rev) = (member("ann", :author), member("rev", :reviewer))
    _ = ann.put("/procedures/wipe/revisions/1", json.encode(samples.procedure([warned_wipe])))
    check = ann.put("/runbooks/rebuild/revisions/1", json.encode(rebuild(call("wipe"))))
    expect publish(rev, "rebuild", 1, check).status() == 201

    _ = ann.put("/procedures/wipe/revisions/2", json.encode(samples.procedure([unwarned_wipe])))
    expect rechecked(ann, "rebuild", 1).json_at("problems") == loss_at_wipe
    shown = ann.get("/published/rebuild")
    expect shown.text_at("standing") == "recheck_failed"
    expect shown.text_at("plan.steps.2.warnings.1") == "The old data goes."

    mended =
      ann.put("/runbooks/rebuild/revisions/2", json.encode(rebuild(call("wipe", "It all goes."))))
    expect mended.text_at("status") == "passed"
  })
}

// ## A second reader for each procedure

// Ann's runbooks "a" and "b" call her "outer", which calls "inner". `saver` has since saved
// revision 2 of that. Returns Ann.
fn with_inner_revised_by(saver: TestClient) -> TestClient {
  ann = member("ann", :author)
  _ = ann.put("/procedures/inner/revisions/1", drain)
  _ = ann.put("/procedures/outer/revisions/1", calling("inner"))
  for name in ["a", "b"] {
    _ = ann.put("/runbooks/{name}/revisions/1", runbook_of([call("outer")]))
  }

  expect saver.put("/procedures/inner/revisions/2", drain).status() == 201
  for name in ["a", "b"] { expect rechecked(ann, name, 1).text_at("status") == "passed" }
  ann
}

test "nobody publishes a procedure revision of their own until someone else has" with scenarios {
  with_server(() => {
    (rev, sam) = (member("rev", each(Role.reviewer, Role.admin)), member("sam", :reviewer))
    ann = with_inner_revised_by(rev)
    refused = publish_as_rechecked(rev, "a")
    expect refused.status() == 403 and refused.text_at("error") == "own_procedure"
    expect refused.text_at("message")
      == "Someone else has to review revision 2 of inner, which you saved."
    expect ann.get("/published/a").status() == 404

    expect publish_as_rechecked(sam, "a").int_at("edition") == 1
    if each(false, true) {
      power_loss()
      start([])
    }

    earlier = rechecked(rev, "b", 1)
    expect publish(rev, "b", 1, earlier).int_at("edition") == 1

    _ = rev.put("/procedures/inner/revisions/3", drain)
    for name in ["a", "b"] { expect rechecked(ann, name, 1).text_at("status") == "passed" }
    expect publish(rev, "b", 1, earlier).text_at("error") == "outdated_check"
    expect publish_as_rechecked(rev, "b").text_at("error") == "own_procedure"

    _ = ann.put("/procedures/inner/revisions/4", drain)
    expect publish_as_rechecked(rev, "b").int_at("edition") == 2
  })
}

test "a superseded edition still counts as a second reading, of just the revisions that it pins"
    with scenarios {
  with_server(() => {
    (rev, sam) = (member("rev", :reviewer), member("sam", :reviewer))
    ann = with_inner_revised_by(rev)
    _ = publish_as_rechecked(sam, "a")
    _ = ann.put("/runbooks/a/revisions/2", runbook_of([step("look")]))
    expect publish_as_rechecked(sam, "a", 2).int_at("edition") == 2
    expect publish_as_rechecked(rev, "b").status() == 201

    _ = ann.put("/runbooks/c/revisions/1", runbook_of([call("inner"), call("look")]))
    _ = rev.put("/procedures/look/revisions/1", json.encode(samples.procedure([step("look")])))
    expect publish_as_rechecked(rev, "c").text_at("message").contains("revision 1 of look")
  })
}

test "every other refusal comes before own_procedure" with scenarios {
  with_server(() => {
    (rev, rev_id) = join("rev", :reviewer)
    ann = with_inner_revised_by(rev)
    check = rechecked(rev, "a", 1)
    expect publish(rev, "a", 2, check).status() == 404

    own = rev.put("/runbooks/a/revisions/2", runbook_of([call("outer")]))
    expect publish(rev, "a", 2, own).text_at("error") == "own_revision"
    expect publish(rev, "a", 1, check).text_at("error") == "superseded"
    failed = ann.put("/runbooks/a/revisions/3", runbook_of([call("outer"), step("needy ?more")]))
    expect publish(rev, "a", 3, failed).text_at("error") == "failed_check"

    _ = log_in("root").put("/members/{rev_id}/role", role_body(:author))
    expect publish_as_rechecked(rev, "b").text_at("error") == "forbidden"
  })
}

test "a procedure's author who races with its second reader publishes only after them"
    with scenarios {
  with_server(() => {
    (rev, sam) = (member("rev", :reviewer), member("sam", :reviewer))
    ann = with_inner_revised_by(rev)
    (a, b) = (rechecked(ann, "a", 1), rechecked(ann, "b", 1))
    replies = simulate(only: [], () => tasks.map_index(3, i => match i {
      0 => publish(sam, "a", 1, a)
      1 => publish(rev, "b", 1, b)
      else => ann.put("/runbooks/a/revisions/2", runbook_of([step("look")]))
    }))

    // Ann's revision may have superseded the one that Sam read.
    if replies[0].status() != 201 { expect replies[0].text_at("error") == "superseded" }
    if replies[1].status() == 201 {
      expect replies[0].status() == 201
    } else {
      expect replies[1].text_at("error") == "own_procedure"
    }
  })
}
