// Reading what has been published.
import json
import random
import server/scenarios { TestClient, power_loss, start }
import /src/engineer
import /src/main { with_server }
import /src/model
import /src/samples
import ./helpers {
  drafted, drain, drain_with, log_in, member, publish, read_every_way, rechecked, restart,
}

test "a reader gets what's published, and the instructions for a step that failed" with scenarios {
  with_server(() => {
    (_, rex, check) = drafted()
    reader = member("ed", :reader)
    expect reader.get("/published/restart").status() == 404
    _ = publish(rex, "restart", 1, check)

    shown = reader.get("/published/restart")
    expect shown.text_at("reviewer") == "rex" and shown.text_at("standing") == "current"
    expect shown.json_at("plan") == rechecked(rex, "restart", 1).json_at("plan")

    failed = reader.get("/published/restart/editions/1/steps/2")
    expect failed.text_at("step.name") == "stop"
      and failed.int_at("if_it_fails.undo_steps.size") == 2
    expect failed.text_at("if_it_fails.undo_steps.0.instruction") == "Do start."
    expect failed.text_at("if_it_fails.undo_steps.1.instruction") == "Do undrain."
    expect failed.text_at("if_it_fails.safe_state.name") == "normal"
    for path in ["1/steps/0", "1/steps/3", "2/steps/1", "0", "2"] {
      expect reader.get("/published/restart/editions/{path}").status() == 404
    }
  })
}

test "however an edition is read, its ways back work in every real state" (seed: u64)
    with scenarios {
  with_server(() => {
    (ann, root) = (member("ann", :author), log_in("root"))
    var rng = random.new(seed)
    shelf = model.draw_shelf(edit rng)
    for name, steps in shelf {
      _ = ann.put("/procedures/{name}/revisions/1", json.encode(samples.procedure(steps)))
    }

    for number in 1..=8 {
      drawn = model.draw_publishable(edit rng, shelf)
      _ = ann.put("/runbooks/drawn/revisions/{number}", json.encode(drawn))
      check = root.get("/runbooks/drawn/revisions/{number}/check")
      expect publish(root, "drawn", number, check).status() == 201

      told = read_every_way(ann, "/published/drawn/editions/{number}")
      expect told == engineer.from_json(check.body)
      model.expect_safe_to_follow(model.written_out(drawn, shelf) else panic("it passed"), told)
    }
  })
}

test "an edition keeps its revisions, and tells its readers what has changed since" with scenarios {
  with_server(() => {
    (ann, rex, check) = drafted()
    _ = publish(rex, "restart", 1, check)
    original = ann.get("/published/restart")

    _ = ann.put("/procedures/drain/revisions/2", drain_with([]))
    _ = rechecked(ann, "restart", 1)
    expect ann.get("/published/restart").text_at("standing") == "recheck_failed"
    _ = ann.put("/procedures/drain/revisions/3", drain_with(["rejoin +serving"]))
    mended = rechecked(ann, "restart", 1)
    expect ann.get("/published/restart").text_at("standing") == "recheck_passed"
    expect ann.get("/published/restart").json_at("plan") == original.json_at("plan")
    _ = publish(rex, "restart", 1, mended)

    power_loss()
    start([])
    expect ann.get("/published/restart").text_at("plan.undo_steps.0.name") == "rejoin"
    expect ann.get("/published/restart/text").contains("UNDO U1: rejoin")
    expect ann.get("/published/restart/editions/1/text").contains("UNDO U1: undrain")
    first = ann.get("/published/restart/editions/1")
    expect first.text_at("standing") == "superseded"
    expect first.json_at("procedures") == `[{"procedure":"drain","revision":1}]`
    expect first.json_at("plan") == original.json_at("plan")
  })
}

test "someone who reads only one step is told of a failed recheck" with scenarios {
  with_server(() => {
    (ann, rex, check) = drafted()
    _ = publish(rex, "restart", 1, check)
    _ = ann.put("/procedures/drain/revisions/2", drain_with([]))
    _ = rechecked(ann, "restart", 1)
    expect ann.get("/published/restart/editions/1/steps/1").text_at("standing") == "recheck_failed"
  })
}

// Calls each route that shows edition 1 of "restart", as JSON or as text.
fn expect_readers_told(reader: TestClient, standing: Str, note: Str) {
  for (_, pattern) in scenarios.served_routes() {
    if not pattern.starts_with("/published") { continue }
    if standing == "superseded" and not pattern.contains(":edition") { continue }

    reply = reader.get(scenarios.fill_in_path(pattern.replace(":name", "restart"), ["1"])[0])
    expect reply.body.contains("\"standing\":\"{standing}\"") or reply.body.contains(note)
  }
}

test "every route that shows an edition says what has happened since" with scenarios {
  with_server(() => {
    (ann, rex, check) = drafted()
    _ = publish(rex, "restart", 1, check)

    _ = ann.put("/procedures/drain/revisions/2", drain_with([]))
    _ = rechecked(ann, "restart", 1)
    expect_readers_told(ann, "recheck_failed", "this runbook fails with it")

    _ = ann.put("/procedures/drain/revisions/3", drain)
    mended = rechecked(ann, "restart", 1)
    expect_readers_told(ann, "recheck_passed", "The change awaits review")

    _ = publish(rex, "restart", 1, mended)
    expect_readers_told(ann, "superseded", "There is a later edition")
  })
}

test "the list has each runbook's latest edition, a page at a time" with scenarios {
  with_server(() => {
    (ann, rex, _) = drafted()
    for (name, revision) in [("db", 1), ("db-2", 1), ("db", 2), ("cache", 1)] {
      _ = publish(rex, name, revision, ann.put("/runbooks/{name}/revisions/{revision}", restart))
    }

    first = ann.get("/published?limit=2")
    expect first.text_at("items.0.runbook") == "cache" and first.int_at("items.1.edition") == 2
    second = ann.get("/published?limit=1&after={first.text_at("next")}")
    expect second.text_at("items.0.runbook") == "db-2" and second.json_at("next") == "null"
  })
}
