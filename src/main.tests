// These tests run the real server on a simulated network, disk and clock.
import json
import tasks
import server/access_test { Customer }
import server/request_search
import server/scenarios { TestClient, anonymous, as_user, kill, start }

fn with_server(scenario: fn()) {
  scenarios.run(main, settings: ["ADMIN_NAME=root", "ADMIN_PASSWORD=root password"], scenario)
}

fn log_in(name: Str) -> TestClient {
  as_user(name)
    .with_login(anonymous().post("/login", "name={name}&password={name}+password", :form))
}

fn role_body(role: Role) -> Text { json.object().put("role", role.name).finish() }

// Returns the new member and their id.
fn join(name: Str, role: Role) -> (TestClient, Text) {
  joined = anonymous().post("/join", "name={name}&password={name}+password", :form)
  id = joined.text_at("id")
  expect log_in("root").put("/members/{id}/role", role_body(role)).status() == 204
  (as_user(name).with_login(joined), id)
}

fn member(name: Str, role: Role) -> TestClient { join(name, role).0 }

const drain = `{"title":"Drain traffic","steps":[{"type":"step","name":"drain","instruction":"Take it out of the pool.","requires":["serving"],"removes":["serving"],"undo":[{"name":"undrain","instruction":"Put it back in the pool.","establishes":["serving"]}]}]}`

test "revisions are numbered in order, and survive a crash" with scenarios {
  with_server(() => {
    ann = member("ann", :author)
    expect ann.put("/procedures/drain/revisions/{each(-1, 0, 2)}", drain).status() == 409
    expect ann.put("/procedures/drain/revisions/1", drain).status() == 201

    kill()
    start([])
    expect ann.put("/procedures/drain/revisions/1", drain).text_at("error") == "not_next"
    expect ann.put("/procedures/drain/revisions/2", drain).status() == 201
  })
}

test "when two authors save the same revision, only one succeeds" with scenarios {
  with_server(() => {
    authors = [member("ann", :author), member("bo", :author)]
    statuses = simulate(only: [], () => tasks.map_index(2, i => {
      authors[i].put("/procedures/drain/revisions/1", drain).status()
    }))

    expect statuses.sorted() == [201, 409]
  })
}

test "someone who joins can do nothing until they have a role, or once they lose it"
    with scenarios {
  with_server(() => {
    root = log_in("root")
    ann = as_user("ann")
      .with_login(anonymous().post("/join", "name=ann&password=ann+password", :form))
    expect ann.put("/procedures/drain/revisions/1", drain).status() == 403

    listed = root.get("/members")
    expect listed.text_at("items.1.role") == "waiting"
    path = "/members/{listed.text_at("items.1.id")}/role"
    expect ann.put(path, role_body(:admin)).status() == 403
    expect root.put(path, role_body(:author)).status() == 204
    expect ann.put("/procedures/drain/revisions/1", drain).status() == 201
    expect root.put(path, role_body(:reader)).status() == 204
    expect ann.put("/procedures/drain/revisions/2", drain).status() == 403
  })
}

test "an admin is always left, even if two demote each other at once" with scenarios {
  with_server(() => {
    (ann, ann_id) = join("ann", :admin)
    (bo, bo_id) = join("bo", :admin)
    expect ann.put("/members/{ann_id}/role", role_body(:reader)).text_at("error") == "own_role"

    demotions = [(ann, bo_id), (bo, ann_id)]
    statuses = simulate(only: [], () => tasks.map_index(2, i => {
      demotions[i].0.put("/members/{demotions[i].1}/role", role_body(:reader)).status()
    }))

    expect statuses.sorted() == [204, 403]
  })
}

test "a new password ends the old sessions" with scenarios {
  with_server(() => {
    (stolen, root) = (log_in("root"), log_in("root"))
    changed =
      root.post("/password", `{"old_password":"root password","new_password":"another one!"}`)
    expect root.with_login(changed).get("/members").status() == 200
    expect stolen.get("/members").status() == 401
  })
}

// Everyone on a server is in one team, so its "customers" share everything.
fn set_up_team(name: Str) -> Customer {
  (admin, author) = (member("{name}-admin", :admin), member("{name}-author", :author))
  (reader, waiting) = (member("{name}-reader", :reader), member("{name}-waiting", :waiting))
  _ = author.put("/procedures/{name}/revisions/1", drain)
  same = "{name}-spare password"
  passwords = json.object().put("old_password", same).put("new_password", same).finish()
  expect member("{name}-spare", :waiting).post("/password", passwords).status() == 200
  Customer {
    people: [admin, author, reader, waiting],
    refused: [
      (author, "/members/*"),
      (reader, "/* except /join /login /logout /password /healthz"),
      (waiting, "/* except /join /login /logout /password /healthz"),
    ],
  }
}

test "each route refuses those who may not use it" with scenarios {
  set_time_limit(5m)
  access_test.run(with_server, set_up_team, [:shared("/*")])
}

// This sends thousands of generated requests, and fails if one breaks a rule in state.stet, causes
// a panic or gets a 500.
test "no sequence of requests breaks a rule" (seed: request_search.Seed) with scenarios {
  request_search.run(with_server, seed, set_up_team)
}
