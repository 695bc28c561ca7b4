// What the scenes in this folder share. A scene runs the real server on a simulated network, disk
// and clock.
import json
import server/scenarios { Reply, TestClient, anonymous, as_user, becomes_true }
import /src/documents { Entry }
import /src/engineer
import /src/roles { Role }
import /src/samples { call, step }

pub fn log_in(name: Str) -> TestClient {
  as_user(name)
    .with_login(anonymous().post("/login", "name={name}&password={name}+password", :form))
}

pub fn role_body(role: Role) -> Text { json.object().put("role", role.name).finish() }

// Returns the new member and their id.
pub fn join(name: Str, role: Role) -> (TestClient, Text) {
  joined = anonymous().post("/join", "name={name}&password={name}+password", :form)
  id = joined.text_at("id")
  expect log_in("root").put("/members/{id}/role", role_body(role)).status() == 204
  (as_user(name).with_login(joined), id)
}

pub fn member(name: Str, role: Role) -> TestClient { join(name, role).0 }

// A procedure with one step, which takes the system out of service.
pub fn drain_with(undo: [Str]) -> Text {
  json.encode(samples.procedure([step("drain ?serving -serving", undo)]))
}

pub const drain = drain_with(["undrain +serving"])

pub fn runbook_of(take steps: List<Entry>) -> Text {
  json.encode(samples.runbook("+serving +up +data", ["normal +serving +up +data"], steps))
}

pub const restart = runbook_of([call("drain"), step("stop !serving -up", ["start +up"])])

pub fn calling(procedure: Str) -> Text { json.encode(samples.procedure([call(procedure)])) }

// Waits for the recheck of a revision, and returns it.
pub fn rechecked(client: TestClient, name: Str, revision: Int) -> Reply {
  path = "/runbooks/{name}/revisions/{revision}/check"
  expect becomes_true(5m, () => client.get(path).text_at("status") != "rechecking")
  client.get(path)
}

pub fn publish(reviewer: TestClient, name: Str, revision: Int, check: Reply) -> Reply {
  approval = json.object().put("check", check.text_at("check")).finish()
  reviewer.post("/runbooks/{name}/revisions/{revision}/publish", approval)
}

pub fn publish_as_rechecked(reviewer: TestClient, name: Str, revision: Int = 1) -> Reply {
  publish(reviewer, name, revision, rechecked(reviewer, name, revision))
}

// Ann has saved "drain", and "restart", which calls it. Returns her, a reviewer, and its check.
pub fn drafted() -> (TestClient, TestClient, Reply) {
  ann = member("ann", :author)
  _ = ann.put("/procedures/drain/revisions/1", drain)
  (ann, member("rex", :reviewer), ann.put("/runbooks/restart/revisions/1", restart))
}

// Reads an edition as JSON, as text and a step at a time, and expects to be told the same each way.
pub fn read_every_way(reader: TestClient, edition_path: Str) -> engineer.Told {
  told = engineer.from_json(reader.get(edition_path).body)
  expect engineer.from_text(reader.get("{edition_path}/text").body) == told
  for at, expected in told.steps {
    expect engineer.from_one_step(reader.get("{edition_path}/steps/{at + 1}").body) == expected
  }

  told
}
