// What the scenes about incidents share: starting one, sending it reports, and reading its replies.
import json
import server/scenarios { Reply, TestClient }
import /src/documents { Runbook }
import /src/samples
import ./helpers { drain_with, log_in, member, publish }

pub const undrain = "undrain ?db-up +serving"

// Ann's runbook, which may call "drain", is published as edition 1 of "sample". Returns Ed, who's a
// reader.
pub fn reader_of(runbook: Runbook) -> TestClient {
  ann = member("ann", :author)
  _ = ann.put("/procedures/drain/revisions/1", drain_with([undrain]))
  check = ann.put("/runbooks/sample/revisions/1", json.encode(runbook))
  expect publish(log_in("root"), "sample", 1, check).status() == 201
  member("ed", :reader)
}

pub fn start_incident(reader: TestClient, name: Str = "sample", edition: Int = 1) -> Reply {
  reader.post("/incidents", json.object().put("runbook", name).put("edition", edition).finish())
}

pub fn put_report(reader: TestClient, incident: Reply, body: Str) -> Reply {
  number = incident.int_at("reports.size") + 1
  reader.put("/incidents/{incident.int_at("id")}/reports/{number}", body)
}

pub fn report_of(kind: Str) -> Text {
  if kind == "skip" { return `{"type":"skip","note":"No customers are affected."}` }
  json.object().put("type", kind).finish()
}

// Sends a report of each of these types, and returns the incident as it then is.
pub fn report(reader: TestClient, take incident: Reply, kinds: Str) -> Reply {
  for kind in kinds.words() {
    incident = put_report(reader, incident, report_of(kind))
    expect incident.status() == 201
  }

  incident
}

// The same, to a new incident.
pub fn reported(reader: TestClient, kinds: Str) -> Reply {
  report(reader, start_incident(reader), kinds)
}

// The conditions are written as "+up -frozen".
pub fn observation(words: Str) -> Text {
  seen = samples.action("look {words}")
  json.object()
    .put("type", "observed")
    .put("holds", seen.establishes)
    .put("absent", seen.removes)
    .finish()
}

pub fn observe(reader: TestClient, incident: Reply, words: Str) -> Reply {
  put_report(reader, incident, observation(words))
}

pub fn allowed_in(incident: Reply) -> Text {
  json.decode<List<Text>>(incident.json_at("allowed")).join(" ")
}

// Such as "2 1 to as-before".
pub fn way_in(incident: Reply, field: Str = "way_back") -> Text {
  if incident.json_at(field) == "null" { return "none" }
  numbers = json.decode<List<Int>>(incident.json_at("{field}.undo_steps"))
  "{numbers.map(number => "{number} ").join("")}to {incident.text_at("{field}.safe_state")}"
}

// The report is refused, and leaves the incident as it was.
pub fn expect_not_allowed(reader: TestClient, incident: Reply, body: Str) {
  refused = put_report(reader, incident, body)
  expect refused.status() == 409 and refused.text_at("error") == "not_allowed"
  expect reader.get("/incidents/{incident.int_at("id")}").body == incident.body
}

// The mark, the two ways back and the warnings of the step that's next.
pub fn outlook_in(incident: Reply) -> Text {
  ways = ["if_it_fails", "once_done"].map(occasion => way_in(incident, "next.step.{occasion}"))
  "{incident.text_at("next.step.mark")}; {ways.join("; ")}; {incident.json_at("next.step.warnings")}"
}
