// Runs the real server on a simulated network, disk and clock, and tries all of its routes at once.
// The scenes about each of its jobs are in scenes/.
import json
import server/access_test { Customer }
import server/request_search
import server/scenarios
import ./samples { call, step }
import ./scenes/helpers { drain, log_in, member, publish, runbook_of }
import ./scenes/incident_helpers { observe, report, start_incident }

pub fn with_server(scenario: fn()) {
  scenarios.run(main, settings: ["ADMIN_NAME=root", "ADMIN_PASSWORD=root password"], scenario)
}

test "every list takes a limit of 1 to 200" with scenarios {
  with_server(() => {
    root = log_in("root")
    for path in ["/published", "/incidents", "/runbooks", "/procedures", "/members"] {
      statuses = [0, 1, 200, 201].map(limit => root.get("{path}?limit={limit}").status())
      expect statuses == [400, 200, 200, 400]
    }
  })
}

// Everyone on a server is in one team, so its "customers" share everything.
fn set_up_team(name: Str) -> Customer {
  (admin, author) = (member("{name}-admin", :admin), member("{name}-author", :author))
  (reader, waiting) = (member("{name}-reader", :reader), member("{name}-waiting", :waiting))
  _ = author.put("/procedures/{name}/revisions/1", drain)
  check = author.put("/runbooks/{name}/revisions/1", runbook_of([call(name)]))
  _ = publish(admin, name, 1, check)
  _ = author.put("/runbooks/{name}/revisions/2", runbook_of([call(name), step("look")]))
  seen = observe(reader, report(reader, start_incident(reader, name), "failed"), "+serving")
  _ = report(reader, seen, "back_out")
  same = "{name}-spare password"
  passwords = json.object().put("old_password", same).put("new_password", same).finish()
  expect member("{name}-spare", :waiting).post("/password", passwords).status() == 200
  Customer {
    people: [admin, author, reader, waiting],
    refused: [
      (author, "/members/*"),
      (author, "POST /runbooks/:name/revisions/:revision/publish"),
      (reader, "/* except /published/* /incidents/* /join /login /logout /password /healthz"),
      (waiting, "/* except /join /login /logout /password /healthz"),
    ],
  }
}

test "each route refuses those who may not use it" with scenarios {
  set_time_limit(5m)
  access_test.run(with_server, set_up_team, [:shared("/*")])
}

// This sends thousands of generated requests, and fails if one breaks a rule in state.stet, causes
// a panic or gets a 500.
test "no sequence of requests breaks a rule" (seed: request_search.Seed) with scenarios {
  set_time_limit(5m)
  request_search.run(with_server, seed, set_up_team)
}
