// These tests run the real server on a simulated network, disk and clock.
import tasks
import server/access_test { Customer }
import server/request_search
import server/scenarios { TestClient, anonymous, as_user, kill, start }

fn with_server(scenario: fn()) { scenarios.run(main, scenario) }

fn sign_up(name: Str) -> TestClient {
  as_user(name).with_login(anonymous().post("/join", "name={name}&password={name}+password", :form))
}

const drain = `{"title":"Drain traffic","steps":[{"type":"step","name":"drain","instruction":"Take it out of the pool.","requires":["serving"],"removes":["serving"],"undo":[{"name":"undrain","instruction":"Put it back in the pool.","establishes":["serving"]}]}]}`

test "revisions are numbered in order, and survive a crash" with scenarios {
  with_server(() => {
    ann = sign_up("ann")
    expect ann.put("/procedures/drain/revisions/{each(-1, 0, 2)}", drain).status() == 409
    expect ann.put("/procedures/drain/revisions/1", drain).status() == 201

    kill()
    start([])
    expect ann.put("/procedures/drain/revisions/1", drain).text_at("error") == "not_next"
    expect ann.put("/procedures/drain/revisions/2", drain).status() == 201
  })
}

test "when two authors save the same revision, only one succeeds" with scenarios {
  with_server(() => {
    authors = [sign_up("ann"), sign_up("bo")]
    statuses = simulate(only: [], () => tasks.map_index(2, i => {
      authors[i].put("/procedures/drain/revisions/1", drain).status()
    }))

    expect statuses.sorted() == [201, 409]
  })
}

// Everyone on a server is in one team, so its "customers" share everything.
fn set_up_team(name: Str) -> Customer {
  author = sign_up(name)
  _ = author.put("/procedures/{name}/revisions/1", drain)
  Customer { people: [author] }
}

test "each route refuses those who may not use it" with scenarios {
  set_time_limit(5m)
  access_test.run(with_server, set_up_team, [:shared("/*")])
}

// This sends thousands of generated requests, and fails if one breaks a rule in state.stet, causes
// a panic or gets a 500.
test "no sequence of requests breaks a rule" (seed: request_search.Seed) with scenarios {
  request_search.run(with_server, seed, set_up_team)
}
