// Drives the server and the model in team_model.tests side by side, and compares them.
import json
import random
import server/scenarios { Reply, TestClient, power_loss, start }
import /src/documents { Entry, Runbook }
import /src/expansion
import /src/main { with_server }
import /src/model
import /src/samples { call, step }
import /src/team_model { Book, Team, Verdict }
import ./helpers { log_in, member, publish, read_every_way, rechecked }

fn pins_in(reply: Reply) -> Map<Text, Int> {
  pins = json.decode<List<expansion.Pin>>(reply.json_at("procedures"))
  Map.of(pins, pin => (pin.procedure, pin.revision))
}

fn expect_checks_as_in(team: Team, client: TestClient) {
  for name, book in team.books {
    for revision in team.in_use(name) {
      (check, verdict) = (rechecked(client, name, revision), team.verdict(name, revision))
      expect check.text_at("status") == if verdict.passed is none { "failed" } else { "passed" }
      expect pins_in(check) == verdict.pins()
    }

    for i, edition in book.editions {
      shown = client.get("/published/{name}/editions/{i + 1}")
      expect shown.int_at("revision") == edition.revision and pins_in(shown) == edition.pins()
      expect shown.text_at("standing") == team.standing(name, i + 1)
    }
  }
}

data Person { name: Text, client: TestClient }

fn revise_procedure(edit team: Team, edit rng: random.Rng, author: Person, which: Size) {
  save_procedure(
    edit team,
    author,
    model.procedure_names[which],
    model.draw_procedure(edit rng, which),
  )
}

fn save_procedure(edit team: Team, author: Person, name: Str, steps: List<Entry>) {
  team.latest.increment(name)
  team.saved_by[(name, team.latest[name])] = author.name
  saved = author.client.put(
    "/procedures/{name}/revisions/{team.latest[name]}",
    json.encode(samples.procedure(steps)),
  )
  expect saved.json_at("rechecking") == json.encode(team.callers(name))
  team.shelf[name] = steps
}

fn revise_runbook(edit team: Team, edit rng: random.Rng, author: TestClient, name: Str) {
  drawn = if rng.below(4) == 0 {
    model.draw_runbook(edit rng, model.procedure_names)
  } else {
    model.draw_publishable(edit rng, team.shelf)
  }

  save_runbook(edit team, author, name, drawn)
}

fn save_runbook(edit team: Team, author: TestClient, name: Str, drawn: Runbook) {
  edit book = team.books.get_or_insert(name, Book {})
  book.revisions.push(drawn)
  expect author.put("/runbooks/{name}/revisions/{book.revisions.size}", json.encode(drawn)).status()
    == 201
}

data Review { runbook: Text, check: Reply, verdict: Verdict }

fn try_to_publish(edit team: Team, reviewer: Person, review: Review) {
  reply = publish(reviewer.client, review.runbook, review.verdict.revision, review.check)
  if team.refusal(reviewer.name, review.runbook, review.verdict) is some(code) {
    expect reply.text_at("error") == code
    return
  }

  team.published.push((reviewer.name, review.verdict))
  edit editions = team.books.get_or_insert(review.runbook, Book {}).editions
  editions.push(review.verdict)
  expect reply.int_at("edition") == editions.size
  expect reviewer.client.get("/published/{review.runbook}").json_at("plan")
    == review.check.json_at("plan")
}

test "the server agrees with a model of a team that revises, reviews and publishes" (seed: u64)
    with scenarios {
  set_time_limit(2m)
  with_server(() => {
    (ann, root) = (member("ann", :author), log_in("root"))
    reviewers = [
      Person { name: "root", client: root },
      Person { name: "rev", client: member("rev", :reviewer) },
    ]
    authors = [Person { name: "ann", client: ann }, reviewers[0], reviewers[1]]
    var rng = random.new(seed), team = Team {}, reviews = List<Review>()
    for _ in 0..60 {
      name = if rng.below(2) == 0 { "db" } else { "db-2" }
      match rng.below(10) {
        0..=1 => revise_procedure(edit team, edit rng, authors[rng.below(3)], rng.below(3))
        2 => revise_runbook(edit team, edit rng, ann, name)
        3..=5 => if rng.choice(team.in_use(name)) is some(revision) {
          reviews.push(Review {
            runbook: name,
            check: rechecked(root, name, revision),
            verdict: team.verdict(name, revision),
          })
        }
        else => if rng.choice(reviews.last_items(3)) is some(review) {
          try_to_publish(edit team, reviewers[rng.below(2)], review)
        }
      }

      if rng.below(20) == 0 {
        power_loss()
        start([])
      }

      expect_checks_as_in(team, root)
    }

    // Whatever has changed since, each edition still has the steps that it was published with.
    for name, book in team.books {
      for i, edition in book.editions {
        told = read_every_way(ann, "/published/{name}/editions/{i + 1}")
        model.expect_safe_to_follow(edition.passed else panic("it was published"), told)
      }
    }
  })
}

// A step that changes nothing, and calls to some of these.
fn draw_harmless(edit rng: random.Rng, callable: [Str]) -> List<Entry> {
  var steps: List<Entry> = [step("look")]
  for name in callable {
    if rng.below(2) == 0 { steps.push(call(name)) }
  }

  steps
}

// Above, few published runbooks share a procedure's revision. Here every check passes, so many do.
test "the server agrees with the model about who may publish whose procedures" (seed: u64)
    with scenarios {
  set_time_limit(2m)
  with_server(() => {
    ann = member("ann", :author)
    reviewers = ["rev", "sam"].map(name => Person { name, client: member(name, :reviewer) })
    var rng = random.new(seed), team = Team {}
    for turn in 0..40 {
      if turn < 3 or rng.below(5) == 0 {
        which = if turn < 3 { turn } else { rng.below(3) }
        steps = draw_harmless(edit rng, model.procedure_names[which + 1..])
        save_procedure(edit team, reviewers[rng.below(2)], model.procedure_names[which], steps)

        // The model has no queue, and a check that's in it still counts as its old calls' caller.
        expect_checks_as_in(team, ann)
        continue
      }

      name = "book{rng.below(3)}"
      if team.in_use(name).is_empty() or rng.below(3) == 0 {
        steps = draw_harmless(edit rng, model.procedure_names)
        save_runbook(edit team, ann, name, samples.runbook("+a", ["safe +a"], steps))
      }

      revision = rng.choice(team.in_use(name)) else panic("it's been saved")
      try_to_publish(edit team, reviewers[rng.below(2)], Review {
        runbook: name,
        check: rechecked(ann, name, revision),
        verdict: team.verdict(name, revision),
      })
    }

    expect_checks_as_in(team, ann)
  })
}
