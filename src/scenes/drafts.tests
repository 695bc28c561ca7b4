// Saving runbooks and procedures, and reading them back.
import json
import random
import tasks
import unicode
import server/scenarios { kill, start }
import /src/documents { Entry }
import /src/main { with_server }
import /src/samples { call, step }
import ./helpers { drafted, drain, drain_with, log_in, member, restart, runbook_of }

test "revisions are numbered in order, and survive a crash" with scenarios {
  with_server(() => {
    ann = member("ann", :author)
    expect ann.put("/procedures/drain/revisions/{each(-1, 0, 2)}", drain).status() == 409
    expect ann.put("/procedures/drain/revisions/1", drain).status() == 201

    kill()
    start([])
    expect ann.put("/procedures/drain/revisions/1", drain).text_at("error") == "not_next"
    expect ann.put("/procedures/drain/revisions/2", drain).status() == 201
  })
}

test "when two authors save the same revision, only one succeeds" with scenarios {
  with_server(() => {
    authors = [member("ann", :author), member("bo", :author)]
    statuses = simulate(only: [], () => tasks.map_index(2, i => {
      authors[i].put("/procedures/drain/revisions/1", drain).status()
    }))

    expect statuses.sorted() == [201, 409]
  })
}

test "a saved runbook is checked, and gets recovery instructions" with scenarios {
  with_server(() => {
    ann = member("ann", :author)
    _ = ann.put("/procedures/drain/revisions/1", drain)
    saved = ann.put("/runbooks/restart/revisions/1", restart)
    expect saved.status() == 201 and saved.text_at("status") == "passed"
    expect saved.json_at("procedures") == `[{"procedure":"drain","revision":1}]`

    check = ann.get("/runbooks/restart/revisions/1/check")
    expect check.json_at("plan.steps.0.via") == `["drain"]`
    expect check.json_at("plan.steps.1.if_it_fails") == `{"undo_steps":[2,1],"safe_state":"normal"}`
    expect check.text_at("plan.undo_steps.1.name") == "start"
    expect check.int_at("plan.undo_steps.1.undoes_step") == 2
  })
}

test "a draft that fails its check is saved, and its author is told why" with scenarios {
  with_server(() => {
    ann = member("ann", :author)
    unwarned = runbook_of([step("look"), step("wipe -data")])
    expect ann.put("/runbooks/wipe/revisions/1", unwarned).text_at("status") == "failed"
    expect ann.get("/runbooks/wipe/revisions/1/check").json_at("problems")
      == `[{"type":"missing_warning","step":2,"name":"wipe","no_way_back":"if_it_fails",`
        + `"nearest":{"safe_state":"normal","unmet":["data"],"search_gave_up":false}}]`

    warned = runbook_of([step("look"), step("wipe -data", warning: "The data goes.")])
    expect ann.put("/runbooks/wipe/revisions/2", warned).text_at("status") == "passed"
    check = ann.get("/runbooks/wipe/revisions/2/check")
    expect check.json_at("plan.points_of_no_return") == "[2]"
    expect check.json_at("plan.steps.1.if_it_fails") == "null"
    expect check.text_at("plan.steps.1.warnings.1") == "The data goes."
    expect ann.get("/runbooks/wipe/revisions/1/check").status() == 404
  })
}

test "a warning that nobody can see is refused" with scenarios {
  with_server(() => {
    unseen = runbook_of([step("wipe -data", warning: "\u{200b}")])
    expect log_in("root").put("/runbooks/wipe/revisions/1", unseen).status() == 400
  })
}

// Draws characters that leave no mark of their own on a screen.
fn draw_unseen(edit rng: random.Rng) -> Text {
  var kinds = ["Default_Ignorable_Code_Point", "Space_Separator", "Nonspacing_Mark"].map(
    name => unicode.property_ranges(name) else panic("it's a property")
  )
  kinds.push([0x2800, 0x2800])  // the braille pattern that has no dots

  var text = ""
  for _ in 0..=rng.below(3) {
    ranges = kinds[rng.below(kinds.size)]
    at = 2 * rng.below(ranges.size / 2)
    code = ranges[at] + rng.below(ranges[at + 1] - ranges[at] + 1)
    text.push_char(Char.of(u32(code)) else panic("none is a surrogate"))
  }

  text
}

test "every text in a document has to be visible, and may be in any script" (seed: u64)
    with scenarios {
  with_server(() => {
    root = log_in("root")
    var rng = random.new(seed)
    steps: List<Entry> = [step("a", ["b", "c"], warning: "Its own."), call("p", "The call's.")]
    for (kind, document) in [
      ("procedures", json.encode(samples.procedure(steps))),
      ("runbooks", runbook_of(steps)),
    ] {
      // Of the strings in the JSON, only those that people write freely have a space.
      for at, text in document.split('"').list() {
        if not text.has(' ') { continue }
        path = "/{kind}/x{at}/revisions/1"
        expect root.put(path, document.replace(text, draw_unseen(edit rng))).status() == 400

        seen = ["e\u{301}", "停", "\u{26a0}\u{fe0f}", "\u{200b}!", "می\u{200c}رود"][rng.below(5)]
        expect root.put(path, document.replace(text, seen)).status() == 201
      }
    }
  })
}

test "every revision can be read back as it was written" with scenarios {
  with_server(() => {
    (ann, rex, _) = drafted()
    _ = rex.put("/procedures/drain/revisions/2", drain_with([]))
    _ = rex.put("/runbooks/restart/revisions/2", runbook_of([step("look")]))

    for (path, written) in [("/procedures/drain", drain), ("/runbooks/restart", restart)] {
      (first, latest) = (ann.get("{path}/revisions/1"), ann.get(path))
      expect first.json_at("content") == written and first.text_at("author") == "ann"
      expect latest.int_at("revision") == 2 and latest.text_at("author") == "rex"
      expect ann.get("{path}/revisions/3").status() == 404 and ann.get("{path}-2").status() == 404
    }
  })
}
