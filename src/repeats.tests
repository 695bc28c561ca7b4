import random
import ./documents { Action, Entry, Runbook }
import ./expansion
import ./model
import ./samples { runbook, saved, step }

// Describes a way from `known` to `safe`, by these undo steps, of which some have been tried.
fn sparing_way(known: Str, safe: Str, undo: [Str], failed: Str = "", done: Str = "") -> Text {
  outline = expansion.expand(runbook(known, ["safe {safe}"], [step("a", undo)]), saved()).outline
  way = find_sparingly(
    outline,
    Knowledge.of(outline.start),
    1,
    named(outline, failed),
    named(outline, done),
  ) else return "none"
  way.undo_steps.map(position => outline.undo_steps[position].action.name).join(" ")
}

fn named(outline: Outline, names: Str) -> Set<Size> {
  Set.of(names.words().map(name => {
    outline.undo_steps.find_where(undo => undo.action.name == name) else panic("it's an undo step")
  }))
}

test "an undo step that has failed is left out, even if there's no way without it" {
  undo = ["gently +up", "force +up", "tell-team"]
  expect sparing_way("", "+up", undo, failed: "gently") == "force tell-team"
  expect sparing_way("", "+up", undo, failed: "gently force") == "none"
}

test "an undo step that's been done isn't repeated if another will do" {
  expect sparing_way("", "+up", ["gently +up", "force +up", "tell-team"], done: "gently")
    == "force tell-team"
}

test "a way that needs one repeat has no others" {
  undo = ["page", "stop -db", "start !db +db", "unlock +open", "mount ?open +disk", "tell-team"]
  done = "page stop start unlock mount"
  expect sparing_way("+db +open", "+db +disk", undo, done: done) == "mount tell-team"
  expect sparing_way("+db", "+db +disk", undo, done: done) == "unlock mount tell-team"
  expect sparing_way("+open +disk", "+db +disk", undo, done: done) == "stop start tell-team"
}

// It stops or starts one of the model's conditions, and may need that or another to be some way.
fn draw_switch(edit rng: random.Rng) -> Text {
  (names, which) = (["a", "b", "c", "d"], rng.below(4))
  (effect, before) = [("+", "!"), ("-", "?")][rng.below(2)]
  var words = "switch {effect}{names[which]}"
  if rng.below(2) == 0 { words.add(" {before}{names[which]}") }
  if rng.below(4) == 0 {
    words.add(" {["?", "!", "+", "-"][rng.below(4)]}{names[(which + 1 + rng.below(3)) % 4]}")
  }

  words
}

test "no combination of its repeats can be left out of a way" (seed: u64) {
  var rng = random.new(seed)
  for _ in 0..20 {
    undo = List.filled_by(10, _ => draw_switch(edit rng))
    known = ["+a +b +c", "+a +b -d", "+a +b +c -d"][rng.below(3)]
    drawn = runbook(known, ["safe +a +b +c +d"], [step("a", undo.map(words => words[..]))])
    (outline, actions) = (expansion.expand(drawn, saved()).outline, model.step_at(drawn, 0).undo)
    done = List.filled_by(10, position => Size(position)).filter(_ => rng.below(6) > 0)

    way = find_sparingly(outline, Knowledge.of(outline.start), 1, Set(), Set.of(done)) else continue
    series = way.undo_steps.map(position => Int(position))
    expect works(drawn, series.map(position => actions[position]))
    for fewer in model.with_fewer(series, position => {
      done.any(it => it == position) or series.count(it => it == position) > 1
    }) {
      expect not works(drawn, fewer.map(position => actions[position]))
    }
  }
}

// Whether these actions take the runbook from its start to its first safe state.
fn works(drawn: Runbook, actions: [Action]) -> Bool {
  var states = model.states_after(drawn, 0)
  for action in actions {
    if not model.can_run(states, action) { return false }
    states = model.run(states, action, model.whole)
  }

  states.all(state => model.fits(state, drawn.safe_states[0].holds, drawn.safe_states[0].absent))
}

test "of 198 stops and their starts, only those are repeated that the way needs" {
  var up = "+hub", starts = List<Entry>(), stops = List<Entry>()
  for i in 0..99 {
    up.add(" +x{i} +y{i}")
    stops.push(step("s", ["stop-x{i} ?hub -x{i}", "stop-y{i} !x{i} -y{i}"]))
    starts.push(step("s", ["start-y{i} ?hub !y{i} +y{i}", "start-x{i} !x{i} ?y{i} +x{i}"]))
  }

  mend = step("s", ["stop-hub -hub", "mend !y7 +disk", "start-hub !hub +hub"])
  drafted = runbook(up, ["safe {up} +disk"], starts + [mend] + stops)
  outline = expansion.expand(drafted, saved()).outline
  done = Set.of(List.filled_by(outline.undo_steps.size, position => Size(position)))
  way = find_sparingly(outline, Knowledge.of(outline.start), 199, Set(), done)
    else panic("there's one")
  expect way.undo_steps.map(position => outline.undo_steps[position].action.name).join(" ")
    == "stop-x7 stop-y7 mend start-y7 start-x7"
}
