// Reads a published runbook as an engineer would, in each of the forms that the server sends. It
// goes by the bytes alone, and shares no code with what wrote them.
import json
import ./documents { Action, Name, Prose, SafeState, Situation }

pub data WayOut { undo_steps: List<Action>, safe_state: SafeState }

// What the engineer is told about one step, once its numbers and names have been looked up.
pub data ToldStep { warnings: List<Text>, action: Action, if_it_fails: WayOut?, once_done: WayOut? }

pub data Told { start: Situation, points_of_no_return: List<Int>, steps: List<ToldStep> }

// ## JSON

pub fn names_at(object: json.Node, field: Str) -> List<Name> {
  object.at(field).decode<List<Name>>()
}

pub fn action_in(object: json.Node) -> Action {
  Action {
    name: Name(object.at("name").text()),
    instruction: Prose(object.at("instruction").text()),
    requires: names_at(object, "requires"),
    requires_absent: names_at(object, "requires_absent"),
    establishes: names_at(object, "establishes"),
    removes: names_at(object, "removes"),
  }
}

fn safe_state_in(object: json.Node) -> SafeState {
  SafeState {
    name: Name(object.at("name").text()),
    holds: names_at(object, "holds"),
    absent: names_at(object, "absent"),
  }
}

fn step_in(step: json.Node, way_out: fn(Str) -> WayOut? fails json.Error) -> ToldStep {
  ToldStep {
    warnings: step.at("warnings").decode<List<Text>>(),
    action: action_in(step),
    if_it_fails: way_out("if_it_fails"),
    once_done: way_out("once_done"),
  }
}

fn look_up(way: json.Node, plan: json.Node) -> WayOut? {
  if not way.has_value() { return none }

  undo_steps = way.at("undo_steps").list(f: number => {
    undo = plan.at("undo_steps").item(number.int() - 1)
    expect undo.at("number").equals(number)
    action_in(undo)
  })

  name = way.at("safe_state").text()
  safe_states = plan.at("safe_states").list(f: state => safe_state_in(state))
  WayOut {
    undo_steps,
    safe_state: safe_states.first_where(state => state.name == name) else panic("it's declared"),
  }
}

// Reads an edition or a check.
pub fn from_json(body: Str) -> Told {
  document = json.parse(body)
  plan = document.at("plan")
  start = plan.at("start")
  Told {
    start: Situation { holds: names_at(start, "holds"), absent: names_at(start, "absent") },
    points_of_no_return: plan.at("points_of_no_return").decode<List<Int>>(),
    steps: plan.at("steps")
      .list(f: step => step_in(step, occasion => look_up(step.at(occasion), plan))),
  }
}

// Reads the reply of the route for one step.
pub fn from_one_step(body: Str) -> ToldStep {
  document = json.parse(body)
  step_in(document.at("step"), occasion => {
    way = document.at(occasion)
    if not way.has_value() { return none }
    WayOut {
      undo_steps: way.at("undo_steps").list(f: undo => action_in(undo)),
      safe_state: safe_state_in(way.at("safe_state")),
    }
  })
}

// ## Text

// What follows the label, on each of a section's lines that has it.
fn labeled(section: Str, label: Str) -> List<Text> {
  section.lines().filter_map(line => Text(try line.strip_prefix("  {label}")))
}

// The items of a line such as "Requires: up, not serving".
fn items(section: Str, label: Str) -> List<Text> {
  labeled(section, label).flat_map(line => line.split_text(", ").map(item => Text(item)))
}

fn conditions(section: Str, label: Str) -> (List<Name>, List<Name>) {
  all = items(section, label)
  (
    all.filter_map(item => Name.of(item)),
    all.filter_map(item => Name(try item.strip_prefix("not "))),
  )
}

fn section_headed(text: Str, heading: Str) -> Str {
  found = text.split_text("\n\n").filter(section => section.starts_with(heading))
  expect found.size == 1
  found[0]
}

fn printed_action(section: Str) -> Action {
  (requires, requires_absent) = conditions(section, "Requires: ")
  (establishes, removes) = conditions(section, "Afterward: ")
  Action {
    name: Name(section.words().get(2) else panic("its heading names it")),
    instruction: Prose(labeled(section, "| ").join("\n")),
    requires,
    requires_absent,
    establishes,
    removes,
  }
}

fn printed_way_out(text: Str, section: Str, label: Str) -> WayOut? {
  [directions] = labeled(section, label) else panic("each step has one such line")
  if directions == "there is NO checked way back." { return none }

  (route, ending) = directions.cut_text("safe state ")
  name = Name((ending else panic("it names a safe state")).trim_suffix("."))
  (holds, absent) = conditions(section_headed(text, "SAFE STATES"), "{name}: ")
  numbers = route.words().filter(word => word.starts_with("U"))
  WayOut {
    undo_steps: numbers.map(
      number => printed_action(section_headed(text, "UNDO {number.trim_suffix(",")}:"))
    ),
    safe_state: SafeState { name, holds, absent },
  }
}

pub fn from_text(text: Str) -> Told {
  preface = section_headed(text, "BEFORE YOU START")
  (holds, absent) = conditions(preface, "Check that: ")
  var steps = List<ToldStep>()
  for section in text.split_text("\n\n") {
    if not section.starts_with("STEP ") { continue }
    expect section.starts_with("STEP {steps.size + 1}: ")

    // A warning that comes after the instruction is too late to count.
    steps.push(ToldStep {
      warnings: labeled(section.cut_text("\n  | ").0, "WARNING: "),
      action: printed_action(section),
      if_it_fails: printed_way_out(text, section, "If it fails: "),
      once_done: printed_way_out(text, section, "To back out once it's done: "),
    })
  }

  points =
    items(preface, "Points of no return: ").filter_map(item => item.trim_prefix("step ").to_int())
  Told { start: Situation { holds, absent }, points_of_no_return: points, steps }
}
