// An edition as plain text, to read in a terminal or to keep on paper for when this service is
// down.
import ./documents { Action, Name }
import ./published { EditionSummary, EditionView, Standing }
import ./views { StepView, WayBackView }

pub fn text_of(edition: EditionView) -> Text {
  var out = ""
  add_heading(edit out, edition.summary.value)

  plan = edition.plan
  out.add("\nBEFORE YOU START\n")
  add_line(edit out, "Check that: ", conditions(plan.start.holds, plan.start.absent))
  add_line(
    edit out,
    "Points of no return: ",
    plan.points_of_no_return.map(it => "step {it}").join(", "),
  )

  out.add("\nSAFE STATES\n")
  for state in plan.safe_states {
    add_line(edit out, "{state.name}: ", conditions(state.holds, state.absent))
  }

  for step in plan.steps { add_step(edit out, step) }
  for undo in plan.undo_steps {
    out.add("\nUNDO U{undo.number}: {undo.action.value.name} (for step {undo.undoes_step})\n")
    add_action(edit out, undo.action.value)
  }

  out
}

table notice(standing: Standing) -> Str {
  :current        => ""
  :rechecking     => "A procedure that this calls has changed since, and is being checked."
  :recheck_passed => "A procedure that this calls has changed since. The change awaits review."
  :recheck_failed => "A procedure that this calls has changed since, and this runbook fails with it."
  :superseded     => "There is a later edition."
}

fn add_heading(edit out: Text, summary: EditionSummary) {
  out.add("{summary.title}\n")
  out.add("  {summary.runbook}, edition {summary.edition} (revision {summary.revision})\n")
  out.add("  Published by {summary.reviewer} at {summary.published_at}\n")
  pins = summary.procedures.map(pin => "{pin.procedure} revision {pin.revision}")
  add_line(edit out, "Checked with: ", pins.join(", "))
  add_line(edit out, "NOTE: ", notice(summary.standing))
}

// The warnings come first, so that they're read before the instruction is.
fn add_step(edit out: Text, step: StepView) {
  origin = if step.via.is_empty() { "" } else { " (from {step.via.join(" > ")})" }
  out.add("\nSTEP {step.number}: {step.action.value.name}{origin}\n")
  for warning in step.warnings { add_prose(edit out, "WARNING: ", warning) }
  add_action(edit out, step.action.value)
  add_line(edit out, "If it fails: ", directions(step.if_it_fails))
  add_line(edit out, "To back out once it's done: ", directions(step.once_done))
}

fn add_action(edit out: Text, action: Action) {
  add_line(edit out, "Requires: ", conditions(action.requires, action.requires_absent))

  // Not "> ", which would overwrite a file if the line were pasted into a shell.
  add_prose(edit out, "| ", action.instruction)
  add_line(edit out, "Afterward: ", conditions(action.establishes, action.removes))
}

fn directions(way: WayBackView?) -> Text {
  back = way else return "there is NO checked way back."
  if back.undo_steps.is_empty() { return "stop there. That is safe state {back.safe_state}." }
  "run {back.undo_steps.map(number => "U{number}").join(", ")} to reach safe state {back.safe_state}."
}

fn conditions(holds: [Name], absent: [Name]) -> Text {
  (holds.map(condition => "{condition}") + absent.map(condition => "not {condition}")).join(", ")
}

// Adds nothing if there's nothing to say.
fn add_line(edit out: Text, label: Str, text: Str) {
  if not text.is_empty() { out.add("  {label}{text}\n") }
}

// Each of an author's lines has the label, so that none can pass for the service's own.
fn add_prose(edit out: Text, label: Str, prose: Str) {
  for line in prose.lines() { out.add("  {label}{line}\n") }
}
