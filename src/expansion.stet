// Lays a runbook out flat, and records which revision of each procedure went into it.
import json { Json }
import ./documents { Call, Entry, Name, Prose, Runbook, Step, max_conditions, max_steps }
import ./outlines { Outline, OutlineStep, UndoStep }
import ./problems { CallCycle, Measure, Problem, TooLarge, UnknownProcedure }
import ./revisions { Procedures }
import ./sources { Shelf }

const max_undo_steps = 400
const max_calls = 200
const max_call_depth = 10

pub data Pin is Json { procedure: Name, revision: Int }

// The outline is incomplete if there are any problems. A missing procedure has no pin, but is in
// `called`, since adding it would change the result.
pub data Expansion {
  outline: Outline,
  pins: List<Pin> = [],
  called: List<Name> = [],
  problems: List<Problem> = [],
}

// The calls that an entry is inside.
data Context { via: List<Name> = [], warnings: List<Prose> = [] }

fn Context.warnings_with(self, warning: Prose?) -> List<Prose> {
  var warnings = @warnings
  if warning is some(text) { warnings.push(text) }
  warnings
}

type Expander { made: Expansion, calls: Int = 0 }

// A call means the procedure's latest revision.
pub fn expand(runbook: Runbook, procedures: Procedures) -> Expansion {
  claim if result.problems.is_empty() {
    sources.is_outline_of(result.outline, runbook, sources.shelf_of(result.pins, procedures))
  }

  claim sources.pins_the_latest(result.pins, result.called, procedures)
  claim sources.is_cut_short(result.problems)
    or sources.has_every_call(result.called, runbook, result.pins, procedures)

  outline = Outline { start: runbook.start, safe_states: runbook.safe_states }
  var expander = Expander { made: Expansion { outline } }
  {
    expander.add_entries(runbook.steps, Context {}, procedures)
    limit(:conditions, expander.made.outline.conditions().size, max_conditions)
  } catch too_large {
    expander.made.problems.push(:too_large(too_large))
  }

  take expander.made
}

// Going over a limit ends the expansion, since a few nested calls can stand for billions of steps.
fn limit(measure: Measure, amount: Int, most: Int) {
  if amount > most { fail TooLarge { measure, limit: most } }
}

fn Expander.add_entries(edit self, entries: [Entry], context: Context, procedures: Procedures) {
  claim goes_on(old @made, @made, procedures)
  claim if succeeds { adds(old @made, @made, entries, context, procedures) }
  claim if succeeds { records(old @made, @made, entries, context, procedures) }

  for at, entry in entries {
    invariant goes_on(old @made, @made, procedures)
    invariant adds(old @made, @made, entries[..at], context, procedures)
    invariant records(old @made, @made, entries[..at], context, procedures)

    match entry {
      :step(step) => @add_step(step, context)
      // allow(may-not-terminate): add_call fails once calls are nested past max_call_depth.
      :call(call) => @add_call(call, context, procedures)
    }
  }
}

fn Expander.add_step(edit self, step: Step, context: Context) {
  claim identical(@made, Expansion { ..old @made, outline: @made.outline })
  claim has_same_ends(old @made.outline, @made.outline)
  claim if sources.has_no_stray_undo(old @made.outline) { sources.has_no_stray_undo(@made.outline) }
  claim if succeeds and sources.has_no_stray_undo(old @made.outline) {
    sources.steps_in(@made.outline)
      == sources.steps_in(old @made.outline) + [sources.placed(step, context.via, context.warnings)]
  }

  edit outline = @made.outline
  limit(:steps, outline.steps.size + 1, max_steps)
  limit(:undo_steps, outline.undo_steps.size + step.undo.size, max_undo_steps)

  spec before = outline
  for done, action in step.undo {
    invariant every at: Int {
      sources.undo_of(outline, at)
        == sources.undo_of(before, at)
          + if at == before.steps.size { step.undo[..done] } else { [] }
    }

    outline.undo_steps.push(UndoStep { undoes: outline.steps.size, action })
  }

  outline.steps.push(OutlineStep {
    action: step.action.value,
    atomic: step.atomic,
    warnings: context.warnings_with(step.warning),
    via: context.via,
  })

  prove if sources.has_no_stray_undo(before) {
    sources.undo_of(before, before.steps.size).is_empty()
  }

  prove every at in 0..before.steps.size {
    sources.steps_in(outline)[at] == sources.steps_in(before)[at]
  }
}

fn Expander.add_call(edit self, call: Call, context: Context, procedures: Procedures) {
  claim goes_on(old @made, @made, procedures)
  claim if succeeds { adds(old @made, @made, [:call(call)], context, procedures) }
  claim if succeeds {
    records(old @made, @made, [:call(call)], context, procedures)
  }

  @calls += 1
  limit(:calls, @calls, max_calls)

  name = call.procedure
  var via = context.via
  via.push(name)
  if context.via.find(name) is some(first) {
    @made.problems.push_unique(:call_cycle(CallCycle { procedures: via[first..] }))
    return
  }

  limit(:call_depth, via.size, max_call_depth)
  @made.called.push_unique(name)
  revision = procedures.count_under(name)
  saved = procedures.get((name, revision)) else {
    @made.problems.push_unique(:unknown_procedure(UnknownProcedure { procedure: name }))
    return
  }

  @made.pins.push_unique(Pin { procedure: name, revision })
  @add_entries(
    saved.content.steps,
    Context { via, warnings: context.warnings_with(call.warning) },
    procedures,
  )
}

// ## What the walk keeps true

spec fn has_same_ends(before: Outline, after: Outline) -> Bool {
  after.start == before.start and after.safe_states == before.safe_states
}

// What holds even if a limit cuts the walk short.
spec fn goes_on(before: Expansion, after: Expansion, procedures: Procedures) -> Bool {
  has_same_ends(before.outline, after.outline)
    and every pin in before.pins { after.pins.has(pin) }
    and (if after.problems.is_empty() { before.problems.is_empty() })
    and (if sources.has_no_stray_undo(before.outline) { sources.has_no_stray_undo(after.outline) })
    and every name in before.called { after.called.has(name) }
    and (if sources.pins_the_latest(before.pins, before.called, procedures) {
      sources.pins_the_latest(after.pins, after.called, procedures)
    })
}

// The outline has gained just the steps of these entries. Later calls will add pins, so this is
// about any shelf that has the ones so far.
spec fn adds(
  before: Expansion,
  after: Expansion,
  entries: [Entry],
  context: Context,
  procedures: Procedures,
) -> Bool {
  every shelf: Shelf {
    if after.problems.is_empty()
        and sources.has_no_stray_undo(before.outline)
        and sources.has_pinned(shelf, after.pins, procedures) {
      sources.steps_of(entries, shelf, context.via, context.warnings) is some(steps)
        and sources.steps_in(after.outline) == sources.steps_in(before.outline) + steps
    }
  }
}

// The calls of these entries are recorded, and so are those of each revision that they've pinned. A
// call that closes a cycle was recorded on the way in.
spec fn records(
  before: Expansion,
  after: Expansion,
  entries: [Entry],
  context: Context,
  procedures: Procedures,
) -> Bool {
  if every name in context.via { before.called.has(name) } {
    sources.has_calls_of(after.called, entries) and every pin in after.pins {
      before.pins.has(pin) or sources.has_calls_of_pin(after.called, pin, procedures)
    }
  }
}
