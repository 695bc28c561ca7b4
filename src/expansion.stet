// Lays a runbook out flat, and records which revision of each procedure went into it.
import json { Json }
import ./documents { Call, Entry, Name, Prose, Runbook, Step, max_conditions, max_steps }
import ./outlines { Outline, OutlineStep, UndoStep }
import ./problems { CallCycle, Measure, Problem, TooLarge, UnknownProcedure }
import ./revisions { Procedures }

const max_undo_steps = 400
const max_calls = 200
const max_call_depth = 10

pub data Pin is Json { procedure: Name, revision: Int }

// The outline is incomplete if there are any problems. A missing procedure has no pin, but is in
// `called`, since adding it would change the result.
pub data Expansion {
  outline: Outline,
  pins: List<Pin> = [],
  called: List<Name> = [],
  problems: List<Problem> = [],
}

// The calls that an entry is inside.
data Context { via: List<Name> = [], warnings: List<Prose> = [] }

fn Context.warnings_with(self, warning: Prose?) -> List<Prose> {
  var warnings = @warnings
  if warning is some(text) { warnings.push(text) }
  warnings
}

type Expander { made: Expansion, calls: Int = 0 }

// A call means the procedure's latest revision.
pub fn expand(runbook: Runbook, procedures: Procedures) -> Expansion {
  outline = Outline { start: runbook.start, safe_states: runbook.safe_states }
  var expander = Expander { made: Expansion { outline } }
  {
    expander.add_entries(runbook.steps, Context {}, procedures)
    limit(:conditions, expander.made.outline.conditions().size, max_conditions)
  } catch too_large {
    expander.made.problems.push(:too_large(too_large))
  }

  take expander.made
}

// Going over a limit ends the expansion, since a few nested calls can stand for billions of steps.
fn limit(measure: Measure, amount: Int, most: Int) {
  if amount > most { fail TooLarge { measure, limit: most } }
}

fn Expander.add_entries(edit self, entries: [Entry], context: Context, procedures: Procedures) {
  for entry in entries {
    match entry {
      :step(step) => @add_step(step, context)
      // allow(may-not-terminate): add_call fails once calls are nested past max_call_depth.
      :call(call) => @add_call(call, context, procedures)
    }
  }
}

fn Expander.add_step(edit self, step: Step, context: Context) {
  edit outline = @made.outline
  limit(:steps, outline.steps.size + 1, max_steps)
  limit(:undo_steps, outline.undo_steps.size + step.undo.size, max_undo_steps)

  for action in step.undo {
    outline.undo_steps.push(UndoStep { undoes: outline.steps.size, action })
  }

  outline.steps.push(OutlineStep {
    action: step.action.value,
    atomic: step.atomic,
    warnings: context.warnings_with(step.warning),
    via: context.via,
  })
}

fn Expander.add_call(edit self, call: Call, context: Context, procedures: Procedures) {
  @calls += 1
  limit(:calls, @calls, max_calls)

  name = call.procedure
  var via = context.via
  via.push(name)
  if context.via.find(name) is some(first) {
    @made.problems.push_unique(:call_cycle(CallCycle { procedures: via[first..] }))
    return
  }

  limit(:call_depth, via.size, max_call_depth)
  @made.called.push_unique(name)
  revision = procedures.count_under(name)
  saved = procedures.get((name, revision)) else {
    @made.problems.push_unique(:unknown_procedure(UnknownProcedure { procedure: name }))
    return
  }

  @made.pins.push_unique(Pin { procedure: name, revision })
  @add_entries(
    saved.content.steps,
    Context { via, warnings: context.warnings_with(call.warning) },
    procedures,
  )
}
