// What a runbook and its procedures say. Nothing here runs: these are the terms in which claims tie
// an outline to the documents that it was made from.
import ./documents { Action, Entry, Name, Procedure, Prose, Runbook, Step }
import ./expansion { Pin }
import ./outlines { Outline }
import ./problems { Problem }
import ./revisions { Procedures }

// The procedure that each name stands for.
pub type Shelf = SpecMap<Name, Procedure>

// Revisions count up from 1, so a name's count is its latest number.
pub spec fn latest_number(procedures: Procedures, name: Str) -> Int {
  procedures.count_in(:under(name))
}

pub spec fn latest(procedures: Procedures, name: Str) -> Procedure? {
  number = latest_number(procedures, name)
  if 0 <= number <= Int.max_value() { procedures.row((name, number))?.content } else { none }
}

pub spec fn are_saved(pins: [Pin], procedures: Procedures) -> Bool {
  every pin in pins { procedures.row((pin.procedure, pin.revision)) is not none }
}

pub spec fn are_latest(pins: [Pin], procedures: Procedures) -> Bool {
  every pin in pins {
    pin.revision == latest_number(procedures, pin.procedure)
      and procedures.row((pin.procedure, pin.revision)) is not none
  }
}

pub spec fn has_pinned(shelf: Shelf, pins: [Pin], procedures: Procedures) -> Bool {
  every pin in pins {
    procedures.row((pin.procedure, pin.revision)) is some(saved)
      and shelf.get(pin.procedure) == saved.content
  }
}

// Just the pinned revisions, whatever else has been saved.
pub spec fn shelf_of(pins: [Pin], procedures: Procedures) -> Shelf {
  claim if are_latest(pins, procedures) { has_pinned(result, pins, procedures) }

  pin = pins.last() else return SpecMap<Name, Procedure>()
  others = shelf_of(pins[..pins.size - 1], procedures)
  saved = procedures.row((pin.procedure, pin.revision)) else return others
  others.with_entry(pin.procedure, saved.content)
}

pub spec fn keeps_rows(before: Procedures, after: Procedures) -> Bool {
  every name: Text, number: Int {
    if before.row((name, number)) is some(saved) { after.row((name, number)) == saved }
  }
}

// Saving more revisions doesn't change what some pins stand for.
pub proof fn pins_keep_their_meaning(pins: [Pin], before: Procedures, after: Procedures) {
  about shelf_of(pins, before), shelf_of(pins, after)
  claim if every pin in pins {
    after.row((pin.procedure, pin.revision)) == before.row((pin.procedure, pin.revision))
  } {
    shelf_of(pins, after) == shelf_of(pins, before)
  }
}

// A step where it's reached: `via` is the calls that it's in, and it has their warnings too.
pub spec data PlacedStep {
  action: Action,
  atomic: Bool,
  undo: List<Action>,
  warnings: List<Prose>,
  via: List<Name>,
}

spec fn listed(warning: Prose?) -> [Prose] {
  if warning is some(text) { [text] } else { [] }
}

pub spec fn placed(step: Step, via: [Name], warnings: [Prose]) -> PlacedStep {
  PlacedStep {
    action: step.action.value,
    atomic: step.atomic,
    undo: step.undo,
    warnings: warnings + listed(step.warning),
    via,
  }
}

// The steps that these entries stand for. It's none if a call is to a procedure that isn't on
// the shelf, or is nested more than 10 deep.
pub spec fn steps_of(
  entries: [Entry],
  shelf: Shelf,
  via: [Name],
  warnings: [Prose],
) -> List<PlacedStep>? {
  decreases (10 - via.size, entries.size)

  last = entries.last() else return []
  earlier = try steps_of(entries[..entries.size - 1], shelf, via, warnings)
  match last {
    :step(step) => earlier + [placed(step, via, warnings)]
    :call(call) => {
      if via.size >= 10 { return none }
      procedure = try shelf.get(call.procedure)
      earlier + try steps_of(
        procedure.steps,
        shelf,
        via + [call.procedure],
        warnings + listed(call.warning),
      )
    }
  }
}

pub spec fn undo_of(outline: Outline, at: Int) -> [Action] {
  outline.undo_steps.filter(undo => undo.undoes == at).map(undo => undo.action)
}

// An outline's steps, each with its own undo steps.
pub spec fn steps_in(outline: Outline) -> [PlacedStep] {
  range_list(0, outline.steps.size).map(at => PlacedStep {
    action: outline.steps[at].action,
    atomic: outline.steps[at].atomic,
    undo: undo_of(outline, at),
    warnings: outline.steps[at].warnings,
    via: outline.steps[at].via,
  })
}

pub spec fn has_no_stray_undo(outline: Outline) -> Bool {
  every undo in outline.undo_steps { undo.undoes < outline.steps.size }
}

// The outline has what the authors wrote, in order, and nothing else.
pub spec fn is_outline_of(outline: Outline, runbook: Runbook, shelf: Shelf) -> Bool {
  opaque

  outline.start == runbook.start
    and outline.safe_states == runbook.safe_states
    and steps_of(runbook.steps, shelf, [], []) == steps_in(outline)
    and has_no_stray_undo(outline)
}

// ## Which procedures a runbook calls

pub spec fn has_calls_of(called: [Name], entries: [Entry]) -> Bool {
  every entry in entries {
    if entry is :call(call) { called.has(call.procedure) }
  }
}

pub spec fn has_calls_of_pin(called: [Name], pin: Pin, procedures: Procedures) -> Bool {
  procedures.row((pin.procedure, pin.revision)) is some(saved)
    and has_calls_of(called, saved.content.steps)
}

pub spec fn is_pinned(pins: [Pin], name: Str) -> Bool {
  any pin in pins { pin.procedure == name }
}

// `called` has every call that the runbook makes, and every call that a pinned revision makes.
pub spec fn has_every_call(
  called: [Name],
  runbook: Runbook,
  pins: [Pin],
  procedures: Procedures,
) -> Bool {
  has_calls_of(called, runbook.steps)
    and every pin in pins { has_calls_of_pin(called, pin, procedures) }
}

// A runbook that's over a limit is only read as far as that limit.
pub spec fn is_cut_short(problems: [Problem]) -> Bool {
  any problem in problems { problem is :too_large(_) }
}

// The pins are the latest revision of each procedure that's called and has one.
pub spec fn pins_the_latest(pins: [Pin], called: [Name], procedures: Procedures) -> Bool {
  are_latest(pins, procedures)
    and every pin in pins { called.has(pin.procedure) }
    and every name in called { is_pinned(pins, name) or latest(procedures, name) is none }
}

// True if the entries call `name`, directly or through at most `depth` procedures as they are now.
pub spec fn reaches(entries: [Entry], name: Name, procedures: Procedures, depth: Int) -> Bool {
  decreases depth

  any entry in entries {
    entry is :call(call)
      and (call.procedure == name
        or (depth > 0
          and latest(procedures, call.procedure) is some(inner)
          and reaches(inner.steps, name, procedures, depth - 1)))
  }
}

// So `called` has each procedure that's reached, however indirectly.
pub proof fn reached_is_called(
  entries: [Entry],
  name: Name,
  procedures: Procedures,
  depth: Int,
  called: [Name],
  pins: [Pin],
) {
  require has_calls_of(called, entries),
    every pin in pins { has_calls_of_pin(called, pin, procedures) },
    pins_the_latest(pins, called, procedures)
  claim if reaches(entries, name, procedures, depth) { called.has(name) }
  decreases depth

  prove every entry in entries {
    if entry is :call(call)
        and depth > 0
        and latest(procedures, call.procedure) is some(inner)
        and reaches(inner.steps, name, procedures, depth - 1) {
      called.has(name)
    }
  } by {
    if entry is :call(call) and depth > 0 and latest(procedures, call.procedure) is some(inner) {
      reached_is_called(inner.steps, name, procedures, depth - 1, called, pins)
    }
  }
}
