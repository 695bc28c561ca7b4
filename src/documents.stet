// What authors write: steps, and the procedures and runbooks that are made of them.
import format
import json { Json }
import unicode

const name_bytes = ascii_set("abcdefghijklmnopqrstuvwxyz0123456789-_")

// The name of a document, a step, a condition or a safe state.
pub type Name = Text
  where 1 <= it.size <= 64 and it.bytes.all(byte => name_bytes.has(byte)),
    "must be 1 to 64 lower-case letters, digits, hyphens or underscores"

pub type Title = Text
  where is_printable(it) and not it.has('\n') and it.size <= 200,
    "must be one line of printable text, of up to 200 bytes"

pub type Prose = Text
  where is_printable(it) and it.size <= 2_000, "must be printable text, of up to 2,000 bytes"

// Runbooks are read in terminals, where a control character could hide a warning.
fn is_printable(text: Str) -> Bool {
  not unicode.trim(text).is_empty()
    and text.chars.all(char => char is '\n' | '\t' or not char.is_unsafe_to_print())
}

pub type Conditions = List<Name> where it.size <= 16, "can name at most 16 conditions"

pub fn are_disjoint(these: [Name], those: [Name]) -> Bool {
  these.all(condition => not those.has(condition))
}

// Something for the engineer to do, going forward or backing out.
pub data Action {
  name: Name,
  instruction: Prose,
  requires: Conditions = [],
  requires_absent: Conditions = [],
  establishes: Conditions = [],
  removes: Conditions = [],
}
  where are_disjoint(requires, requires_absent), "requires a condition and also its absence",
    are_disjoint(establishes, removes), "establishes a condition and also removes it"

pub type UndoSteps = List<Action> where it.size <= 10, "can have at most 10 undo steps"

// An `atomic` step changes nothing if it fails. Any other may have done any part of its work.
pub data Step {
  action: format.Flat<Action>,
  atomic: Bool = false,
  warning: Prose? = none,
  undo: UndoSteps = [],
}

// Whether a step can be backed out of depends on the runbook that it's in, so a caller may add a
// `warning`, which goes before each of the procedure's steps.
pub data Call { procedure: Name, warning: Prose? = none }

pub type Entry = step(Step) | call(Call)
pub Entry is Json { tag = :member("type") }

pub const max_steps = 200

pub type Entries = List<Entry> where 1 <= it.size <= max_steps, "must have 1 to 200 entries"

pub data Procedure is Json { title: Title, steps: Entries }

pub const max_conditions = 256

pub type ManyConditions = List<Name>
  where it.size <= max_conditions, "can name at most 256 conditions"

// What's true of the system. A condition that's in neither list may or may not hold.
pub data Situation { holds: ManyConditions = [], absent: ManyConditions = [] }
  where are_disjoint(holds, absent), "has a condition that both holds and is absent"

// A state in which the engineer may stop and leave the system.
pub data SafeState { name: Name, holds: ManyConditions = [], absent: ManyConditions = [] }
  where are_disjoint(holds, absent), "has a condition that both holds and is absent",
    holds.size + absent.size > 0, "has to name a condition, or everything would count as safe"

pub type SafeStates = List<SafeState>
  where 1 <= it.size <= 16, "must have 1 to 16 safe states",
    it.all(state => it.count(other => other.name == state.name) == 1), "repeats a name"

pub data Runbook is Json { title: Title, start: Situation, safe_states: SafeStates, steps: Entries }
