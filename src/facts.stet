// Knowledge as bits, which the search can copy and compare quickly. Each condition has one bit for
// "known to hold" and one for "known to be absent".
import ./documents { Action, Name, max_conditions }
import ./knowledge { Knowledge }

const word_count = max_conditions * 2 / 64

pub data Facts { words: [u64; word_count] = [0; word_count] }

pub fn Facts.has_all(self, wanted: Facts) -> Bool {
  for i in 0..word_count {
    if (wanted.words[i] & ~@words[i]) != 0 { return false }
  }

  true
}

pub fn Facts.has_any(self, wanted: Facts) -> Bool {
  for i in 0..word_count {
    if (wanted.words[i] & @words[i]) != 0 { return true }
  }

  false
}

pub fn Facts.add_all(edit self, more: Facts) {
  for i in 0..word_count { @words[i] |= more.words[i] }
}

pub fn Facts.within(self, others: Facts) -> Facts {
  var common = Facts {}
  for i in 0..word_count { common.words[i] = @words[i] & others.words[i] }
  common
}

pub fn Facts.without(self, others: Facts) -> Facts {
  var rest = Facts {}
  for i in 0..word_count { rest.words[i] = @words[i] & ~others.words[i] }
  rest
}

pub fn Facts.count_missing(self, wanted: Facts) -> Int {
  var count = 0
  for i in 0..word_count { count += (wanted.words[i] & ~@words[i]).count_ones() }
  count
}

// An action, in terms of facts.
pub data Move { needs: Facts, gives: Facts, takes: Facts }

pub fn Facts.after(self, move: Move) -> Facts {
  var next = Facts {}
  for i in 0..word_count {
    next.words[i] = (@words[i] & ~move.takes.words[i]) | move.gives.words[i]
  }

  next
}

// Which bits stand for which of an outline's conditions.
pub type Numbering { conditions: Set<Name> }

pub fn Numbering.new(take conditions: Set<Name>) -> Numbering {
  require conditions.size <= max_conditions

  Numbering { conditions }
}

fn Numbering.bit(self, condition: Name, holds: Bool) -> Int {
  number = @conditions.position(condition) else panic("every condition is numbered")
  2 * number + if holds { 1 } else { 0 }
}

fn Facts.add(edit self, bit: Int) { @words[bit / 64] |= u64(1) << (bit % 64) }

fn Facts.has(self, bit: Int) -> Bool { ((@words[bit / 64] >> (bit % 64)) & 1) == 1 }

pub fn Numbering.facts(self, holds: [Name], absent: [Name]) -> Facts {
  var facts = Facts {}
  for condition in holds { facts.add(@bit(condition, true)) }
  for condition in absent { facts.add(@bit(condition, false)) }
  facts
}

pub fn Numbering.facts_of(self, known: Knowledge) -> Facts {
  var facts = Facts {}
  for condition, holds in known.facts { facts.add(@bit(condition, holds)) }
  facts
}

pub fn Numbering.move(self, action: Action) -> Move {
  Move {
    needs: @facts(action.requires, action.requires_absent),
    gives: @facts(action.establishes, action.removes),
    takes: @facts(action.removes, action.establishes),
  }
}

// Those of `holds` and `absent` that aren't among the facts.
pub fn Numbering.unmet(self, facts: Facts, holds: [Name], absent: [Name]) -> List<Name> {
  holds.filter(condition => not facts.has(@bit(condition, true)))
    + absent.filter(condition => not facts.has(@bit(condition, false)))
}
