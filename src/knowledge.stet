// What an engineer can be sure of partway through a runbook. Each condition is known to hold, known
// to be absent, or unknown, and an unknown one meets no requirement.
import server/store
import ./documents { Action, Name, Situation }
import ./worlds

pub type Knowledge { pub readonly facts: Map<Name, Bool> }
pub Knowledge is store.Row

// True if nothing that's known is wrong in this world.
pub spec fn Knowledge.is_true_of(self, world: SpecSet<Name>) -> Bool {
  every condition: Name {
    if @facts.get(condition) is some(holds) { world.has(condition) == holds }
  }
}

// What's known of a condition once these are made to hold and those to be absent.
pub spec fn told(condition: Name, holds: [Name], absent: [Name], earlier: Bool?) -> Bool? {
  if holds.has(condition) { true } else if absent.has(condition) { false } else { earlier }
}

pub fn Knowledge.of(situation: Situation) -> Knowledge {
  claim every world: SpecSet<Name> {
    if worlds.meets(world, situation.holds, situation.absent) { result.is_true_of(world) }
  }

  claim every condition: Name {
    result.facts.get(condition) == told(condition, situation.holds, situation.absent, none)
  }

  var known = Knowledge { facts: Map() }
  known.learn(situation.absent, false)
  known.learn(situation.holds, true)
  known
}

pub fn Knowledge.assures(self, holds: [Name], absent: [Name]) -> Bool {
  claim every world: SpecSet<Name> {
    if result and @is_true_of(world) { worlds.meets(world, holds, absent) }
  }

  holds.all(condition => @facts.get(condition) == true)
    and absent.all(condition => @facts.get(condition) == false)
}

// The conditions that keep `assures` from being true, to show an author.
pub fn Knowledge.unmet(self, holds: [Name], absent: [Name]) -> List<Name> {
  holds.filter(condition => @facts.get(condition) != true)
    + absent.filter(condition => @facts.get(condition) != false)
}

pub fn Knowledge.complete(edit self, action: Action) {
  claim every world: SpecSet<Name> {
    if (old self).is_true_of(world) { @is_true_of(worlds.after(world, action)) }
  }

  claim every condition: Name {
    @facts.get(condition)
      == told(condition, action.establishes, action.removes, (old @facts).get(condition))
  }

  @learn(action.removes, false)
  @learn(action.establishes, true)
}

// The action has failed partway, so whatever it would have changed is now unknown.
pub fn Knowledge.interrupt(edit self, action: Action) {
  claim every world: SpecSet<Name>, left: SpecSet<Name> {
    if (old self).is_true_of(world) and worlds.is_partly_done(world, action, left) {
      @is_true_of(left)
    }
  }

  @doubt(action.removes, false)
  @doubt(action.establishes, true)
}

pub fn Knowledge.observe(edit self, seen: Situation) {
  claim every world: SpecSet<Name> {
    if (old self).is_true_of(world) and worlds.meets(world, seen.holds, seen.absent) {
      @is_true_of(world)
    }
  }

  @learn(seen.absent, false)
  @learn(seen.holds, true)
}

fn Knowledge.learn(edit self, conditions: [Name], holds: Bool) {
  claim every other: Name {
    @facts.get(other) == if conditions.has(other) { some(holds) } else { (old @facts).get(other) }
  }

  for condition in conditions { @facts.set(condition, holds) }
}

// Forgets each of these conditions, unless it already has the value that it may have been given.
fn Knowledge.doubt(edit self, conditions: [Name], given: Bool) {
  claim every other: Name {
    if @facts.get(other) is some(holds) {
      (old @facts).get(other) == holds and (holds == given or not conditions.has(other))
    }
  }

  @facts.retain((condition, holds) => holds == given or not conditions.has(condition))
}
