// What steps do to a real system. Nothing here runs: these are the terms that claims are stated in.
// A world is the set of conditions that really hold, whether or not anyone knows it.
import ./documents { Action, Name }

pub spec fn meets(world: SpecSet<Name>, holds: [Name], absent: [Name]) -> Bool {
  every condition in holds { world.has(condition) }
    and every condition in absent { not world.has(condition) }
}

pub spec fn can_run(world: SpecSet<Name>, action: Action) -> Bool {
  meets(world, action.requires, action.requires_absent)
}

pub spec fn after(world: SpecSet<Name>, action: Action) -> SpecSet<Name> {
  world.difference(SpecSet.of(action.removes)).union(SpecSet.of(action.establishes))
}

// True if `left` has some of the action's effects, which may be none or all, and no other change.
pub spec fn is_partly_done(world: SpecSet<Name>, action: Action, left: SpecSet<Name>) -> Bool {
  every condition: Name {
    left.has(condition) == world.has(condition)
      or left.has(condition) == after(world, action).has(condition)
  }
}
