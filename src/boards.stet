// An outline as the search sees it, and the quick ways of choosing among its undo steps.
import ./facts { Facts, Move, Numbering }
import ./outlines { Outline }
import ./plans { WayBack }
import ./problems { DeadEnd }

// `moves` and `goals` are the outline's undo steps and safe states, in the same positions.
pub type Board {
  outline: read Outline,
  pub readonly numbering: Numbering,
  pub readonly moves: List<Move>,
  pub readonly goals: List<Facts>,
}

pub fn Board.new(outline: Outline) -> Board {
  numbering = Numbering(outline.conditions())
  moves = outline.undo_steps.map(undo => numbering.move(undo.action))
  goals = outline.safe_states.map(state => numbering.facts(state.holds, state.absent))
  Board { outline, numbering, moves, goals }
}

// The undo steps of the latest step first, and each step's in the order that they were written.
pub fn Board.latest_first(self, begun: Int, left_out: Set<Size>) -> List<Size> {
  var order = List<Size>()
  for position, undo in @outline.undo_steps {
    if undo.undoes < begun and not left_out.has(position) { order.push(position) }
  }

  order.sort_by_int(position => -@undoes(position))
  order
}

pub fn Board.undoes(self, position: Size) -> Size { @outline.undo_steps[position].undoes }

fn Board.safe_state_at(self, facts: Facts) -> Size? {
  @goals.find_where(goal => facts.has_all(goal))
}

// These undo steps are a way back if the facts that they end in are safe.
pub fn Board.way_to(self, end: Facts, undo_steps: [Size]) -> WayBack? {
  WayBack { undo_steps, safe_state: try @safe_state_at(end) }
}

pub fn Board.dead_end(self, end: Facts, search_gave_up: Bool) -> DeadEnd {
  nearest = @goals.find_min_by(goal => end.count_missing(goal)) else panic("there's a safe state")
  state = @outline.safe_states[nearest]
  DeadEnd {
    safe_state: state.name,
    unmet: @numbering.unmet(end, state.holds, state.absent),
    search_gave_up,
  }
}

// Does what an engineer would expect, and not what's shortest: undoes one step after another until
// the system is safe. An undo step that can't run yet waits for the next pass. Returns the undo
// steps that ran, and where they led.
pub fn Board.unwind(self, from: Facts, order: [Size]) -> (List<Size>, Facts) {
  var facts = from, path = List<Size>(), waiting = copy order
  loop {
    var put_off = List<Size>()
    for i, position in waiting {
      begins_a_step = i == 0 or @undoes(waiting[i - 1]) != @undoes(position)
      if begins_a_step and @safe_state_at(facts) is not none { return (path, facts) }

      if facts.has_all(@moves[position].needs) {
        facts = facts.after(@moves[position])
        path.push(position)
      } else {
        put_off.push(position)
      }
    }

    if put_off.size == waiting.size { return (path, facts) }
    waiting = put_off
  }
}

// ## Narrowing the choice

// The undo steps that could be part of a way back: they may become runnable, and they give
// something that a reachable safe state needs, or that another of them does. Both tests pretend
// that nothing known is ever lost, so they never rule out too much. After a truly irreversible step
// there are usually none, and so nothing to explore.
pub fn Board.helpful(self, from: Facts, order: [Size]) -> List<Size> {
  var reachable = from
  runnable = @closure(order, move => {
    can_run = reachable.has_all(move.needs)
    if can_run { reachable.add_all(move.gives) }
    can_run
  })

  var wanted = Facts {}
  for goal in @goals {
    if reachable.has_all(goal) { wanted.add_all(goal) }
  }

  @closure(runnable, move => {
    helps = wanted.has_any(move.gives)
    if helps { wanted.add_all(move.needs) }
    helps
  })
}

// The undo steps that take away nothing that's needed, and give nothing that another takes away. If
// there's a way back, there's one that runs these first, as far as they can run, and never again.
pub fn Board.harmless(self, usable: [Size]) -> List<Size> {
  needed = @needed_by(usable)
  var at_risk = Facts {}
  for position in usable { at_risk.add_all(@moves[position].takes) }

  usable.filter(position => {
    not needed.has_any(@moves[position].takes) and not at_risk.has_any(@moves[position].gives)
  })
}

// What any of these undo steps needs, or any safe state does.
pub fn Board.needed_by(self, usable: [Size]) -> Facts {
  var needed = Facts {}
  for goal in @goals { needed.add_all(goal) }
  for position in usable { needed.add_all(@moves[position].needs) }
  needed
}

// Offers each undo step to `accepts` until it takes no more, and returns those that it took.
fn Board.closure(self, order: [Size], accepts: fn(Move) -> Bool) -> List<Size> {
  var is_taken = List.filled(@moves.size, false), waiting = copy order
  loop {
    count = waiting.size
    for position in waiting { is_taken[position] = accepts(@moves[position]) }
    waiting.retain(position => not is_taken[position])
    if waiting.size == count { return order.filter(position => is_taken[position]) }
  }
}
