// Looks for ways back. Nothing here is trusted, since plans.stet replays whatever it finds.
import ./facts { Facts, Move, Numbering }
import ./knowledge { Knowledge }
import ./outlines { Outline }
import ./plans { WayBack }
import ./problems { DeadEnd }

// Ordering undo steps is a puzzle that can take exponential time, and other writers wait for a
// check. So a check has a fixed effort to spend, counted in undo steps tried and not in time, which
// keeps its result repeatable. Each search may use half of what's left, and a little of its own.
const shared_effort = 400_000
const own_effort = 500

pub type Finding = found(WayBack) | dead_end(DeadEnd)

pub fn Finding.way_back(self) -> WayBack? {
  if self is :found(way) { way } else { none }
}

// `moves` and `goals` are the outline's undo steps and safe states.
pub type Search {
  outline: read Outline,
  numbering: Numbering,
  moves: List<Move>,
  goals: List<Facts>,
  effort_left: Int = shared_effort,
}

pub fn Search.new(outline: Outline) -> Search {
  numbering = Numbering(outline.conditions())
  moves = outline.undo_steps.map(undo => numbering.move(undo.action))
  goals = outline.safe_states.map(state => numbering.facts(state.holds, state.absent))
  Search { outline, numbering, moves, goals }
}

// Looks for a way back from what's known, by the undo steps of the first `begun` steps.
pub fn Search.find(
  edit self,
  known: Knowledge,
  begun: Int,
  left_out: Set<Size> = Set(),
) -> Finding {
  (from, order) = (@numbering.facts_of(known), @latest_first(begun, left_out))
  (path, end) = @unwind(from, order)
  if @safe_state_at(end) is some(safe_state) {
    return :found(WayBack { undo_steps: path, safe_state })
  }

  // Most undo steps of a long runbook are harmless, and ordering them would use up the effort.
  usable = @helpful(from, order)
  (opening, midway) = @unwind(from, @harmless(usable))
  rest = usable.filter(position => not opening.has(position))

  allowance = @effort_left / 2 + own_effort
  var spent = 0
  way = @explore(midway, rest, allowance, edit spent)
  @effort_left -= max(spent - own_effort, 0)
  found = way else return :dead_end(@dead_end(end, spent >= allowance))
  :found(WayBack { ..found, undo_steps: opening + found.undo_steps })
}

// The same, during an incident. The undo steps that are `done` are only repeated if the way needs
// them.
pub fn Search.find_again(
  edit self,
  known: Knowledge,
  begun: Int,
  left_out: Set<Size>,
  done: Set<Size>,
) -> WayBack? {
  if @find(known, begun, left_out.union(done)) is :found(way) { return way }

  var way = try @find(known, begun, left_out).way_back()
  from = @numbering.facts_of(known)
  while @needless_repeats(from, way, done) is some((first, last)) {
    way.undo_steps.remove_range(first, last + 1)
  }

  way
}

// The first and last turns of a series of repeats that the way would work without. It isn't enough
// to try them singly, since a stop and a start each need the other.
fn Search.needless_repeats(self, from: Facts, way: WayBack, done: Set<Size>) -> (Size, Size)? {
  var known_at: List<Facts> = [from]
  for turn, position in way.undo_steps { known_at.push(known_at[turn].after(@moves[position])) }

  var needed = @goals[way.safe_state]
  for last, position in reverse way.undo_steps {
    for first in reverse 0..=last {
      if not done.has(way.undo_steps[first]) { break }
      if known_at[first].has_all(needed) { return (first, last) }
    }

    needed = needed.needed_before(@moves[position])
  }

  none
}

// The undo steps of the latest step first, and each step's in the order that they were written.
fn Search.latest_first(self, begun: Int, left_out: Set<Size>) -> List<Size> {
  var order = List<Size>()
  for position, undo in @outline.undo_steps {
    if undo.undoes < begun and not left_out.has(position) { order.push(position) }
  }

  order.sort_by_int(position => -@undoes(position))
  order
}

fn Search.undoes(self, position: Size) -> Size { @outline.undo_steps[position].undoes }

fn Search.safe_state_at(self, facts: Facts) -> Size? {
  @goals.find_where(goal => facts.has_all(goal))
}

// Does what an engineer would expect, and not what's shortest: undoes one step after another until
// the system is safe. An undo step that can't run yet waits for the next pass. Returns the undo
// steps that ran, and where they led.
fn Search.unwind(self, from: Facts, order: [Size]) -> (List<Size>, Facts) {
  var facts = from, path = List<Size>(), waiting = copy order
  loop {
    var skipped = List<Size>()
    for i, position in waiting {
      begins_a_step = i == 0 or @undoes(waiting[i - 1]) != @undoes(position)
      if begins_a_step and @safe_state_at(facts) is not none { return (path, facts) }

      if facts.has_all(@moves[position].needs) {
        facts = facts.after(@moves[position])
        path.push(position)
      } else {
        skipped.push(position)
      }
    }

    if skipped.size == waiting.size { return (path, facts) }
    waiting = skipped
  }
}

// The undo steps that could be part of a way back: they may become runnable, and they give
// something that a reachable safe state needs, or that another of them does. Both tests pretend
// that nothing known is ever lost, so they never rule out too much. After a truly irreversible step
// there are usually none, and so nothing to explore.
fn Search.helpful(self, from: Facts, order: [Size]) -> List<Size> {
  var reachable = from
  runnable = @closure(order, move => {
    can_run = reachable.has_all(move.needs)
    if can_run { reachable.add_all(move.gives) }
    can_run
  })

  var wanted = Facts {}
  for goal in @goals {
    if reachable.has_all(goal) { wanted.add_all(goal) }
  }

  @closure(runnable, move => {
    helps = wanted.has_any(move.gives)
    if helps { wanted.add_all(move.needs) }
    helps
  })
}

// The undo steps that take away nothing that's needed, and give nothing that another takes away. If
// there's a way back, there's one that runs these first, as far as they can run, and never again.
fn Search.harmless(self, usable: [Size]) -> List<Size> {
  var needed = Facts {}, at_risk = Facts {}
  for goal in @goals { needed.add_all(goal) }
  for position in usable {
    needed.add_all(@moves[position].needs)
    at_risk.add_all(@moves[position].takes)
  }

  usable.filter(position => {
    not needed.has_any(@moves[position].takes) and not at_risk.has_any(@moves[position].gives)
  })
}

// Offers each undo step to `accepts` until it takes no more, and returns those that it took.
fn Search.closure(self, order: [Size], accepts: fn(Move) -> Bool) -> List<Size> {
  var is_taken = List.filled(@moves.size, false), waiting = copy order
  loop {
    count = waiting.size
    for position in waiting { is_taken[position] = accepts(@moves[position]) }
    waiting.retain(position => not is_taken[position])
    if waiting.size == count { return order.filter(position => is_taken[position]) }
  }
}

// How the search first came to some facts: from which earlier visit, and by which undo step.
data Arrival { visit: Size, undo_step: Size }

// Tries the undo steps in any order, going on from whatever is nearest to a safe state. It stops
// once it has spent its allowance, and otherwise finds a way back if there is one.
fn Search.explore(self, from: Facts, usable: [Size], allowance: Int, edit spent: Int) -> WayBack? {
  var visits = Map<Facts, Arrival?>(), frontier = Heap<(Int, Size)>()
  visits[from] = none
  frontier.push((@distance(from), 0), (a, b) => a < b)
  loop {
    (_, visit) = try frontier.pop((a, b) => a < b)
    facts = copy visits.key_at(visit)
    if @safe_state_at(facts) is some(safe_state) {
      return WayBack { undo_steps: path_to(visits, visit), safe_state }
    }

    if spent >= allowance { return none }
    spent += usable.size
    for undo_step in usable {
      if not facts.has_all(@moves[undo_step].needs) { continue }
      next = facts.after(@moves[undo_step])
      if visits.has(next) { continue }
      frontier.push((@distance(next), visits.size), (a, b) => a < b)
      visits[next] = Arrival { visit, undo_step }
    }
  }
}

fn Search.distance(self, facts: Facts) -> Int {
  var least = Int.max_value()
  for goal in @goals { least = min(least, facts.count_missing(goal)) }
  least
}

fn path_to(visits: Map<Facts, Arrival?>, last: Size) -> List<Size> {
  var path = List<Size>(), visit = last
  while visits.value_at(visit) is some(arrival) {
    path.push(arrival.undo_step)
    visit = arrival.visit
  }

  path.reversed()
}

fn Search.dead_end(self, end: Facts, search_gave_up: Bool) -> DeadEnd {
  nearest = @goals.find_min_by(goal => end.count_missing(goal)) else panic("there's a safe state")
  state = @outline.safe_states[nearest]
  DeadEnd {
    safe_state: state.name,
    unmet: @numbering.unmet(end, state.holds, state.absent),
    search_gave_up,
  }
}
