// Looks for ways back. Nothing here is trusted, since plans.stet replays whatever it finds.
import ./facts { Facts, Move, Numbering }
import ./knowledge { Knowledge }
import ./outlines { Outline }
import ./plans { WayBack }
import ./problems { DeadEnd }

pub type Finding = found(WayBack) | dead_end(DeadEnd)

pub fn Finding.way_back(self) -> WayBack? {
  if self is :found(way) { way } else { none }
}

// `moves` and `goals` are the outline's undo steps and safe states.
pub type Search {
  outline: read Outline,
  numbering: Numbering,
  moves: List<Move>,
  goals: List<Facts>,
}

pub fn Search.new(outline: Outline) -> Search {
  numbering = Numbering(outline.conditions())
  moves = outline.undo_steps.map(undo => numbering.move(undo.action))
  goals = outline.safe_states.map(state => numbering.facts(state.holds, state.absent))
  Search { outline, numbering, moves, goals }
}

// Looks for a way back from what's known, by the undo steps of the first `begun` steps.
pub fn Search.find(self, known: Knowledge, begun: Int) -> Finding {
  (path, end) = @unwind(@numbering.facts_of(known), @latest_first(begun))
  if @safe_state_at(end) is some(safe_state) {
    return :found(WayBack { undo_steps: path, safe_state })
  }

  :dead_end(@dead_end(end))
}

// The undo steps of the latest step first, and each step's in the order that they were written.
fn Search.latest_first(self, begun: Int) -> List<Size> {
  var order = List<Size>()
  for position, undo in @outline.undo_steps {
    if undo.undoes < begun { order.push(position) }
  }

  order.sort_by_int(position => -@undoes(position))
  order
}

fn Search.undoes(self, position: Size) -> Size { @outline.undo_steps[position].undoes }

fn Search.safe_state_at(self, facts: Facts) -> Size? {
  @goals.find_where(goal => facts.has_all(goal))
}

// Does what an engineer would expect, and not what's shortest: undoes one step after another until
// the system is safe. An undo step that can't run yet waits for the next pass. Returns the undo
// steps that ran, and where they led.
fn Search.unwind(self, from: Facts, order: [Size]) -> (List<Size>, Facts) {
  var facts = from, path = List<Size>(), waiting = copy order
  loop {
    var skipped = List<Size>()
    for i, position in waiting {
      begins_a_step = i == 0 or @undoes(waiting[i - 1]) != @undoes(position)
      if begins_a_step and @safe_state_at(facts) is not none { return (path, facts) }

      if facts.has_all(@moves[position].needs) {
        facts = facts.after(@moves[position])
        path.push(position)
      } else {
        skipped.push(position)
      }
    }

    if skipped.size == waiting.size { return (path, facts) }
    waiting = skipped
  }
}

fn Search.dead_end(self, end: Facts) -> DeadEnd {
  nearest = @goals.find_min_by(goal => end.count_missing(goal)) else panic("there's a safe state")
  state = @outline.safe_states[nearest]
  DeadEnd { safe_state: state.name, unmet: @numbering.unmet(end, state.holds, state.absent) }
}
