// Looks for ways back. Nothing here is trusted, since plans.stet replays whatever it finds.
import ./boards { Board }
import ./facts { Facts }
import ./groups { Answer, Solver }
import ./knowledge { Knowledge }
import ./outlines { Outline }
import ./plans { WayBack }
import ./problems { DeadEnd }

pub type Finding = found(WayBack) | dead_end(DeadEnd)

pub fn Finding.way_back(self) -> WayBack? {
  if self is :found(way) { way } else { none }
}

// The searches of one check, or for one of an incident's ways back, which share their effort.
pub type Search { pub readonly board: Board, solver: Solver }

pub fn Search.new(outline: Outline) -> Search { Search { board: Board(outline), solver: Solver() } }

// Looks for a way back from what's known, by the undo steps of the first `begun` steps. It tries
// their usual order, and only then any other.
pub fn Search.find(
  edit self,
  known: Knowledge,
  begun: Int,
  left_out: Set<Size> = Set(),
) -> Finding {
  (from, order) = (@board.numbering.facts_of(known), @board.latest_first(begun, left_out))
  (path, end) = @board.unwind(from, order)
  if @board.way_to(end, path) is some(way) { return :found(way) }

  helpful = @board.helpful(from, order)
  match @in_any_order(from, helpful) {
    :found(way) => :found(way)
    :no_way => :dead_end(@board.dead_end(end, search_gave_up: false))
    :gave_up => {
      // However tangled the undo steps are, their usual order may work without those that can't
      // help.
      (trimmed, trimmed_end) = @board.unwind(from, helpful)
      way = @board.way_to(trimmed_end, trimmed)
        else return :dead_end(@board.dead_end(end, search_gave_up: true))
      :found(way)
    }
  }
}

// Most undo steps of a long runbook are harmless, and ordering them would use up the effort. So
// those run first.
fn Search.in_any_order(edit self, from: Facts, usable: [Size]) -> Answer<WayBack> {
  (opening, midway) = @board.unwind(from, @board.harmless(usable))
  rest = usable.filter(position => not opening.has(position))
  answer = @solver.find(@board, midway, rest)
  :found(way) = answer else return answer
  :found(WayBack { ..way, undo_steps: opening + way.undo_steps })
}
