// Finds a way back for an incident that may have run some undo steps already, and repeats one only
// if the way needs it.
import ./boards { Board }
import ./facts { Facts, Move }
import ./knowledge { Knowledge }
import ./outlines { Outline }
import ./plans { WayBack }
import ./search { Search }

// A way that uses none of the undo steps that are `done` comes first.
pub fn find_sparingly(
  outline: Outline,
  known: Knowledge,
  begun: Int,
  left_out: Set<Size>,
  done: Set<Size>,
) -> WayBack? {
  var search = Search(outline)
  way = try (search.find(known, begun, left_out.union(done)).way_back()
    else search.find(known, begun, left_out).way_back())
  without_needless_repeats(search.board, known, way, done)
}

// An undo step is a repeat if it's `done`, or if it's in the way twice.
fn without_needless_repeats(
  board: Board,
  known: Knowledge,
  way: WayBack,
  done: Set<Size>,
) -> WayBack {
  course = Course {
    from: board.numbering.facts_of(known),
    moves: way.undo_steps.map(position => board.moves[position]),
    goal: board.goals[way.safe_state],
  }

  is_repeat = way.undo_steps.map(position => {
    done.has(position) or way.undo_steps.count(other => other == position) > 1
  })

  var needed = List<Size>()
  for turn, stays in course.needed_turns(is_repeat) {
    if stays { needed.push(way.undo_steps[turn]) }
  }

  WayBack { undo_steps: needed, safe_state: way.safe_state }
}

// ## Which repeats are needed

// It isn't enough to try them singly, since a stop and a start each need the other, whatever lies
// between them. Finding which can go together can take exponential time, so this many sets are
// tried for each repeat. That's all of them if no more than 10 repeats depend on one another.
const max_tries = 512

// Every turn that isn't a repeat is `kept`, and so is a repeat that's been found to be needed.
type Fate = undecided | kept | dropped

// A series of moves, one for each turn, that leads from some facts to a goal.
data Course { from: Facts, moves: List<Move>, goal: Facts }

// Says of each turn whether it stays. Of two repeats that do the same job, the earlier one does.
fn Course.needed_turns(self, is_repeat: [Bool]) -> List<Bool> {
  var fates: List<Fate> = is_repeat.map(may_go => if may_go { Fate.undecided } else { Fate.kept })
  for turn in reverse 0..fates.size {
    var tries = 0
    if fates[turn] == :undecided { _ = @try_to_drop(turn, edit fates, edit tries) }
  }

  fates.map(fate => fate == :kept)
}

// Drops this turn, and whichever others then have to go for the course to work. If there are no
// such turns, it keeps this one, and returns false.
fn Course.try_to_drop(self, turn: Size, edit fates: List<Fate>, edit tries: Int) -> Bool {
  var fewer = copy fates
  fewer[turn] = :dropped
  tries += 1

  // allow(may-not-terminate): each level counts a try, so it's at most `max_tries` deep
  if tries <= max_tries and @mend(edit fewer, edit tries) {
    fates = fewer
    return true
  }

  fates[turn] = :kept
  false
}

// Where something that's needed is missing, either the turn that took it away has to go or the turn
// that needs it does. So a repeat that has nothing to do with the dropped ones is never tried.
fn Course.mend(self, edit fates: List<Fate>, edit tries: Int) -> Bool {
  (turn, missing) = @first_lack(fates) else return true
  for earlier in reverse 0..turn {
    if fates[earlier] == :dropped or not @moves[earlier].takes.has_any(missing) { continue }
    if fates[earlier] == :undecided and @try_to_drop(earlier, edit fates, edit tries) {
      return true
    }

    break
  }

  turn < fates.size and fates[turn] == :undecided and @try_to_drop(turn, edit fates, edit tries)
}

// The first turn that lacks something that it needs, and what. The goal comes after the last turn.
fn Course.first_lack(self, fates: [Fate]) -> (Size, Facts)? {
  var facts = @from
  for turn, move in @moves {
    if fates[turn] == :dropped { continue }
    if not facts.has_all(move.needs) { return (turn, move.needs.without(facts)) }
    facts = facts.after(move)
  }

  if facts.has_all(@goal) { none } else { (@moves.size, @goal.without(facts)) }
}
