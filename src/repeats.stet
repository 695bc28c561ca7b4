// Takes out of a way back the repeats that it would work without. It isn't enough to try them
// singly, since a stop and a start each need the other, whatever lies between them.
import ./facts { Facts, Move }

// Finding which can go together can take exponential time, so this many sets are tried for each
// repeat. That's all of them if no more than 10 repeats depend on one another.
const max_tries = 512

// Every turn that isn't a repeat is `kept`, and so is a repeat that's been found to be needed.
type Fate = undecided | kept | dropped

// A series of moves, one for each turn, that leads from some facts to a goal.
pub data Course { from: Facts, moves: List<Move>, goal: Facts }

// Says of each turn whether it stays. Of two repeats that do the same job, the earlier one does.
pub fn Course.needed_turns(self, is_repeat: [Bool]) -> List<Bool> {
  var fates: List<Fate> = is_repeat.map(may_go => if may_go { Fate.undecided } else { Fate.kept })
  for turn in reverse 0..fates.size {
    var tries = 0
    if fates[turn] == :undecided { _ = @try_to_drop(turn, edit fates, edit tries) }
  }

  fates.map(fate => fate == :kept)
}

// Drops this turn, and whichever others then have to go for the course to work. If there are no
// such turns, it keeps this one, and returns false.
fn Course.try_to_drop(self, turn: Size, edit fates: List<Fate>, edit tries: Int) -> Bool {
  var fewer = copy fates
  fewer[turn] = :dropped
  tries += 1

  // allow(may-not-terminate): each level counts a try, so it's at most `max_tries` deep
  if tries <= max_tries and @mend(edit fewer, edit tries) {
    fates = fewer
    return true
  }

  fates[turn] = :kept
  false
}

// Where something that's needed is missing, either the turn that took it away has to go or the turn
// that needs it does. So a repeat that has nothing to do with the dropped ones is never tried.
fn Course.mend(self, edit fates: List<Fate>, edit tries: Int) -> Bool {
  (turn, missing) = @first_lack(fates) else return true
  for earlier in reverse 0..turn {
    if fates[earlier] == :dropped or not @moves[earlier].takes.has_any(missing) { continue }
    if fates[earlier] == :undecided and @try_to_drop(earlier, edit fates, edit tries) {
      return true
    }

    break
  }

  turn < fates.size and fates[turn] == :undecided and @try_to_drop(turn, edit fates, edit tries)
}

// The first turn that lacks something that it needs, and what. The goal comes after the last turn.
fn Course.first_lack(self, fates: [Fate]) -> (Size, Facts)? {
  var facts = @from
  for turn, move in @moves {
    if fates[turn] == :dropped { continue }
    if not facts.has_all(move.needs) { return (turn, move.needs.without(facts)) }
    facts = facts.after(move)
  }

  if facts.has_all(@goal) { none } else { (@moves.size, @goal.without(facts)) }
}
