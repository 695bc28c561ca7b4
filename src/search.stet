// Looks for ways back. Nothing here is trusted, since plans.stet replays whatever it finds.
import ./boards { Board }
import ./facts { Facts }
import ./knowledge { Knowledge }
import ./outlines { Outline }
import ./plans { WayBack }
import ./problems { DeadEnd }
import ./repeats { Course }

// Ordering undo steps is a puzzle that can take exponential time, and other writers wait for a
// check. So a check has a fixed effort to spend, counted in undo steps tried and not in time, which
// keeps its result repeatable. Each search may use half of what's left, and a little of its own.
const shared_effort = 400_000

const own_effort = 500

pub type Finding = found(WayBack) | dead_end(DeadEnd)

pub fn Finding.way_back(self) -> WayBack? {
  if self is :found(way) { way } else { none }
}

// A step changes few groups, so `solved` keeps the others from being explored again at each step of
// a check.
pub type Search {
  board: Board,
  effort_left: Int = shared_effort,
  solved: Map<Puzzle, List<Size>?> = Map(),
}

pub fn Search.new(outline: Outline) -> Search { Search { board: Board(outline) } }

// Looks for a way back from what's known, by the undo steps of the first `begun` steps.
pub fn Search.find(
  edit self,
  known: Knowledge,
  begun: Int,
  left_out: Set<Size> = Set(),
) -> Finding {
  (from, order) = (@board.numbering.facts_of(known), @board.latest_first(begun, left_out))
  (path, end) = @board.unwind(from, order)
  if @board.way_to(end, path) is some(way) { return :found(way) }

  // Most undo steps of a long runbook are harmless, and ordering them would use up the effort.
  usable = @board.helpful(from, order)
  (opening, midway) = @board.unwind(from, @board.harmless(usable))
  rest = usable.filter(position => not opening.has(position))

  allowance = @effort_left / 2 + own_effort
  var spent = 0
  way = @by_groups(midway, rest, allowance, edit spent)
  @effort_left -= max(spent - own_effort, 0)
  if way is some(found) {
    return :found(WayBack { ..found, undo_steps: opening + found.undo_steps })
  }

  // However tangled the undo steps are, their usual order may work without those that can't help.
  has_given_up = spent >= allowance
  if has_given_up {
    (trimmed, trimmed_end) = @board.unwind(from, usable)
    if @board.way_to(trimmed_end, trimmed) is some(found) { return :found(found) }
  }

  :dead_end(@board.dead_end(end, has_given_up))
}

// The same, during an incident. An undo step that's `done`, or that's in the way already, is only
// repeated if the way needs it.
pub fn Search.find_again(
  edit self,
  known: Knowledge,
  begun: Int,
  left_out: Set<Size>,
  done: Set<Size>,
) -> WayBack? {
  WayBack { undo_steps, safe_state } = try (@find(known, begun, left_out.union(done)).way_back()
    else @find(known, begun, left_out).way_back())
  course = Course {
    from: @board.numbering.facts_of(known),
    moves: undo_steps.map(position => @board.moves[position]),
    goal: @board.goals[safe_state],
  }

  is_repeat = undo_steps.map(position => {
    done.has(position) or undo_steps.count(other => other == position) > 1
  })

  var needed = List<Size>()
  for turn, stays in course.needed_turns(is_repeat) {
    if stays { needed.push(undo_steps[turn]) }
  }

  WayBack { undo_steps: needed, safe_state }
}

// ## Groups

// Undo steps that depend on one another, such as one host's, and the facts that matter to them.
// Nothing in one group can help or hinder another.
data Group { undo_steps: List<Size>, scope: Facts }

// Two undo steps are in one group if they share a fact that's needed and that can still change. The
// groups are in the order of their first undo steps.
fn Search.groups(self, from: Facts, usable: [Size]) -> List<Group> {
  var changeable = Facts {}
  for position in usable {
    changeable.add_all(@board.moves[position].takes)
    changeable.add_all(@board.moves[position].gives.without(from))
  }

  in_play = changeable.within(@board.needed_by(usable))
  var groups = List<Group>()
  for position in reverse usable {
    move = @board.moves[position]
    var scope = move.needs, undo_steps: List<Size> = [position]
    scope.add_all(move.gives.within(in_play))
    scope.add_all(move.takes.within(in_play))

    links = scope.within(in_play)
    while groups.find_where(group => group.scope.has_any(links)) is some(at) {
      linked = groups.remove(at)
      scope.add_all(linked.scope)
      undo_steps.append(linked.undo_steps)
    }

    groups.push(Group { undo_steps, scope })
  }

  for edit group in groups {
    group.undo_steps.sort_by(position => (-@board.undoes(position), position))
  }

  groups.reversed()
}

// Undoes one group after another, so that their efforts add up and don't multiply. They all have to
// reach the same safe state, so each narrows the choice for the rest. If one can reach none of
// those that are left, they're ruled out, and it starts again.
fn Search.by_groups(
  edit self,
  from: Facts,
  usable: [Size],
  allowance: Int,
  edit spent: Int,
) -> WayBack? {
  groups = @groups(from, usable)
  var possible = from
  for group in groups { possible.add_all(group.scope) }

  var hopeful = @board.goals.filter(goal => possible.has_all(goal))
  while not hopeful.is_empty() {
    var facts = from, path = List<Size>(), goals = copy hopeful
    for group in groups {
      part = @solve(Puzzle(group, from, goals), allowance, edit spent) else break
      for position in part { facts = facts.after(@board.moves[position]) }
      path.append(part)
      goals.retain(goal => facts.has_all(goal.within(group.scope)))
    }

    if @board.way_to(facts, path) is some(way) { return way }
    hopeful.retain(goal => not goals.has(goal))
  }

  none
}

// A group's share of a search, which is to get from these facts to any one of these goals.
data Puzzle { group: Group, from: Facts, goals: List<Facts> }

fn Puzzle.new(group: Group, from: Facts, goals: [Facts]) -> Puzzle {
  var shares = List<Facts>()
  for goal in goals { shares.push_unique(goal.within(group.scope)) }
  Puzzle { group, from: from.within(group.scope), goals: shares }
}

fn Puzzle.distance(self, facts: Facts) -> Int {
  var least = Int.max_value()
  for goal in @goals { least = min(least, facts.count_missing(goal)) }
  least
}

fn Search.solve(edit self, take puzzle: Puzzle, allowance: Int, edit spent: Int) -> List<Size>? {
  if @solved.get(puzzle) is some(path) { return path }

  path = @explore(puzzle, allowance, edit spent)
  if spent < allowance { @solved[puzzle] = path }
  path
}

// How the search first came to some facts: from which earlier visit, and by which undo step.
data Arrival { visit: Size, undo_step: Size }

// Tries the undo steps in any order, going on from whatever is nearest to a goal. It stops once it
// has spent its allowance, and otherwise finds a path if there is one.
fn Search.explore(self, puzzle: Puzzle, allowance: Int, edit spent: Int) -> List<Size>? {
  var visits = Map<Facts, Arrival?>(), frontier = Heap<(Int, Size)>()
  visits[puzzle.from] = none
  frontier.push((puzzle.distance(puzzle.from), 0), (a, b) => a < b)
  loop {
    (distance, visit) = try frontier.pop((a, b) => a < b)
    if distance == 0 { return path_to(visits, visit) }
    if spent >= allowance { return none }

    spent += puzzle.group.undo_steps.size
    facts = copy visits.key_at(visit)
    for undo_step in puzzle.group.undo_steps {
      if not facts.has_all(@board.moves[undo_step].needs) { continue }
      next = facts.after(@board.moves[undo_step]).within(puzzle.group.scope)
      if visits.has(next) { continue }
      frontier.push((puzzle.distance(next), visits.size), (a, b) => a < b)
      visits[next] = Arrival { visit, undo_step }
    }
  }
}

fn path_to(visits: Map<Facts, Arrival?>, last: Size) -> List<Size> {
  var path = List<Size>(), visit = last
  while visits.value_at(visit) is some(arrival) {
    path.push(arrival.undo_step)
    visit = arrival.visit
  }

  path.reversed()
}
