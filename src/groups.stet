// Finds an order for undo steps that don't work in their usual one, a group at a time.
import ./boards { Board }
import ./effort { Effort }
import ./facts { Facts }
import ./plans { WayBack }

// After `gave_up`, there may be a way that wasn't found.
pub type Answer<Way> = found(Way) | no_way | gave_up

// The searches of one check share a Solver. A step changes few groups, so `answers` keeps the
// others from being explored again at each step.
pub type Solver { effort: Effort, answers: Map<Puzzle, Answer<List<Size>>> }

pub fn Solver.new() -> Solver { Solver { effort: Effort(), answers: Map() } }

// Undoes one group after another, so that their efforts add up and don't multiply. They all have to
// reach the same safe state, so each narrows the choice for the rest. If one can reach none of
// those that are left, they're ruled out, and it starts again.
pub fn Solver.find(edit self, board: Board, from: Facts, usable: [Size]) -> Answer<WayBack> {
  @effort.begin_search()
  groups = groups_of(board, from, usable)
  var possible = from
  for group in groups { possible.add_all(group.scope) }

  var hopeful = board.goals.filter(goal => possible.has_all(goal)), has_given_up = false
  while not hopeful.is_empty() {
    var facts = from, path = List<Size>(), goals = copy hopeful
    for group in groups {
      answer = @solve(board, Puzzle(group, from, goals))
      if answer is :gave_up { has_given_up = true }
      :found(part) = answer else break
      for position in part { facts = facts.after(board.moves[position]) }
      path.extend(part)
      goals.retain(goal => facts.has_all(goal.within(group.scope)))
    }

    if board.way_to(facts, path) is some(way) { return :found(way) }
    hopeful.retain(goal => not goals.has(goal))
  }

  if has_given_up { :gave_up } else { :no_way }
}

fn Solver.solve(edit self, board: Board, take puzzle: Puzzle) -> Answer<List<Size>> {
  match @answers.get(puzzle) {
    some(:found(path)) => return :found(path)

    // With no effort left, any failure counts as giving up, as it does in `explore`.
    some(_) => return if @effort.has_run_out() { :gave_up } else { :no_way }
    none => {}
  }

  answer = explore(board, puzzle, edit @effort)
  if not @effort.has_run_out() { @answers[puzzle] = answer }
  answer
}

// ## Groups

// Undo steps that depend on one another, such as one host's, and the facts that matter to them.
// Nothing in one group can help or hinder another.
data Group { undo_steps: List<Size>, scope: Facts }

// Two undo steps are in one group if they share a fact that's needed and that can still change. The
// groups are in the order of their first undo steps.
fn groups_of(board: Board, from: Facts, usable: [Size]) -> List<Group> {
  var changeable = Facts {}
  for position in usable {
    changeable.add_all(board.moves[position].takes)
    changeable.add_all(board.moves[position].gives.without(from))
  }

  in_play = changeable.within(board.needed_by(usable))
  var groups = List<Group>()
  for position in reverse usable {
    move = board.moves[position]
    var scope = move.needs, undo_steps: List<Size> = [position]
    scope.add_all(move.gives.within(in_play))
    scope.add_all(move.takes.within(in_play))

    links = scope.within(in_play)
    while groups.find_where(group => group.scope.has_any(links)) is some(at) {
      linked = groups.remove(at)
      scope.add_all(linked.scope)
      undo_steps.append(linked.undo_steps)
    }

    groups.push(Group { undo_steps, scope })
  }

  for edit group in groups {
    group.undo_steps.sort_by(position => (-board.undoes(position), position))
  }

  groups.reversed()
}

// ## One group's puzzle

// A group's share of a search, which is to get from these facts to any one of these goals.
data Puzzle { group: Group, from: Facts, goals: List<Facts> }

fn Puzzle.new(group: Group, from: Facts, goals: [Facts]) -> Puzzle {
  var shares = List<Facts>()
  for goal in goals { shares.push_unique(goal.within(group.scope)) }
  Puzzle { group, from: from.within(group.scope), goals: shares }
}

fn Puzzle.distance(self, facts: Facts) -> Int {
  var least = Int.max_value()
  for goal in @goals { least = min(least, facts.count_missing(goal)) }
  least
}

// How the search first came to some facts: from which earlier visit, and by which undo step.
data Arrival { visit: Size, undo_step: Size }

// Tries the undo steps in any order, going on from whatever is nearest to a goal. Unless the effort
// runs out, it finds a path if there is one.
fn explore(board: Board, puzzle: Puzzle, edit effort: Effort) -> Answer<List<Size>> {
  var visits = Map<Facts, Arrival?>(), frontier = Heap<(Int, Size)>()
  visits[puzzle.from] = none
  frontier.push((puzzle.distance(puzzle.from), 0), (a, b) => a < b)
  loop {
    nearest = frontier.pop((a, b) => a < b)
    if nearest is some((0, last)) { return :found(path_to(visits, last)) }
    if effort.has_run_out() { return :gave_up }
    (_, visit) = nearest else return :no_way

    effort.spend(puzzle.group.undo_steps.size)
    facts = copy visits.key_at(visit)
    for undo_step in puzzle.group.undo_steps {
      if not facts.has_all(board.moves[undo_step].needs) { continue }
      next = facts.after(board.moves[undo_step]).within(puzzle.group.scope)
      if visits.has(next) { continue }
      frontier.push((puzzle.distance(next), visits.size), (a, b) => a < b)
      visits[next] = Arrival { visit, undo_step }
    }
  }
}

fn path_to(visits: Map<Facts, Arrival?>, last: Size) -> List<Size> {
  var path = List<Size>(), visit = last
  while visits.value_at(visit) is some(arrival) {
    path.push(arrival.undo_step)
    visit = arrival.visit
  }

  path.reversed()
}
