// Finds the fingering with the fewest presses, by Dijkstra's algorithm over the keyboard's states.
// If it has one-shot keys, toggles or combos, a survey first says which states are worth a visit.
//
// A whole sequence is one search, since a key that stays down saves a press in the next
// combination.
import ./fingering { Move, leaves_nothing_on, never_holds_and_taps, never_taps_held_key, typed_by }
import ./keyboard { Hand, Keyboard }
import ./keys { Combination }
import ./problem { Obstacle, Problem, State, Step }
import ./survey { Survey }

pub type Outcome = found(List<Move>) | impossible(Obstacle)

pub fn fewest_presses(board: Keyboard, wanted: [Combination]) -> Outcome {
  claim if result is :found(moves) {
    typed_by(board, moves) is some(typed)
      and typed[..] == wanted
      and never_taps_held_key(board, moves)
      and never_holds_and_taps(board, moves)
      and leaves_nothing_on(board, moves)
  }

  moves = search(board, wanted) catch obstacle { return :impossible(obstacle) }
  typed = typed_by(board, moves) else panic("the search made a move that can't be made")
  if typed[..] != wanted { panic("the search's fingering types something else") }
  :found(moves)
}

// Each combination takes one tap or touch whatever the fingering, so one key of it isn't counted.
// The later fields break ties, in this order. `same_hand` counts keys held by a hand that taps.
data Cost { presses: Int = 0, releases: Int = 0, holds: Int = 0, same_hand: Int = 0 }

Cost is Ordered

// The cheapest way to a state. `previous` is the position of the state before it, and the move from
// there. Routes are numbered as they're found, and the earlier wins a tie.
type Route { cost: Cost, previous: (Size, Move)?, number: Int }

type Frontier {
  routes: Map<State, Route> = Map(),
  queue: Heap<(Cost, Int, Size)> = Heap(),  // an estimated total, and a route's number and position
  found: Int = 0,
}

fn Frontier.offer(edit self, state: State, cost: Cost, previous: (Size, Move)?, guide: Survey?) {
  var total = cost
  if guide is some(known) { total.presses += known.presses_from(state) else return }
  route = Route { cost, previous, number: @found }
  position = @routes.position_or_insert(state, route)
  edit best = @routes.value_at(position)
  if best.number != route.number and best.cost <= cost { return }
  best = route
  @queue.push((total, route.number, position), (a, b) => a < b)
  @found += 1
}

// Returns the position of the most promising route that hasn't been extended yet.
fn Frontier.next(edit self) -> Size? {
  loop {
    (_, number, position) = try @queue.pop((a, b) => a < b)
    if number == @routes.value_at(position).number { return position }
  }
}

fn search(board: Keyboard, wanted: [Combination]) -> List<Move> {
  if wanted.is_empty() { return List<Move>() }
  var task = Problem(board, wanted)

  // A plain keyboard has few enough states, and a survey would change which of two equal fingerings
  // it gets.
  guide: Survey? = if board.is_plain() { none } else { Survey(edit task) }
  loop {
    steps = cheapest_steps(task, guide) else {
      if guide is not none { panic("the survey found a fingering that the search didn't") }
      fail Obstacle.out_of_reach
    }

    if not task.watch_misused(steps) { return steps.map(step => step.move) }
  }
}

fn cheapest_steps(task: Problem, guide: Survey?) -> List<Step>? {
  var frontier = Frontier {}
  for state in task.starts() { frontier.offer(state, Cost {}, none, guide) }
  while frontier.next() is some(position) {
    (state, cost) = (copy frontier.routes.key_at(position), frontier.routes.value_at(position).cost)
    if state.done == task.wanted.size and state.active.is_settled() {
      return problem.steps_to(frontier.routes, position, route => route.previous)
    }

    task.each_move(state, (move, next) => {
      frontier.offer(next, cost_after(task, cost, state, move), (position, move), guide)
    })
  }

  none
}

fn cost_after(task: Problem, before: Cost, state: State, move: Move) -> Cost {
  size = task.board.size_of(move.trigger())
  count = if move is :tap(_) | :touch(_) { size - 1 } else { size }
  is_released = move is :release(_) or (move is :touch(_) and state.done + 1 < task.wanted.size)
  var cost = before
  cost.presses += task.extra_presses(move)
  if is_released { cost.releases += count }
  if move is :hold(_) | :touch(_) { cost.holds += count }
  if move is :hold(_) | :release(_) { return cost }
  for hand in Hand.all {
    held = state.active.held.sum(down => task.board.keys_in_hand(down.trigger, hand))
    cost.same_hand += held * task.board.keys_in_hand(move.trigger(), hand)
  }

  cost
}
