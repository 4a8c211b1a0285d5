// Finds the fingering with the fewest presses, by Dijkstra's algorithm over the keys that are down.
//
// A whole sequence is one search, since a key that stays down saves a press in the next
// combination.
import ./fingering { Move, never_taps_held_key, typed_by }
import ./keyboard { Keyboard }
import ./keys { Combination }
import ./problem { Obstacle, Problem, State, Step }
import ./survey { Survey }

pub type Outcome = found(List<Move>) | impossible(Obstacle)

pub fn fewest_presses(board: Keyboard, wanted: [Combination]) -> Outcome {
  claim if result is :found(moves) {
    typed_by(board, moves) is some(typed) and typed[..] == wanted and never_taps_held_key(moves)
  }

  moves = search(board, wanted) catch obstacle { return :impossible(obstacle) }
  typed = typed_by(board, moves) else panic("the search made a move that can't be made")
  if typed[..] != wanted { panic("the search's fingering types something else") }
  :found(moves)
}

// Each combination takes one tap or touch whatever the fingering, so that one isn't counted. The
// later fields break ties, in this order. `same_hand` counts keys held by the hand that has to tap.
data Cost { presses: Int = 0, releases: Int = 0, holds: Int = 0, same_hand: Int = 0 }

Cost is Ordered

// A way to reach a state. `previous` is the route that it extends, and the move that does so.
type Route { state: State, cost: Cost, previous: (Size, Move)? }

type Frontier {
  routes: List<Route> = [],
  cheapest: Map<State, Cost> = Map(),
  queue: Heap<(Cost, Size)> = Heap(),
}

fn Frontier.offer(edit self, take route: Route, guide: Survey?) {
  var estimate = route.cost
  if guide is some(known) {
    estimate.presses += known.presses_from(route.state) else return
  }

  if @cheapest.get(route.state) is some(cost) and cost <= route.cost { return }
  @cheapest[route.state] = route.cost
  @queue.push((estimate, @routes.size), (a, b) => a < b)
  @routes.push(route)
}

// Returns the index of the cheapest route that hasn't been extended yet.
fn Frontier.next(edit self) -> Size? {
  loop {
    (_, index) = try @queue.pop((a, b) => a < b)
    if @routes[index].cost == @cheapest[@routes[index].state] { return index }
  }
}

fn Frontier.steps_to(self, index: Size) -> List<Step> {
  var steps = List<Step>(), at = index
  while @routes[at].previous is some((previous, move)) {
    steps.push(Step { state: @routes[previous].state, move })
    at = previous
  }

  steps.reverse()
  steps
}

fn search(board: Keyboard, wanted: [Combination]) -> List<Move> {
  if wanted.is_empty() { return List<Move>() }
  var task = Problem(board, wanted)

  // A plain keyboard has few enough states, and a survey would change which of two equal fingerings
  // it gets.
  guide: Survey? = if board.is_plain() { none } else { Survey(edit task) }
  loop {
    steps = cheapest_steps(task, guide) else {
      if guide is not none { panic("the survey found a fingering that the search didn't") }
      fail Obstacle.out_of_reach
    }

    if not task.watch_misused(steps) { return steps.map(step => step.move) }
  }
}

fn cheapest_steps(task: Problem, guide: Survey?) -> List<Step>? {
  var frontier = Frontier {}
  for state in take task.starts() {
    frontier.offer(Route { state, cost: Cost {}, previous: none }, guide)
  }

  while frontier.next() is some(index) {
    (state, cost) = (frontier.routes[index].state, frontier.routes[index].cost)
    if state.done == task.wanted.size and state.active.is_settled() {
      return frontier.steps_to(index)
    }

    task.each_move(state, (move, next) => {
      route = Route {
        state: next,
        cost: cost_after(task, cost, state, move),
        previous: (index, move),
      }

      frontier.offer(route, guide)
    })
  }

  none
}

fn cost_after(task: Problem, before: Cost, state: State, move: Move) -> Cost {
  size = task.board.size_of(move.trigger())
  count = if move is :tap(_) | :touch(_) { size - 1 } else { size }
  is_released = move is :release(_) or (move is :touch(_) and state.done + 1 < task.wanted.size)
  var cost = before
  cost.presses += task.extra_presses(move)
  if is_released { cost.releases += count }
  if move is :hold(_) | :touch(_) { cost.holds += count }
  if move is :hold(_) | :release(_) { return cost }
  pressed = task.board.keys_of(move.trigger())
  for held in state.active.held.flat_map(down => task.board.keys_of(down.trigger)) {
    cost.same_hand += pressed.count(key => task.board.keys[key].hand == task.board.keys[held].hand)
  }

  cost
}
