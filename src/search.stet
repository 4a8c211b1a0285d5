// Finds the fingering with the fewest presses, by Dijkstra's algorithm over the keys that are down.
//
// A whole sequence is one search, since a key that stays down saves a press in the next
// combination.
import ./fingering { Move, never_taps_held_key, touch_of, typed_by }
import ./keyboard { Active, Binding, Hold, Key, Keyboard }
import ./keys { Combination, Modifiers }

// Returns none if there's no way to type `wanted`.
pub fn fewest_presses(board: Keyboard, wanted: [Combination]) -> List<Move>? {
  claim if result is some(moves) {
    typed_by(board, moves) is some(typed) and typed[..] == wanted and never_taps_held_key(moves)
  }

  moves = try search(board, wanted)
  typed = typed_by(board, moves) else panic("the search made a move that can't be made")
  if typed[..] != wanted { panic("the search's fingering types something else") }
  moves
}

// Each combination takes one tap or touch whatever the fingering, so only holds differ. The other
// fields break ties, in this order. `same_hand` counts keys held by the hand that has to tap.
data Cost { holds: Int = 0, releases: Int = 0, same_hand: Int = 0 }

Cost is Ordered

// `done` combinations have been typed. The key that will end the next is chosen in advance, so that
// it's never held for it.
data State { done: Size, last_key: Key, active: Active }

// A way to reach a state. `previous` is the route that it extends, and the move that does so.
type Route { state: State, cost: Cost, previous: (Size, Move)? }

type Frontier {
  routes: List<Route> = [],
  cheapest: Map<State, Cost> = Map(),
  queue: Heap<(Cost, Size)> = Heap(),
}

fn Frontier.offer(edit self, take route: Route) {
  if @cheapest.get(route.state) is some(cost) and cost <= route.cost { return }
  @cheapest[route.state] = route.cost
  @queue.push((route.cost, @routes.size), (a, b) => a < b)
  @routes.push(route)
}

// Returns the index of the cheapest route that hasn't been extended yet.
fn Frontier.next(edit self) -> Size? {
  loop {
    (cost, index) = try @queue.pop((a, b) => a < b)
    if cost == @cheapest[@routes[index].state] { return index }
  }
}

fn Frontier.moves_to(self, index: Size) -> List<Move> {
  var moves = List<Move>(), at = index
  while @routes[at].previous is some((previous, move)) {
    moves.push(move)
    at = previous
  }

  moves.reversed()
}

fn search(board: Keyboard, wanted: [Combination]) -> List<Move>? {
  if wanted.is_empty() { return List<Move>() }
  last_keys = wanted.map(combination => keys_that_may_end(board, combination))
  if last_keys.any(candidates => candidates.is_empty()) { return none }
  is_useful = useful_layers(board, wanted)

  var frontier = Frontier {}
  for last_key in last_keys[0] {
    state = State { done: 0, last_key, active: Active {} }
    frontier.offer(Route { state, cost: Cost {}, previous: none })
  }

  while frontier.next() is some(index) {
    (state, cost) = (frontier.routes[index].state, frontier.routes[index].cost)
    if state.done == wanted.size { return frontier.moves_to(index) }

    if ending_move(board, state, wanted[state.done]) is some(move) {
      hand = board.keys[state.last_key].hand
      held = state.active.held
      same_hand = cost.same_hand + held.count(down => board.keys[down.key].hand == hand)
      done = state.done + 1
      for last_key in if done < wanted.size { last_keys[done] } else { [state.last_key] } {
        frontier.offer(Route {
          state: State { done, last_key, active: state.active },
          cost: Cost { ..cost, same_hand },
          previous: (index, move),
        })
      }
    }

    for key in 0..board.keys.size {
      if state.active.is_down(key) {
        var next = state
        next.active.release(key)
        frontier.offer(Route {
          state: next,
          cost: Cost { ..cost, releases: cost.releases + 1 },
          previous: (index, :release(key)),
        })
      } else if key != state.last_key and board.hold_of(key, state.active) is some(hold) {
        if not may_help(hold, state.active, wanted[state.done..], is_useful) { continue }
        var next = state
        next.active.hold(key, hold)
        frontier.offer(Route {
          state: next,
          cost: Cost { ..cost, holds: cost.holds + 1 },
          previous: (index, :hold(key)),
        })
      }
    }
  }

  none
}

fn ending_move(board: Keyboard, state: State, wanted: Combination) -> Move? {
  if state.active.is_down(state.last_key) { return none }
  if board.tap_of(state.last_key, state.active) is some(tap) {
    if state.active.sent_by(tap) == wanted { return :tap(state.last_key) }
  }

  if touch_of(board, state.last_key, state.active) == wanted { return :touch(state.last_key) }
  none
}

// The rest of this file keeps the search small. It must only rule out moves that a shortest
// fingering can do without.

fn gives_part_of(binding: Binding, wanted: Combination) -> Bool {
  binding.hold is some(:modifiers(modifiers)) and wanted.modifiers.has_all(modifiers)
}

fn may_end(binding: Binding, wanted: Combination) -> Bool {
  if wanted.key is none { return gives_part_of(binding, wanted) }
  binding.tap is some(:send(tap))
    and tap.key == wanted.key
    and wanted.modifiers.has_all(tap.modifiers)
}

fn keys_that_may_end(board: Keyboard, wanted: Combination) -> List<Key> {
  var found = List<Key>()
  for key in 0..board.keys.size {
    if board.layers.any(layer => layer.bindings[key] is some(bound) and may_end(bound, wanted)) {
      found.push(key)
    }
  }

  found
}

// A layer is useful if it has a part of what's wanted, or a key for a useful layer. Any other could
// only hide keys.
fn useful_layers(board: Keyboard, wanted: [Combination]) -> List<Bool> {
  var is_useful = board.layers.map(layer => layer.bindings.any(binding => {
    binding is some(bound)
      and wanted.any(each => may_end(bound, each) or gives_part_of(bound, each))
  }))

  var has_grown = true
  while has_grown {
    has_grown = false
    for at, layer in board.layers {
      if is_useful[at] { continue }
      if layer.bindings.any(binding => binding?.hold is some(:layer(next)) and is_useful[next]) {
        (is_useful[at], has_grown) = (true, true)
      }
    }
  }

  is_useful
}

// `remaining` begins with the combination that's being typed. A second key for modifiers that are
// already down can only help by staying down for the combination after that.
fn may_help(hold: Hold, active: Active, remaining: [Combination], is_useful: [Bool]) -> Bool {
  match hold {
    :layer(layer) => is_useful[layer]
    :modifiers(modifiers) => {
      is_wanted_next = remaining.get(1) is some(next) and next.modifiers.has_all(modifiers)
      remaining[0].modifiers.has_all(modifiers)
        and (is_wanted_next or not active.modifiers().has_all(modifiers))
    }
  }
}
