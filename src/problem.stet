// The states that a search for a fingering goes through, and the moves between them.
//
// To remember which keys were held and which were tapped would multiply the states, so that's only
// done for watched keys. At first there are none. If the best route then misuses a key, that key is
// watched and the search starts again. A route that misuses none is the best of all, and if there's
// no route by the looser rules, there's no fingering.
import ./fingering { Move, after_move, touch_of }
import ./keyboard { Active, Binding, Hold, Key, Keyboard, Tap, Trigger }
import ./keys { Combination }

// Why there's no fingering.
pub type Obstacle = out_of_reach | stays_toggled

// `done` combinations have been typed. `last` will end the next, and is chosen in advance, so that
// its keys are never held for it. `uses` has what the watched keys have done for it, in order of
// key. Once all are done, both are kept while toggles are undone.
pub data State { done: Size, last: Trigger, active: Active, uses: List<Use> = [] }

pub data Use { key: Key, is_hold: Bool }

// A move, and the state that it's made in.
pub data Step { state: State, move: Move }

// Follows a route back from the state at `goal`, and returns its steps from the first on. `way_to`
// gives the position of the state before a visited one, and the move from there.
pub fn steps_to<T>(
  visited: Map<State, T>,
  goal: Size,
  way_to: fn(T) -> (Size, Move)?,
) -> List<Step> {
  var steps = List<Step>(), at = goal
  while way_to(visited.value_at(at)) is some((previous, move)) {
    steps.push(Step { state: visited.key_at(previous), move })
    at = previous
  }

  steps.reverse()
  steps
}

pub type Problem {
  pub readonly board: read Keyboard,
  pub readonly wanted: [Combination],
  last_triggers: List<List<Trigger>>,  // for each combination
  is_useful: List<Bool>,               // for each layer
  helpers: List<Trigger>,              // all that may give a useful layer or a wanted modifier
  watched: List<Key> = [],
}

pub fn Problem.new(board: Keyboard, wanted: [Combination]) -> Problem {
  require not wanted.is_empty()

  last_triggers = wanted.map(each => triggers_with(board, binding => may_end(binding, each)))
  if last_triggers.any(candidates => candidates.is_empty()) { fail Obstacle.out_of_reach }
  is_useful = useful_layers(board, wanted)
  helpers = triggers_with(board, binding => binding.can_give(hold => {
    if hold is :layer(layer) {
      is_useful[layer]
    } else {
      wanted.any(each => is_part_of(hold, each))
    }
  }))

  Problem { board, wanted, last_triggers, is_useful, helpers }
}

pub fn Problem.starts(self) -> List<State> {
  @last_triggers[0].map(last => State { done: 0, last, active: Active {} })
}

// Watches each key that's held, and pressed again for the same combination or while it's down.
// Returns whether any of them wasn't watched yet.
pub fn Problem.watch_misused(edit self, steps: [Step]) -> Bool {
  var misused = List<Key>(), start = 0
  for at, step in steps {
    combination = @combination_of(step.state)
    if combination != @combination_of(steps[start].state) { start = at }
    :hold(held) = step.move else continue
    stand_in = @stand_in(@board.hold_of(held, step.state.active) else panic("a hold does nothing"))
    for other in start..steps.size {
      (state, move) = (steps[other].state, steps[other].move)
      if @combination_of(state) != combination and not state.active.is_down(stand_in) { break }
      if other == at or move is :release(_) or not @board.share_key(held, move.trigger()) {
        continue
      }

      misused.append(@board.keys_of(held).filter(key => @board.presses(move.trigger(), key)))
    }
  }

  is_new = misused.any(key => not @watched.has(key))
  for key in misused { @watched.push_unique(key) }
  is_new
}

fn Problem.combination_of(self, state: State) -> Size { min(state.done, @wanted.size - 1) }

// Returns the state without what can't affect the presses that remain, if keys that aren't watched
// could be pressed again while they're down. It then doesn't matter which of them gives a hold, so
// a stand-in does. Nor does it matter whether one combination's own modifiers are held or armed.
pub fn Problem.outline(self, take state: State) -> State {
  var outline = state
  (done, is_alone) = (outline.done, @is_modifiers_alone(outline))
  outline.uses.retain(use => @watched.has(use.key))
  edit active = outline.active
  active.held.retain(down => {
    if down.hold is :layer(_) or @is_any_watched(down.trigger) { return true }
    if done == @wanted.size { return is_alone }
    if not @is_wanted(down.hold, done) { return false }
    if is_alone or @is_wanted(down.hold, done - 1) or @is_wanted(down.hold, done + 1) {
      return true
    }

    if down.hold is :modifiers(own) { active.armed_modifiers = active.armed_modifiers.union(own) }
    false
  })

  for edit down in active.held {
    if not @is_any_watched(down.trigger) { down.trigger = @stand_in(down.hold) }
  }

  active.held.sort_by(down => down.trigger)
  active.held.dedup()
  outline
}

fn Problem.is_any_watched(self, trigger: Trigger) -> Bool {
  @watched.any(key => @board.presses(trigger, key))
}

// A stand-in is numbered after the real triggers, and has no keys.
fn Problem.stand_in(self, hold: Hold) -> Trigger {
  @board.trigger_count() + match hold {
    :layer(layer) => layer
    :modifiers(modifiers) => @board.layers.size + modifiers.number()
  }
}

fn Problem.is_wanted(self, hold: Hold, combination: Int) -> Bool {
  @wanted.get(combination) is some(wanted) and is_part_of(hold, wanted)
}

// Each combination takes at least one press whatever the fingering, so that one isn't counted.
pub fn Problem.extra_presses(self, move: Move) -> Int {
  match move {
    :release(_) => 0
    :hold(trigger) | :switch(trigger) => @board.size_of(trigger)
    :tap(trigger) | :touch(trigger) => @board.size_of(trigger) - 1
  }
}

// Passes `visit` each move that's worth trying, and the state that it leads to.
pub fn Problem.each_move(self, state: State, visit: fn(Move, take State)) {
  if @ending(state) is some((move, active)) {
    done = state.done + 1
    if done == @wanted.size {
      visit(move, State { ..state, done, active })
    } else {
      for last in @last_triggers[done] { visit(move, State { done, last, active: copy active }) }
    }
  }

  keeps_modifiers = state.done == @wanted.size and @is_modifiers_alone(state)
  var must_release = false
  for down in state.active.held {
    if down.hold is :modifiers(_) {
      if keeps_modifiers { continue }
      if state.done < @wanted.size and not @is_wanted(down.hold, state.done) { must_release = true }
    }

    var next = state
    next.active.release(down.trigger)
    visit(:release(down.trigger), next)
  }

  // A modifier that's left over has to go, and may as well go first.
  if must_release { return }
  for trigger in @helpers {
    if not @board.is_up(trigger, state.active) { continue }
    if state.active.armed_layer is some(layer) and not @is_changed_by(layer, trigger) { continue }
    binding = @board.binding_of(trigger, state.active) else continue
    is_needed_last = @board.share_key(trigger, state.last)
    if binding.hold is some(hold) and @hold_may_help(hold, state) and not is_needed_last {
      if take @uses_after(state, trigger, is_hold: true) is some(uses) {
        var next = State { ..state, uses }
        next.active.hold(trigger, hold)
        visit(:hold(trigger), next)
      }
    }

    if is_needed_last and @is_modifiers_alone(state) { continue }
    if binding.tap is some(tap) and @switch_may_help(tap, state) {
      if take @uses_after(state, trigger, is_hold: false) is some(uses) {
        var next = State { ..state, uses }
        next.active.tap(tap)
        visit(:switch(trigger), next)
      }
    }
  }
}

fn Problem.is_modifiers_alone(self, state: State) -> Bool {
  @wanted[@combination_of(state)].key is none
}

// Returns none if a watched key would be both held and tapped.
fn Problem.uses_after(self, state: State, trigger: Trigger, is_hold: Bool) -> List<Use>? {
  var uses = state.uses
  for key in @watched {
    if not @board.presses(trigger, key) or uses.has(Use { key, is_hold }) { continue }
    if uses.any(use => use.key == key) { return none }
    uses.insert(uses.count(use => use.key < key), Use { key, is_hold })
  }

  uses
}

// Returns the move that completes the next combination, if one does, and what it leaves active.
fn Problem.ending(self, state: State) -> (Move, Active)? {
  (wanted, last) = (try @wanted.get(state.done), state.last)
  if not @board.is_up(last, state.active) { return none }
  is_typed = @board.tap_of(last, state.active) is some(tap) and state.active.sent_by(tap) == wanted
  if not is_typed and touch_of(@board, last, state.active) != wanted { return none }
  move: Move = if is_typed { :tap(last) } else { :touch(last) }
  (move, try after_move(@board, state.active, move, state.done + 1 == @wanted.size))
}

// The rest of this file keeps the search small. It must only rule out moves that a shortest
// fingering can do without.

fn is_part_of(hold: Hold?, wanted: Combination) -> Bool {
  hold is some(:modifiers(modifiers)) and wanted.modifiers.has_all(modifiers)
}

fn may_end(binding: Binding, wanted: Combination) -> Bool {
  if wanted.key is none { return is_part_of(binding.hold, wanted) }
  binding.tap is some(:send(tap))
    and tap.key == wanted.key
    and wanted.modifiers.has_all(tap.modifiers)
}

fn triggers_with(board: Keyboard, is_match: fn(Binding) -> Bool) -> List<Trigger> {
  var found = List<Trigger>()
  for trigger in 0..board.trigger_count() {
    for layer in 0..board.layers.size {
      if board.binding_on(layer, trigger) is some(binding) and is_match(binding) {
        found.push(trigger)
        break
      }
    }
  }

  found
}

// A layer is useful if it has a part of what's wanted, or a key for a useful layer. Any other could
// only hide keys.
fn useful_layers(board: Keyboard, wanted: [Combination]) -> List<Bool> {
  var is_useful = List.filled_by(
    board.layers.size,
    layer => board.has_binding_on(layer, binding => {
      wanted.any(each => may_end(binding, each) or binding.can_give(hold => is_part_of(hold, each)))
    }),
  )

  var has_grown = true
  while has_grown {
    has_grown = false
    for layer in 0..board.layers.size {
      if is_useful[layer] { continue }
      leads_on = board.has_binding_on(layer, binding => {
        binding.can_give(hold => hold is :layer(next) and is_useful[next])
      })

      if leads_on { (is_useful[layer], has_grown) = (true, true) }
    }
  }

  is_useful
}

// A second key for modifiers that are already down can only help by staying down for the next
// combination.
fn Problem.hold_may_help(self, hold: Hold, state: State) -> Bool {
  match hold {
    :layer(layer) => @is_useful[layer]
    :modifiers(modifiers) => {
      @is_wanted(hold, state.done)
        and (@is_wanted(hold, state.done + 1) or not state.active.modifiers().has_all(modifiers))
    }
  }
}

fn Problem.switch_may_help(self, tap: Tap, state: State) -> Bool {
  match tap {
    :send(_) => false
    :once(:layer(layer)) | :toggle(layer) => @is_useful[layer]
    :once(:modifiers(modifiers)) => {
      wanted = @wanted.get(state.done) else return false
      wanted.key is not none
        and wanted.modifiers.has_all(modifiers)
        and not state.active.modifiers().has_all(modifiers)
    }
  }
}

// Arming a layer is a waste, unless it can change what the next press does.
fn Problem.is_changed_by(self, layer: Size, trigger: Trigger) -> Bool {
  binding = @board.binding_on(layer, trigger)
  combo = @board.combos.get(trigger - @board.keys.size) else return binding is not none
  combo.by_top_layer[..layer].any(below => below != binding)
}
