// The states that a search for a fingering goes through, and the moves between them.
//
// To remember which keys were held and which were tapped would multiply the states, so that's only
// done for watched keys. At first there are none. If the best route then misuses a key, that key is
// watched and the search starts again. A route that misuses none is the best of all, and if there's
// no route by the looser rules, there's no fingering.
import ./fingering { Move, touch_of }
import ./keyboard { Active, Binding, Hold, Key, Keyboard, Tap, Trigger }
import ./keys { Combination }

// Why there's no fingering.
pub type Obstacle = out_of_reach | stays_toggled

// `done` combinations have been typed. The key that will end the next is chosen in advance, so that
// it's never held for it. `uses` has what the watched keys have done for it, in order of key. Once
// all are done, the last one's key and uses are kept while toggles are undone.
pub data State { done: Size, last: Trigger, active: Active, uses: List<Use> = [] }

pub data Use { key: Key, is_hold: Bool }

// A move, and the state that it's made in.
pub data Step { state: State, move: Move }

pub type Problem {
  pub readonly board: read Keyboard,
  pub readonly wanted: [Combination],
  last_triggers: List<List<Trigger>>,  // for each combination
  is_useful: List<Bool>,               // for each layer
  is_watched: List<Bool>,              // for each key
}

pub fn Problem.new(board: Keyboard, wanted: [Combination]) -> Problem {
  require not wanted.is_empty()

  last_triggers = wanted.map(combination => triggers_that_may_end(board, combination))
  if last_triggers.any(candidates => candidates.is_empty()) { fail Obstacle.out_of_reach }
  Problem {
    board,
    wanted,
    last_triggers,
    is_useful: useful_layers(board, wanted),
    is_watched: List.filled(board.keys.size, false),
  }
}

pub fn Problem.starts(self) -> List<State> {
  @last_triggers[0].map(last => State { done: 0, last, active: Active {} })
}

// Watches the keys that are both held and tapped for one combination. Returns whether there are
// any.
pub fn Problem.watch_misused(edit self, steps: [Step]) -> Bool {
  var misused = List<Key>()
  for combination in steps.chunks_by(step => min(step.state.done, @wanted.size - 1)) {
    for step in combination {
      :switch(tapped) = step.move else continue
      for key in @board.keys_of(tapped) {
        if combination.any(other => other.move is :hold(held) and @board.presses(held, key)) {
          misused.push(key)
        }
      }
    }
  }

  for key in misused { @is_watched[key] = true }
  not misused.is_empty()
}

// Passes `visit` each move that's worth trying, and the state that it leads to.
pub fn Problem.each_move(self, state: State, visit: fn(Move, take State)) {
  if @ending(state) is some((move, active)) {
    done = state.done + 1
    if done == @wanted.size {
      visit(move, State { ..state, done, active })
    } else {
      for last in @last_triggers[done] { visit(move, State { done, last, active: copy active }) }
    }
  }

  keeps_modifiers = state.done == @wanted.size and @is_modifiers_alone(state)
  for trigger in 0..@board.trigger_count() {
    if state.active.is_down(trigger) {
      if keeps_modifiers and state.active.holds_modifiers(trigger) { continue }
      var next = state
      next.active.release(trigger)
      visit(:release(trigger), next)
    } else if @board.is_up(trigger, state.active) {
      if take @after_hold(state, trigger) is some(next) { visit(:hold(trigger), next) }
      if take @after_switch(state, trigger) is some(next) { visit(:switch(trigger), next) }
    }
  }
}

fn Problem.is_modifiers_alone(self, state: State) -> Bool {
  @wanted[min(state.done, @wanted.size - 1)].key is none
}

fn Problem.after_hold(self, state: State, trigger: Trigger) -> State? {
  hold = try @board.hold_of(trigger, state.active)
  if @board.share_key(trigger, state.last) or not @hold_may_help(hold, state) { return none }
  var next = try @after_use(state, trigger, is_hold: true)
  next.active.hold(trigger, hold)
  next
}

fn Problem.after_switch(self, state: State, trigger: Trigger) -> State? {
  tap = try @board.tap_of(trigger, state.active)
  if not @switch_may_help(tap, state) { return none }
  if @is_modifiers_alone(state) and @board.share_key(trigger, state.last) { return none }
  var next = try @after_use(state, trigger, is_hold: false)
  next.active.tap(tap)
  next
}

fn Problem.after_use(self, state: State, trigger: Trigger, is_hold: Bool) -> State? {
  var next = state
  for key in @board.keys_of(trigger) {
    if not @is_watched[key] or state.uses.has(Use { key, is_hold }) { continue }
    if state.uses.any(use => use.key == key) { return none }
    next.uses.insert(next.uses.count(use => use.key < key), Use { key, is_hold })
  }

  next
}

// Returns the move that completes the next combination, if one does, and what it leaves active.
fn Problem.ending(self, state: State) -> (Move, Active)? {
  (wanted, last) = (try @wanted.get(state.done), state.last)
  if not @board.is_up(last, state.active) { return none }
  if @board.tap_of(last, state.active) is some(tap) and state.active.sent_by(tap) == wanted {
    var active = state.active
    active.tap(tap)
    return (:tap(last), active)
  }

  if touch_of(@board, last, state.active) != wanted { return none }
  var active = state.active
  active.hold(last, try @board.hold_of(last, active))
  if state.done + 1 < @wanted.size { active.release(last) }
  (:touch(last), active)
}

// The rest of this file keeps the search small. It must only rule out moves that a shortest
// fingering can do without.

fn is_part_of(hold: Hold?, wanted: Combination) -> Bool {
  hold is some(:modifiers(modifiers)) and wanted.modifiers.has_all(modifiers)
}

fn may_end(binding: Binding, wanted: Combination) -> Bool {
  if wanted.key is none { return is_part_of(binding.hold, wanted) }
  binding.tap is some(:send(tap))
    and tap.key == wanted.key
    and wanted.modifiers.has_all(tap.modifiers)
}

fn triggers_that_may_end(board: Keyboard, wanted: Combination) -> List<Trigger> {
  var found = List<Trigger>()
  for trigger in 0..board.trigger_count() {
    for layer in 0..board.layers.size {
      if board.binding_on(layer, trigger) is some(binding) and may_end(binding, wanted) {
        found.push(trigger)
        break
      }
    }
  }

  found
}

// A layer is useful if it has a part of what's wanted, or a key for a useful layer. Any other could
// only hide keys.
fn useful_layers(board: Keyboard, wanted: [Combination]) -> List<Bool> {
  var is_useful = List.filled_by(
    board.layers.size,
    layer => board.has_binding_on(layer, binding => {
      wanted.any(each => may_end(binding, each) or binding.can_give(hold => is_part_of(hold, each)))
    }),
  )

  var has_grown = true
  while has_grown {
    has_grown = false
    for layer in 0..board.layers.size {
      if is_useful[layer] { continue }
      leads_on = board.has_binding_on(layer, binding => {
        binding.can_give(hold => hold is :layer(next) and is_useful[next])
      })

      if leads_on { (is_useful[layer], has_grown) = (true, true) }
    }
  }

  is_useful
}

// A second key for modifiers that are already down can only help by staying down for the next
// combination.
fn Problem.hold_may_help(self, hold: Hold, state: State) -> Bool {
  match hold {
    :layer(layer) => @is_useful[layer]
    :modifiers(modifiers) => {
      wanted = @wanted.get(state.done) else return false
      is_wanted_next = @wanted.get(state.done + 1) is some(next) and is_part_of(hold, next)
      is_part_of(hold, wanted)
        and (is_wanted_next or not state.active.modifiers().has_all(modifiers))
    }
  }
}

fn Problem.switch_may_help(self, tap: Tap, state: State) -> Bool {
  match tap {
    :send(_) => false
    :once(:layer(layer)) | :toggle(layer) => @is_useful[layer]
    :once(:modifiers(modifiers)) => {
      wanted = @wanted.get(state.done) else return false
      wanted.key is not none
        and wanted.modifiers.has_all(modifiers)
        and not state.active.modifiers().has_all(modifiers)
    }
  }
}
