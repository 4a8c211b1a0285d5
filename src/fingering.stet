// A fingering is a list of moves. This module works out what one types, and puts it into words.
import ./keyboard { Active, Key, Keyboard }
import ./keys { Combination, Modifiers }

// Each combination ends with a tap, or with a touch if it's only modifiers. A touch holds the last
// of them down for a moment, or to the end if no combination follows, since tapping a dual-role key
// would type something else. A switch is a tap that arms or toggles, and types nothing.
pub type Move = hold(Key) | release(Key) | tap(Key) | touch(Key) | switch(Key)

// Returns the combination that touching `key` completes, if it adds a modifier and none is armed.
pub fn touch_of(board: Keyboard, key: Key, active: Active) -> Combination? {
  :modifiers(added) = try board.hold_of(key, active) else return none
  before = active.modifiers()
  if before.has_all(added) or active.armed_modifiers != Modifiers {} { return none }
  Combination { modifiers: before.union(added) }
}

spec fn is_up_after(moves: [Move], key: Key) -> Bool {
  moves.count(move => move == :hold(key)) == moves.count(move => move == :release(key))
}

spec fn ends_combination(move: Move) -> Bool { move is :tap(_) | :touch(_) }

// A key is only tapped if each hold of it has been released, and was for an earlier combination.
pub spec fn never_taps_held_key(moves: [Move]) -> Bool {
  every at in 0..moves.size {
    if moves[at] is :tap(key) {
      is_up_after(moves[..at], key) and is_unused_since_last_combination(moves, at, key)
    }
  }
}

spec fn is_unused_since_last_combination(moves: [Move], at: Int, key: Key) -> Bool {
  every earlier in 0..min(at, moves.size) {
    if moves[earlier] == :hold(key) {
      any between in earlier..min(at, moves.size) { ends_combination(moves[between]) }
    }
  }
}

// The moves after this one undo toggles, and belong to the last combination too.
fn find_last_ending(moves: [Move]) -> Size? {
  moves.find_last_where(move => move is :tap(_) | :touch(_))
}

// Plays the moves on the keyboard, and returns what the computer receives. Returns none if a move
// can't be made, does nothing, or uses one key for two jobs in a combination, or if the moves
// leave anything armed or toggled.
pub fn typed_by(board: Keyboard, moves: [Move]) -> List<Combination>? {
  claim if result is not none { never_taps_held_key(moves) }

  var typed = List<Combination>(), active = Active {}
  var newly_held = List<Key>(), newly_tapped = List<Key>()
  last_ending = find_last_ending(moves)
  var keeps_modifiers = false
  spec var start = 0  // where the moves for this combination begin
  for at, move in moves {
    invariant every key: Key {
      moves[..at].count(made => made == :hold(key))
        == moves[..at].count(made => made == :release(key))
          + if active.is_down(key) { 1 } else { 0 }
    }

    invariant 0 <= start <= at and (start == 0 or ends_combination(moves[start - 1]))
    invariant every since in start..at {
      if moves[since] is :hold(key) { newly_held.has(key) }
    }

    match move {
      :hold(key) => {
        if active.is_down(key) or newly_tapped.has(key) { return none }
        active.hold(key, try board.hold_of(key, active))
        newly_held.push(key)
      }
      :release(key) => {
        if not active.is_down(key) { return none }
        if keeps_modifiers and active.holds_modifiers(key) { return none }
        active.release(key)
      }
      :switch(key) => {
        tap = try board.tap_of(key, active)
        if active.is_down(key) or newly_held.has(key) or tap is :send(_) { return none }
        active.tap(tap)
        newly_tapped.push(key)
      }
      :tap(key) | :touch(key) => {
        if active.is_down(key) or newly_held.has(key) { return none }
        if move is :tap(_) {
          tap = try board.tap_of(key, active)
          typed.push(try active.sent_by(tap))
          active.tap(tap)
          newly_tapped.push(key)
        } else {
          if newly_tapped.has(key) { return none }
          typed.push(try touch_of(board, key, active))
          active.hold(key, try board.hold_of(key, active))
          if at == last_ending { keeps_modifiers = true } else { active.release(key) }
        }

        if at == last_ending { continue }
        newly_held.clear()
        newly_tapped.clear()
        spec start = at + 1
      }
    }
  }

  if active.is_settled() { typed } else { none }
}

// Whatever is still down after the last move is released without being mentioned.
pub fn describe(board: Keyboard, moves: [Move]) -> Text {
  var phrases = List<Text>()
  last_ending = find_last_ending(moves)
  for at, move in moves {
    phrases.push(match move {
      :hold(key) => "hold {board.keys[key].name}"
      :release(key) => "release {board.keys[key].name}"
      :tap(key) | :switch(key) => "tap {board.keys[key].name}"
      :touch(key) if at == last_ending => "hold {board.keys[key].name}"
      :touch(key) => "hold {board.keys[key].name}, release {board.keys[key].name}"
    })
  }

  phrases.join(", ")
}
