// A fingering is a list of moves. This module works out what one types, and puts it into words.
import ./keyboard { Active, Trigger, Keyboard }
import ./keys { Combination, Modifiers }

// Each combination ends with a tap, or with a touch if it's only modifiers. A touch holds the last
// of them down for a moment, or to the end if no combination follows, since tapping a dual-role key
// would type something else. A switch is a tap that arms or toggles, and types nothing.
pub type Move = hold(Trigger) | release(Trigger) | tap(Trigger) | touch(Trigger) | switch(Trigger)

pub fn Move.trigger(self) -> Trigger {
  match self {
    :hold(trigger) | :release(trigger) | :tap(trigger) | :touch(trigger) | :switch(trigger) =>
      trigger
  }
}

// Returns the combination that touching `trigger` completes, if it adds a modifier and none is
// armed.
pub fn touch_of(board: Keyboard, trigger: Trigger, active: Active) -> Combination? {
  :modifiers(added) = try board.hold_of(trigger, active) else return none
  before = active.modifiers()
  if before.has_all(added) or active.armed_modifiers != Modifiers {} { return none }
  Combination { modifiers: before.union(added) }
}

spec fn is_up_after(moves: [Move], trigger: Trigger) -> Bool {
  moves.count(move => move == :hold(trigger)) == moves.count(move => move == :release(trigger))
}

spec fn ends_combination(move: Move) -> Bool { move is :tap(_) | :touch(_) }

// A key is only tapped if each hold of it has been released, and was for an earlier combination.
pub spec fn never_taps_held_key(moves: [Move]) -> Bool {
  every at in 0..moves.size {
    if moves[at] is :tap(trigger) {
      is_up_after(moves[..at], trigger) and is_unused_since_last_combination(moves, at, trigger)
    }
  }
}

spec fn is_unused_since_last_combination(moves: [Move], at: Int, trigger: Trigger) -> Bool {
  every earlier in 0..min(at, moves.size) {
    if moves[earlier] == :hold(trigger) {
      any between in earlier..min(at, moves.size) { ends_combination(moves[between]) }
    }
  }
}

// The moves after this one undo toggles, and belong to the last combination too.
fn find_last_ending(moves: [Move]) -> Size? {
  moves.find_last_where(move => move is :tap(_) | :touch(_))
}

// Whether all the trigger's keys are up, and none is part of what's `used`.
fn is_free(board: Keyboard, trigger: Trigger, active: Active, used: [Trigger]) -> Bool {
  board.is_up(trigger, active) and not used.any(other => board.share_key(other, trigger))
}

// Plays the moves on the keyboard, and returns what the computer receives. Returns none if a move
// can't be made, does nothing, or uses one key for two jobs in a combination, or if the moves
// leave anything armed or toggled.
pub fn typed_by(board: Keyboard, moves: [Move]) -> List<Combination>? {
  claim if result is not none { never_taps_held_key(moves) }

  var typed = List<Combination>(), active = Active {}
  var newly_held = List<Trigger>(), newly_tapped = List<Trigger>()
  last_ending = find_last_ending(moves)
  var keeps_modifiers = false
  spec var start = 0  // where the moves for this combination begin
  for at, move in moves {
    invariant every trigger: Trigger {
      moves[..at].count(made => made == :hold(trigger))
        == moves[..at].count(made => made == :release(trigger))
          + if active.is_down(trigger) { 1 } else { 0 }
    }

    invariant 0 <= start <= at and (start == 0 or ends_combination(moves[start - 1]))
    invariant every since in start..at {
      if moves[since] is :hold(trigger) { newly_held.has(trigger) }
    }

    match move {
      :hold(trigger) => {
        if not is_free(board, trigger, active, newly_tapped) { return none }
        active.hold(trigger, try board.hold_of(trigger, active))
        newly_held.push(trigger)
      }
      :release(trigger) => {
        if not active.is_down(trigger) { return none }
        if keeps_modifiers and active.holds_modifiers(trigger) { return none }
        active.release(trigger)
      }
      :switch(trigger) => {
        tap = try board.tap_of(trigger, active)
        if not is_free(board, trigger, active, newly_held) or tap is :send(_) { return none }
        active.tap(tap)
        newly_tapped.push(trigger)
      }
      :tap(trigger) | :touch(trigger) => {
        if not is_free(board, trigger, active, newly_held) { return none }
        if move is :tap(_) {
          tap = try board.tap_of(trigger, active)
          typed.push(try active.sent_by(tap))
          active.tap(tap)
          newly_tapped.push(trigger)
        } else {
          if not is_free(board, trigger, active, newly_tapped) { return none }
          typed.push(try touch_of(board, trigger, active))
          active.hold(trigger, try board.hold_of(trigger, active))
          if at == last_ending { keeps_modifiers = true } else { active.release(trigger) }
        }

        if at == last_ending { continue }
        newly_held.clear()
        newly_tapped.clear()
        spec start = at + 1
      }
    }
  }

  if active.is_settled() { typed } else { none }
}

// Whatever is still down after the last move is released without being mentioned.
pub fn describe(board: Keyboard, moves: [Move]) -> Text {
  var phrases = List<Text>()
  last_ending = find_last_ending(moves)
  for at, move in moves {
    names = board.keys_of(move.trigger()).map(key => board.keys[key].name[..])
    name = names.join("+")
    together = if names.size > 1 { " together" } else { "" }
    phrases.push(match move {
      :touch(_) if at != last_ending => "hold {name}{together}, release {name}"
      :hold(_) | :touch(_) => "hold {name}{together}"
      :release(_) => "release {name}"
      :tap(_) | :switch(_) => "tap {name}{together}"
    })
  }

  phrases.join(", ")
}
