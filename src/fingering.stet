// A fingering is a list of moves. This module works out what one types, and puts it into words.
import ./keyboard { Active, Key, Keyboard, Trigger }
import ./keys { Combination, Modifiers }

// Each combination ends with a tap, or with a touch if it's only modifiers. A touch holds the last
// of them down for a moment, or to the end if no combination follows, since tapping a dual-role key
// would type something else. A switch is a tap that arms or toggles, and types nothing.
pub type Move = hold(Trigger) | release(Trigger) | tap(Trigger) | touch(Trigger) | switch(Trigger)

pub fn Move.trigger(self) -> Trigger {
  match self {
    :hold(trigger) | :release(trigger) | :tap(trigger) | :touch(trigger) | :switch(trigger) =>
      trigger
  }
}

// Returns the combination that touching `trigger` completes, if it adds a modifier and none is
// armed.
pub fn touch_of(board: Keyboard, trigger: Trigger, active: Active) -> Combination? {
  :modifiers(added) = try board.hold_of(trigger, active) else return none
  before = active.modifiers()
  if before.has_all(added) or active.armed_modifiers != Modifiers {} { return none }
  Combination { modifiers: before.union(added) }
}

spec fn is_up_after(moves: [Move], trigger: Trigger) -> Bool {
  moves.count(move => move == :hold(trigger)) == moves.count(move => move == :release(trigger))
}

pub fn Move.ends_combination(self) -> Bool { self is :tap(_) | :touch(_) }
fn Move.is_hold(self) -> Bool { self is :hold(_) | :touch(_) }
fn Move.is_tap(self) -> Bool { self is :tap(_) | :switch(_) }

spec fn are_apart(board: Keyboard, one: Trigger, other: Trigger) -> Bool {
  every key: Key { not (board.presses(one, key) and board.presses(other, key)) }
}

// A key is only tapped if each hold of it, alone or in a combo, has been released.
pub spec fn never_taps_held_key(board: Keyboard, moves: [Move]) -> Bool {
  every at in 0..moves.size {
    if moves[at].is_tap() { are_all_up_after(board, moves[..at], moves[at].trigger()) }
  }
}

spec fn are_all_up_after(board: Keyboard, moves: [Move], trigger: Trigger) -> Bool {
  every held: Trigger { is_up_after(moves, held) or are_apart(board, held, trigger) }
}

// No key is both held and tapped for one combination, in either order, alone or in a combo.
pub spec fn never_holds_and_taps(board: Keyboard, moves: [Move]) -> Bool {
  every second in 0..moves.size {
    every first in 0..second {
      if are_hold_and_tap(moves[first], moves[second]) {
        are_apart(board, moves[first].trigger(), moves[second].trigger())
          or are_for_two_combinations(moves, first, second)
      }
    }
  }
}

spec fn are_hold_and_tap(one: Move, other: Move) -> Bool {
  (one, other) is (:hold(_) | :touch(_), :tap(_) | :switch(_))
    | (:tap(_) | :switch(_), :hold(_) | :touch(_))
}

// A new combination begins after each one but the last, whose moves go on while toggles are undone.
spec fn are_for_two_combinations(moves: [Move], first: Int, second: Int) -> Bool {
  any end in max(first, 0)..min(second, moves.size) { is_boundary(moves, end) }
}

spec fn is_boundary(moves: [Move], end: Int) -> Bool {
  moves.get(end) is some(:tap(_) | :touch(_))
    and any later in end + 1..moves.size { moves[later] is :tap(_) | :touch(_) }
}

// The moves after this one undo toggles, and belong to the last combination too.
fn find_last_ending(moves: [Move]) -> Size? {
  moves.find_last_where(move => move.ends_combination())
}

// Whether two moves for one combination need different keys.
fn are_at_odds(earlier: Move, later: Move) -> Bool {
  match later {
    :hold(_) => earlier.is_tap()
    :tap(_) | :switch(_) => earlier.is_hold()
    :touch(_) => earlier.is_tap() or earlier.is_hold()
    :release(_) => false
  }
}

pub fn gives_each_key_one_job(board: Keyboard, moves: [Move]) -> Bool {
  claim if result { never_holds_and_taps(board, moves) }

  last_ending = find_last_ending(moves)
  var start = 0  // where the moves for this combination begin
  for at, move in moves {
    invariant 0 <= start <= at
    invariant start == 0 or is_boundary(moves, start - 1)
    invariant every second in 0..at {
      every first in 0..second {
        if are_hold_and_tap(moves[first], moves[second]) {
          are_apart(board, moves[first].trigger(), moves[second].trigger())
            or are_for_two_combinations(moves, first, second)
        }
      }
    }

    is_reused = moves[start..at].any(earlier => {
      are_at_odds(earlier, move) and board.share_key(earlier.trigger(), move.trigger())
    })

    if is_reused { return false }
    if move.ends_combination() and at != last_ending { start = at + 1 }
  }

  true
}

// Returns none if the move does nothing. Only the touch for the last combination stays down.
pub fn after_move(board: Keyboard, take active: Active, move: Move, is_last: Bool) -> Active? {
  var next = active
  match move {
    :hold(trigger) | :touch(trigger) => next.hold(trigger, try board.hold_of(trigger, next))
    :tap(trigger) | :switch(trigger) => next.tap(try board.tap_of(trigger, next))
    :release(trigger) => next.release(trigger)
  }

  if move is :touch(trigger) and not is_last { next.release(trigger) }
  next
}

spec fn active_after(board: Keyboard, moves: [Move], last_ending: Size?) -> Active? {
  move = moves.last() else return Active {}
  before = try active_after(board, moves[..moves.size - 1], last_ending)
  after_move(board, before, move, moves.size - 1 == last_ending)
}

pub spec fn leaves_nothing_on(board: Keyboard, moves: [Move]) -> Bool {
  active_after(board, moves, moves.find_last_where(move => move.ends_combination())) is some(left)
    and left.toggled.is_empty()
    and left.armed_layer is none
    and left.armed_modifiers == Modifiers {}
}

// Plays the moves on the keyboard, and returns what the computer receives. Returns none if a move
// can't be made, does nothing, or uses one key for two jobs in a combination, or if the moves
// leave anything armed or toggled.
pub fn typed_by(board: Keyboard, moves: [Move]) -> List<Combination>? {
  claim if result is not none {
    never_taps_held_key(board, moves) and never_holds_and_taps(board, moves)
  }

  claim if result is not none { leaves_nothing_on(board, moves) }

  if not gives_each_key_one_job(board, moves) { return none }
  last_ending = find_last_ending(moves)

  var typed = List<Combination>(), active = Active {}
  var touched: Trigger? = none  // a touch that stays down
  for at, move in moves {
    invariant every held: Trigger {
      moves[..at].count(made => made == :hold(held))
        == moves[..at].count(made => made == :release(held))
          + if active.is_down(held) and held != touched { 1 } else { 0 }
    }

    invariant if touched is some(kept) {
      active.is_down(kept) and last_ending is some(last) and last < at
    }

    invariant active_after(board, moves[..at], last_ending) == active
    invariant every earlier in 0..at {
      if moves[earlier].is_tap() {
        are_all_up_after(board, moves[..earlier], moves[earlier].trigger())
      }
    }

    trigger = move.trigger()
    if move is not :release(_) and not board.is_up(trigger, active) { return none }
    prove if move.is_tap() { are_all_up_after(board, moves[..at], trigger) }
    match move {
      :hold(_) => {}
      :release(_) => {
        if not active.is_down(trigger) { return none }
        if touched is some(kept) and (trigger == kept or active.holds_modifiers(trigger)) {
          return none
        }
      }
      :switch(_) => if board.tap_of(trigger, active) is some(:send(_)) { return none }
      :tap(_) => typed.push(try active.sent_by(try board.tap_of(trigger, active)))
      :touch(_) => {
        typed.push(try touch_of(board, trigger, active))
        if at == last_ending { touched = trigger }
      }
    }

    active = try after_move(board, active, move, at == last_ending)
  }

  if active.is_settled() { typed } else { none }
}

// Returns the moves as a note gives them, where a touch stays down until its own release. Whatever
// is still down after the last move is released without being mentioned.
pub fn spell_out(moves: [Move]) -> List<Move> {
  var spelled = List<Move>()
  last_ending = find_last_ending(moves)
  for at, move in moves {
    spelled.push(move)
    if move is :touch(trigger) and at != last_ending { spelled.push(:release(trigger)) }
  }

  spelled
}

pub type Verb = hold | release | tap

pub fn Move.verb(self) -> Verb {
  match self {
    :hold(_) | :touch(_) => :hold
    :release(_) => :release
    :tap(_) | :switch(_) => :tap
  }
}

// Returns the words that follow the move's verb.
pub fn describe_keys(board: Keyboard, move: Move) -> Text {
  names = board.keys_of(move.trigger()).map(key => board.keys[key].name[..])
  together = if names.size > 1 and move is not :release(_) { " together" } else { "" }
  "{names.join("+")}{together}"
}

pub fn describe(board: Keyboard, moves: [Move]) -> Text {
  spell_out(moves).map(move => "{move.verb().name} {describe_keys(board, move)}").join(", ")
}
