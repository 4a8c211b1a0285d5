// Words a fingering so that neighboring moves share their verb, as in "hold A, O, tap K, L".
import ./fingering {
  Move, Verb, after_move, describe_keys, gives_each_key_one_job, spell_out, touch_of,
}
import ./keyboard { Active, Keyboard, Tap, Trigger }
import ./keys { Modifiers }

// Moves that share one verb, in the order that they're read and made.
type Phrase = List<Move>

pub fn describe(board: Keyboard, moves: [Move]) -> Text {
  worded = phrases_of(board, spell_out(moves)).map(phrase => {
    "{phrase[0].verb().name} {phrase.map(move => describe_keys(board, move)).join(", ")}"
  })

  worded.join(", ")
}

spec fn times_in(moves: [Move], verb: Verb, trigger: Trigger) -> Int {
  moves.count(move => move.verb() == verb and move.trigger() == trigger)
}

spec fn are_same_moves(one: [Move], other: [Move]) -> Bool {
  every verb: Verb {
    every trigger: Trigger {
      times_in(one, verb, trigger) == times_in(other, verb, trigger)
    }
  }
}

// Taps and combos keep their places, and nothing crosses one, so the same keys are down for each.
spec fn keeps_places(board: Keyboard, made: [Move], moves: [Move]) -> Bool {
  made.size <= moves.size and every at in 0..made.size {
    if moves[at].verb() == :tap or board.size_of(moves[at].trigger()) > 1 {
      made[at] == moves[at] and are_same_moves(made[..at], moves[..at])
    }
  }
}

spec fn may_precede(board: Keyboard, one: Trigger, other: Trigger) -> Bool {
  (some(first), some(second)) = (board.keys.get(one), board.keys.get(other)) else return false
  if first.hand == second.hand { one <= other } else { first.hand == :left }
}

spec fn is_phrase(board: Keyboard, phrase: [Move]) -> Bool {
  not phrase.is_empty() and every at in 1..phrase.size {
    (one, other) = (phrase[at - 1].trigger(), phrase[at].trigger())
    phrase[at].verb() == phrase[0].verb()
      and board.size_of(one) == 1
      and board.size_of(other) == 1
      and (phrase[0].verb() == :tap or may_precede(board, one, other))
  }
}

fn phrases_of(board: Keyboard, moves: [Move]) -> List<Phrase> {
  claim are_same_moves(result.flat_map(phrase => phrase), moves)
  claim keeps_places(board, result.flat_map(phrase => phrase), moves)
  claim every phrase in result { is_phrase(board, phrase) }

  var phrases = List<Phrase>(), made = List<Move>(), active = Active {}
  while made.size < moves.size {
    invariant made == phrases.flat_map(phrase => phrase)
    invariant keeps_places(board, made, moves) and are_same_moves(made, moves[..made.size])
    invariant every phrase in phrases { is_phrase(board, phrase) }

    phrase = next_phrase(board, active, made, moves[made.size..])
    active = after_moves(board, active, phrase) else panic("a move of a short note does nothing")
    made.extend(phrase)
    phrases.push(phrase)
  }

  phrases
}

// Returns as many of the first moves as can share a verb. Only holds can be spoiled by sorting,
// since a key's job depends on the layers that are on as it goes down.
fn next_phrase(board: Keyboard, active: Active, made: [Move], moves: [Move]) -> Phrase {
  require not moves.is_empty()
  claim keeps_places(board, result, moves) and are_same_moves(result, moves[..result.size])
  claim is_phrase(board, result)

  verb = moves[0].verb()
  end = moves.find_where(move => move.verb() != verb or board.size_of(move.trigger()) > 1)
  for size in reverse 2..=(end else moves.size) {
    if verb == :tap { return moves[..size] }
    sorted = left_hand_first(board, moves[..size])
    if verb == :release { return sorted }
    if not can_replace(board, active, sorted, moves) { continue }
    holds = with_touch_moved(board, active, sorted)
    if keeps_jobs_apart(board, made, holds, moves[size..]) { return holds }
  }

  moves[..1]
}

fn left_hand_first(board: Keyboard, moves: [Move]) -> List<Move> {
  moves.sorted_by(move => (board.keys[move.trigger()].hand == :right, move.trigger()))
}

// Whether `holds` can be made in place of the first moves. They may leave other layers on, or give
// the keys other jobs, so the rest is played both ways for as long as the two differ.
fn can_replace(board: Keyboard, active: Active, holds: [Move], moves: [Move]) -> Bool {
  var original = after_moves(board, active, moves[..holds.size]) else return false
  var changed = after_moves(board, active, holds) else return false
  if changed.modifiers() != original.modifiers() { return false }
  for move in moves[holds.size..] {
    if changed == original { break }
    if effect_of(board, changed, move) != effect_of(board, original, move) { return false }
    original = after_moves(board, original, [move]) else return false
    changed = after_moves(board, changed, [move]) else return false
  }

  true
}

// What a move does, apart from which layer it holds. `under` are the modifiers that were on before.
type Effect = release | hold(under: Modifiers, added: Modifiers) | tap(under: Modifiers, tap: Tap)

fn effect_of(board: Keyboard, active: Active, move: Move) -> Effect? {
  under = active.modifiers()
  match move.verb() {
    :release => :release
    :hold => match try board.hold_of(move.trigger(), active) {
      :modifiers(added) => :hold(under, added)
      :layer(_) => :hold(under, Modifiers {})
    }
    :tap => {
      tap = try board.tap_of(move.trigger(), active)
      :tap(under, if active.sent_by(tap) is some(sent) { :send(sent) } else { tap })
    }
  }
}

// If the holds complete modifiers alone, the last one that adds a modifier becomes the touch.
fn with_touch_moved(board: Keyboard, active: Active, sorted: [Move]) -> List<Move> {
  proved require every move in sorted { move.verb() == :hold }
  claim result.size == sorted.size and are_same_moves(result, sorted)

  if not sorted.any(move => move is :touch(_)) { return sorted }
  var before = active, last = 0
  for at, move in sorted {
    if touch_of(board, move.trigger(), before) is not none { last = at }
    before = after_moves(board, before, [move]) else panic("a sorted hold does nothing")
  }

  var holds = sorted.map(move => Move.hold(move.trigger()))
  holds[last] = :touch(sorted[last].trigger())
  holds
}

// A touch can't fall to a key that was held earlier, and a hold that's sorted past it belongs to
// the next combination, which may tap that key. So this checks the moves for those two.
fn keeps_jobs_apart(board: Keyboard, made: [Move], holds: [Move], rest: [Move]) -> Bool {
  start = made.find_last_where(move => move.ends_combination()).map(at => at + 1) else 0
  end = match rest.find_where(move => move.ends_combination()) {
    some(at) if rest[at + 1..].any(move => move.ends_combination()) => at + 1
    else => rest.size
  }

  gives_each_key_one_job(board, made[start..] + holds + rest[..end])
}

// Returns none if a move does nothing. The moves are spelled out, so every touch stays down.
fn after_moves(board: Keyboard, take active: Active, moves: [Move]) -> Active? {
  var next = active
  for move in moves { next = try after_move(board, next, move, is_last: true) }
  next
}
