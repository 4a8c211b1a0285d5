// Decides whether Left or Right before a modifier is its side, or else an arrow key.
import ./cutting { begins_with_modifier, cut_piece, is_symbol, skip_gap }
import ./keycaps
import ./keys { Name }
import ./names { cut_pair, cut_sides }
import ./separators
import ./terms { Term, Word, repeats_modifier, same_modifier, word_for }

// If the text begins with Left or Right and a modifier, cuts off both, or just the arrow key.
// `earlier` is the terms that it goes on from.
pub fn cut_word(text: Str, earlier: [Term]) -> (Word, Str)? {
  from text

  (sided, after_sided) = try cut_sided(text)
  (direction, after_direction) = cut_piece(text)

  // A key that clings to a symbol, as in "⌥Left ⌘Right", counts as the sign that a name would need.
  clings = after_sided.get(0) is some(next) and next is not (' ' | ',' | '/')
  is_side_of_symbol = sided.side != :either
    and is_symbol(skip_gap(after_direction))
    and not is_an_arrow(earlier, sided, clings)
  if is_side_of_symbol or names_two_sides(earlier, sided, after_sided) {
    return (:known(sided), after_sided)
  }

  // The table of names has the sides of the modifiers in words.
  if cut_pair(text) is some((name, after))
      and not is_an_arrow(earlier, name, after.get(0) is some('+' | '-')) {
    return (:known(name), after)
  }

  (word_for(direction), after_direction)
}

// Cuts off what may be a modifier with a side, or with either, as "Left/Right Shift" is.
fn cut_sided(text: Str) -> (Name, Str)? {
  (side, rest) = try cut_sides(text)
  (name, after) = try cut_modifier(rest)
  (Name { ..name, shown: "{side.prefix}{name.shown}", side }, after)
}

fn cut_modifier(text: Str) -> (Name, Str)? {
  if not begins_with_modifier(text) { return none }
  (:known(name), after) = keycaps.cut_word(text) else return none
  (name, keycaps.cut_rest(:known(name), text.trim_suffix(after), after).2)
}

// Where a combination has both sides of a modifier, or a choice of them, neither is an arrow key.
fn names_two_sides(earlier: [Term], sided: Name, after: Str) -> Bool {
  if same_modifier(earlier, sided) is some(before) { return before.is_other_side_of(sided) }
  if sided.side == :either { return true }

  var rest = after
  while separators.skip_plus(rest) is some(next) {
    if cut_sided(next) is some((later, _)) { return later.is_other_side_of(sided) }
    rest = (cut_modifier(next) else break).1
  }

  false
}

// Right is the arrow key in "Shift+Right Shift+Left", but a side in "Right Alt+Right Shift+K".
fn is_an_arrow(earlier: [Term], sided: Name, clings_to_next: Bool) -> Bool {
  some(:known(previous)) = earlier.last()?.word else return false
  previous.is_modifier()
    and not has_side(previous)
    and (clings_to_next or repeats_modifier(earlier, :known(sided)))
}

// Whether a modifier is written with a word that could be an arrow key.
fn has_side(name: Name) -> Bool {
  is_spelled_out = name.shown.starts_with("Left") or name.shown.starts_with("Right")
  name.is_modifier() and (is_spelled_out or name.side == :either)
}
