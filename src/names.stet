// Reads the names that take more than one word, and those that share a word.
import ./cutting { cut_piece, is_symbol, skip_gap, strip_phrase }
import ./keys { Name, Side }
import ./separators
import ./terms { Separator, Term, Word }

// Cuts off a name of two words.
pub fn cut_pair(text: Str) -> (Name, Str)? {
  (first, after_first) = cut_piece(text)
  next = skip_gap(after_first)
  (second, after) = cut_piece(next)
  is_apart = next.size < after_first.size or is_symbol(first) != is_symbol(second)
  if second.is_empty() or not is_apart { return none }
  (try keys.find("{first}_{second}"), after)
}

// Cuts off Left, Right or a choice of them, and the gap after that.
pub fn cut_sides(text: Str) -> (Side, Str)? {
  (side, rest) = try cut_side(text)
  if separators.cut_after_key(rest) is (:either | :tight_slash, next)
      and cut_side(next) is some((other, after_other))
      and other != side {
    return (:either, skip_gap(after_other))
  }

  (side, skip_gap(rest))
}

fn cut_side(text: Str) -> (Side, Str)? {
  if strip_phrase(text, "left") is some(after) { return (:left, after) }
  (:right, try strip_phrase(text, "right"))
}

// Returns the key that `ending` stands for, if it's the last part of "Page Up/Down" or "F1/2".
pub fn with_shared_stem(terms: [Term], separator: Separator, ending: Str) -> Word? {
  if separator is not (:either | :tight_slash) { return none }
  :known(before) = (try terms.last()).word else return none
  key = try before.meaning.key
  is_numbered = separator == :tight_slash and keys.is_function_key(key)
  stem = if is_numbered { "F" } else { try keys.stem_of(key) }
  name = try keys.find("{stem}{ending}")

  // "PgDn/Down" and "Num 0 or Enter" name their second keys in full.
  if name.meaning == before.meaning or name.meaning.key == "NumpadEnter" {
    none
  } else {
    :known(name)
  }
}
