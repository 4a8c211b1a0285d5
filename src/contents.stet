// Reads what's inside a mark as terms, and adds those to the terms before them.
import ./cutting { single_spaced }
import ./digit_lists
import ./keycaps
import ./marks { Piece }
import ./separators
import ./splitting
import ./terms { Separator, Term, has_unknown }
import ./visible

// Nested marks say which text is keys and which is separators. If there's other text between them,
// or a list of digits, all of it is read as one.
pub fn read_pieces(pieces: [Piece]) -> List<Term> {
  if lists_digits(pieces) { return read_as_one(pieces) }

  var whole = List<Term>(), between = ""
  for piece in pieces {
    if not piece.is_keycap {
      between.add(piece.text)
      continue
    }

    separator = separators.spelled_by(between) else return read_as_one(pieces)
    if whole.is_empty() and separator != :space { return read_as_one(pieces) }
    append(edit whole, separator, split_or_blank(piece.text))
    between.clear()
  }

  ends_with_keycap = not whole.is_empty() and separators.spelled_by(between) == :space
  if ends_with_keycap { whole } else { read_as_one(pieces) }
}

fn lists_digits(pieces: [Piece]) -> Bool {
  if not pieces.any(piece => not piece.is_keycap and piece.text.has(',')) { return false }
  text = pieces.map(piece => piece.text).join("")
  not digit_lists.find_commas(single_spaced(text)).is_empty()
}

fn read_as_one(pieces: [Piece]) -> List<Term> {
  texts = pieces.map(piece => if piece.is_keycap { without_logo(piece.text) } else { piece.text })
  split_or_blank(texts.join(""))
}

// An icon beside one modifier is taken for its logo. Any other stays, as an unknown name.
fn without_logo(text: Str) -> Text {
  if not text.contains(visible.icon) { return text }
  rest = text.replace(visible.icon, "")
  if splitting.split(rest) is [only] and only.is_modifier() { rest } else { text }
}

fn split_or_blank(text: Str) -> List<Term> {
  found = splitting.split(without_logo(text))
  if found.is_empty() { [Term { separator: :space, word: :blank }] } else { found }
}

// Adds the terms of a mark to those before it. Across a space, the two may spell one key, or share
// one separator.
pub fn append(edit whole: List<Term>, separator: Separator, part: [Term]) {
  claim if has_unknown(old whole) or has_unknown(part) { has_unknown(whole) }

  if separator == :space and part.first() is some(next) and ends_with_loose_sign(whole, next) {
    whole.truncate(whole.size - 1)
  }

  if separator == :space
      and whole.last() is some(last)
      and part.first() is some(first)
      and keycaps.as_one_key(last, first) is some(key) {
    whole[whole.size - 1] = Term { separator: last.separator, word: :known(key) }
    whole.extend(part[1..])
  } else {
    terms.attach(edit whole, separator, part)
  }
}

// In <kbd>Ctrl+</kbd><kbd>C</kbd>, the first mark's plus sign turns out to be a separator.
fn ends_with_loose_sign(whole: [Term], next: Term) -> Bool {
  [modifier, sign] = whole.last_items(2) else return false
  modifier.is_modifier()
    and sign.separator == :nothing
    and sign.word is :known(name)
    and name.shown is "Plus" | "Minus"
    and not terms.repeats_modifier(whole[..whole.size - 1], next.word)
}
