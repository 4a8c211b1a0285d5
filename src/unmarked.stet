// Notices a shortcut that goes on outside its marks, as "Fn+<kbd>F5</kbd>" does.
//
// Both functions take text as `visible.without_styling` returns it.
import unicode
import ./characters { dashes, is_closer, is_opener, plus_signs }
import ./cutting
import ./editors
import ./formats { Format }
import ./keys
import ./terms { Term }
import ./visible

// Whether the text before a mention ends with a part of its shortcut. `first` is the mention's.
pub fn ends_with_part(before: Str, first: Term, format: Format) -> Bool {
  (near, space) = unicode.split_suffix_where(before, is_blank)
  symbol = last_char(near)
  modifier = keys.modifier_with_symbol(symbol) else return ends_with_sign(before, format)
  if symbol == "❖" and not space.is_empty() { return false }  // This is a bullet too.
  if terms.same_modifier([first], modifier) is none { return true }

  // The symbol only spells the first mark again, as in "⌘ <kbd>Cmd</kbd>".
  earlier = near.trim_suffix(symbol)
  keys.modifier_with_symbol(last_char(earlier)) is not none or ends_with_sign(earlier, format)
}

fn ends_with_sign(before: Str, format: Format) -> Bool {
  (signed, space_after) = visible.cut_last_space(unicode.split_suffix_where(before, is_opener).0)
  sign = last_char(signed)
  (part, space_before) =
    unicode.split_suffix_where(signed.trim_suffix(sign), char => char.is_space())
  inner = unicode.split_suffix_where(part, is_closer).0
  word = unicode.split_suffix_where(inner, char => unicode.is_letter(char)).1
  prefix = signed.last_bytes(sign.size + if space_before.is_empty() { word.size } else { 0 })
  if space_after.is_empty() and editors.is_prefix(prefix) { return true }

  is_modifier = keys.find(if word.is_empty() { last_char(inner) } else { word })?.is_modifier()
  not part.is_empty() and is_tie(is_modifier == true, space_before, sign, space_after, format)
}

// Whether the text after a mention begins with a part of its shortcut. `last` is the mention's.
pub fn begins_with_part(after: Str, last: Term, format: Format) -> Bool {
  var rest = after
  if last.is_modifier() {
    (symbol, after_symbol) = cutting.cut_piece(unicode.split_prefix_where(rest, is_blank).1)
    if keys.modifier_with_symbol(symbol) is some(modifier) {
      if terms.same_modifier([last], modifier) is none { return true }
      rest = after_symbol
    }

    // A small letter may be a plural, and a digit a footnote.
    if rest.get(0) is some('A'..='Z')
        and keys.find(cutting.cut_piece(rest).0)?.is_modifier() == false {
      return true
    }

    rest = unicode.split_prefix_where(rest, is_closer).1
  }

  (space_before, signed) = unicode.split_prefix_where(rest, char => char.is_space())
  sign = signed.first_chars(1)
  space_after = unicode.split_prefix_where(signed[sign.size..], char => char.is_space()).0
  is_tie(last.is_modifier(), space_before, sign, space_after, format)
}

fn is_blank(char: Char) -> Bool { char.is_space() and char != '\n' }

fn last_char(text: Str) -> Str { text[unicode.grapheme_start(text, text.size - 1)..] }

// Signs are prose in "Notepad++ has", "Tab-completion" and "Alt - opens the menu".
fn is_tie(
  follows_modifier: Bool,
  space_before: Str,
  sign: Str,
  space_after: Str,
  format: Format,
) -> Bool {
  is_even = space_before.is_empty() == space_after.is_empty()
  is_separator = if plus_signs.has(sign) {
    follows_modifier or is_even
  } else {
    follows_modifier and is_even and space_before.is_empty() and dashes.has(sign)
  }

  is_separator and not formats.ends_paragraph("{space_before}{sign}{space_after}", format)
}
