// Notices a shortcut that goes on outside its marks, as "Fn+<kbd>F5</kbd>" does.
//
// Both functions take text as a reader sees it.
import unicode
import ./keys
import ./marks { Format }

// Whether the text before a mark ends with a part of its shortcut.
pub fn ends_with_part(before: Str, format: Format) -> Bool {
  (signed, space_after) = unicode.split_suffix_where(before, char => char.is_space())
  sign = last_char(signed)
  unsigned = signed.trim_suffix(sign)
  (part, space_before) = unicode.split_suffix_where(unsigned, char => char.is_space())
  word = unicode.split_suffix_where(part, char => unicode.is_letter(char)).1
  is_modifier = keys.find(if word.is_empty() { last_char(part) } else { word })?.is_modifier()
  not part.is_empty() and ties(is_modifier == true, space_before, sign, space_after, format)
}

// Whether the text after a mark begins with a part of its shortcut.
pub fn begins_with_part(after: Str, follows_modifier: Bool, format: Format) -> Bool {
  (space_before, signed) = unicode.split_prefix_where(after, char => char.is_space())
  sign = signed.first_chars(1)
  space_after = unicode.split_prefix_where(signed[sign.size..], char => char.is_space()).0
  ties(follows_modifier, space_before, sign, space_after, format)
}

fn last_char(text: Str) -> Str { text[unicode.grapheme_start(text, text.size - 1)..] }

// Signs are prose in "Notepad++ has", "Tab-completion" and "Alt - opens the menu".
fn ties(
  follows_modifier: Bool,
  space_before: Str,
  sign: Str,
  space_after: Str,
  format: Format,
) -> Bool {
  is_even = space_before.is_empty() == space_after.is_empty()
  is_separator = match sign {
    "+" | "＋" => follows_modifier or is_even
    "-" => follows_modifier and is_even and space_before.is_empty()
    else => false
  }

  is_separator and not marks.ends_paragraph("{space_before}{sign}{space_after}", format)
}
