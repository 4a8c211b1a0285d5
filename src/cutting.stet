// Cuts text into pieces, each of which is a run of letters and digits, or one other character.
//
// Here and in the modules that use this one, a `cut_` function returns what it found at the start
// of a text, and then the rest of that text.
import unicode
import ./keys

pub fn is_word_char(char: Char) -> Bool { unicode.is_letter(char) or char.is_digit() }

// Whether the text begins with anything but a letter or a digit.
pub fn is_symbol(text: Str) -> Bool {
  for char in text.chars { return not is_word_char(char) }
  false
}

pub fn ends_with_word(text: Str) -> Bool {
  not unicode.split_suffix_where(text, is_word_char).1.is_empty()
}

pub fn begins_with_modifier(text: Str) -> Bool {
  keys.find(cut_piece(text).0)?.is_modifier() == true
}

// Cuts off a run of letters and digits, or else one character.
pub fn cut_piece(text: Str) -> (Str, Str) {
  if not is_symbol(text) { return unicode.split_prefix_where(text, is_word_char) }
  symbol = text.first_chars(1)
  (symbol, text[symbol.size..])
}

// Goes past what may stand between the two words of a name.
pub fn skip_gap(text: Str) -> Str {
  if text.get(0) is some(' ' | '_' | '-') { text[1..] } else { text }
}

// Ignores case, and doesn't match the start of a longer word.
pub fn strip_phrase(text: Str, phrase: Str) -> Str? {
  start = try text.slice(0, phrase.size)
  if not start.equals_no_case_ascii(phrase) { return none }
  after = text[phrase.size..]
  splits_word =
    phrase[phrase.size - 1].is_letter() and not after.is_empty() and not is_symbol(after)
  if splits_word { none } else { after }
}

// Any run of white space counts as one space, since that's how a reader sees it.
pub fn single_spaced(text: Str) -> Text {
  if text.bytes.all(byte => byte is '!'..='~') { return text }  // Most marks have no space at all.
  unicode.words(text).join(" ")
}
