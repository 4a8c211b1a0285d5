// Tells the separators in a shortcut's text from the keys that look like them.
//
// Position decides what punctuation is. Where a name is due, it's a key. After a name, it's a
// separator, unless it has nothing to separate or its spacing says otherwise.
import unicode
import ./characters { dashes, plus_signs }
import ./cutting { begins_with_modifier, cut_piece, single_spaced, strip_phrase }
import ./glosses
import ./keys
import ./terms { Separator, Term, repeats_modifier, word_for }

// A phrase comes before any that it begins with.
const phrases: List<(Text, Separator)> = [
  (", and then", :then),
  (", then", :then),
  (", followed by", :then),
  (", or", :either),
  (",", :then),
  ("and then", :then),
  ("then", :then),
  ("followed by", :then),
  ("or", :either),
  ("/", :either),
  ("|", :either),
] + (plus_signs + ["plus"] + dashes).map(sign => (copy sign, Separator.plus))

// These may be keys too, as a comma may. The other signs are on no keyboard, so an author who sets
// one between two names means a separator.
const key_phrases: List<Text> = ["+", "-", "/", "|", "plus"]

// Returns the separator that the whole text spells. Between two marks, punctuation is never a key.
pub fn spelled_by(text: Str) -> Separator? {
  if text == "/" { return :tight_slash }
  words = single_spaced(text)
  if words.is_empty() { return :space }
  phrases.first_where(((phrase, _)) => words.equals_no_case_ascii(phrase))?.1
}

// What kind of word a separator would follow.
type Previous = key | modifier | modifier_symbol

// Whether a text puts a sign between a modifier and its key, as "⌘+K" does and "⌘K" doesn't.
pub type Style = with_signs | without_signs

// Returns the separator after a key, and the text from the next word on.
pub fn cut_after_key(text: Str) -> (Separator, Str) { cut_separator(text, :key) }

// The same after the modifiers that end `terms`, where a sign may be their key.
pub fn cut_after_modifiers(text: Str, terms: [Term], style: Style) -> (Separator, Str) {
  from text

  has_symbol = terms.last()?.spelling is some(:symbol(_))
  previous: Previous = if has_symbol { :modifier_symbol } else { :modifier }
  if is_modified_sign(text, previous, terms, style) {
    cut_space(text)
  } else {
    cut_separator(text, previous)
  }
}

// If a plus sign or its like follows a modifier's name, returns the text from the next word on.
pub fn skip_plus(text: Str) -> Str? {
  if cut_separator(text, :modifier) is (:plus, next) { next } else { none }
}

fn cut_space(text: Str) -> (Separator, Str) {
  trimmed = unicode.trim(text)
  (if trimmed.size < text.size { :space } else { :nothing }, trimmed)
}

fn cut_separator(text: Str, previous: Previous) -> (Separator, Str) {
  (gap, trimmed) = cut_space(text)
  is_spaced = gap == :space
  is_key = is_comma_key(trimmed, is_spaced, previous)
    or is_sign_key(trimmed, is_spaced, previous)
    or (previous == :modifier_symbol and not is_spaced and trimmed.get(1) == ' ')  // ⌘+ ⌘/
  if is_key { return (gap, trimmed) }

  for (phrase, separator) in phrases {
    after = strip_phrase(trimmed, phrase) else continue
    next = unicode.trim(after)
    if next.is_empty() or ["or", "then"].any(word => strip_phrase(next, word) is not none) { break }
    is_tight = phrase == "/" and not is_spaced and next.size == after.size
    return (if is_tight { :tight_slash } else { separator }, next)
  }

  (gap, trimmed)
}

// A separating comma clings to the word before it, unlike the keys of "Space , a" and "Ctrl ,". But
// "⌘," has a key, and "Ctrl+K , Ctrl+C" a separator.
fn is_comma_key(text: Str, is_spaced: Bool, previous: Previous) -> Bool {
  after = text.strip_prefix(",") else return false
  match previous {
    :modifier_symbol => true
    :modifier => is_spaced
    :key => is_spaced and not begins_with_modifier(unicode.trim(after))
  }
}

// Whether `text` begins with a plus or minus key that more follows, as after the first Ctrl of
// "Ctrl+/-", "Ctrl +, Ctrl -" and "Ctrl Plus sign", or the first W of "^W + / ^W -".
fn is_sign_key(text: Str, is_spaced: Bool, previous: Previous) -> Bool {
  if strip_phrase(text, "plus") is some(rest) {
    return keys.find("+") is some(plus) and glosses.skip(rest, plus).size < rest.size
  }

  if text.get(0) is not some('+' | '-') { return false }
  after = text[1..]
  other_sign = if text.starts_with("+") { "-" } else { "+" }
  is_pair = after.starts_with(" / ") and after.ends_with(other_sign) and is_operand(after[3..])
  after.starts_with("/{other_sign}")
    or (is_spaced and after.starts_with(", "))
    or (previous == :key and is_pair)
}

// Whether `text` begins with a sign that's the key for the modifiers that end `terms`. The rest of
// the text may decide: "⌘+," has a plus key in "⌘+, ⌘-", but a comma key in "⌘+, ⌘+K".
fn is_modified_sign(text: Str, previous: Previous, terms: [Term], style: Style) -> Bool {
  (gap, trimmed) = cut_space(text)
  if trimmed.starts_with("/, ") or trimmed.starts_with("|, ") or is_sign_pair(text) { return true }
  if style == :with_signs { return false }

  (sign, after) = cut_piece(trimmed)
  if not key_phrases.any(phrase => sign.equals_no_case_ascii(phrase)) { return false }
  if after.strip_prefix(" / ") is some(alternative) { return is_operand(alternative) }
  if after.strip_prefix("/") is some(alternative) and begins_with_modifier(alternative) {
    return true
  }

  // One mark often has both styles, as "Ctrl+, / ⌘," does.
  if gap == :nothing and previous == :modifier { return false }
  after.starts_with(", ") or repeats_modifier(terms, word_for(cut_piece(unicode.trim(after)).0))
}

// Whether `text` begins with a choice of plus or minus, as after the Ctrl of "Ctrl + / -". The sign
// of "Ctrl+/ -" clings to both of its neighbors, so that has a slash key.
fn is_sign_pair(text: Str) -> Bool {
  (one, after) = cut_piece(unicode.trim(text))
  rest = unicode.trim(after).strip_prefix("/") else return false
  signs = [one, cut_piece(unicode.trim(rest)).0].filter_map(sign => keys.find(sign)?.shown)
  signs.has("Plus") and signs.has("Minus") and not text.starts_with("{one}/ ")
}

fn is_operand(text: Str) -> Bool {
  phrases.all(((phrase, _)) => strip_phrase(text, phrase) is none)
}
