// Splits a shortcut's text into names and the separators between them.
import ./cutting { single_spaced, strip_phrase }
import ./digit_lists
import ./editors
import ./keycaps
import ./names
import ./separators { Style }
import ./sides
import ./terms { Separator, Term, Word, follows_modifier, repeats_modifier, word_for }

// The text is read with a sign before each key. If a key then turns out to follow its modifier
// with none, it's read again in that style.
pub fn split(written: Str) -> List<Term> {
  text = single_spaced(written)
  list_commas = digit_lists.find_commas(text)
  terms = split_in_style(text, list_commas, :with_signs)
  for at in 1..terms.size {
    has_no_sign = terms[at].separator is :space | :nothing
    if has_no_sign and terms[at - 1].is_modifier() and terms[at].is_key() {
      return split_in_style(text, list_commas, :without_signs)
    }
  }

  terms
}

fn split_in_style(text: Str, list_commas: Set<Size>, style: Style) -> List<Term> {
  var terms = List<Term>(), rest = text, separator = Separator.space
  while not rest.is_empty() {
    if editors.cut_brackets(rest) is some((inside, after)) {
      editors.add_bracketed(edit terms, separator, inside)
      (separator, rest) = separators.cut_after_key(after)
      if separator == :nothing { separator = :space }  // <C-w>h is a sequence.
    } else if editors.cut_prefix(rest) is some((modifier, after)) {
      terms.push(Term { separator, word: word_for(modifier) })
      (separator, rest) = (:plus, after)
    } else if cut_unknown(rest, terms, separator) is some((unknown, after)) {
      terms.push(Term { separator, word: :unknown(unknown) })
      (separator, rest) = separators.cut_after_key(after)
    } else {
      is_choice = separator is :either | :tight_slash
      (alone, after_word) = cut_word(rest, if is_choice { [] } else { terms })
      written = rest.trim_suffix(after_word)
      stemmed = names.with_shared_stem(terms, separator, written) else alone
      (word, spelling, after) = keycaps.cut_rest(stemmed, written, after_word)
      terms.push(Term { separator, word, spelling })
      (separator, rest) = if follows_modifier(terms) {
        separators.cut_after_modifiers(after, terms, style)
      } else {
        separators.cut_after_key(after)
      }

      if separator == :then and list_commas.has(text.size - after.size) { separator = :either }
      if separator == :nothing and editors.cut_brackets(rest) is not none { separator = :space }
    }
  }

  terms
}

// Cuts off what isn't a key, though its pieces would pass for some. `separator` is what stands
// between it and the `earlier` terms.
fn cut_unknown(text: Str, earlier: [Term], separator: Separator) -> (Str, Str)? {
  from text

  if cut_modifier_remark(text, earlier) is some(remark) { return remark }
  is_key_due = follows_modifier(earlier) and separator is not (:space | :then)
  if not is_key_due and editors.cut_typed_text(text) is some(typed) { return typed }
  editors.cut_vim_command(text)
}

const parentheses = ascii_set("()")

// Cuts off modifiers in parentheses, as in "Ctrl (⌘) C". But "⌘( ⌘)" is two combinations.
fn cut_modifier_remark(text: Str, earlier: [Term]) -> (Str, Str)? {
  from text

  body = try text.strip_prefix("(")
  inside = body[..try body.find_in(parentheses)]
  after = try body[inside.size..].strip_prefix(")")
  named = split(strip_phrase(inside, "or") else inside)
  if not named.all(term => term.is_modifier()) { return none }
  is_repeat = repeats_modifier(earlier.last_items(1), (try named.last()).word)
  if is_repeat and inside.starts_with(" ") { return none }
  (text.trim_suffix(after), after)
}

// `earlier` is the terms that the word goes on from, which an alternative to them doesn't.
fn cut_word(text: Str, earlier: [Term]) -> (Word, Str) {
  from text

  if text.get(0) is some('"' | '\'') and text.get(2) == text[0] and text[1] != ' ' {
    return (word_for(text[1..2]), text[3..])  // Ctrl+"+"
  }

  sides.cut_word(text, earlier) else keycaps.cut_word(text)
}
