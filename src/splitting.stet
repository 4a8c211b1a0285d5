// Splits a shortcut's text into names and the separators between them.
import ./cutting { begins_with_modifier, cut_piece, is_symbol, single_spaced, strip_phrase }
import ./keycaps
import ./names
import ./separators { Style }
import ./sides
import ./terms { Separator, Term, Word, follows_modifier, repeats_modifier, word_for }

pub type Source = tutorial | layout

pub fn split(written: Str, source: Source = :tutorial) -> List<Term> {
  var text = single_spaced(written)
  if spell_out_lists(text) is some(spelled_out) { text = spelled_out }
  terms = split_in_style(text, source, :with_signs)
  for at in 1..terms.size {
    has_no_sign = terms[at].separator is :space | :nothing
    if has_no_sign and terms[at - 1].is_modifier() and terms[at].is_key() {
      return split_in_style(text, source, :without_signs)
    }
  }

  terms
}

// Writes "Ctrl+1, 2, or 3" as "Ctrl+1 or 2, or 3". Returns none if no digits are listed so.
pub fn spell_out_lists(text: Str) -> Text? {
  if not text.has(',') { return none }

  var spelled = "", rest = text, has_list = false
  while not rest.is_empty() {
    var (piece, after) = cut_piece(rest)
    if is_digit(piece) {
      // In "1 or 2, 3 or 4", the comma is between two choices.
      var is_choice = false
      while after_digit([" or ", "/", " / "], after) is some(next) {
        (after, is_choice) = (next, true)
      }

      while after_digit([", ", ","], after) is some(next) { after = next }
      piece = rest.trim_suffix(after)
      if piece.has(',') and not is_choice and after_digit([" or ", ", or "], after) is not none {
        spelled.add(piece.replace(",", " or ").replace("  ", " "))
        (rest, has_list) = (after, true)
        continue
      }
    }

    spelled.add(piece)
    rest = after
  }

  if has_list { spelled } else { none }
}

fn is_digit(piece: Str) -> Bool { piece.bytes is ['0'..='9'] }

// If the text begins with one of the `links` and then a digit, returns what follows that.
fn after_digit(links: [Text], text: Str) -> Str? {
  from text, links

  for link in links {
    (piece, after) = cut_piece(strip_phrase(text, link) else continue)
    if is_digit(piece) { return after }
  }

  none
}

fn split_in_style(text: Str, source: Source, style: Style) -> List<Term> {
  var terms = List<Term>(), rest = text, separator = Separator.space
  while not rest.is_empty() {
    if cut_brackets(rest) is some((inside, after)) {
      add_bracketed(edit terms, separator, inside)
      (separator, rest) = separators.cut_after_key(after)
      if separator == :nothing { separator = :space }  // <C-w>h is a sequence.
    } else if cut_prefix(rest) is some((modifier, after)) {
      terms.push(Term { separator, word: word_for(modifier) })
      (separator, rest) = (:plus, after)
    } else if cut_modifier_remark(rest, terms) is some((remark, after)) {
      terms.push(Term { separator, word: :unknown(remark) })
      (separator, rest) = separators.cut_after_key(after)
    } else if cut_typed_text(rest) is some((typed, after))
        and (not follows_modifier(terms) or separator is :space | :then) {
      terms.push(Term { separator, word: :unknown(typed) })
      (separator, rest) = separators.cut_after_key(after)
    } else if source == :tutorial and cut_vim_command(rest) is some((typed, after)) {
      terms.push(Term { separator, word: :unknown(typed) })
      (separator, rest) = separators.cut_after_key(after)
    } else {
      is_choice = separator is :either | :tight_slash
      (alone, after_word) = cut_word(rest, if is_choice { [] } else { terms })
      written = rest.trim_suffix(after_word)
      stemmed = names.with_shared_stem(terms, separator, written) else alone
      (word, spelling, after) = keycaps.cut_rest(stemmed, written, after_word)
      terms.push(Term { separator, word, spelling })
      (separator, rest) = if follows_modifier(terms) {
        separators.cut_after_modifiers(after, terms, style)
      } else {
        separators.cut_after_key(after)
      }

      if separator == :nothing and cut_brackets(rest) is not none { separator = :space }
    }
  }

  terms
}

const emacs_prefixes: List<(Text, Text)> = [
  ("C-", "Ctrl"),
  ("M-", "Alt"),
  ("Meta-", "Alt"),
  ("S-", "Shift"),
  ("s-", "Super"),
]

// Cuts off a modifier that's written as Emacs does, as in "C-x", or as a terminal does, as in "^C".
// A caret stands in for ⌃ too, as in "^⌘F".
fn cut_prefix(text: Str) -> (Str, Str)? {
  if text.strip_prefix("^") is some(after)
      and (after.get(0) is some('@'..='_' | 'a'..='z') or begins_with_modifier(after))
      and keycaps.cut_name_for("^", after) is none {
    return ("Ctrl", after)
  }

  for (prefix, modifier) in emacs_prefixes {
    after = text.strip_prefix(prefix) else continue
    if after.get(0) is some(next) and not next.is_space() { return (modifier, after) }
  }

  none
}

pub fn is_prefix(text: Str) -> Bool { cut_prefix("{text}x") is some((_, "x")) }

// Cuts off a sign that's stuck to a word, as in ":command", if the word would pass for a modifier.
fn cut_typed_text(text: Str) -> (Str, Str)? {
  if not is_symbol(text) or begins_with_modifier(text) { return none }
  word_on = cut_piece(text).1
  if is_symbol(word_on) or not begins_with_modifier(word_on) { return none }
  after = cut_piece(word_on).1
  (text.trim_suffix(after), after)
}

// Firmware calls two signs LT and GT, but in Vim, "gt" is typed as it's written.
fn cut_vim_command(text: Str) -> (Str, Str)? {
  (word, after) = cut_piece(text)
  if word is "gt" | "gT" | "lt" | "lT" { (word, after) } else { none }
}

const parentheses = ascii_set("()")

// Cuts off modifiers in parentheses, as in "Ctrl (⌘) C". But "⌘( ⌘)" is two combinations.
fn cut_modifier_remark(text: Str, earlier: [Term]) -> (Str, Str)? {
  from text

  body = try text.strip_prefix("(")
  inside = body[..try body.find_in(parentheses)]
  after = try body[inside.size..].strip_prefix(")")
  named = split(strip_phrase(inside, "or") else inside)
  if not named.all(term => term.is_modifier()) { return none }
  is_repeat = repeats_modifier(earlier.last_items(1), (try named.last()).word)
  if is_repeat and inside.starts_with(" ") { return none }
  (text.trim_suffix(after), after)
}

const bracket_ends = ascii_set("<> ")

// Cuts off a key in angle brackets, as Vim writes <C-w> and Emacs writes <f5>.
fn cut_brackets(text: Str) -> (Str, Str)? {
  body = try text.strip_prefix("<")
  if not (try body.get(0)).is_letter() { return none }
  var end = try body.find_in(bracket_ends)
  if body[end - 1] == '-' and body[end..].starts_with(">>") { end += 1 }  // <C->>
  (body[..end], try body[end..].strip_prefix(">"))
}

table vim_modifier(letter: u8) -> Str? {
  'c'        => "Ctrl"
  's'        => "Shift"
  'm' or 'a' => "Alt"
  'd'        => "Cmd"
  else       => none
}

fn add_bracketed(edit terms: List<Term>, first_separator: Separator, inside: Str) {
  var rest = inside, separator = first_separator
  while rest.size > 2 and rest[1] == '-' and vim_modifier(rest[0].lower_ascii()) is some(modifier) {
    terms.push(Term { separator, word: word_for(modifier) })
    (separator, rest) = (:plus, rest[2..])
  }

  terms.push(Term { separator, word: word_for(rest) })
}

// `earlier` is the terms that the word goes on from, which an alternative to them doesn't.
fn cut_word(text: Str, earlier: [Term]) -> (Word, Str) {
  from text

  if text.get(0) is some('"' | '\'') and text.get(2) == text[0] and text[1] != ' ' {
    return (word_for(text[1..2]), text[3..])  // Ctrl+"+"
  }

  sides.cut_word(text, earlier) else keycaps.cut_word(text)
}
