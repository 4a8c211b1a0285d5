// Splits a shortcut's text into names and the separators between them.
import ./cutting {
  begins_with_modifier, cut_piece, ends_with_word, is_symbol, single_spaced, skip_gap, strip_phrase,
}
import ./glosses
import ./keys { Name, Side }
import ./separators { Style }
import ./terms {
  Separator, Spelling, Term, Word, follows_modifier, repeats_modifier, same_modifier, word_for,
}

pub type Source = tutorial | layout

pub fn split(written: Str, source: Source = :tutorial) -> List<Term> {
  var text = single_spaced(written)
  if spell_out_lists(text) is some(spelled_out) { text = spelled_out }
  terms = split_in_style(text, source, :with_signs)
  for at in 1..terms.size {
    has_no_sign = terms[at].separator is :space | :nothing
    if has_no_sign and terms[at - 1].is_modifier() and terms[at].is_key() {
      return split_in_style(text, source, :without_signs)
    }
  }

  terms
}

// Writes "Ctrl+1, 2, or 3" as "Ctrl+1 or 2, or 3". Returns none if no digits are listed so.
pub fn spell_out_lists(text: Str) -> Text? {
  if not text.has(',') { return none }

  var spelled = "", rest = text, has_list = false
  while not rest.is_empty() {
    var (piece, after) = cut_piece(rest)
    if is_digit(piece) {
      // In "1 or 2, 3 or 4", the comma is between two choices.
      var is_choice = false
      while after_digit([" or ", "/", " / "], after) is some(next) {
        (after, is_choice) = (next, true)
      }

      while after_digit([", ", ","], after) is some(next) { after = next }
      piece = rest.trim_suffix(after)
      if piece.has(',') and not is_choice and after_digit([" or ", ", or "], after) is not none {
        spelled.add(piece.replace(",", " or ").replace("  ", " "))
        (rest, has_list) = (after, true)
        continue
      }
    }

    spelled.add(piece)
    rest = after
  }

  if has_list { spelled } else { none }
}

fn is_digit(piece: Str) -> Bool { piece.bytes is ['0'..='9'] }

// If the text begins with one of the `links` and then a digit, returns what follows that.
fn after_digit(links: [Text], text: Str) -> Str? {
  from text, links

  for link in links {
    (piece, after) = cut_piece(strip_phrase(text, link) else continue)
    if is_digit(piece) { return after }
  }

  none
}

fn split_in_style(text: Str, source: Source, style: Style) -> List<Term> {
  var terms = List<Term>(), rest = text, separator = Separator.space
  while not rest.is_empty() {
    if cut_brackets(rest) is some((inside, after)) {
      add_bracketed(edit terms, separator, inside)
      (separator, rest) = separators.cut_after_key(after)
      if separator == :nothing { separator = :space }  // <C-w>h is a sequence.
    } else if cut_prefix(rest) is some((modifier, after)) {
      terms.push(Term { separator, word: word_for(modifier) })
      (separator, rest) = (:plus, after)
    } else if cut_modifier_remark(rest, terms) is some((remark, after)) {
      terms.push(Term { separator, word: :unknown(remark) })
      (separator, rest) = separators.cut_after_key(after)
    } else if cut_typed_text(rest) is some((typed, after))
        and (not follows_modifier(terms) or separator is :space | :then) {
      terms.push(Term { separator, word: :unknown(typed) })
      (separator, rest) = separators.cut_after_key(after)
    } else if source == :tutorial and cut_vim_command(rest) is some((typed, after)) {
      terms.push(Term { separator, word: :unknown(typed) })
      (separator, rest) = separators.cut_after_key(after)
    } else {
      is_choice = separator is :either | :tight_slash
      (alone, after_word) = read_word(rest, if is_choice { [] } else { terms })
      written = rest.trim_suffix(after_word)
      stemmed = with_shared_stem(terms, separator, written) else alone
      (word, after, spelling) = finish_word(stemmed, written, after_word)
      terms.push(Term { separator, word, spelling })
      (separator, rest) = if follows_modifier(terms) {
        separators.cut_after_modifiers(after, terms, style)
      } else {
        separators.cut_after_key(after)
      }

      if separator == :nothing and cut_brackets(rest) is not none { separator = :space }
    }
  }

  terms
}

const emacs_prefixes: List<(Text, Text)> = [
  ("C-", "Ctrl"),
  ("M-", "Alt"),
  ("Meta-", "Alt"),
  ("S-", "Shift"),
  ("s-", "Super"),
]

// Cuts off a modifier that's written as Emacs does, as in "C-x", or as a terminal does, as in "^C".
// A caret stands in for ⌃ too, as in "^⌘F".
fn cut_prefix(text: Str) -> (Str, Str)? {
  if text.strip_prefix("^") is some(after)
      and (after.get(0) is some('@'..='_' | 'a'..='z') or begins_with_modifier(after))
      and cut_name_for("^", after) is none {
    return ("Ctrl", after)
  }

  for (prefix, modifier) in emacs_prefixes {
    after = text.strip_prefix(prefix) else continue
    if after.get(0) is some(next) and not next.is_space() { return (modifier, after) }
  }

  none
}

pub fn is_prefix(text: Str) -> Bool { cut_prefix("{text}x") is some((_, "x")) }

// Cuts off a sign that's stuck to a word, as in ":command", if the word would pass for a modifier.
fn cut_typed_text(text: Str) -> (Str, Str)? {
  if not is_symbol(text) or begins_with_modifier(text) { return none }
  word_on = cut_piece(text).1
  if is_symbol(word_on) or not begins_with_modifier(word_on) { return none }
  after = cut_piece(word_on).1
  (text.trim_suffix(after), after)
}

// Firmware calls two signs LT and GT, but in Vim, "gt" is typed as it's written.
fn cut_vim_command(text: Str) -> (Str, Str)? {
  (word, after) = cut_piece(text)
  if word is "gt" | "gT" | "lt" | "lT" { (word, after) } else { none }
}

const parentheses = ascii_set("()")

// Cuts off modifiers in parentheses, as in "Ctrl (⌘) C". But "⌘( ⌘)" is two combinations.
fn cut_modifier_remark(text: Str, earlier: [Term]) -> (Str, Str)? {
  from text

  body = try text.strip_prefix("(")
  inside = body[..try body.find_in(parentheses)]
  after = try body[inside.size..].strip_prefix(")")
  named = split(strip_phrase(inside, "or") else inside)
  if not named.all(term => term.is_modifier()) { return none }
  is_repeat = repeats_modifier(earlier.last_items(1), (try named.last()).word)
  if is_repeat and inside.starts_with(" ") { return none }
  (text.trim_suffix(after), after)
}

const bracket_ends = ascii_set("<> ")

// Cuts off a key in angle brackets, as Vim writes <C-w> and Emacs writes <f5>.
fn cut_brackets(text: Str) -> (Str, Str)? {
  body = try text.strip_prefix("<")
  if not (try body.get(0)).is_letter() { return none }
  var end = try body.find_in(bracket_ends)
  if body[end - 1] == '-' and body[end..].starts_with(">>") { end += 1 }  // <C->>
  (body[..end], try body[end..].strip_prefix(">"))
}

table vim_modifier(letter: u8) -> Str? {
  'c'        => "Ctrl"
  's'        => "Shift"
  'm' or 'a' => "Alt"
  'd'        => "Cmd"
  else       => none
}

fn add_bracketed(edit terms: List<Term>, first_separator: Separator, inside: Str) {
  var rest = inside, separator = first_separator
  while rest.size > 2 and rest[1] == '-' and vim_modifier(rest[0].lower_ascii()) is some(modifier) {
    terms.push(Term { separator, word: word_for(modifier) })
    (separator, rest) = (:plus, rest[2..])
  }

  terms.push(Term { separator, word: word_for(rest) })
}

// `earlier` is the terms that the word goes on from, which an alternative to them doesn't.
fn read_word(text: Str, earlier: [Term]) -> (Word, Str) {
  from text

  if text.get(0) is some('"' | '\'') and text.get(2) == text[0] and text[1] != ' ' {
    return (word_for(text[1..2]), text[3..])  // Ctrl+"+"
  }

  if cut_sided(text) is some((name, after)) {
    // The table of names has the sides of those in words. A key that clings to a symbol, as in
    // "⌥Left ⌘Right", counts as the sign that a name would need.
    clings = after.get(0) is some(next) and next is not (' ' | ',' | '/')
    is_side = name.side != :either
      and is_symbol(skip_gap(cut_piece(text).1))
      and not is_side_an_arrow(earlier, name, clings)
    if is_side or names_two_sides(earlier, name, after) { return (:known(name), after) }
  }

  (first, after_first) = cut_piece(text)
  if is_symbol(first) and name_after(first, after_first) is some((name, after)) {
    return (:known(name), after)
  }

  if cut_pair(text) is some((name, after))
      and not (has_side(name)
        and is_side_an_arrow(earlier, name, after.get(0) is some('+' | '-'))) {
    return (:known(name), after)
  }

  (word_for(first), after_first)
}

// Cuts off a name of two words.
fn cut_pair(text: Str) -> (Name, Str)? {
  (first, after_first) = cut_piece(text)
  next = skip_gap(after_first)
  (second, after) = cut_piece(next)
  is_apart = next.size < after_first.size or is_symbol(first) != is_symbol(second)
  if second.is_empty() or not is_apart { return none }
  (try keys.find("{first}_{second}"), after)
}

// Cuts off the name that follows its key's symbol, as in "⇟ Page Down". Punctuation needs a space
// there, since ".dot" is text.
fn name_after(symbol: Str, text: Str) -> (Name, Str)? {
  from text

  if symbol.is_ascii() and not text.starts_with(" ") { return none }
  (name, after) = try cut_name_for(symbol, skip_gap(text))

  // A key is shown as it's first spelled, unless that would lose its side.
  own = try keys.find(symbol)
  (if own.meaning == name.meaning and name.side == :unsaid { own } else { name }, after)
}

// Cuts off the longest name in words that goes with the symbol. In "← Left Shift", that's Left.
fn cut_name_for(symbol: Str, text: Str) -> (Name, Str)? {
  from text

  name_on = if cut_sides(text) is some((:either, rest)) and begins_with_modifier(rest) {
    rest
  } else {
    text
  }

  if is_symbol(name_on) { return none }
  (word, after_word) = cut_piece(name_on)
  for found in [cut_pair(name_on), keys.find(word).map(name => (name, after_word))] {
    (name, after) = found else continue
    if is_in_words(text.trim_suffix(after)) and keys.with_symbol(name, symbol) is some(key) {
      return (key, after)
    }
  }

  none
}

fn is_in_words(name: Str) -> Bool {
  name.is_ascii() and not is_symbol(name) and ends_with_word(name)
}

// Goes past what may follow a word that's spelled `written`: a gloss, and its key's symbol.
fn finish_word(word: Word, written: Str, text: Str) -> (Word, Str, Spelling) {
  from text

  :known(name) = word else return (word, text, :other)
  rest = glosses.skip(text, name)
  if is_symbol(written) and written.char_count() == 1 {
    return (word, rest, :symbol(written.char_list()[0]))
  }

  // In "Ctrl ^", the caret is a key.
  if not rest.is_empty()
      and ends_with_word(written)
      and cut_symbol(rest) is some((symbol, after))
      and not (symbol == "^" and name.is_modifier())
      and keys.with_symbol(name, symbol) is some(key) {
    return (:known(key), glosses.skip(after, key), :other)
  }

  (word, rest, if is_in_words(written) { :name } else { :other })
}

// Cuts off a symbol that follows a name, unless it's a separator or a part of what comes next.
fn cut_symbol(text: Str) -> (Str, Str)? {
  if glosses.cut_parenthesis(text) is some((inside, after)) and is_symbol(inside.trim()) {
    return (inside.trim(), after)
  }

  (symbol, after) = cut_piece(skip_gap(text))
  if not is_symbol(symbol) { return none }
  if not symbol.is_ascii() { return (symbol, after) }
  stands_alone = text.starts_with(" ") and (after.is_empty() or is_symbol(after))
  is_key = after.starts_with(", ") or separators.cut_after_key(text).0 == :space
  if stands_alone and is_key { (symbol, after) } else { none }
}

// Returns the one key that two neighboring marks spell, if one has its symbol and one its name.
pub fn as_one_key(one: Term, other: Term) -> Name? {
  (:known(first), :known(second)) = (one.word, other.word) else return none
  (name, symbol, own) = match (one.spelling, other.spelling) {
    (:name, :symbol(char)) => (first, char, second)
    (:symbol(char), :name) => (second, char, first)
    else => return none
  }

  // A symbol that's only borrowed is a key of its own here, as in "←" and then "Backspace".
  key = try keys.with_symbol(name, "{symbol}")
  if key.meaning == own.meaning { key } else { none }
}

fn cut_side(text: Str) -> (Side, Str)? {
  if strip_phrase(text, "left") is some(after) { return (:left, after) }
  (:right, try strip_phrase(text, "right"))
}

fn cut_modifier(text: Str) -> (Name, Str)? {
  if not begins_with_modifier(text) { return none }
  (:known(name), after) = read_word(text, []) else return none
  (name, finish_word(:known(name), text.trim_suffix(after), after).1)
}

// Cuts off Left, Right or a choice of them, and the gap after that.
fn cut_sides(text: Str) -> (Side, Str)? {
  (side, rest) = try cut_side(text)
  if separators.cut_after_key(rest) is (:either | :tight_slash, next)
      and cut_side(next) is some((other, after_other))
      and other != side {
    return (:either, skip_gap(after_other))
  }

  (side, skip_gap(rest))
}

// Cuts off what may be a modifier with a side, or with either, as "Left/Right Shift" is.
fn cut_sided(text: Str) -> (Name, Str)? {
  (side, rest) = try cut_sides(text)
  (name, after) = try cut_modifier(rest)
  (Name { ..name, shown: "{side.prefix}{name.shown}", side }, after)
}

// Where a combination has both sides of a modifier, or a choice of them, neither is an arrow key.
fn names_two_sides(earlier: [Term], sided: Name, after: Str) -> Bool {
  if same_modifier(earlier, sided) is some(before) { return before.is_other_side_of(sided) }
  if sided.side == :either { return true }

  var rest = after
  while separators.skip_plus(rest) is some(next) {
    if cut_sided(next) is some((later, _)) { return later.is_other_side_of(sided) }
    rest = (cut_modifier(next) else break).1
  }

  false
}

// Whether a modifier is written with a word that could be an arrow key.
fn has_side(name: Name) -> Bool {
  is_spelled_out = name.shown.starts_with("Left") or name.shown.starts_with("Right")
  name.is_modifier() and (is_spelled_out or name.side == :either)
}

// Right is the arrow key in "Shift+Right Shift+Left", but a side in "Right Alt+Right Shift+K".
fn is_side_an_arrow(earlier: [Term], sided: Name, clings_to_next: Bool) -> Bool {
  some(:known(previous)) = earlier.last()?.word else return false
  previous.is_modifier()
    and not has_side(previous)
    and (clings_to_next or repeats_modifier(earlier, :known(sided)))
}

// Returns the key that `ending` stands for, if it's the last part of "Page Up/Down" or "F1/2".
fn with_shared_stem(terms: [Term], separator: Separator, ending: Str) -> Word? {
  if separator is not (:either | :tight_slash) { return none }
  :known(before) = (try terms.last()).word else return none
  key = try before.meaning.key
  is_numbered = separator == :tight_slash and keys.is_function_key(key)
  stem = if is_numbered { "F" } else { try keys.stem_of(key) }
  name = try keys.find("{stem}{ending}")

  // "PgDn/Down" and "Num 0 or Enter" name their second keys in full.
  if name.meaning == before.meaning or name.meaning.key == "NumpadEnter" {
    none
  } else {
    :known(name)
  }
}
