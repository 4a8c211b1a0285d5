// Reads a key that's written as on its cap, with a symbol beside its name, as that one key.
import ./cutting { begins_with_modifier, cut_piece, ends_with_word, is_symbol, skip_gap }
import ./glosses
import ./keys { Name }
import ./names { cut_pair, cut_sides }
import ./separators
import ./terms { Spelling, Term, Word, word_for }

// Cuts off a name or a symbol, or a symbol and then its key's name.
pub fn cut_word(text: Str) -> (Word, Str) {
  from text

  (first, after_first) = cut_piece(text)
  if is_symbol(first) and name_after(first, after_first) is some((name, after)) {
    return (:known(name), after)
  }

  if cut_pair(text) is some((name, after)) { return (:known(name), after) }
  (word_for(first), after_first)
}

// Cuts off the name that follows its key's symbol, as in "⇟ Page Down". Punctuation needs a space
// there, since ".dot" is text.
fn name_after(symbol: Str, text: Str) -> (Name, Str)? {
  from text

  if symbol.is_ascii() and not text.starts_with(" ") { return none }
  (name, after) = try cut_name_for(symbol, skip_gap(text))

  // A key is shown as it's first spelled, unless that would lose its side.
  own = try keys.find(symbol)
  (if own.meaning == name.meaning and name.side == :unsaid { own } else { name }, after)
}

// Cuts off the longest name in words that goes with the symbol. In "← Left Shift", that's Left.
pub fn cut_name_for(symbol: Str, text: Str) -> (Name, Str)? {
  from text

  name_on = if cut_sides(text) is some((:either, rest)) and begins_with_modifier(rest) {
    rest
  } else {
    text
  }

  if is_symbol(name_on) { return none }
  (word, after_word) = cut_piece(name_on)
  for found in [cut_pair(name_on), keys.find(word).map(name => (name, after_word))] {
    (name, after) = found else continue
    if is_in_words(text.trim_suffix(after)) and keys.with_symbol(name, symbol) is some(key) {
      return (key, after)
    }
  }

  none
}

fn is_in_words(name: Str) -> Bool {
  name.is_ascii() and not is_symbol(name) and ends_with_word(name)
}

// Goes past the rest of a keycap, after a word that's spelled `written`: a gloss, its key's symbol
// and another gloss. The symbol may say that it's another key, as in "Delete ⌫".
pub fn cut_rest(word: Word, written: Str, text: Str) -> (Word, Spelling, Str) {
  from text

  :known(name) = word else return (word, :other, text)
  rest = glosses.skip(text, name)
  if not rest.is_empty()
      and ends_with_word(written)
      and symbol_after(name, rest) is some((key, after)) {
    return (:known(key), :other, glosses.skip(after, key))
  }

  (word, spelling_of(written), rest)
}

fn spelling_of(written: Str) -> Spelling {
  if is_symbol(written) and written.char_list() is [symbol] { return :symbol(symbol) }
  if is_in_words(written) { :name } else { :other }
}

// Cuts off the symbol that follows its key's name, and returns the key that has both.
fn symbol_after(name: Name, text: Str) -> (Name, Str)? {
  from text

  (symbol, after) = try cut_symbol(text)
  if symbol == "^" and name.is_modifier() { return none }  // In "Ctrl ^", the caret is a key.
  (try keys.with_symbol(name, symbol), after)
}

// Cuts off any symbol, unless it's a separator or a part of what comes next.
fn cut_symbol(text: Str) -> (Str, Str)? {
  if glosses.cut_parenthesis(text) is some((inside, after)) and is_symbol(inside.trim()) {
    return (inside.trim(), after)
  }

  (symbol, after) = cut_piece(skip_gap(text))
  if not is_symbol(symbol) { return none }
  if not symbol.is_ascii() { return (symbol, after) }
  stands_alone = text.starts_with(" ") and (after.is_empty() or is_symbol(after))
  is_key = after.starts_with(", ") or separators.cut_after_key(text).0 == :space
  if stands_alone and is_key { (symbol, after) } else { none }
}

// Returns the one key that two neighboring marks spell, if one has its symbol and one its name.
pub fn as_one_key(one: Term, other: Term) -> Name? {
  (:known(first), :known(second)) = (one.word, other.word) else return none
  (name, symbol, own) = match (one.spelling, other.spelling) {
    (:name, :symbol(char)) => (first, char, second)
    (:symbol(char), :name) => (second, char, first)
    else => return none
  }

  // A symbol that's only borrowed is a key of its own here, as in "←" and then "Backspace".
  key = try keys.with_symbol(name, "{symbol}")
  if key.meaning == own.meaning { key } else { none }
}
