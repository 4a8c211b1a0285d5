// The notations of Emacs, Vim and terminals.
import ./cutting { begins_with_modifier, cut_piece, is_symbol }
import ./keycaps
import ./terms { Separator, Term, word_for }

const emacs_prefixes: List<(Text, Text)> = [
  ("C-", "Ctrl"),
  ("M-", "Alt"),
  ("Meta-", "Alt"),
  ("S-", "Shift"),
  ("s-", "Super"),
]

// Cuts off a modifier that's written as Emacs does, as in "C-x", or as a terminal does, as in "^C".
// A caret stands in for ⌃ too, as in "^⌘F".
pub fn cut_prefix(text: Str) -> (Str, Str)? {
  if text.strip_prefix("^") is some(after)
      and (after.get(0) is some('@'..='_' | 'a'..='z') or begins_with_modifier(after))
      and keycaps.cut_name_for("^", after) is none {
    return ("Ctrl", after)
  }

  for (prefix, modifier) in emacs_prefixes {
    after = text.strip_prefix(prefix) else continue
    if after.get(0) is some(next) and not next.is_space() { return (modifier, after) }
  }

  none
}

pub fn is_prefix(text: Str) -> Bool { cut_prefix("{text}x") is some((_, "x")) }

const bracket_ends = ascii_set("<> ")

// Cuts off a key in angle brackets, as Vim writes <C-w> and Emacs writes <f5>.
pub fn cut_brackets(text: Str) -> (Str, Str)? {
  body = try text.strip_prefix("<")
  if not (try body.get(0)).is_letter() { return none }
  var end = try body.find_in(bracket_ends)
  if body[end - 1] == '-' and body[end..].starts_with(">>") { end += 1 }  // <C->>
  (body[..end], try body[end..].strip_prefix(">"))
}

table vim_modifier(letter: u8) -> Str? {
  'c'        => "Ctrl"
  's'        => "Shift"
  'm' or 'a' => "Alt"
  'd'        => "Cmd"
  else       => none
}

pub fn add_bracketed(edit terms: List<Term>, first_separator: Separator, inside: Str) {
  var rest = inside, separator = first_separator
  while rest.size > 2 and rest[1] == '-' and vim_modifier(rest[0].lower_ascii()) is some(modifier) {
    terms.push(Term { separator, word: word_for(modifier) })
    (separator, rest) = (:plus, rest[2..])
  }

  terms.push(Term { separator, word: word_for(rest) })
}

// Cuts off a sign that's stuck to a word, as in ":command", if the word would pass for a modifier.
pub fn cut_typed_text(text: Str) -> (Str, Str)? {
  if not is_symbol(text) or begins_with_modifier(text) { return none }
  word_on = cut_piece(text).1
  if is_symbol(word_on) or not begins_with_modifier(word_on) { return none }
  after = cut_piece(word_on).1
  (text.trim_suffix(after), after)
}

// Firmware calls two signs LT and GT, but in Vim, these are typed as they're written.
const vim_commands: List<Text> = ["gt", "gT", "lt", "lT"]
const command_starts = ascii_set("gl")  // Most text is passed over by these.

pub fn cut_vim_command(text: Str) -> (Str, Str)? {
  if not command_starts.has(try text.get(0)) { return none }
  (word, after) = cut_piece(text)
  if vim_commands.has(word) { (word, after) } else { none }
}

// Puts those commands in capitals, so that they're read as the signs. A name that has the same
// letters in it, as Alt does, means what it did.
pub fn without_vim_commands(text: Str) -> Text {
  var signs: Text = text
  if text.find_in(command_starts) is none { return signs }
  for command in vim_commands {
    if signs.contains(command) { signs = signs.replace(command, command.upper_ascii()) }
  }

  signs
}
