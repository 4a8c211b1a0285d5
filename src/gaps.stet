// Says what kind of text stands between two marks, whatever those hold. links.stet decides from
// that whether they're one shortcut.
import unicode
import ./characters { is_closer, is_opener }
import ./cutting { single_spaced }
import ./formats { Format }
import ./marks { Mark }
import ./prose
import ./separators
import ./terms { Separator }
import ./ties { bullet_of }
import ./visible

// In each example, the gap is the text between the first two keys.
pub type Gap =
  // Other prose, or the end of a paragraph or a cell.
  | divides
  // "Ctrl+C", "Ctrl-C", "Ctrl C" or "Ctrl then C". This joins any two marks.
  | joins(Separator)
  // "Ctrl and press C", "Ctrl (left) + C", or a line break. After a key, this is prose.
  | joins_a_modifier(Separator)
  // "[Ctrl]+[C]", or a plus sign with markup such as <br> beside it. This needs a modifier too.
  | set_off(Separator)
  // "Ctrl or Cmd", or "Ctrl/Cmd".
  | choice(Separator)
  // "[Ctrl] or [Cmd]".
  | choice_in_brackets(Separator)
  // "Ctrl (Windows) or Cmd".
  | choice_after_remark(Separator)
  // "Ctrl, Alt and Del".
  | comma
  // The first gap of "Ctrl (or Cmd) + C".
  | opens_choice
  // The second gap of that.
  | closes_choice

pub fn between(text: Str, format: Format, start: Size, end: Size) -> Gap {
  written = text[start..end]
  if written == "+" { return :joins(:plus) }  // By far the commonest needs no decoding.
  read_words(written, format) else read_around_markup(written, format) else :divides
}

// Returns the gap after the first of the marks `ahead`.
pub fn after_first(text: Str, format: Format, ahead: [Mark]) -> Gap {
  [first, second, ..] = ahead else return :divides
  between(text, format, first.end, second.start)
}

// Reads a gap that has no markup but styling. Returns none if its words don't link two marks.
fn read_words(written: Str, format: Format) -> Gap? {
  if formats.ends_paragraph(written, format) { return none }

  seen = visible.without_styling(written, format)
  words = single_spaced(seen).lower_ascii()

  if words == "|" { return none }  // A bar divides the cells of a table.
  if words == "," { return :comma }
  if words is "(" | "(or" { return :opens_choice }
  if prose.joining_phrases.has(words) { return :joins_a_modifier(:plus) }
  if after_remark(words) is some(after) {
    if after is "+" | " +" { return :joins_a_modifier(:plus) }
    if separators.spelled_by(after) is some(separator) and separator is :either | :tight_slash {
      return if after.has('|') { none } else { :choice_after_remark(separator) }
    }
  }

  if words.cut(')') is (remark, some("+" | " +")) and not remark.has('(') { return :closes_choice }

  // A line break may divide a list, or be where a combination was wrapped.
  if words.is_empty() and seen.has('\n') { return :joins_a_modifier(:space) }
  separator = try separators.spelled_by(seen)
  if separator is :either | :tight_slash { :choice(separator) } else { :joins(separator) }
}

// If the text begins with a remark in parentheses, returns what follows that.
fn after_remark(text: Str) -> Str? {
  var depth = 0
  for at, byte in text.bytes {
    if byte == '(' { depth += 1 }
    if depth == 0 { break }
    if byte == ')' { depth -= 1 }
    if depth == 0 { return text[at + 1..] }
  }

  none
}

// Reads a separator between two marks that each have brackets or quotation marks around them, or a
// plus sign that has only markup beside it.
fn read_around_markup(written: Str, format: Format) -> Gap? {
  if is_plainly_prose(written) { return none }

  seen = visible.without_markup(written, format)
  if bullet_of(seen) == '-' { return none }
  trimmed = unicode.trim(seen)
  is_enclosed = trimmed.char_list() is [first, .., last] and is_closer(first) and is_opener(last)
  if not is_enclosed {
    return if separators.spelled_by(seen) == :plus { :set_off(:plus) } else { none }
  }

  inner = unicode.trim_where(trimmed, char => is_opener(char) or is_closer(char))
  separator = try separators.spelled_by(inner)
  match separator {
    :then | :nothing => none
    :space if inner.has('\n') or inner.contains(visible.line_break) => none
    :space | :plus => :set_off(separator)
    :either if inner.has('|') => none  // A bar divides the cells of a table.
    :either | :tight_slash => :choice_in_brackets(separator)
  }
}

// Passes over most of what's between marks by its two ends.
fn is_plainly_prose(written: Str) -> Bool {
  trimmed = written.trim()
  [trimmed.get(0), trimmed.bytes.last()].any(end => end is some('a'..='z' | '.'))
    or ["</td>", "</li>", "</p>", "|"].any(ending => trimmed.starts_with(ending))
}
