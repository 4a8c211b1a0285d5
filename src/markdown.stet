// The parts of Markdown that change what a reader sees of a mark: escapes, quotations and code.
import html

pub const line_blanks = ascii_set(" \t\r")

pub fn is_before_blank_line(text: [u8], at: Size) -> Bool {
  text[at] == '\n' and text.get(text.skip(at + 1, line_blanks)) == '\n'
}

fn is_punctuation(byte: u8) -> Bool {
  byte is '!'..='~' and not byte.is_letter() and not byte.is_digit()
}

fn without_quote_margins(written: Str) -> Text {
  var kept = "", rest = written
  while rest.cut('\n') is (line, some(after)) {
    kept.add("{line}\n")
    rest = after[after.skip(0, quote_margin)..]
  }

  kept + rest
}

pub fn decode(written: Str) -> Text {
  unquoted = without_quote_margins(written)
  var decoded = "", rest = unquoted[..]
  while rest.cut('\\') is (before, some(after)) {
    escaped_size = if after.get(0) is some(next) and is_punctuation(next) { 1 } else { 0 }
    decoded.add(html.unescape(before))
    decoded.add(if escaped_size == 1 { after[..1] } else { "\\" })
    rest = after[escaped_size..]
  }

  decoded + html.unescape(rest)
}

// If a fenced block, a code span or an escape begins at `at`, returns where it ends.
pub fn literal_end(text: [u8], at: Size) -> Size? {
  if (at == 0 or text[at - 1] == '\n') and fenced_block_end(text, at) is some(end) { return end }
  match text[at] {
    '\\' if text.get(at + 1) is some(next) and is_punctuation(next) => at + 2
    '`' => code_span_end(text, at)
    else => none
  }
}

// A span has to close on its own line, so that a stray backtick can't hide the marks below it.
fn code_span_end(text: [u8], start: Size) -> Size {
  opened = text.skip(start, "`")
  var at = opened
  while at < text.size and text[at] != '\n' {
    end = text.skip(at, "`")
    if end - at == opened - start { return end }
    at = max(end, at + 1)
  }

  opened
}

// What may come before a fence that's in a list or a quotation.
const list_margin = ascii_set(" \t>-*+.)0123456789")
pub const quote_margin = ascii_set(" \t>")
const fence_bytes = ascii_set("`~")

fn line_from(text: [u8], start: Size) -> [u8] { text[start..].cut('\n').0 }

fn fenced_block_end(text: [u8], start: Size) -> Size? {
  first_line = line_from(text, start)
  opening = first_line[first_line.skip(0, list_margin)..]
  if not opening.starts_with("```") and not opening.starts_with("~~~") { return none }
  fence = opening[..opening.skip(0, fence_bytes)]
  if opening[fence.size..].has('`') { return none }  // This is a code span.

  var end = start + first_line.size
  while end < text.size {
    line = line_from(text, end + 1)
    end += 1 + line.size
    closing = line[line.skip(0, quote_margin)..].trim()
    if closing.starts_with(fence) and closing.all(byte => byte == fence[0]) { break }
  }

  end
}
