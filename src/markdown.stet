// The parts of Markdown that change what a reader sees of a mark: escapes, quotations, tags and
// code spans.
import html
import ./characters { byte_order_mark }
import ./formats { ends_paragraph, is_before_blank_line, line_blanks, quote_margin }
import ./invisible
import ./tags { Tag }

fn is_punctuation(byte: u8) -> Bool {
  byte is '!'..='~' and not byte.is_letter() and not byte.is_digit()
}

fn without_quote_margins(written: Str) -> Text {
  var kept = "", rest = written
  while rest.cut('\n') is (line, some(after)) {
    kept.add("{line}\n")
    rest = after[after.skip(0, quote_margin)..]
  }

  kept + rest
}

pub fn decode(written: Str) -> Text {
  unquoted = without_quote_margins(written)
  var decoded = "", rest = unquoted[..]
  while rest.cut('\\') is (before, some(after)) {
    escaped_size = if after.get(0) is some(next) and is_punctuation(next) { 1 } else { 0 }
    decoded.add(html.unescape(before))
    decoded.add(if escaped_size == 1 { after[..1] } else { "\\" })
    rest = after[escaped_size..]
  }

  decoded + html.unescape(rest)
}

// Follows a text from front to back, and keeps what it has learned of the line and the paragraph.
pub type Scanner {
  is_table_row: Bool = false,
  paragraph_end: Size = 0,
  unclosed_until: Map<Text, Size> = Map(),  // how far each opener's end was looked for in vain
}

pub fn Scanner.new() -> Scanner { Scanner {} }

// If a code span or an escape begins at `at`, returns where it ends.
pub fn Scanner.literal_end(edit self, text: Str, at: Size) -> Size? {
  if is_line_start(text, at) { @is_table_row = text.get(text.skip(at, quote_margin)) == '|' }
  match text[at] {
    '\\' if text.get(at + 1) is some(next) and is_punctuation(next) => at + 2
    '`' => @code_span_end(text, at)
    else => none
  }
}

fn is_line_start(text: [u8], at: Size) -> Bool {
  at == 0 or text[at - 1] == '\n' or text[..at] == byte_order_mark.bytes
}

// Whether nothing but a margin comes before `at` on its line.
fn begins_line(text: [u8], at: Size) -> Bool {
  margin_start = text[..at].find_last_where(byte => not quote_margin.has(byte)) else return true
  is_line_start(text, margin_start + 1)
}

// Whether a comment or a script begins a line at `at`. Only such a one may go on past its
// paragraph.
pub fn may_span_paragraphs(text: Str, at: Size) -> Bool {
  invisible.opener_at(text, at) is some(opener) and opener != "title" and begins_line(text, at)
}

fn Scanner.is_unclosed(self, opener: Str, at: Size) -> Bool {
  @unclosed_until.get(opener) is some(until) and at < until
}

// A comment or a script in the middle of a paragraph has to close in it, or it's only text.
pub fn Scanner.find_close_in_paragraph(edit self, text: Str, at: Size, opener: Str) -> Size? {
  if @is_unclosed(opener, at) { return none }
  @paragraph_end = max(@paragraph_end, at)
  while @paragraph_end < text.size and not is_before_blank_line(text, @paragraph_end) {
    @paragraph_end += 1
  }

  paragraph = text.first_bytes(@paragraph_end)
  if invisible.find_close(paragraph, at) is :at(end) { return end }
  @unclosed_until[opener] = paragraph.size
  none
}

// A span may be wrapped. But a backtick may also be a stray one, with a new block on the next line,
// so a span that leaves its line or its cell may hide no mark, and has to end close to its text.
fn Scanner.code_span_end(edit self, text: Str, start: Size) -> Size {
  opened = text.skip(start, "`")
  opener = text[start..opened]
  if @is_unclosed(opener, start) { return opened }
  var at = opened, has_mark = false, has_strayed = false
  while at < text.size and not is_before_blank_line(text, at) {
    is_cell_end = @is_table_row and text[at] == '|' and text[at - 1] != '\\'
    if text[at] == '\n' or is_cell_end { has_strayed = true }
    if text[at] == '<' and text.bytes[at..].first_items(4).equals_no_case_ascii("<kbd") {
      has_mark = true
    }

    if has_strayed and has_mark { break }
    end = text.skip(at, "`")
    if end - at == opened - start {
      return if has_strayed and text[at - 1].is_space() { opened } else { end }
    }

    at = max(end, at + 1)
  }

  @unclosed_until[opener] = at
  opened
}

// Returns none for what only begins like a tag, as "if a<b" does, and for a closing tag.
pub fn strict_tag_end(text: Str, tag: Tag) -> Size? {
  if tag.is_closing { return none }
  end = try opening_tag_end(text, tag.name_start + tag.name.size)
  if ends_paragraph(text[tag.name_start..end], :markdown) { none } else { end }
}

const attribute_starts = ascii_set_where(byte => byte.is_letter() or byte is '_' | ':')

const attribute_bytes =
  ascii_set_where(byte => byte.is_letter() or byte.is_digit() or byte is '_' | ':' | '.' | '-')

const bare_value_ends = ascii_set(" \t\r\n\"'=<>`")

// Returns where an opening tag ends, if all that follows its name is as CommonMark asks. A browser
// would take much more for a tag, such as the rest of "if a <b, press".
pub fn opening_tag_end(text: [u8], name_end: Size) -> Size? {
  var end = name_end
  loop {
    at = skip_space_in_tag(text, end)
    for closer in [">", "/>"] {
      if text[at..].starts_with(closer) { return at + closer.size }
    }

    if at == end or not attribute_starts.has(try text.get(at)) { return none }
    end = text.skip(at, attribute_bytes)
    sign = skip_space_in_tag(text, end)
    if text.get(sign) == '=' { end = try value_end(text, skip_space_in_tag(text, sign + 1)) }
  }
}

fn value_end(text: [u8], start: Size) -> Size? {
  first = try text.get(start)
  if first is '"' | '\'' { return start + 2 + try text[start + 1..].find(first) }
  if bare_value_ends.has(first) { none } else { start + try text[start..].find_in(bare_value_ends) }
}

// A tag may be wrapped. Its next line then has the margin of any quotation that it's in.
fn skip_space_in_tag(text: [u8], start: Size) -> Size {
  var at = text.skip(start, line_blanks)
  if text.get(at) != '\n' { return at }
  line = text[..at].cut_last('\n').1 else text[..at].strip_prefix(byte_order_mark) else text[..at]
  at = text.skip(at + 1, line_blanks)
  for _ in 0..line[..line.skip(0, list_margin)].count(byte => byte == '>') {
    if text.get(at) == '>' { at = text.skip(at + 1, line_blanks) }
  }

  at
}

// What may come before the prose of a line that's in a list or a quotation.
const list_margin = ascii_set(" \t>-*+.)0123456789")
