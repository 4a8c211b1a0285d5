// Finds the <kbd> elements of a tutorial.
import html
import unicode
import html/scan
import ./blocks { Kind }
import ./invisible { End }
import ./markdown { is_before_blank_line, line_blanks, quote_margin }
import ./tags { Tag, block_tags, inline_tags, outer_inline_tags, scan_tag, tag_at, tag_end }

pub type Format = markdown | html

// Stands for a picture in the text that a reader sees.
pub const icon = "\u{fffc}"

// A run of text between two <kbd> tags, with its escapes decoded. It's a keycap if it's all of an
// element, and otherwise stands between nested ones.
pub data Piece { text: Text, is_keycap: Bool }

// An outermost <kbd> element, from the byte at `start` to just before `end`. It has no pieces if
// it's never closed.
pub data Mark { start: Size, end: Size, pieces: List<Piece> } where start < end

// Returns the marks in order. Those in tags, comments, scripts and Markdown's code aren't shown as
// keys to a reader, so they're left out.
pub fn find_all(text: Str, format: Format) -> List<Mark> { outline(text, 0, format).marks }

// Returns the last place from `start` on where a reader would see what's added. That's before the
// page's closing tags, and before a comment, a script, a tag or a fence that's never closed.
pub fn body_end(text: Str, start: Size, format: Format) -> Size {
  outline(text, start, format).body_end
}

// These open nothing, and end no line.
const plain_bytes = ascii_set_where(byte => byte is not ('<' | '`' | '\\' | '\n'))

data Outline { marks: List<Mark>, body_end: Size }

// Reads the whole text, but takes no closing tag before `start` for the end of the page.
fn outline(text: Str, start: Size, format: Format) -> Outline {
  var marks = List<Mark>(), body: Size? = none, page: Size? = none
  var at = 0, scanner = markdown.Scanner.new()
  var stretches = find_stretches(text, format), stretch = Stretch { end: 0, reach: 0 }
  while at < text.size {
    while at >= stretch.end {
      has_missed_start = at > stretch.end
      stretch = stretches.pop_front() else panic("they cover the text")

      // A fence that begins in a comment or a script is none.
      if has_missed_start and stretch.code is some(:fenced | :unclosed_fence) {
        stretch.code = none
      }
    }

    if skip_hidden(text, at, format, stretch, edit scanner) is some(end) {
      :at(next) = end else break
      at = next
      continue
    }

    tag = tag_at(text, at) else {
      at = if text[at] == '\n' {
        at + 1
      } else {
        text.bytes[..stretch.end].skip(at + 1, plain_bytes)
      }

      continue
    }

    if tag.name == "kbd" and not tag.is_closing {
      mark = read_mark(text[..stretch.reach], at, format)
      at = mark.end
      marks.push(mark)
    } else if format == :markdown {
      at = markdown_tag_end(text[..stretch.reach], tag) else at + 1
    } else {
      if tag.is_closing and at >= start {
        if tag.name == "body" { body = at }
        if tag.name == "html" { page = at }
      }

      at = scan_tag(text, tag)?.end else break
    }
  }

  var end = body else page else at
  if format == :html {
    // What's added straight after a mark that was left open would be a part of it.
    for mark in reverse marks {
      if mark.end == end and mark.pieces.is_empty() { end = mark.start }
    }
  }

  Outline { marks, body_end: end }
}

// A piece of code, or the prose between two. What opens in it can't go on past `reach`.
type Stretch { code: Kind? = none, end: Size, reach: Size }

// Nothing reaches out of indented code, or into a fence.
fn find_stretches(text: Str, format: Format) -> Deque<Stretch> {
  var stretches = Deque<Stretch>(), end = text.size, reach = text.size
  found = if format == :markdown { blocks.find_code(text) } else { [] }
  for code in reverse found {
    stretches.push_front(Stretch { end, reach })
    own_reach = if code.kind == :element { reach } else { code.end }
    stretches.push_front(Stretch { code: code.kind, end: code.end, reach: own_reach })
    if code.kind is :fenced | :unclosed_fence { reach = code.start }
    end = code.start
  }

  stretches.push_front(Stretch { end, reach })
  stretches
}

// If something that hides marks begins at `at`, returns where the search for them goes on. That's a
// comment or a script, and in Markdown also a fence, a code span or an escape.
fn skip_hidden(
  text: Str,
  at: Size,
  format: Format,
  stretch: Stretch,
  edit scanner: markdown.Scanner,
) -> End? {
  if stretch.code == :fenced { return :at(stretch.end) }
  if stretch.code == :unclosed_fence { return :never_closed }
  if format == :markdown
      and stretch.code != :element
      and scanner.literal_end(text[..stretch.reach], at) is some(end) {
    return :at(end)
  }

  opener = try invisible.opener_at(text, at)
  if format == :html or (stretch.code != :indented and markdown.may_span_paragraphs(text, at)) {
    return invisible.find_close(text, at)
  }

  :at(try scanner.find_close_in_paragraph(text[..stretch.reach], at, opener))
}

// Returns none for what only begins like a tag, as "if a<b" does, and for a closing tag.
fn markdown_tag_end(text: Str, tag: Tag) -> Size? {
  if tag.is_closing { return none }
  end = try markdown.opening_tag_end(text, tag.name_start + tag.name.size)
  if ends_paragraph(text[tag.name_start..end], :markdown) { none } else { end }
}

// Reads the element whose <kbd> tag is at `start`. A blank line or another element's closing tag
// ends one that was left open. Any other tag may be a key, such as Vim's <C-w>.
fn read_mark(text: Str, start: Size, format: Format) -> Mark {
  var pieces = List<Piece>(), written = "", written_to = start, at = start
  var depth = 0, has_just_opened = false
  while at < text.size and not is_before_blank_line(text, at) {
    if tag_at(text, at) is some(tag) {
      if icon_end(text, tag) is some(end) {
        written.add(text[written_to..at])
        written.add(icon)
        (at, written_to) = (end, end)
        continue
      }

      if tag.name == "kbd" or inline_tags.has(tag.name) {
        written.add(text[written_to..at])
        at = tag_end(text, tag)
        written_to = at
        if tag.name != "kbd" { continue }

        is_keycap = has_just_opened and tag.is_closing
        if depth > 0 {
          pieces.push(Piece { text: decode(written, format), is_keycap })
        }

        written.clear()
        has_just_opened = not tag.is_closing
        depth += if tag.is_closing { -1 } else { 1 }
        if depth == 0 { return Mark { start, end: at, pieces } }
        continue
      }

      if tag.is_closing { break }
    }

    at += 1
  }

  Mark { start, end: at, pieces: [] }
}

// If the tag begins a picture, or an empty element that a page's styles would fill with one,
// returns where that ends.
fn icon_end(text: Str, tag: Tag) -> Size? {
  if tag.is_closing or tag.name is "kbd" | "wbr" { return none }
  name_end = tag.name_start + tag.name.size
  is_inline = inline_tags.has(tag.name)
  opened = if is_inline { tag_end(text, tag) } else { try markdown.opening_tag_end(text, name_end) }
  attributes = text[name_end..opened]

  // Vim's <C-/> has no attributes.
  if tag.name == "img" or (attributes.ends_with("/>") and (is_inline or attributes.has('='))) {
    return opened
  }

  var at = opened + try text[opened..].find('<')
  while tag.name == "svg" and tag_at(text, at)?.name is not some("svg" | "kbd") {
    at += 1 + try text[at + 1..].find('<')
  }

  closing = try tag_at(text, at)
  if not closing.is_closing or closing.name != tag.name { return none }

  // With no class, an element that holds a space is only that space.
  inside = decode(text[opened..at], :html)
  is_empty = inside.is_empty() or (unicode.trim(inside).is_empty() and attributes.contains("class"))
  if is_empty or tag.name == "svg" { tag_end(text, closing) } else { none }
}

// Returns the characters that a reader sees.
fn decode(written: Str, format: Format) -> Text {
  decoded = match format {
    :html => html.unescape(written)
    :markdown => markdown.decode(written)
  }

  if decoded.is_ascii() { return decoded }
  unicode.split_where(decoded, char => unicode.is_default_ignorable(char)).join("")
}

// Returns what a reader sees of the text between two marks. Either mark may be in bold, and some
// tools put each plus sign in a <span>, or between empty comments.
pub fn without_styling(between: Str, format: Format) -> Text {
  // A less-than sign that nothing closes is prose, as in "if a <b".
  tags_end = between.find_last('>') else 0
  var written = "", written_to = 0, at = 0
  while at < between.size {
    if (between[at] != '<' or at < tags_end) and styling_end(between, at, format) is some(end) {
      written.add(between[written_to..at])
      (at, written_to) = (end, end)
    } else if format == :markdown
        and between[at] == '`'
        and between[at + 1..].cut('`') is (code, some(_))
        and not code.is_empty() {
      // What's in a code span is seen as it's written.
      written.add(between[written_to..at])
      written.add(code)
      at += code.size + 2
      written_to = at
    } else {
      at += 1
    }
  }

  written.add(between[written_to..])
  decode(written, format)
}

const emphasis = ascii_set("*_")

// If a styling tag, an empty comment or Markdown's emphasis begins at `at`, returns where it ends.
fn styling_end(text: Str, at: Size, format: Format) -> Size? {
  if format == :markdown and emphasis.has(text[at]) {
    stands_alone = text.get(at - 1)?.is_space() == true and text.get(at + 1)?.is_space() == true
    return if stands_alone { none } else { at + 1 }
  }

  if text[at] != '<' { return none }
  if text.bytes[at..].starts_with("<!-- -->") { return scan.comment(text, at).end }
  tag = try tag_at(text, at)
  if outer_inline_tags.has(tag.name) { tag_end(text, tag) } else { none }
}

// What `as_seen` writes for the end of a line, and of a paragraph or a cell.
pub const line_break = "\u{2028}"
pub const block_break = "¶"

// Returns what a reader sees of the text between two marks, with no markup left at all. Any whole
// paragraphs of Markdown are left out.
pub fn as_seen(between: Str, format: Format) -> Text {
  if format == :markdown and after_paragraph(between, format) is some(rest) {
    (first, last) = (between[..between.size - rest.size], last_paragraph(rest, format))
    return without_markup(first, format) + block_break + without_markup(last, format)
  }

  without_markup(between, format)
}

fn without_markup(between: Str, format: Format) -> Text {
  var written = "", written_to = 0, at = 0
  while at < between.size {
    (end, seen): (Size, Str) = if invisible.opener_at(between, at) is not none {
      :at(close) = invisible.find_close(between, at) else break
      (close, "")
    } else if tag_at(between, at) is some(tag) {
      is_strict = format == :markdown and not tag.is_closing
      end_of_tag = if is_strict { markdown_tag_end(between, tag) } else { tag_end(between, tag) }
      if end_of_tag is some(found) { (found, seen_for(tag.name)) } else { (at + 1, "<") }
    } else if format == :markdown
        and between[at] == '\\'
        and between.get(at + 1) is some('\r' | '\n') {
      (at + 1, line_break)
    } else {
      at += 1
      continue
    }

    written.add(between[written_to..at])
    written.add(seen)
    (at, written_to) = (end, end)
  }

  without_styling(written + between[written_to..], format)
}

// A page's styles often set <div>s side by side.
fn seen_for(tag_name: Str) -> Str {
  match tag_name {
    "br" | "div" => line_break
    "img" | "svg" => icon
    else => if block_tags.has(tag_name) { block_break } else { "" }
  }
}

// Whether the text between two marks has a blank line, or begins an item of a Markdown list.
pub fn ends_paragraph(between: Str, format: Format) -> Bool {
  after_paragraph(between, format) is not none
}

// Returns the part of that text which is in the second mark's paragraph or item.
pub fn last_paragraph(between: Str, format: Format) -> Str {
  var rest = between
  while after_paragraph(rest, format) is some(after) { rest = after }
  rest
}

fn after_paragraph(between: Str, format: Format) -> Str? {
  var rest = between
  while rest.cut('\n').1 is some(after) {
    rest = if format == :markdown { after[after.skip(0, quote_margin)..] } else { after }
    if rest.get(rest.skip(0, line_blanks)) == '\n' { return rest }
    if format == :markdown and rest.bytes is ['+' | '-' | '*', ' ' | '\t', ..] { return rest }
  }

  none
}
