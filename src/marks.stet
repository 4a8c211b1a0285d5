// Finds the <kbd> elements of a tutorial.
import unicode
import ./blocks { Kind }
import ./formats { Format, is_before_blank_line }
import ./invisible { End }
import ./markdown
import ./tags { Tag, inline_tags, scan_tag, tag_at, tag_end }
import ./visible

// A run of text between two <kbd> tags, with its escapes decoded. It's a keycap if it's all of an
// element, and otherwise stands between nested ones.
pub data Piece { text: Text, is_keycap: Bool }

// An outermost <kbd> element, from the byte at `start` to just before `end`. It has no pieces if
// it's never closed.
pub data Mark { start: Size, end: Size, pieces: List<Piece> } where start < end

// Returns the marks in order. Those in tags, comments, scripts and Markdown's code aren't shown as
// keys to a reader, so they're left out.
pub fn find_all(text: Str, format: Format) -> List<Mark> { outline(text, 0, format).marks }

// Returns the last place from `start` on where a reader would see what's added. That's before the
// page's closing tags, and before a comment, a script, a tag or a fence that's never closed.
pub fn body_end(text: Str, start: Size, format: Format) -> Size {
  outline(text, start, format).body_end
}

// These open nothing, and end no line.
const plain_bytes = ascii_set_where(byte => byte is not ('<' | '`' | '\\' | '\n'))

data Outline { marks: List<Mark>, body_end: Size }

// Reads the whole text, but takes no closing tag before `start` for the end of the page.
fn outline(text: Str, start: Size, format: Format) -> Outline {
  var marks = List<Mark>(), body: Size? = none, page: Size? = none
  var at = 0, scanner = markdown.Scanner.new()
  var stretches = find_stretches(text, format), stretch = Stretch { end: 0, reach: 0 }
  while at < text.size {
    while at >= stretch.end {
      has_missed_start = at > stretch.end
      stretch = stretches.pop_front() else panic("they cover the text")

      // A fence that begins in a comment or a script is none.
      if has_missed_start and stretch.code is some(:fenced | :unclosed_fence) {
        stretch.code = none
      }
    }

    if skip_hidden(text, at, format, stretch, edit scanner) is some(end) {
      :at(next) = end else break
      at = next
      continue
    }

    tag = tag_at(text, at) else {
      at = if text[at] == '\n' {
        at + 1
      } else {
        text.bytes[..stretch.end].skip(at + 1, plain_bytes)
      }

      continue
    }

    if tag.name == "kbd" and not tag.is_closing {
      mark = read_mark(text[..stretch.reach], at, format)
      at = mark.end
      marks.push(mark)
    } else if format == :markdown {
      at = markdown.strict_tag_end(text[..stretch.reach], tag) else at + 1
    } else {
      if tag.is_closing and at >= start {
        if tag.name == "body" { body = at }
        if tag.name == "html" { page = at }
      }

      at = scan_tag(text, tag)?.end else break
    }
  }

  var end = body else page else at
  if format == :html {
    // What's added straight after a mark that was left open would be a part of it.
    for mark in reverse marks {
      if mark.end == end and mark.pieces.is_empty() { end = mark.start }
    }
  }

  Outline { marks, body_end: end }
}

// A piece of code, or the prose between two. What opens in it can't go on past `reach`.
type Stretch { code: Kind? = none, end: Size, reach: Size }

// Nothing reaches out of indented code, or into a fence.
fn find_stretches(text: Str, format: Format) -> Deque<Stretch> {
  var stretches = Deque<Stretch>(), end = text.size, reach = text.size
  found = if format == :markdown { blocks.find_code(text) } else { [] }
  for code in reverse found {
    stretches.push_front(Stretch { end, reach })
    own_reach = if code.kind == :element { reach } else { code.end }
    stretches.push_front(Stretch { code: code.kind, end: code.end, reach: own_reach })
    if code.kind is :fenced | :unclosed_fence { reach = code.start }
    end = code.start
  }

  stretches.push_front(Stretch { end, reach })
  stretches
}

// If something that hides marks begins at `at`, returns where the search for them goes on. That's a
// comment or a script, and in Markdown also a fence, a code span or an escape.
fn skip_hidden(
  text: Str,
  at: Size,
  format: Format,
  stretch: Stretch,
  edit scanner: markdown.Scanner,
) -> End? {
  if stretch.code == :fenced { return :at(stretch.end) }
  if stretch.code == :unclosed_fence { return :never_closed }
  if format == :markdown
      and stretch.code != :element
      and scanner.literal_end(text[..stretch.reach], at) is some(end) {
    return :at(end)
  }

  opener = try invisible.opener_at(text, at)
  if format == :html or (stretch.code != :indented and markdown.may_span_paragraphs(text, at)) {
    return invisible.find_close(text, at)
  }

  :at(try scanner.find_close_in_paragraph(text[..stretch.reach], at, opener))
}

// Reads the element whose <kbd> tag is at `start`. A blank line or another element's closing tag
// ends one that was left open. Any other tag may be a key, such as Vim's <C-w>.
fn read_mark(text: Str, start: Size, format: Format) -> Mark {
  var pieces = List<Piece>(), written = "", written_to = start, at = start
  var depth = 0, has_just_opened = false
  while at < text.size and not is_before_blank_line(text, at) {
    if tag_at(text, at) is some(tag) {
      if icon_end(text, tag) is some(end) {
        written.add(text[written_to..at])
        written.add(visible.icon)
        (at, written_to) = (end, end)
        continue
      }

      if tag.name == "kbd" or inline_tags.has(tag.name) {
        written.add(text[written_to..at])
        at = tag_end(text, tag)
        written_to = at
        if tag.name != "kbd" { continue }

        is_keycap = has_just_opened and tag.is_closing
        if depth > 0 {
          pieces.push(Piece { text: visible.decode(written, format), is_keycap })
        }

        written.clear()
        has_just_opened = not tag.is_closing
        depth += if tag.is_closing { -1 } else { 1 }
        if depth == 0 { return Mark { start, end: at, pieces } }
        continue
      }

      if tag.is_closing { break }
    }

    at += 1
  }

  Mark { start, end: at, pieces: [] }
}

// If the tag begins a picture, or an empty element that a page's styles would fill with one,
// returns where that ends.
fn icon_end(text: Str, tag: Tag) -> Size? {
  if tag.is_closing or tag.name is "kbd" | "wbr" { return none }
  name_end = tag.name_start + tag.name.size
  is_inline = inline_tags.has(tag.name)
  opened = if is_inline { tag_end(text, tag) } else { try markdown.opening_tag_end(text, name_end) }
  attributes = text[name_end..opened]

  // Vim's <C-/> has no attributes.
  if tag.name == "img" or (attributes.ends_with("/>") and (is_inline or attributes.has('='))) {
    return opened
  }

  var at = opened + try text[opened..].find('<')
  while tag.name == "svg" and tag_at(text, at)?.name is not some("svg" | "kbd") {
    at += 1 + try text[at + 1..].find('<')
  }

  closing = try tag_at(text, at)
  if not closing.is_closing or closing.name != tag.name { return none }

  // With no class, an element that holds a space is only that space.
  inside = visible.decode(text[opened..at], :html)
  is_empty = inside.is_empty() or (unicode.trim(inside).is_empty() and attributes.contains("class"))
  if is_empty or tag.name == "svg" { tag_end(text, closing) } else { none }
}
