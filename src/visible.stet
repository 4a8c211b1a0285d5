// Works out what a reader sees of a tutorial's source. The text between marks has two readings:
//
// - `without_styling` drops only what can't change the sense, such as <b>. Any other tag stays as
//   it's written, so the text no longer passes for a separator or for words about holding. Use it
//   to read what the text says.
// - `without_markup` drops every tag and comment, and leaves a stand-in where one shows as a break
//   or a picture. Use it to find a sign or a bracket, whatever markup is around it.
import html
import unicode
import html/scan
import ./formats { Format, after_paragraph, last_paragraph }
import ./invisible
import ./markdown
import ./tags { block_tags, outer_inline_tags, tag_at, tag_end }

// Stands for a picture in the text that a reader sees.
pub const icon = "\u{fffc}"

// Returns the characters that a reader sees.
pub fn decode(written: Str, format: Format) -> Text {
  decoded = match format {
    :html => html.unescape(written)
    :markdown => markdown.decode(written)
  }

  if decoded.is_ascii() { return decoded }
  unicode.split_where(decoded, char => unicode.is_default_ignorable(char)).join("")
}

// Either mark may be in bold, and some tools put each plus sign in a <span>, or between empty
// comments.
pub fn without_styling(between: Str, format: Format) -> Text {
  // A less-than sign that nothing closes is prose, as in "if a <b".
  tags_end = between.find_last('>') else 0
  var written = "", written_to = 0, at = 0
  while at < between.size {
    if (between[at] != '<' or at < tags_end) and styling_end(between, at, format) is some(end) {
      written.add(between[written_to..at])
      (at, written_to) = (end, end)
    } else if format == :markdown
        and between[at] == '`'
        and between[at + 1..].cut('`') is (code, some(_))
        and not code.is_empty() {
      // What's in a code span is seen as it's written.
      written.add(between[written_to..at])
      written.add(code)
      at += code.size + 2
      written_to = at
    } else {
      at += 1
    }
  }

  written.add(between[written_to..])
  decode(written, format)
}

const emphasis = ascii_set("*_")

// If a styling tag, an empty comment or Markdown's emphasis begins at `at`, returns where it ends.
fn styling_end(text: Str, at: Size, format: Format) -> Size? {
  if format == :markdown and emphasis.has(text[at]) {
    stands_alone = text.get(at - 1)?.is_space() == true and text.get(at + 1)?.is_space() == true
    return if stands_alone { none } else { at + 1 }
  }

  if text[at] != '<' { return none }
  if text.bytes[at..].starts_with("<!-- -->") { return scan.comment(text, at).end }
  tag = try tag_at(text, at)
  if outer_inline_tags.has(tag.name) { tag_end(text, tag) } else { none }
}

// What `without_markup` writes for the end of a line, and of a paragraph or a cell.
pub const line_break = "\u{2028}"
pub const block_break = "¶"

// Any whole paragraphs of Markdown are left out.
pub fn without_markup(between: Str, format: Format) -> Text {
  if format == :markdown and after_paragraph(between, format) is some(rest) {
    (first, last) = (between[..between.size - rest.size], last_paragraph(rest, format))
    return replace_tags(first, format) + block_break + replace_tags(last, format)
  }

  replace_tags(between, format)
}

fn replace_tags(between: Str, format: Format) -> Text {
  var written = "", written_to = 0, at = 0
  while at < between.size {
    (end, seen): (Size, Str) = if invisible.opener_at(between, at) is not none {
      :at(close) = invisible.find_close(between, at) else break
      (close, "")
    } else if tag_at(between, at) is some(tag) {
      is_strict = format == :markdown and not tag.is_closing
      end_of_tag = if is_strict {
        markdown.strict_tag_end(between, tag)
      } else {
        tag_end(between, tag)
      }

      if end_of_tag is some(found) { (found, stand_in_for(tag.name)) } else { (at + 1, "<") }
    } else if format == :markdown
        and between[at] == '\\'
        and between.get(at + 1) is some('\r' | '\n') {
      (at + 1, line_break)
    } else {
      at += 1
      continue
    }

    written.add(between[written_to..at])
    written.add(seen)
    (at, written_to) = (end, end)
  }

  without_styling(written + between[written_to..], format)
}

// A page's styles often set <div>s side by side.
fn stand_in_for(tag_name: Str) -> Str {
  match tag_name {
    "br" | "div" => line_break
    "img" | "svg" => icon
    else => if block_tags.has(tag_name) { block_break } else { "" }
  }
}

// `without_styling` keeps each <br>, so these are matched as they're written. `without_markup`
// reads the tag, and so knows <BR> and one with attributes too. README.md gives that among the
// limits.
const plain_breaks: List<Text> = ["<br>", "<br/>", "<br />"]

// Cuts the white space off the end of what `without_styling` returns. A <br> counts as a space.
pub fn cut_last_space(text: Str) -> (Str, Str) {
  from text

  (rest, space) = unicode.split_suffix_where(text, char => char.is_space())
  for tag in plain_breaks {
    line = rest.strip_suffix(tag) else continue
    return (line.trim_end(), " ")
  }

  (rest, space)
}
