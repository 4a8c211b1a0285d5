// Reads HTML's tags, which Markdown may have too.
import html/scan

// The tags that may style a key's name. Links and underlines only count between marks, since <A>
// and <U> may be keys.
pub const inline_tags: List<Text> = [
  "abbr", "b", "code", "em", "font", "i", "mark", "samp", "small", "span", "strong", "sub", "sup",
  "tt", "var", "wbr",
]

pub const outer_inline_tags: List<Text> = inline_tags + ["a", "u"]

// The tags that set text apart from what's around it.
pub const block_tags: List<Text> = [
  "article", "aside", "blockquote", "body", "caption", "center", "dd", "details", "div", "dl", "dt",
  "figcaption", "figure", "footer", "h1", "h2", "h3", "h4", "h5", "h6", "header", "hr", "li",
  "main", "nav", "ol", "p", "pre", "section", "summary", "table", "tbody", "td", "tfoot", "th",
  "thead", "tr", "ul",
]

const tag_name_bytes = ascii_set_where(byte => byte.is_letter() or byte.is_digit() or byte == '-')

pub data Tag { name: Text, name_start: Size, is_closing: Bool }

pub fn tag_at(text: [u8], at: Size) -> Tag? {
  if text[at] != '<' { return none }
  is_closing = text.get(at + 1) == '/'
  name_start = at + if is_closing { 2 } else { 1 }
  if not (try text.get(name_start)).is_letter() { return none }
  name = text[name_start..text.skip(name_start, tag_name_bytes)].utf8_lossy().lower_ascii()
  Tag { name, name_start, is_closing }
}

// Returns none if the tag is never closed.
pub fn scan_tag(text: Str, tag: Tag) -> scan.Tag? {
  var attributes = List<scan.Attribute>()
  scan.tag(text, tag.name_start, edit attributes)
}

// As in a browser, a tag that's never closed runs to the end of the text.
pub fn tag_end(text: Str, tag: Tag) -> Size { scan_tag(text, tag)?.end else text.size }
