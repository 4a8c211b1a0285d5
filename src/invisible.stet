// Comments, and the elements such as <script> whose text a reader doesn't see.
import html/scan
import ./tags { scan_tag, tag_at }

pub const raw_text_tags: List<Text> = ["script", "style", "textarea", "title"]

// Something ends at a byte, or else would swallow whatever is added to the text.
pub type End = at(Size) | never_closed

// If a comment or an element such as <script> begins at `at`, returns what it's called.
pub fn opener_at(text: [u8], at: Size) -> Text? {
  if text[at] != '<' { return none }
  if text[at..].starts_with("<!--") { return "comment" }
  tag = try tag_at(text, at)
  if not tag.is_closing and raw_text_tags.has(tag.name) { tag.name } else { none }
}

// Returns where the comment or the element that opens at `at` is closed.
pub fn find_close(text: Str, at: Size) -> End {
  if tag_at(text, at) is some(tag) {
    opening = scan_tag(text, tag) else return :never_closed
    if opening.is_self_closing { return :at(opening.end) }  // as SVG's <title/> is
    end = scan.raw_text_end(text, opening.end, tag.name)
    return if end < text.size { :at(end) } else { :never_closed }
  }

  comment = scan.comment(text, at)
  is_closed = comment.text_end < comment.end and text[comment.end - 1] == '>'
  if is_closed { :at(comment.end) } else { :never_closed }
}
