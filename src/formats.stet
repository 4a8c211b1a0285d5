// The two formats of a tutorial, and where a paragraph ends in each.

pub type Format = markdown | html

pub const line_blanks = ascii_set(" \t\r")

// What may come before the prose of a line in one of Markdown's quotations.
pub const quote_margin = ascii_set(" \t>")

pub fn is_before_blank_line(text: [u8], at: Size) -> Bool {
  text[at] == '\n' and text.get(text.skip(at + 1, line_blanks)) == '\n'
}

// Whether the text between two marks has a blank line, or begins an item of a Markdown list.
pub fn ends_paragraph(between: Str, format: Format) -> Bool {
  after_paragraph(between, format) is not none
}

// Returns the part of that text which is in the second mark's paragraph or item.
pub fn last_paragraph(between: Str, format: Format) -> Str {
  var rest = between
  while after_paragraph(rest, format) is some(after) { rest = after }
  rest
}

// Returns what follows the first paragraph or item that ends in the text.
pub fn after_paragraph(between: Str, format: Format) -> Str? {
  var rest = between
  while rest.cut('\n').1 is some(after) {
    rest = if format == :markdown { after[after.skip(0, quote_margin)..] } else { after }
    if rest.get(rest.skip(0, line_blanks)) == '\n' { return rest }
    if format == :markdown and rest.bytes is ['+' | '-' | '*', ' ' | '\t', ..] { return rest }
  }

  none
}
