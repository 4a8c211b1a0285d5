// Finds Markdown's blocks of code. What a line begins depends on the quotations and the items of
// lists that it's in, so this follows those as CommonMark does.
import ./characters { byte_order_mark }
import ./formats
import ./invisible
import ./markdown
import ./tags { block_tags, tag_at }

pub type Kind =
  | fenced
  | unclosed_fence  // It would swallow whatever is added to the text.
  | indented
  | element  // a <pre>, or a <code> in a block of HTML

// Covers the bytes from `start` to just before `end`.
pub data Code { kind: Kind, start: Size, end: Size }

// What's left of a line that ends at `end`. `indent` is the columns of blanks before `rest` that no
// quotation or item has taken.
type Line { rest: [u8], end: Size, column: Int = 0, indent: Int = 0 }

const code_indent = 4
const tab_width = 4

fn line_from(text: [u8], start: Size) -> Line {
  whole = text[start..].cut('\n').0
  var line = Line { rest: whole, end: start + whole.size }
  line.pass(0)
  line
}

// Goes past a marker of `size` bytes, and the blanks after it.
fn Line.pass(edit self, size: Size) {
  blanks_end = @rest.skip(size, formats.line_blanks)
  marker_end = @column + size
  @column = marker_end
  for blank in @rest[size..blanks_end] {
    @column += if blank == '\t' { tab_width - @column % tab_width } else { 1 }
  }

  (@rest, @indent) = (@rest[blanks_end..], @column - marker_end)
}

fn Line.start(self) -> Size { @end - @rest.size }

fn Line.pass_quote(edit self) -> Bool {
  if @indent >= code_indent or not @rest.starts_with(">") { return false }
  @pass(1)
  if @indent > 0 { @indent -= 1 }
  true
}

const digits = ascii_set("0123456789")

// If the line begins an item, goes past its marker and returns how far its lines are indented.
fn Line.pass_item(edit self, is_in_paragraph: Bool) -> Int? {
  number = @rest[..@rest.skip(0, digits)]
  sign = try @rest.get(number.size)
  is_marker = if number.is_empty() { sign is '-' | '+' | '*' } else { sign is '.' | ')' }
  if @indent >= code_indent or not is_marker { return none }

  var after = copy self
  after.pass(number.size + 1)
  is_empty = after.rest.is_empty()
  if after.indent == 0 and not is_empty { return none }
  if is_in_paragraph and (is_empty or not (number.is_empty() or number == "1".bytes)) {
    return none
  }

  padding = if is_empty or after.indent > code_indent { 1 } else { after.indent }
  width = @indent + number.size + 1 + padding
  self = Line { ..after, indent: after.indent - padding }
  width
}

fn Line.is_rule(self) -> Bool {
  sign = @rest.first() else return false
  sign is '-' | '*' | '_'
    and @rest.all(byte => byte == sign or byte.is_space())
    and @rest.count(byte => byte == sign) >= 3
}

fn Line.is_underline(self) -> Bool {
  @rest.first() is some('=' | '-') and @rest.trim().all(byte => byte == @rest[0])
}

fn Line.is_heading(self) -> Bool {
  level = @rest.skip(0, "#")
  1 <= level <= 6 and @rest.get(level)?.is_space() != false
}

fn Line.fence(self) -> [u8]? {
  from self

  sign = try @rest.first()
  if @indent >= code_indent or sign is not ('`' | '~') { return none }
  size = @rest.find_where(byte => byte != sign) else @rest.size
  is_code_span = sign == '`' and @rest[size..].has('`')
  if size < 3 or is_code_span { none } else { @rest[..size] }
}

fn Line.begins_html(self) -> Bool {
  if @rest.is_empty() { return false }
  if @rest.trim().ends_with("<pre>") { return true }  // CommonMark would let a fence break into it.
  tag = tag_at(@rest, 0) else return false
  block_tags.has(tag.name) or @rest.find('>') == @rest.trim().size - 1
}

// An item has the number of columns that its lines are indented by.
type Container = quote | item(Int)

// What a line of prose would go on with.
type Open = nothing | paragraph | html

type Reader {
  text: Str,
  next_line: Size,
  containers: List<Container> = [],
  quotes: List<Size> = [],  // the places of the quotations among those
  open: Open = :nothing,
  found: List<Code> = [],
}

// Returns the code in order.
pub fn find_code(text: Str) -> List<Code> {
  var reader = Reader { text, next_line: text.size - text.trim_prefix(byte_order_mark).size }
  while reader.next_line < text.size { reader.read_block() }
  reader.found
}

// Returns the line at `start` without its margin, and how many of the containers it stays in.
fn Reader.enter(self, text: Str, start: Size) -> (Line, Size) {
  from text

  var line = line_from(text, start)
  for at, container in @containers {
    // A blank line only ends a quotation.
    if line.rest.is_empty() {
      return (line, @quotes.get(@quotes.partition_point(place => place < at)) else @containers.size)
    }

    match container {
      :quote => if not line.pass_quote() { return (line, at) }
      :item(width) if line.indent < width => return (line, at)
      :item(width) => line.indent -= width
    }
  }

  (line, @containers.size)
}

// Returns the line below one that ends at `end`, unless that leaves a container.
fn Reader.line_below(self, end: Size) -> Line? {
  if end >= @text.size { return none }
  (line, depth) = @enter(@text, end + 1)
  if depth < @containers.size { none } else { line }
}

fn Reader.leave(edit self, depth: Size) {
  if depth == @containers.size { return }
  @containers.truncate(depth)
  @quotes.truncate(@quotes.partition_point(place => place < depth))
  @open = :nothing
}

// Goes past the markers that begin containers, and returns how many the line is then in.
fn Reader.open_containers(edit self, edit line: Line, entered: Size) -> Size {
  var depth = entered, last_sign: u8? = none
  loop {
    // If "- - a" isn't a rule, then nor is "- a".
    if line.rest.first() != last_sign and line.is_rule() { return depth }
    last_sign = line.rest.first()
    is_in_paragraph = @open != :nothing and depth == @containers.size
    container: Container = if line.pass_quote() {
      :quote
    } else {
      :item(line.pass_item(is_in_paragraph) else return depth)
    }

    @leave(depth)
    if container == :quote { @quotes.push(depth) }
    @containers.push(container)
    (depth, @open) = (depth + 1, :nothing)
  }
}

fn Reader.read_block(edit self) {
  (text, start) = (@text, @next_line)
  var (line, depth) = @enter(text, start)
  depth = @open_containers(edit line, depth)
  @next_line = line.end + 1

  is_lazy = depth < @containers.size and @open != :nothing
  if line.indent >= code_indent and not line.rest.is_empty() and @open != :html {
    if is_lazy { return }
    @leave(depth)
    @add_block(Code { kind: :indented, start, end: @indented_end(line) })
  } else if line.fence() is some(fence) {
    @leave(depth)
    @add_block(@fenced_block(start, line, fence))
  } else if line.rest.is_empty()
      or line.is_rule()
      or line.is_heading()
      or (@open == :paragraph and not is_lazy and line.is_underline()) {
    @leave(depth)
    @open = :nothing
  } else if markdown.may_span_paragraphs(text, line.start()) {
    @leave(depth)
    end = invisible.find_close(text, line.start())  // No code begins in a comment or a script.
    @next_line = if end is :at(last) { line_from(text, last).end + 1 } else { text.size }
    if @open == :paragraph { @open = :nothing }
  } else if @open == :html or line.begins_html() {
    @leave(depth)
    @open = :html
    @add_elements(line)
  } else if not is_lazy {
    @leave(depth)
    @open = :paragraph
  }
}

fn Reader.add_block(edit self, code: Code) {
  @found.push(code)
  (@next_line, @open) = (code.end + 1, :nothing)
}

// CommonMark asks for a blank line before indented code, but authors leave that out.
fn Reader.indented_end(self, first: Line) -> Size {
  var end = first.end
  while @line_below(end) is some(line) and (line.rest.is_empty() or line.indent >= code_indent) {
    end = line.end
  }

  end
}

// A block ends at its closing fence, or with the quotation or the item that it's in.
fn Reader.fenced_block(self, start: Size, first: Line, fence: [u8]) -> Code {
  var end = first.end
  while @line_below(end) is some(line) {
    end = line.end
    if line.fence() is some(closing)
        and closing.starts_with(fence)
        and closing == line.rest.trim() {
      return Code { kind: :fenced, start, end }
    }
  }

  Code { kind: if @containers.is_empty() { :unclosed_fence } else { :fenced }, start, end }
}

// Adds each <pre> and <code> that begins in a line of HTML.
fn Reader.add_elements(edit self, first: Line) {
  var at = first.start(), line_end = first.end
  while find_tag(@text, at, line_end, ["pre", "code"], is_closing: false) is some((start, name)) {
    at = start
    loop {
      if find_tag(@text, at, line_end, [name], is_closing: true) is some((closing, _)) {
        at = closing
        break
      }

      at = line_end
      below = @line_below(line_end) else break
      if below.rest.is_empty() and name == "code" { break }
      line_end = below.end
    }

    @found.push(Code { kind: :element, start, end: at })
  }

  @next_line = line_end + 1
}

fn find_tag(text: [u8], start: Size, end: Size, names: [Text], is_closing: Bool) -> (Size, Text)? {
  for at in start..end {
    tag = tag_at(text, at) else continue
    if tag.is_closing == is_closing and names.has(tag.name) { return (at, tag.name) }
  }

  none
}
