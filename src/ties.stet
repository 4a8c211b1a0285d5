// Finds the marks that plus signs tie together for a reader, whatever stands around those signs.
import unicode
import ./characters { closes_group, is_closer, is_opener, opens_group, plus_signs }
import ./cutting
import ./formats { Format }
import ./keys
import ./marks { Mark }
import ./prose
import ./visible

// A table's cell may hold a list, with a <br> and a sign before each item.
pub fn bullet_of(seen: Str) -> u8? {
  [_, .., last_line] = seen.split_text(visible.line_break) else return none
  if last_line.trim_start().bytes is [sign, ' ', ..] and sign is '+' | '-' { sign } else { none }
}

// The bytes from the start of one mark to the end of another.
pub data Tie { start: Size, end: Size }

// Whether the tie is cut in two by a shortcut that starts or ends at `at`. The ties are in order.
pub fn is_cut_at(ties: [Tie], at: Size) -> Bool {
  ties.get(ties.partition_point(tie => tie.end <= at)) is some(tie) and tie.start < at
}

type Token = plus | opener | closer | prose | block_break

fn tokens_in(seen: Str) -> List<Token> {
  var tokens = List<Token>(), rest = unicode.split_prefix_where(seen, is_footnote).1
  plus: Token = if bullet_of(seen) == '+' { :prose } else { :plus }
  while not rest.is_empty() {
    (piece, after) = cutting.cut_piece(rest)
    rest = after.trim_start()
    if plus_signs.has(piece) {
      tokens.push(plus)
    } else if piece.chars.all(opens_group) {
      tokens.push(:opener)
    } else if piece.chars.all(closes_group) {
      tokens.push(:closer)
    } else if piece == visible.block_break {
      tokens.push(:block_break)
    } else if tokens.last() != :prose and not is_passed_over(piece) {
      tokens.push(:prose)
    }
  }

  tokens
}

fn is_footnote(char: Char) -> Bool { char is '0'..='9' | '†' | '‡' | '¹' | '²' | '³' }

fn is_passed_over(piece: Str) -> Bool {
  piece.chars.all(
    char => char.is_space() or char is '~' | '*' or is_opener(char) or is_closer(char)
  )
    or prose.words_beside_plus.any(word => word.equals_no_case_ascii(piece))
    or piece == visible.icon
    or keys.modifier_with_symbol(piece) is not none
}

// A bracket that's open, with the place of the next mark, and what the walk had there.
type Group { first: Size, operand: Size?, waiting: Size? }

// A plus sign ties what's on its two sides: a mark, or all that's in a pair of brackets. On its
// left, brackets after a mark are a remark on it, and so that mark is tied too.
type Walk {
  found: [Mark],
  operand: Size? = none,  // the first mark of what has just ended
  waiting: Size? = none,  // the same for what's before a plus sign, until its other side begins
  groups: List<Group> = [],
  ties: List<Tie> = [],
}

// Any numbered entity may be a plus sign too.
const written_plus_signs: List<Text> = plus_signs + ["&#", "&plus"]

// Marks with just a plus sign between them are always read together, so that sign doesn't count.
fn may_have_plus(written: Str) -> Bool {
  written.trim() != "+" and written_plus_signs.any(sign => written.contains(sign))
}

// Returns the ties in order, and none of them overlap.
pub fn find_all(text: Str, format: Format, found: [Mark]) -> List<Tie> {
  if not any next in 0..found.size { may_have_plus(text_before(text, found, next)) } { return [] }

  var walk = Walk { found }
  for next in 0..=found.size {
    written = text_before(text, found, next)
    if written.trim() != "+" {
      walk.read(tokens_in(visible.without_markup(written, format)), next)
    }

    if next < found.size and walk.waiting is some(first) { walk.tie(first, next) }
    (walk.operand, walk.waiting) = (next, none)
  }

  walk.ties
}

fn text_before(text: Str, found: [Mark], next: Size) -> Str {
  from text

  text[(found.get(next - 1)?.end else 0)..(found.get(next)?.start else text.size)]
}

// Reads what stands before the mark `next`.
fn Walk.read(edit self, tokens: [Token], next: Size) {
  for at, token in tokens {
    match token {
      :plus => (@operand, @waiting) = (none, @operand)
      :prose => (@operand, @waiting) = (none, none)
      :block_break => (@operand, @waiting, @groups) = (none, none, [])
      :opener => {
        // Where each mark has brackets, as in "[Esc] [Ctrl]+[D]", they aren't a remark.
        is_remark = at < tokens.size - 1 or tokens.get(at - 1) != :closer
        operand = if is_remark { @operand } else { none }
        @groups.push(Group { first: next, operand, waiting: @waiting })
      }
      :closer => {
        group = @groups.pop() else continue
        if group.first == next {
          (@operand, @waiting) = (group.operand, group.waiting)
        } else {
          if group.waiting is some(first) { @tie(first, next - 1) }
          (@operand, @waiting) = (group.operand else group.first, none)
        }
      }
    }
  }
}

fn Walk.tie(edit self, first: Size, last: Size) {
  var start = @found[first].start
  while @ties.last() is some(earlier) and earlier.end > start {
    start = min(start, earlier.start)
    _ = @ties.pop()
  }

  @ties.push(Tie { start, end: @found[last].end })
}
