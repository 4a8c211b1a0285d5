// Groups a tutorial's marks into the shortcuts that it mentions. One shortcut often has a mark for
// each key, as in <kbd>Ctrl</kbd>+<kbd>C</kbd>.
import unicode
import ./contents { append, read_pieces }
import ./cutting { single_spaced }
import ./holding { Earlier }
import ./keys { Modifiers }
import ./marks { Format, Mark }
import ./mentions { Mention, Purpose, are_apart }
import ./separators
import ./shortcuts
import ./terms { Separator, Term, has_unknown }
import ./ties { Tie }
import ./unmarked

// The mark is in a mention, which has an unknown name if the mark has.
spec fn is_gathered(mark: Mark, mentions: [Mention]) -> Bool {
  any mention in mentions {
    mention.covers(mark)
      and (if has_unknown(read_pieces(mark.pieces)) { has_unknown(mention.terms) })
  }
}

// If a plus sign, a hyphen, a space or "then" joins two marks, they're in one mention, whatever
// they hold.
spec fn stay_together(
  text: Str,
  format: Format,
  one: Mark,
  next: Mark,
  mentions: [Mention],
) -> Bool {
  if gap_between(text, format, one.end, next.start) is :joins(_) {
    any mention in mentions { mention.covers(one) and mention.covers(next) }
  }
}

spec fn is_grouping(text: Str, format: Format, found: [Mark], mentions: [Mention]) -> Bool {
  are_apart(mentions)
    and (every mention in mentions { mention.start < mention.end })
    and (every mark in found { is_gathered(mark, mentions) })
    and (every at in 1..found.size {
      stay_together(text, format, found[at - 1], found[at], mentions)
    })
}

// Returns the mentions in order.
pub fn find_all(text: Str, format: Format) -> List<Mention> {
  claim is_grouping(text, format, marks.find_all(text, format), result)

  found = marks.find_all(text, format)
  var mentions = group(text, format, found)
  add_unmarked_parts(text, format, ties.find_all(text, format, found), edit mentions)
  join_while_holding(text, format, mentions)
}

// A shortcut isn't whole if it goes on in the prose, or if a plus sign ties it to another.
fn add_unmarked_parts(text: Str, format: Format, tied: [Tie], edit mentions: List<Mention>) {
  claim mentions.size == old mentions.size
  claim every at in 0..mentions.size { mentions[at].is_kept_from((old mentions)[at]) }

  if mentions.is_empty() { return }
  part = Term { separator: :plus, word: :unmarked }
  sharing = find_shared_keys(text, format, mentions)

  // The first line may be an item of a list, like any other.
  var prose = marks.without_styling("\n{text[..mentions[0].start]}", format)
  for at in 0..mentions.size {
    next_start = mentions.get(at + 1)?.start else text.size
    edit mention = mentions[at]
    (first, last) = (mention.terms[0], mention.terms[mention.terms.size - 1])
    has_part_before =
      ties.is_cut_at(tied, mention.start) or unmarked.ends_with_part(prose, first, format)
    prose = marks.without_styling(text[mention.end..next_start], format)
    has_part_after =
      ties.is_cut_at(tied, mention.end) or unmarked.begins_with_part(prose, last, format)
    shares_key = ties.is_cut_at(sharing, mention.start) or ties.is_cut_at(sharing, mention.end)
    if has_part_before or has_part_after or shares_key { mention.terms.push(part) }
  }
}

// In "Ctrl+Alt or ⌘+Option (Mac) + D", the last plus sign ties both sets of modifiers to the key.
fn find_shared_keys(text: Str, format: Format, mentions: [Mention]) -> List<Tie> {
  var found = List<Tie>()
  for at in 1..mentions.size {
    (one, other) = (mentions[at - 1], mentions[at])
    if one.terms.any(term => term.is_key()) or holding.count_modifiers(other.terms) < 2 { continue }

    seen = unicode.words(marks.without_styling(text[other.start..other.end], format)).join("")
    gap = gap_between(text, format, one.end, other.start)
    if gap is :offers_choice(_) | :choice_after_remark(_)
        and seen.contains(")+")
        and not other.is_set_off {
      found.push(Tie { start: one.start, end: other.end })
    }
  }

  found
}

fn group(text: Str, format: Format, found: [Mark]) -> List<Mention> {
  claim are_apart(result) and result.all(mention => mention.start < mention.end)
  claim every mark in found { is_gathered(mark, result) }
  claim every at in 1..found.size {
    stay_together(text, format, found[at - 1], found[at], result)
  }

  var mentions = List<Mention>()
  var modifiers = 0  // The last mention has this many before its first key.
  for done, mark in found {
    invariant mentions.is_empty() == (done == 0)
    invariant if mentions.last() is some(latest) {
      latest.covers(found[done - 1]) and latest.end == found[done - 1].end
    }

    invariant every earlier in found[..done] { is_gathered(earlier, mentions) }
    invariant every at in 1..done {
      stay_together(text, format, found[at - 1], found[at], mentions)
    }

    own = read_pieces(mark.pieces)
    var earlier = Earlier.no_mark
    if edit mentions.last() is some(last) {
      modifiers += holding.count_modifiers(last.terms[modifiers..])
      has_key = modifiers < last.terms.size
      gap = if has_key or last.purpose == :none_given {
        gap_before(text, format, last, found[done..])
      } else {
        gap_after_held(text, format, last, found[done..])
      }

      if link(last.terms, gap, own) is some(separator) {
        append(edit last.terms, separator, own)
        last.end = mark.end
        if gap is :set_off(_) { last.is_set_off = true }
        continue
      }

      earlier = match last.purpose {
        :none_given if not has_key => :modifiers
        :next_key | :last_modifiers if not has_key => :held_modifiers
        else => :key
      }
    }

    before = text[(mentions.last()?.end else 0)..mark.start]
    modifiers = holding.count_modifiers(own)
    purpose: Purpose = if modifiers > 0 {
      holding.read_purpose(before, format, earlier)
    } else {
      :none_given
    }

    mentions.push(Mention { start: mark.start, end: mark.end, terms: own, purpose })
  }

  mentions
}

// Whether the mention begins with modifiers that belong to the one before it.
fn is_held_for_last(mention: Mention) -> Bool {
  match mention.purpose {
    :none_given | :next_key => false
    :last_key | :next_or_last =>
      mention.terms.get(holding.count_held(mention.terms))?.separator is none | some(:then)
    :last_modifiers => true
  }
}

// Makes one mention of "D while holding Ctrl", and of "J or K while holding Ctrl".
fn join_while_holding(text: Str, format: Format, take mentions: List<Mention>) -> List<Mention> {
  proved require are_apart(mentions) and mentions.all(mention => mention.start < mention.end)
  claim are_apart(result) and result.all(mention => mention.start < mention.end)
  claim every part in old mentions {
    any mention in result { mention.takes_in(part) }
  }

  if not mentions.any(mention => is_held_for_last(mention)) { return mentions }

  joins_last = find_joins(text, format, mentions)
  var joined = List<Mention>(), first = 0
  for at in 0..mentions.size {
    invariant 0 <= first <= at and (first == at or joins_last.get(at) == true)
    invariant every mention in joined { first > 0 and mention.end <= mentions[first - 1].end }
    invariant every part in mentions[..first] {
      any mention in joined { mention.takes_in(part) }
    }

    if joins_last.get(at + 1) == true { continue }
    parts = mentions[first..at + 1]
    joined.push(Mention {
      start: mentions[first].start,
      end: mentions[at].end,
      terms: combine(parts),
    })

    first = at + 1
  }

  joined
}

// Returns whether each mention is joined to the one before it.
fn find_joins(text: Str, format: Format, mentions: [Mention]) -> List<Bool> {
  claim result.size == mentions.size

  var joins_last = mentions.map(mention => is_held_for_last(mention))
  for at in reverse 1..mentions.size {
    if joins_last.get(at + 1) != true or is_held_for_last(mentions[at - 1]) { continue }

    // A comma sets the first shortcut apart in "F5, or R while holding Ctrl".
    (start, end) = (mentions[at - 1].end, mentions[at].start)
    if gap_between(text, format, start, end) is :offers_choice(_)
        and not text[start..end].has(',') {
      joins_last[at] = true
    }
  }

  joins_last
}

// Returns the terms of mentions that are joined, as they'd be written with plus signs.
fn combine(parts: [Mention]) -> List<Term> {
  claim every part in parts {
    if has_unknown(part.terms) { has_unknown(result) }
  }

  var whole = List<Term>(), pressed = List<Term>(), held = List<Term>()
  for done, part in parts {
    invariant every earlier in parts[..done] {
      if has_unknown(earlier.terms) {
        has_unknown(whole) or has_unknown(pressed) or has_unknown(held)
      }
    }

    if not is_held_for_last(part) {
      terms.attach(edit pressed, :either, part.terms)
      continue
    }

    count = holding.count_held(part.terms)
    terms.attach(edit held, :plus, part.terms[..count])
    if count < part.terms.size {
      whole += holding.with_modifiers(held, pressed)
      (held, pressed) = ([], copy part.terms[count..])
    }
  }

  whole + holding.with_modifiers(held, pressed)
}

// After a modifier, these make a combination, as in "hold Ctrl and press C".
const holding_phrases: List<Text> = [
  "and", "and press", "key and press", "and tap", "and hit", "while pressing", "key +",
]

// What the text between two marks does to them.
type Gap =
  | divides
  | joins(Separator)
  | joins_a_modifier(Separator)
  | offers_choice(Separator)
  | set_off(Separator)  // by brackets around each mark, or by markup such as <br>
  | choice_after_remark(Separator)
  | comma
  | opens_choice   // the first gap of "Ctrl (or Cmd) + C"
  | closes_choice  // and the second

// Returns the gap from `last` to the first of the marks `ahead`. What a comma or a parenthesis does
// depends on how those go on.
fn gap_before(text: Str, format: Format, last: Mention, ahead: [Mark]) -> Gap {
  require not ahead.is_empty()

  gap = gap_between(text, format, last.end, ahead[0].start)
  match gap {
    :comma if lists_modifiers(text, format, ahead) => :joins_a_modifier(:plus)
    :opens_choice if gap_after_first(text, format, ahead) == :closes_choice => {
      :joins_a_modifier(:tight_slash)
    }
    :set_off(:plus | :space) => gap
    :set_off(separator) => {
      is_shared = if may_end_with_modifier(last.terms) {
        find_sequel(text, format, ahead) == :shared_key
      } else {
        last.is_set_off
      }

      if is_shared { :offers_choice(separator) } else { :divides }
    }
    :choice_after_remark(separator) if may_end_with_modifier(last.terms) => {
      match find_sequel(text, format, ahead) {
        :nothing => gap
        :key_and_remark if is_shortcut_by_itself(last.terms) => :divides
        :shared_key | :key | :key_and_remark => :offers_choice(separator)
      }
    }
    else => gap
  }
}

// The same, after modifiers that the reader was told to hold.
fn gap_after_held(text: Str, format: Format, last: Mention, ahead: [Mark]) -> Gap {
  require not ahead.is_empty()

  var gap = gap_before(text, format, last, ahead)
  if gap is :choice_after_remark(separator) {
    leads_on = ahead is [one, next, ..] and holding.is_filler(text[one.end..next.start], format)
    if leads_on or last.purpose != :next_key { gap = :offers_choice(separator) }
  }

  if last.purpose == :last_key and not gap.is_tight() and reaches_key(text, format, ahead) {
    return if gap is :joins(_) { gap } else { :divides }  // They have their key already.
  }

  if holding.is_filler(text[last.end..ahead[0].start], format) { :joins(:plus) } else { gap }
}

// What comes after a choice of modifiers.
type Sequel =
  | nothing         // Ctrl (Windows) or ⌘ (Mac)
  | shared_key      // Ctrl (Windows) or ⌘ (Mac) + D
  | key             // Ctrl (Windows) or ⌘ + D
  | key_and_remark  // Win (Windows) or ⌘ + Space (Mac)

// `ahead` begins with the second choice.
fn find_sequel(text: Str, format: Format, ahead: [Mark]) -> Sequel {
  var offered = Set<Text>(), is_joined = false
  for at, mark in ahead {
    own = read_pieces(mark.pieces)
    has_key = own.any(term => term.is_key())
    match if has_key { Gap.divides } else { gap_after_first(text, format, ahead[at..]) } {
      :joins_a_modifier(:plus) | :set_off(:plus | :space) | :closes_choice => return :shared_key
      :joins(_) | :joins_a_modifier(_) => is_joined = true

      // No choice is offered twice, which keeps this from looking far ahead.
      :offers_choice(_) | :set_off(_) | :choice_after_remark(_) | :opens_choice => {
        :known(name) = own[0].word else return :nothing
        if offered.has(name.shown) {
          return if is_joined { :key } else { :nothing }
        }

        offered.add(name.shown)
      }
      :divides | :comma => {
        if not is_joined and own.size == 1 { return :nothing }
        after =
          marks.without_styling(text[mark.end..(ahead.get(at + 1)?.start else text.size)], format)
        return if unicode.trim(after).starts_with("(") { :key_and_remark } else { :key }
      }
    }
  }

  :nothing
}

// Alt and Win each open a menu when they're pressed alone.
fn is_shortcut_by_itself(named: [Term]) -> Bool {
  [Term { word: :known(name), .. }] = named else return false
  name.meaning.modifiers.alt or name.meaning.modifiers.gui
}

fn Gap.is_tight(self) -> Bool {
  self is :joins(:plus | :space) | :offers_choice(:tight_slash)
}

// Whether the marks begin with a combination that has a key.
fn reaches_key(text: Str, format: Format, ahead: [Mark]) -> Bool {
  for at, mark in ahead {
    if read_pieces(mark.pieces).any(term => term.is_key()) { return true }
    if not gap_after_first(text, format, ahead[at..]).is_tight() { break }
  }

  false
}

fn gap_after_first(text: Str, format: Format, ahead: [Mark]) -> Gap {
  [first, second, ..] = ahead else return :divides
  gap_between(text, format, first.end, second.start)
}

// Whether the marks begin as the rest of "Ctrl, Alt, Shift and Del" does.
fn lists_modifiers(text: Str, format: Format, ahead: [Mark]) -> Bool {
  var listed = Modifiers {}
  for at, mark in ahead {
    [Term { word: :known(name), .. }] = read_pieces(mark.pieces) else return false
    if not name.is_modifier() or listed.has_all(name.meaning.modifiers) { return false }
    listed = listed.union(name.meaning.modifiers)
    gap = gap_after_first(text, format, ahead[at..])
    if gap != :comma { return gap == :joins_a_modifier(:plus) }
  }

  false
}

fn gap_between(text: Str, format: Format, start: Size, end: Size) -> Gap {
  written = text[start..end]
  if written == "+" { return :joins(:plus) }  // By far the commonest needs no decoding.

  gap = plain_gap(written, format)
  if gap == :divides and ties.separator_between(written, format) is some(separator) {
    return :set_off(separator)
  }

  gap
}

fn plain_gap(written: Str, format: Format) -> Gap {
  if marks.ends_paragraph(written, format) { return :divides }

  seen = marks.without_styling(written, format)
  words = single_spaced(seen).lower_ascii()

  if words == "|" { return :divides }  // A bar divides the cells of a table.
  if words == "," { return :comma }
  if words is "(" | "(or" { return :opens_choice }
  if holding_phrases.has(words) { return :joins_a_modifier(:plus) }
  if after_remark(words) is some(after) {
    if after is "+" | " +" { return :joins_a_modifier(:plus) }
    if separators.spelled_by(after) is some(separator) and separator is :either | :tight_slash {
      return if after.has('|') { :divides } else { :choice_after_remark(separator) }
    }
  }

  if words.cut(')') is (remark, some("+" | " +")) and not remark.has('(') { return :closes_choice }

  // A line break may divide a list, or be where a combination was wrapped.
  if words.is_empty() and seen.has('\n') { return :joins_a_modifier(:space) }
  separator = separators.spelled_by(seen) else return :divides
  if separator is :either | :tight_slash { :offers_choice(separator) } else { :joins(separator) }
}

// If the text begins with a remark in parentheses, returns what follows that.
fn after_remark(text: Str) -> Str? {
  var depth = 0
  for at, byte in text.bytes {
    if byte == '(' { depth += 1 }
    if depth == 0 { break }
    if byte == ')' { depth -= 1 }
    if depth == 0 { return text[at + 1..] }
  }

  none
}

// Returns the separator by which the mark `next` continues the mention `so_far`. A mark that can't
// be read is joined like any other, or its neighbors would get fingerings for half a shortcut.
fn link(so_far: [Term], gap: Gap, next: [Term]) -> Separator? {
  match gap {
    :divides | :comma | :opens_choice | :choice_after_remark(_) => none
    :closes_choice => if so_far.last()?.separator == :tight_slash { :plus } else { none }
    :joins(separator) => separator
    :joins_a_modifier(separator) | :set_off(separator) => if may_end_with_modifier(so_far) {
      separator
    } else {
      none
    }
    :offers_choice(separator) => {
      sides = [try so_far.last(), Term { ..try next.first(), separator }]
      if shortcuts.starts_alternative(sides, 1) { none } else { separator }
    }
  }
}

// An unknown name may be a modifier, as Fn is, unless it clings to a key, as in the text ":wq".
fn may_end_with_modifier(so_far: [Term]) -> Bool {
  if so_far.last_items(2) is [before, last] and last.word is not :known(_) {
    return last.separator != :nothing or not before.is_key()
  }

  so_far.last()?.is_key() == false
}
