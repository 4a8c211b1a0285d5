// Groups a tutorial's marks into the shortcuts that it mentions. One shortcut often has a mark for
// each key, as in <kbd>Ctrl</kbd>+<kbd>C</kbd>.
import unicode
import ./contents { append, read_pieces }
import ./gaps { Gap }
import ./holding { Earlier }
import ./links
import ./marks { Format, Mark }
import ./mentions { Mention, Purpose, are_apart }
import ./terms { Term, has_unknown }
import ./ties { Tie }
import ./unmarked

// The mark is in a mention, which has an unknown name if the mark has.
spec fn is_gathered(mark: Mark, mentions: [Mention]) -> Bool {
  any mention in mentions {
    mention.covers(mark)
      and (if has_unknown(read_pieces(mark.pieces)) { has_unknown(mention.terms) })
  }
}

// If a plus sign, a hyphen, a space or "then" joins two marks, they're in one mention, whatever
// they hold.
spec fn stay_together(
  text: Str,
  format: Format,
  one: Mark,
  next: Mark,
  mentions: [Mention],
) -> Bool {
  if gaps.between(text, format, one.end, next.start) is :joins(_) {
    any mention in mentions { mention.covers(one) and mention.covers(next) }
  }
}

spec fn is_grouping(text: Str, format: Format, found: [Mark], mentions: [Mention]) -> Bool {
  are_apart(mentions)
    and (every mention in mentions { mention.start < mention.end })
    and (every mark in found { is_gathered(mark, mentions) })
    and (every at in 1..found.size {
      stay_together(text, format, found[at - 1], found[at], mentions)
    })
}

// Returns the mentions in order.
pub fn find_all(text: Str, format: Format) -> List<Mention> {
  claim is_grouping(text, format, marks.find_all(text, format), result)

  found = marks.find_all(text, format)
  var mentions = group(text, format, found)
  add_unmarked_parts(text, format, ties.find_all(text, format, found), edit mentions)
  join_while_holding(text, format, mentions)
}

// A shortcut isn't whole if it goes on in the prose, or if a plus sign ties it to another.
fn add_unmarked_parts(text: Str, format: Format, tied: [Tie], edit mentions: List<Mention>) {
  claim mentions.size == old mentions.size
  claim every at in 0..mentions.size { mentions[at].is_kept_from((old mentions)[at]) }

  if mentions.is_empty() { return }
  part = Term { separator: :plus, word: :unmarked }
  sharing = find_shared_keys(text, format, mentions)

  // The first line may be an item of a list, like any other.
  var prose = marks.without_styling("\n{text[..mentions[0].start]}", format)
  for at in 0..mentions.size {
    next_start = mentions.get(at + 1)?.start else text.size
    edit mention = mentions[at]
    (first, last) = (mention.terms[0], mention.terms[mention.terms.size - 1])
    has_part_before =
      ties.is_cut_at(tied, mention.start) or unmarked.ends_with_part(prose, first, format)
    prose = marks.without_styling(text[mention.end..next_start], format)
    has_part_after =
      ties.is_cut_at(tied, mention.end) or unmarked.begins_with_part(prose, last, format)
    shares_key = ties.is_cut_at(sharing, mention.start) or ties.is_cut_at(sharing, mention.end)
    if has_part_before or has_part_after or shares_key { mention.terms.push(part) }
  }
}

// In "Ctrl+Alt or ⌘+Option (Mac) + D", the last plus sign ties both sets of modifiers to the key.
fn find_shared_keys(text: Str, format: Format, mentions: [Mention]) -> List<Tie> {
  var found = List<Tie>()
  for at in 1..mentions.size {
    (one, other) = (mentions[at - 1], mentions[at])
    if one.terms.any(term => term.is_key()) or holding.count_modifiers(other.terms) < 2 { continue }

    seen = unicode.words(marks.without_styling(text[other.start..other.end], format)).join("")
    gap = gaps.between(text, format, one.end, other.start)
    if gap is :choice(_) | :choice_after_remark(_)
        and seen.contains(")+")
        and not other.is_set_off {
      found.push(Tie { start: one.start, end: other.end })
    }
  }

  found
}

fn group(text: Str, format: Format, found: [Mark]) -> List<Mention> {
  claim are_apart(result) and result.all(mention => mention.start < mention.end)
  claim every mark in found { is_gathered(mark, result) }
  claim every at in 1..found.size {
    stay_together(text, format, found[at - 1], found[at], result)
  }

  var mentions = List<Mention>()
  var modifiers = 0  // The last mention has this many before its first key.
  for done, mark in found {
    invariant mentions.is_empty() == (done == 0)
    invariant if mentions.last() is some(latest) {
      latest.covers(found[done - 1]) and latest.end == found[done - 1].end
    }

    invariant every earlier in found[..done] { is_gathered(earlier, mentions) }
    invariant every at in 1..done {
      stay_together(text, format, found[at - 1], found[at], mentions)
    }

    own = read_pieces(mark.pieces)
    var earlier = Earlier.no_mark
    if edit mentions.last() is some(last) {
      modifiers += holding.count_modifiers(last.terms[modifiers..])
      has_key = modifiers < last.terms.size
      var gap = gaps.between(text, format, last.end, mark.start)
      if not has_key and last.purpose != :none_given {
        gap = gap_after_held(text, format, last, gap, found[done..])
      }

      if links.separator_for(text, format, last, gap, found[done..], own) is some(separator) {
        append(edit last.terms, separator, own)
        last.end = mark.end
        if gap is :set_off(_) { last.is_set_off = true }
        continue
      }

      earlier = match last.purpose {
        :none_given if not has_key => :modifiers
        :next_key | :last_modifiers if not has_key => :held_modifiers
        else => :key
      }
    }

    before = text[(mentions.last()?.end else 0)..mark.start]
    modifiers = holding.count_modifiers(own)
    purpose: Purpose = if modifiers > 0 {
      holding.read_purpose(before, format, earlier)
    } else {
      :none_given
    }

    mentions.push(Mention { start: mark.start, end: mark.end, terms: own, purpose })
  }

  mentions
}

// Whether the mention begins with modifiers that belong to the one before it.
fn is_held_for_last(mention: Mention) -> Bool {
  match mention.purpose {
    :none_given | :next_key => false
    :last_key | :next_or_last =>
      mention.terms.get(holding.count_held(mention.terms))?.separator is none | some(:then)
    :last_modifiers => true
  }
}

// Makes one mention of "D while holding Ctrl", and of "J or K while holding Ctrl".
fn join_while_holding(text: Str, format: Format, take mentions: List<Mention>) -> List<Mention> {
  proved require are_apart(mentions) and mentions.all(mention => mention.start < mention.end)
  claim are_apart(result) and result.all(mention => mention.start < mention.end)
  claim every part in old mentions {
    any mention in result { mention.takes_in(part) }
  }

  if not mentions.any(mention => is_held_for_last(mention)) { return mentions }

  joins_last = find_joins(text, format, mentions)
  var joined = List<Mention>(), first = 0
  for at in 0..mentions.size {
    invariant 0 <= first <= at and (first == at or joins_last.get(at) == true)
    invariant every mention in joined { first > 0 and mention.end <= mentions[first - 1].end }
    invariant every part in mentions[..first] {
      any mention in joined { mention.takes_in(part) }
    }

    if joins_last.get(at + 1) == true { continue }
    parts = mentions[first..at + 1]
    joined.push(Mention {
      start: mentions[first].start,
      end: mentions[at].end,
      terms: combine(parts),
    })

    first = at + 1
  }

  joined
}

// Returns whether each mention is joined to the one before it.
fn find_joins(text: Str, format: Format, mentions: [Mention]) -> List<Bool> {
  claim result.size == mentions.size

  var joins_last = mentions.map(mention => is_held_for_last(mention))
  for at in reverse 1..mentions.size {
    if joins_last.get(at + 1) != true or is_held_for_last(mentions[at - 1]) { continue }

    // A comma sets the first shortcut apart in "F5, or R while holding Ctrl".
    (start, end) = (mentions[at - 1].end, mentions[at].start)
    if gaps.between(text, format, start, end) is :choice(_) and not text[start..end].has(',') {
      joins_last[at] = true
    }
  }

  joins_last
}

// Returns the terms of mentions that are joined, as they'd be written with plus signs.
fn combine(parts: [Mention]) -> List<Term> {
  claim every part in parts {
    if has_unknown(part.terms) { has_unknown(result) }
  }

  var whole = List<Term>(), pressed = List<Term>(), held = List<Term>()
  for done, part in parts {
    invariant every earlier in parts[..done] {
      if has_unknown(earlier.terms) {
        has_unknown(whole) or has_unknown(pressed) or has_unknown(held)
      }
    }

    if not is_held_for_last(part) {
      terms.attach(edit pressed, :either, part.terms)
      continue
    }

    count = holding.count_held(part.terms)
    terms.attach(edit held, :plus, part.terms[..count])
    if count < part.terms.size {
      whole += holding.with_modifiers(held, pressed)
      (held, pressed) = ([], copy part.terms[count..])
    }
  }

  whole + holding.with_modifiers(held, pressed)
}

// Returns what a gap amounts to after modifiers that the reader was told to hold. `ahead` begins
// with the mark after it.
fn gap_after_held(text: Str, format: Format, last: Mention, gap: Gap, ahead: [Mark]) -> Gap {
  require not ahead.is_empty()

  // The modifiers of "D while holding Ctrl, press C" have their key, so they take no other.
  clings =
    is_tight(gap) or gap is :choice_in_brackets(:tight_slash) | :choice_after_remark(:tight_slash)
  if last.purpose == :last_key and not clings and reaches_key(text, format, ahead) {
    return if gap is :joins(_) { gap } else { :divides }
  }

  if holding.is_filler(text[last.end..ahead[0].start], format) { return :joins(:plus) }

  // In "Hold Ctrl (Windows) or ⌘, press D", the choice has a key, though no plus sign leads to it.
  :choice_after_remark(separator) = gap else return gap
  has_key = last.purpose != :next_key
    or (ahead is [one, next, ..] and holding.is_filler(text[one.end..next.start], format))
  if has_key and not links.stands_alone(last, links.find_sequel(text, format, ahead)) {
    :choice(separator)
  } else {
    gap
  }
}

fn is_tight(gap: Gap) -> Bool { gap is :joins(:plus | :space) | :choice(:tight_slash) }

// Whether the marks begin with a combination that has a key.
fn reaches_key(text: Str, format: Format, ahead: [Mark]) -> Bool {
  for at, mark in ahead {
    if read_pieces(mark.pieces).any(term => term.is_key()) { return true }
    if not is_tight(gaps.after_first(text, format, ahead[at..])) { break }
  }

  false
}
