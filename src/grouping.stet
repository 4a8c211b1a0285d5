// Groups a tutorial's marks into the shortcuts that it mentions. One shortcut often has a mark for
// each key, as in <kbd>Ctrl</kbd>+<kbd>C</kbd>.
//
// Two marks are joined in three steps. gaps.stet says what kind of text is between them, words
// about holding may change what that amounts to, and links.stet decides.
import ./contents { append, read_pieces }
import ./formats { Format }
import ./gaps
import ./holding
import ./incomplete
import ./links
import ./marks { Mark }
import ./mentions { Mention, Purpose, are_apart }
import ./terms { count_modifiers, has_unknown }

// The mark is in a mention, which has an unknown name if the mark has.
spec fn is_gathered(mark: Mark, mentions: [Mention]) -> Bool {
  any mention in mentions {
    mention.covers(mark)
      and (if has_unknown(read_pieces(mark.pieces)) { has_unknown(mention.terms) })
  }
}

// If a plus sign, a hyphen, a space or "then" joins two marks, they're in one mention, whatever
// they hold.
spec fn stay_together(
  text: Str,
  format: Format,
  one: Mark,
  next: Mark,
  mentions: [Mention],
) -> Bool {
  if gaps.between(text, format, one.end, next.start) is :joins(_) {
    any mention in mentions { mention.covers(one) and mention.covers(next) }
  }
}

spec fn is_grouping(text: Str, format: Format, found: [Mark], mentions: [Mention]) -> Bool {
  are_apart(mentions)
    and (every mention in mentions { mention.start < mention.end })
    and (every mark in found { is_gathered(mark, mentions) })
    and (every at in 1..found.size {
      stay_together(text, format, found[at - 1], found[at], mentions)
    })
}

// Returns the mentions in order.
pub fn find_all(text: Str, format: Format) -> List<Mention> {
  claim is_grouping(text, format, marks.find_all(text, format), result)

  found = marks.find_all(text, format)
  var mentions = group(text, format, found)
  incomplete.add_missing_parts(text, format, found, edit mentions)
  holding.join_while_holding(text, format, mentions)
}

fn group(text: Str, format: Format, found: [Mark]) -> List<Mention> {
  claim are_apart(result) and result.all(mention => mention.start < mention.end)
  claim every mark in found { is_gathered(mark, result) }
  claim every at in 1..found.size {
    stay_together(text, format, found[at - 1], found[at], result)
  }

  var mentions = List<Mention>()
  var modifiers = 0  // The last mention has this many before its first key.
  for done, mark in found {
    invariant mentions.is_empty() == (done == 0)
    invariant if mentions.last() is some(latest) {
      latest.covers(found[done - 1]) and latest.end == found[done - 1].end
    }

    invariant every earlier in found[..done] { is_gathered(earlier, mentions) }
    invariant every at in 1..done {
      stay_together(text, format, found[at - 1], found[at], mentions)
    }

    own = read_pieces(mark.pieces)
    if edit mentions.last() is some(last) {
      modifiers += count_modifiers(last.terms[modifiers..])
      has_key = modifiers < last.terms.size
      var gap = gaps.between(text, format, last.end, mark.start)
      if not has_key and last.purpose != :none_given {
        gap = holding.gap_after_held(text, format, last, gap, found[done..])
      }

      if links.separator_for(text, format, last, gap, found[done..], own) is some(separator) {
        append(edit last.terms, separator, own)
        last.end = mark.end
        if gap is :set_off(_) { last.is_set_off = true }
        continue
      }
    }

    modifiers = count_modifiers(own)
    purpose: Purpose = if modifiers > 0 {
      holding.read_purpose(text, format, mentions, mark.start)
    } else {
      :none_given
    }

    mentions.push(Mention { start: mark.start, end: mark.end, terms: own, purpose })
  }

  mentions
}
