// Finds the mentions that are only a part of a shortcut, so that they're left unchanged.
import unicode
import ./formats { Format }
import ./gaps
import ./marks { Mark }
import ./mentions { Mention }
import ./terms { Term, count_modifiers }
import ./ties { Tie }
import ./unmarked
import ./visible

// Adds a term for the missing part to each mention that goes on in the prose, or that a plus sign
// ties to another mention.
pub fn add_missing_parts(text: Str, format: Format, found: [Mark], edit mentions: List<Mention>) {
  claim mentions.size == old mentions.size
  claim every at in 0..mentions.size { mentions[at].is_kept_from((old mentions)[at]) }

  if mentions.is_empty() { return }
  part = Term { separator: :plus, word: :missing_part }
  tied = ties.find_all(text, format, found)
  sharing = find_shared_keys(text, format, mentions)

  // The first line may be an item of a list, like any other.
  var prose = visible.without_styling("\n{text[..mentions[0].start]}", format)
  for at in 0..mentions.size {
    next_start = mentions.get(at + 1)?.start else text.size
    edit mention = mentions[at]
    (first, last) = (mention.terms[0], mention.terms[mention.terms.size - 1])
    has_part_before =
      ties.is_cut_at(tied, mention.start) or unmarked.ends_with_part(prose, first, format)
    prose = visible.without_styling(text[mention.end..next_start], format)
    has_part_after =
      ties.is_cut_at(tied, mention.end) or unmarked.begins_with_part(prose, last, format)
    shares_key = ties.is_cut_at(sharing, mention.start) or ties.is_cut_at(sharing, mention.end)
    if has_part_before or has_part_after or shares_key { mention.terms.push(part) }
  }
}

// In "Ctrl+Alt or ⌘+Option (Mac) + D", the last plus sign ties both sets of modifiers to the key.
fn find_shared_keys(text: Str, format: Format, mentions: [Mention]) -> List<Tie> {
  var found = List<Tie>()
  for at in 1..mentions.size {
    (one, other) = (mentions[at - 1], mentions[at])
    if one.terms.any(term => term.is_key()) or count_modifiers(other.terms) < 2 { continue }
    if gaps.between(text, format, one.end, other.start) is :choice(_) | :choice_after_remark(_)
        and has_remark_before_plus(text, format, other) {
      found.push(Tie { start: one.start, end: other.end })
    }
  }

  found
}

// Only such a remark shows that the key is shared, since "Alt+Shift or Ctrl+Win+Space" is two whole
// shortcuts. The terms don't keep remarks, so this looks in the text for a closing parenthesis and
// a plus sign, with any spaces between. In "(⌘)+(Option)+(D)", those don't end a remark.
fn has_remark_before_plus(text: Str, format: Format, mention: Mention) -> Bool {
  if mention.is_set_off { return false }
  seen = visible.without_styling(text[mention.start..mention.end], format)
  unicode.words(seen).join("").contains(")+")
}
