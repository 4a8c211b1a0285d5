// Decides whether a mark goes on with the shortcut before it, by a rule for each kind of gap.
//
// A mark that can't be read is joined like any other, or its neighbors would get fingerings for
// half a shortcut.
import unicode
import ./contents { read_pieces }
import ./formats { Format }
import ./gaps { Gap }
import ./keys { Modifiers }
import ./marks { Mark }
import ./mentions { Mention }
import ./shortcuts
import ./terms { Separator, Term }
import ./visible

// Returns the separator by which the first of the marks `ahead` continues the mention `last`, if
// it does. `gap` stands between the two, and `next` is that mark's terms.
pub fn separator_for(
  text: Str,
  format: Format,
  last: Mention,
  gap: Gap,
  ahead: [Mark],
  next: [Term],
) -> Separator? {
  after_modifier = may_end_with_modifier(last.terms)
  match gap {
    :divides => none
    :joins(separator) => separator
    :joins_a_modifier(separator) | :set_off(separator) => {
      if after_modifier { separator } else { none }
    }
    :choice(separator) => as_choice(last, separator, next)

    // Quoted shortcuts stay apart, unless they're choices within one combination.
    :choice_in_brackets(separator) => {
      is_within = if after_modifier {
        find_sequel(text, format, ahead) == :shared_key
      } else {
        last.is_set_off
      }

      if is_within { as_choice(last, separator, next) } else { none }
    }

    // With no key to share, each modifier has its own note.
    :choice_after_remark(separator) => {
      if not after_modifier { return none }
      sequel = find_sequel(text, format, ahead)
      if sequel == :nothing or stands_alone(last, sequel) { return none }
      as_choice(last, separator, next)
    }

    // Any other comma or parenthesis is prose.
    :comma => if after_modifier and lists_modifiers(text, format, ahead) { :plus } else { none }
    :opens_choice => {
      is_closed = after_modifier and gaps.after_first(text, format, ahead) == :closes_choice
      if is_closed { :tight_slash } else { none }
    }
    :closes_choice => if last.terms.last()?.separator == :tight_slash { :plus } else { none }
  }
}

// A choice joins two marks only if the second stands in for the name before it, as in
// "Ctrl or Cmd+C". Two whole shortcuts get a note each.
fn as_choice(last: Mention, separator: Separator, next: [Term]) -> Separator? {
  pair = [try last.terms.last(), Term { ..try next.first(), separator }]
  if shortcuts.starts_alternative(pair, 1) { none } else { separator }
}

// An unknown name may be a modifier, as Fn is, unless it clings to a key, as in the text ":wq".
fn may_end_with_modifier(so_far: [Term]) -> Bool {
  if so_far.last_items(2) is [before, last] and last.word is not :known(_) {
    return last.separator != :nothing or not before.is_key()
  }

  so_far.last()?.is_key() == false
}

// Whether the marks begin as the rest of "Ctrl, Alt, Shift and Del" does.
fn lists_modifiers(text: Str, format: Format, ahead: [Mark]) -> Bool {
  var listed = Modifiers {}
  for at, mark in ahead {
    [Term { word: :known(name), .. }] = read_pieces(mark.pieces) else return false
    if not name.is_modifier() or listed.has_all(name.meaning.modifiers) { return false }
    listed = listed.union(name.meaning.modifiers)
    gap = gaps.after_first(text, format, ahead[at..])
    if gap != :comma { return gap == :joins_a_modifier(:plus) }
  }

  false
}

// What comes after a choice of modifiers.
pub type Sequel =
  | nothing         // Ctrl (Windows) or ⌘ (Mac)
  | shared_key      // Ctrl (Windows) or ⌘ (Mac) + D
  | key             // Ctrl (Windows) or ⌘ + D
  | key_and_remark  // Win (Windows) or ⌘ + Space (Mac)

// `ahead` begins with the second choice.
pub fn find_sequel(text: Str, format: Format, ahead: [Mark]) -> Sequel {
  var offered = Set<Text>(), is_joined = false
  for at, mark in ahead {
    own = read_pieces(mark.pieces)
    has_key = own.any(term => term.is_key())
    match if has_key { Gap.divides } else { gaps.after_first(text, format, ahead[at..]) } {
      :joins_a_modifier(:plus) | :set_off(_) | :closes_choice => return :shared_key
      :joins(_) | :joins_a_modifier(_) => is_joined = true

      // No choice is offered twice, which keeps this from looking far ahead.
      :choice(_) | :choice_in_brackets(_) | :choice_after_remark(_) | :opens_choice => {
        :known(name) = own[0].word else return :nothing
        if offered.has(name.shown) {
          return if is_joined { :key } else { :nothing }
        }

        offered.add(name.shown)
      }
      :divides | :comma => {
        if not is_joined and own.size == 1 { return :nothing }
        after =
          visible.without_styling(text[mark.end..(ahead.get(at + 1)?.start else text.size)], format)
        return if unicode.trim(after).starts_with("(") { :key_and_remark } else { :key }
      }
    }
  }

  :nothing
}

// Whether the modifier `last` is a shortcut by itself, as in "Win (Windows) or ⌘+Space (Mac)". Alt
// and Win each open a menu when they're pressed alone.
pub fn stands_alone(last: Mention, sequel: Sequel) -> Bool {
  [Term { word: :known(name), .. }] = last.terms else return false
  sequel == :key_and_remark and (name.meaning.modifiers.alt or name.meaning.modifiers.gui)
}
