// Reads prose that says to hold modifiers, as "Hold <kbd>Ctrl</kbd>, then press <kbd>D</kbd>" does.
//
// As marks are grouped, `read_purpose` notes what modifiers are held for, and `gap_after_held`
// joins them to a key that follows. Then `join_while_holding` gives the rest to the key before
// them.
import unicode
import ./contents { read_pieces }
import ./cutting
import ./formats { Format }
import ./gaps { Gap }
import ./links
import ./marks { Mark }
import ./mentions { Mention, Purpose, are_apart }
import ./prose
import ./shortcuts
import ./terms { Term, count_modifiers, has_unknown }
import ./visible

// Returns the words that a reader sees, in lower case. A comma counts as a word.
fn words_in(written: Str, format: Format) -> List<Text> {
  seen = visible.without_styling(written, format).lower_ascii().replace(",", " , ")
  unicode.words(seen).map(word => copy word)
}

fn are_filler(words: [Text]) -> Bool { words.all(word => prose.words_after_hold.has(word)) }

fn is_filler(between: Str, format: Format) -> Bool {
  not formats.ends_paragraph(between, format) and are_filler(words_in(between, format))
}

// Returns what the modifiers that begin the mark at `start` are held for. `earlier` is the mentions
// before that mark.
pub fn read_purpose(text: Str, format: Format, earlier: [Mention], start: Size) -> Purpose {
  before = text[(earlier.last()?.end else 0)..start]
  if not may_say_hold(before) { return :none_given }

  paragraph = formats.last_paragraph(before, format)
  words = words_in(paragraph, format)
  if earlier.last() is some(last)
      and paragraph.size == before.size
      and words.find("while") is some(at)
      and words.get(at + 1) == "holding"
      and are_filler(words[..at])
      and are_filler(words[at + 2..]) {
    return purpose_after(last, words[..at])
  }

  last_word = words.last_where(word => word is not ("down" | "the")) else return :none_given
  verb = unicode.split_suffix_where(last_word, char => cutting.is_word_char(char)).1
  if verb is "hold" | "holding" { :next_key } else { :none_given }
}

// Returns what "while holding" is for, if just the words `between` stand between `last` and it.
fn purpose_after(last: Mention, between: [Text]) -> Purpose {
  has_key = last.terms.any(term => term.is_key())
  if not has_key and last.purpose is :next_key | :last_modifiers { return :last_modifiers }
  if between.any(word => word is "," | "and" | "then") { return :next_or_last }
  if not has_key and last.purpose == :none_given { :last_modifiers } else { :last_key }
}

const markup = ascii_set("<>&*_`\\,")

// Passes over most prose by its last few words, where no markup could change what they are.
fn may_say_hold(before: Str) -> Bool {
  var rest = before.trim_end()
  while not rest.is_empty() {
    word = (rest.cut_last(' ').1 else rest).lower_ascii()
    if word.contains("hold") or word.find_in(markup) is not none or not word.is_ascii() {
      return true
    }

    if not word.words().all(each => prose.words_after_hold.has(each)) { return false }
    rest = rest[..rest.size - word.size].trim_end()
  }

  false
}

// Returns what a gap amounts to after modifiers that the reader was told to hold. `ahead` begins
// with the mark after it.
pub fn gap_after_held(text: Str, format: Format, last: Mention, gap: Gap, ahead: [Mark]) -> Gap {
  require not ahead.is_empty()

  // The modifiers of "D while holding Ctrl, press C" have their key, so they take no other.
  if last.purpose == :last_key
      and not clings(text, format, gap, ahead)
      and reaches_key(text, format, ahead) {
    return if gap is :joins(_) { gap } else { :divides }
  }

  if is_filler(text[last.end..ahead[0].start], format) { return :joins(:plus) }

  // In "Hold Ctrl (Windows) or ⌘, press D", the choice has a key, though no plus sign leads to it.
  :choice_after_remark(separator) = gap else return gap
  has_key = last.purpose != :next_key
    or (ahead is [one, next, ..] and is_filler(text[one.end..next.start], format))
  if has_key and not links.stands_alone(last, links.find_sequel(text, format, ahead)) {
    :choice(separator)
  } else {
    gap
  }
}

// Whether the marks `ahead` are written as one combination with the modifiers before the gap.
fn clings(text: Str, format: Format, gap: Gap, ahead: [Mark]) -> Bool {
  match gap {
    :choice_in_brackets(:tight_slash) => links.find_sequel(text, format, ahead) == :shared_key
    :choice_after_remark(:tight_slash) => true
    else => is_tight(gap)
  }
}

fn is_tight(gap: Gap) -> Bool { gap is :joins(:plus | :space) | :choice(:tight_slash) }

// Whether the marks begin with a combination that has a key.
fn reaches_key(text: Str, format: Format, ahead: [Mark]) -> Bool {
  for at, mark in ahead {
    if read_pieces(mark.pieces).any(term => term.is_key()) { return true }
    if not is_tight(gaps.after_first(text, format, ahead[at..])) { break }
  }

  false
}

// Makes one mention of "D while holding Ctrl", and of "J or K while holding Ctrl".
pub fn join_while_holding(
  text: Str,
  format: Format,
  take mentions: List<Mention>,
) -> List<Mention> {
  proved require are_apart(mentions) and mentions.all(mention => mention.start < mention.end)
  claim are_apart(result) and result.all(mention => mention.start < mention.end)
  claim every part in old mentions {
    any mention in result { mention.takes_in(part) }
  }

  if not mentions.any(mention => is_held_for_last(mention)) { return mentions }

  joins_last = find_joins(text, format, mentions)
  var joined = List<Mention>(), first = 0
  for at in 0..mentions.size {
    invariant 0 <= first <= at and (first == at or joins_last.get(at) == true)
    invariant every mention in joined { first > 0 and mention.end <= mentions[first - 1].end }
    invariant every part in mentions[..first] {
      any mention in joined { mention.takes_in(part) }
    }

    if joins_last.get(at + 1) == true { continue }
    parts = mentions[first..at + 1]
    joined.push(Mention {
      start: mentions[first].start,
      end: mentions[at].end,
      terms: combine(parts),
    })

    first = at + 1
  }

  joined
}

// Whether the mention begins with modifiers that belong to the one before it.
fn is_held_for_last(mention: Mention) -> Bool {
  match mention.purpose {
    :none_given | :next_key => false
    :last_key | :next_or_last =>
      mention.terms.get(count_held(mention.terms))?.separator is none | some(:then)
    :last_modifiers => true
  }
}

// Returns whether each mention is joined to the one before it.
fn find_joins(text: Str, format: Format, mentions: [Mention]) -> List<Bool> {
  claim result.size == mentions.size

  var joins_last = mentions.map(mention => is_held_for_last(mention))
  for at in reverse 1..mentions.size {
    if joins_last.get(at + 1) != true or is_held_for_last(mentions[at - 1]) { continue }

    // A comma sets the first shortcut apart in "F5, or R while holding Ctrl".
    (start, end) = (mentions[at - 1].end, mentions[at].start)
    if gaps.between(text, format, start, end) is :choice(_) and not text[start..end].has(',') {
      joins_last[at] = true
    }
  }

  joins_last
}

// Returns the terms of mentions that are joined, as they'd be written with plus signs.
fn combine(parts: [Mention]) -> List<Term> {
  claim every part in parts {
    if has_unknown(part.terms) { has_unknown(result) }
  }

  var whole = List<Term>(), pressed = List<Term>(), held = List<Term>()
  for done, part in parts {
    invariant every earlier in parts[..done] {
      if has_unknown(earlier.terms) {
        has_unknown(whole) or has_unknown(pressed) or has_unknown(held)
      }
    }

    if not is_held_for_last(part) {
      terms.attach(edit pressed, :either, part.terms)
      continue
    }

    count = count_held(part.terms)
    terms.attach(edit held, :plus, part.terms[..count])
    if count < part.terms.size {
      whole += with_modifiers(held, pressed)
      (held, pressed) = ([], copy part.terms[count..])
    }
  }

  whole + with_modifiers(held, pressed)
}

// Counts those that are in the first combination of a sequence.
fn count_held(named: [Term]) -> Size {
  for at, term in named {
    if term.is_key() or (at > 0 and term.separator == :then) { return at }
  }

  named.size
}

// Writes the modifiers `held`, and a plus sign, before each combination of `pressed`.
fn with_modifiers(held: [Term], pressed: [Term]) -> List<Term> {
  claim if has_unknown(held) or has_unknown(pressed) { has_unknown(result) }

  // With an unknown name, the shortcut is left unchanged wherever they go.
  if held.any(term => term.word is not :known(_)) { return held + pressed }

  var whole = List<Term>()
  for at, term in pressed {
    var separator = term.separator
    if not begins_combination(pressed, at) {
      // "Alt or Shift+A" is a choice of modifiers, but "Ctrl+Alt or Shift+A" wouldn't be.
      if separator == :either { separator = :tight_slash }
    } else if not has_modifiers(pressed, at, held) {
      terms.attach(edit whole, separator, held)
      separator = :plus
    }

    whole.push(Term { ..term, separator })
  }

  whole
}

fn begins_combination(named: [Term], at: Size) -> Bool {
  if shortcuts.starts_alternative(named, at) { return true }
  match named[at].separator {
    :then => true
    :space => named[at - 1].is_key()
    :nothing => named[at - 1].is_key() and named[at].is_modifier()
    :plus | :either | :tight_slash => false
  }
}

// Whether the combination that begins at `start` has all of `held` already.
fn has_modifiers(named: [Term], start: Size, held: [Term]) -> Bool {
  var end = start + 1
  while end < named.size and not begins_combination(named, end) { end += 1 }
  own = named[start..start + count_modifiers(named[start..end])]
  held.all(term => {
    term.word is :known(name) and terms.same_modifier(own, name)?.is_other_side_of(name) == false
  })
}
