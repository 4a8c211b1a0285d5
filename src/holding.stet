// Reads prose that says to hold modifiers, as "Hold <kbd>Ctrl</kbd>, then press <kbd>D</kbd>" does.
import unicode
import ./cutting
import ./marks { Format }
import ./mentions { Purpose }
import ./shortcuts
import ./terms { Term, has_unknown }

// These may stand between a modifier that's held and the next mark.
const filler_words: List<Text> = [
  ",", "key", "keys", "down", "and", "then", "press", "tap", "hit", "the",
]

// Returns the words that a reader sees, in lower case. A comma counts as a word.
fn words_in(written: Str, format: Format) -> List<Text> {
  seen = marks.without_styling(written, format).lower_ascii().replace(",", " , ")
  unicode.words(seen).map(word => copy word)
}

fn are_filler(words: [Text]) -> Bool { words.all(word => filler_words.has(word)) }

pub fn is_filler(between: Str, format: Format) -> Bool {
  not marks.ends_paragraph(between, format) and are_filler(words_in(between, format))
}

// What the shortcut before those words has got to.
pub type Earlier = no_mark | modifiers | held_modifiers | key

// `before` is all the text since the last mark.
pub fn read_purpose(before: Str, format: Format, earlier: Earlier) -> Purpose {
  if not may_say_hold(before) { return :none_given }

  paragraph = marks.last_paragraph(before, format)
  words = words_in(paragraph, format)
  if earlier != :no_mark
      and paragraph.size == before.size
      and words.find("while") is some(at)
      and words.get(at + 1) == "holding"
      and are_filler(words[..at])
      and are_filler(words[at + 2..]) {
    if earlier == :held_modifiers { return :last_modifiers }
    if words[..at].any(word => word is "," | "and" | "then") { return :next_or_last }
    return if earlier == :modifiers { :last_modifiers } else { :last_key }
  }

  last = words.last_where(word => word is not ("down" | "the")) else return :none_given
  verb = unicode.split_suffix_where(last, char => cutting.is_word_char(char)).1
  if verb is "hold" | "holding" { :next_key } else { :none_given }
}

const markup = ascii_set("<>&*_`\\,")

// Passes over most prose by its last few words, where no markup could change what they are.
fn may_say_hold(before: Str) -> Bool {
  var rest = before.trim_end()
  while not rest.is_empty() {
    word = (rest.cut_last(' ').1 else rest).lower_ascii()
    if word.contains("hold") or word.find_in(markup) is not none or not word.is_ascii() {
      return true
    }

    if not word.words().all(each => filler_words.has(each)) { return false }
    rest = rest[..rest.size - word.size].trim_end()
  }

  false
}

// Counts the terms before the first key. An unknown name may be a modifier.
pub fn count_modifiers(named: [Term]) -> Size {
  named.find_where(term => term.is_key()) else named.size
}

// Counts those that are in the first combination of a sequence.
pub fn count_held(named: [Term]) -> Size {
  for at, term in named {
    if term.is_key() or (at > 0 and term.separator == :then) { return at }
  }

  named.size
}

// Writes the modifiers `held`, and a plus sign, before each combination of `pressed`.
pub fn with_modifiers(held: [Term], pressed: [Term]) -> List<Term> {
  claim if has_unknown(held) or has_unknown(pressed) { has_unknown(result) }

  // With an unknown name, the shortcut is left unchanged wherever they go.
  if held.any(term => term.word is not :known(_)) { return held + pressed }

  var whole = List<Term>()
  for at, term in pressed {
    var separator = term.separator
    if not begins_combination(pressed, at) {
      // "Alt or Shift+A" is a choice of modifiers, but "Ctrl+Alt or Shift+A" wouldn't be.
      if separator == :either { separator = :tight_slash }
    } else if not has_modifiers(pressed, at, held) {
      terms.attach(edit whole, separator, held)
      separator = :plus
    }

    whole.push(Term { ..term, separator })
  }

  whole
}

fn begins_combination(named: [Term], at: Size) -> Bool {
  if shortcuts.starts_alternative(named, at) { return true }
  match named[at].separator {
    :then => true
    :space => named[at - 1].is_key()
    :nothing => named[at - 1].is_key() and named[at].is_modifier()
    :plus | :either | :tight_slash => false
  }
}

// Whether the combination that begins at `start` has all of `held` already.
fn has_modifiers(named: [Term], start: Size, held: [Term]) -> Bool {
  var end = start + 1
  while end < named.size and not begins_combination(named, end) { end += 1 }
  own = named[start..start + count_modifiers(named[start..end])]
  held.all(term => {
    term.word is :known(name) and terms.same_modifier(own, name)?.is_other_side_of(name) == false
  })
}
