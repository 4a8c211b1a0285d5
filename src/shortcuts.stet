// Reads terms as combinations, sequences and alternatives.
import ./keys { Combination, Modifiers, Name }
import ./terms { Separator, Term, Word, has_unknown }

// One combination, or a sequence of them. `shown` is as safe to print as a Name's.
pub data Shortcut { combinations: List<Combination>, shown: Text }

pub type Unreadable = unknown_name(Text) | not_a_shortcut | incomplete | both_sides

// Most tutorials write G for the key with that legend. Vim's and Emacs's mean Shift too.
pub type Capitals = are_legends | need_shift

// The place of one name in a shortcut, which several may share, as in "Ctrl/Cmd+C".
type Place { separator: Separator, choices: List<Name> }

// Returns each of the alternatives that the terms spell. There's at least one.
pub fn read_alternatives(terms: [Term], capitals: Capitals = :are_legends) -> List<Shortcut> {
  // A name that isn't known never gets a guess.
  claim if has_unknown(terms) { fails }

  var alternatives = List<List<Place>>()
  for at, term in terms {
    name = match term.word {
      :known(name) => name
      :unknown(word) => fail Unreadable.unknown_name(word)
      :blank => fail Unreadable.not_a_shortcut
      :missing_part => fail Unreadable.incomplete
    }

    if starts_alternative(terms, at) { alternatives.push([]) }
    edit places = alternatives[alternatives.size - 1]
    if not places.is_empty() and term.separator is :either | :tight_slash {
      edit choices = places[places.size - 1].choices
      if not choices.any(choice => type_the_same(choice, name, capitals)) { choices.push(name) }
    } else {
      places.push(Place { separator: term.separator, choices: [name] })
    }
  }

  if alternatives.is_empty() { fail Unreadable.not_a_shortcut }
  alternatives.flat_map(places => expand(places, capitals))
}

fn type_the_same(one: Name, other: Name, capitals: Capitals) -> Bool {
  one.meaning == other.meaning and (capitals == :are_legends or one.is_capital == other.is_capital)
}

// Whether a whole new shortcut begins at this term. After "or" or a slash it does, unless the term
// only stands in for the name before it, as in "Ctrl or Cmd+C" and "Alt+Left/Right".
pub fn starts_alternative(terms: [Term], at: Size) -> Bool {
  if at == 0 { return true }
  if terms[at].separator is not (:either | :tight_slash) { return false }
  is_tight = terms[at].separator == :tight_slash

  // A name that isn't known may be a modifier too, as in "Ctrl or Apple+C".
  if terms[at - 1].is_modifier() and not terms[at].is_key() {
    is_pair = is_tight or are_counterparts(terms[at - 1].word, terms[at].word)
    return not is_pair and terms[at - 1].separator is :plus | :nothing
  }

  (:known(before), :known(after)) = (terms[at - 1].word, terms[at].word) else return not is_tight
  (some(one), some(other)) = (before.meaning.key, after.meaning.key) else return true

  // "Shift+F3/F3" has a key with its modifier and without, but "Ctrl+Enter/Return" has two names.
  if before.meaning == after.meaning {
    drops_shift = before.is_capital and terms.get(at - 2)?.is_shift() == true  // Shift+A/a
    return before == after or drops_shift or not is_tight
  }

  not (are_related(one, other) or (is_tight and are_alike(one, other)))
}

fn is_for_mac(name: Name) -> Bool { name.shown is "Cmd" | "Command" | "Option" | "Opt" }

// Whether one is a Mac's modifier and the other does its job elsewhere. That tells
// "Shift+Ctrl or Cmd+P" from "Alt+Shift or Win+Space".
fn are_counterparts(one: Word, other: Word) -> Bool {
  (:known(first), :known(second)) = (one, other) else return false
  if is_for_mac(first) == is_for_mac(second) { return false }
  both = first.meaning.modifiers.union(second.meaning.modifiers)
  mac = if is_for_mac(first) { first } else { second }
  first.meaning == second.meaning
    or (mac.meaning.modifiers.gui and both == Modifiers { ctrl: true, gui: true })
}

// Keys that are written as a set, which shares its modifiers even across spaces.
const families: List<List<Text>> = [
  ["Left", "Right", "Up", "Down"],
  ["Home", "End"],
  ["Backspace", "Delete"],
  ["LeftBracket", "RightBracket"],
  ["Equals", "Minus"],
  ["0", "1", "2", "3", "4", "5", "6", "7", "8", "9"],
]

fn are_related(one: Str, other: Str) -> Bool {
  families.any(group => group.has(one) and group.has(other))
    or (keys.stem_of(one) is some(stem) and keys.stem_of(other) == stem)
}

// "Ctrl+C/V" and "Alt+F1/F2" share their modifier, but "Ctrl+C/Esc" doesn't.
fn are_alike(one: Str, other: Str) -> Bool {
  (keys.types_character(one) and keys.types_character(other))
    or (keys.is_function_key(one) and keys.is_function_key(other))
}

// Choices of modifiers go together in order, so "Ctrl/Cmd+K Ctrl/Cmd+C" has two readings and not
// four, and so do choices of keys. Each choice of modifiers goes with each choice of keys.
fn expand(places: [Place], capitals: Capitals) -> List<Shortcut> {
  var shortcuts = List<Shortcut>()
  for modifier_choice in 0..count_choices(places, of_modifiers: true) {
    for key_choice in 0..count_choices(places, of_modifiers: false) {
      chosen = places.map(place => {
        choice = if place.choices[0].is_modifier() { modifier_choice } else { key_choice }
        (place.separator, place.choices[if place.choices.size == 1 { 0 } else { choice }])
      })

      shortcuts.push(read_sequence(chosen, capitals))
    }
  }

  shortcuts
}

fn count_choices(places: [Place], of_modifiers: Bool) -> Int {
  var count = 1
  for place in places {
    if place.choices.size == 1 or place.choices[0].is_modifier() != of_modifiers { continue }
    if count > 1 and count != place.choices.size { fail Unreadable.not_a_shortcut }
    count = place.choices.size
  }

  count
}

fn read_sequence(names: [(Separator, Name)], capitals: Capitals) -> Shortcut {
  var combinations = List<Combination>(), shown = ""
  for at, (separator, name) in names {
    if separator == :plus and at > 0 and names[at - 1].1.is_other_side_of(name) {
      fail Unreadable.both_sides
    }

    if edit combinations.last() is some(last) and continues(last, separator, name) {
      last = Combination { ..name.meaning, modifiers: last.modifiers.union(name.meaning.modifiers) }
      shown.add("+")
    } else {
      if not combinations.is_empty() { shown.add(" then ") }
      combinations.push(name.meaning)
    }

    // Even in those editors, Ctrl with a letter ignores its case.
    edit modifiers = combinations[combinations.size - 1].modifiers
    if capitals == :need_shift and name.is_capital and not modifiers.ctrl and not modifiers.shift {
      modifiers.shift = true
      shown.add("Shift+")
    }

    shown.add(name.shown)
  }

  Shortcut { combinations, shown }
}

// Whether `name` is part of the combination before it, or else begins the next.
fn continues(before: Combination, separator: Separator, name: Name) -> Bool {
  if before.key is none {
    // A modifier that's repeated, as in "Shift Shift", is pressed twice.
    if separator == :then or before == name.meaning { return false }

    // One that's repeated among others means that "Ctrl+Shift/Cmd+Shift+P" was split wrongly.
    if name.is_modifier() and before.modifiers.has_all(name.meaning.modifiers) {
      fail Unreadable.not_a_shortcut
    }

    return true
  }

  // A combination has one key, so "A+B" isn't one, and ":w" is text. But "⌘K⌘C" is a sequence.
  if separator == :plus or (separator == :nothing and not name.is_modifier()) {
    fail Unreadable.not_a_shortcut
  }

  false
}
