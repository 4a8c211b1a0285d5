// A shortcut as it's written: a list of names, each with what separates it from the one before.
import ./keys { Name }

pub type Separator =
  | space        // Ctrl C, g g
  | nothing      // ⌘C
  | plus         // Ctrl+C, Ctrl-C
  | then         // Ctrl+K, V
  | either       // F5 or Ctrl+R
  | tight_slash  // Ctrl/Cmd

// A blank stands for a mark with no text to read, or one that's never closed.
// `missing_part` stands for a part of the shortcut that's in the prose, or in another mention.
pub type Word = known(Name) | unknown(Text) | blank | missing_part

// Whether a key is written with just its name, or just its symbol.
pub type Spelling = name | symbol(Char) | other

// A word, and what separates it from the one before. The first has a space.
pub data Term { separator: Separator, word: Word, spelling: Spelling = :other }

pub spec fn has_unknown(terms: [Term]) -> Bool {
  any term in terms { term.word is not :known(_) }
}

// Adds `part` to `whole`, with `separator` between them.
pub fn attach(edit whole: List<Term>, separator: Separator, part: [Term]) {
  claim if has_unknown(old whole) or has_unknown(part) { has_unknown(whole) }

  for at, term in part {
    whole.push(if at == 0 { Term { ..term, separator } } else { term })
  }
}

pub fn word_for(spelling: Str) -> Word {
  if keys.find(spelling) is some(name) { :known(name) } else { :unknown(spelling) }
}

pub fn Term.is_modifier(self) -> Bool { @word is :known(name) and name.is_modifier() }

pub fn Term.is_key(self) -> Bool { @word is :known(name) and not name.is_modifier() }

pub fn Term.is_shift(self) -> Bool {
  @word is :known(name) and name.is_modifier() and name.meaning.modifiers.shift
}

pub fn follows_modifier(terms: [Term]) -> Bool { terms.last()?.is_modifier() == true }

// Whether `word` is one of the modifiers that end `terms`, and so begins another combination.
pub fn repeats_modifier(terms: [Term], word: Word) -> Bool {
  word is :known(name) and same_modifier(terms, name) is not none
}

// Among the modifiers that end `terms`, returns the last that means what `name` does.
pub fn same_modifier(terms: [Term], name: Name) -> Name? {
  for term in reverse terms {
    if not term.is_modifier() { break }
    if term.word is :known(earlier) and earlier.meaning == name.meaning { return earlier }
  }

  none
}

// Counts the terms before the first key. An unknown name may be a modifier.
pub fn count_modifiers(named: [Term]) -> Size {
  named.find_where(term => term.is_key()) else named.size
}
