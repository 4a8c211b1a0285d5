// The words that may stand between the marks of one shortcut. Each list is for another place, and
// the less the text there says that the marks belong together, the less the list allows.

const verbs: List<Text> = ["press", "tap", "hit"]

// These only say that a mark is a key to press.
const key_words: List<Text> = ["the", "key", "keys"] + verbs

// "Hold" has already said that the modifiers are for the next key, so any mixture of these may come
// before it, as in "Hold Ctrl down, and then press the D key".
pub const words_after_hold: List<Text> = key_words + [",", "down", "and", "then"]

// These may stand between a mark and its plus sign, as in "the Alt button + D". A comma, "and" or
// "then" there would begin another clause.
pub const words_beside_plus: List<Text> = key_words + ["button"]

// With no "hold" before a modifier, just these whole phrases join it to the next mark, since
// "Alt, then F" is a sequence.
pub const joining_phrases: List<Text> =
  ["and", "key and press", "while pressing", "key +"] + verbs.map(verb => "and {verb}")
