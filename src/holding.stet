// Reads prose that says to hold modifiers, as "Hold <kbd>Ctrl</kbd>, then press <kbd>D</kbd>" does.
import unicode
import ./marks { Format }
import ./terms { Term }

// These may stand between a modifier that's held and the next mark.
const filler_words: List<Text> = [
  ",", "key", "keys", "down", "and", "then", "press", "tap", "hit", "the",
]

// Returns the words that a reader sees, in lower case. A comma counts as a word.
fn words_in(written: Str, format: Format) -> List<Text> {
  seen = marks.without_styling(written, format).lower_ascii().replace(",", " , ")
  unicode.words(seen).map(word => copy word)
}

pub fn is_filler(between: Str, format: Format) -> Bool {
  not marks.ends_paragraph(between, format)
    and words_in(between, format).all(word => filler_words.has(word))
}

// Whether the text before a mark ends as "hold" and "holding down the" do.
pub fn says_hold(before: Str, format: Format) -> Bool {
  words = words_in(marks.last_paragraph(before, format), format)
  last = words.last_where(word => word is not ("down" | "the")) else return false
  unicode.split_suffix_where(last, char => terms.is_word_char(char)).1 is "hold" | "holding"
}

// Counts the terms before the first key. An unknown name may be a modifier.
pub fn count_modifiers(named: [Term]) -> Size {
  named.find_where(term => term.is_key()) else named.size
}
