// Follows a fingering's words as a person would, who only has the legends on her keys to go by.
import unicode

// A touch is the hold that completes a combination of modifiers alone.
pub type Verb = hold | release | tap | touch
pub data Move { verb: Verb, keys: List<Size> }

// Returns every key that `name` could mean. `rows` has each key's legend, or "" if it has none.
pub fn keys_called(name: Str, rows: [List<Text>]) -> List<Size> {
  var found = List<Size>(), key = 0
  for row, legends in rows {
    for column, legend in legends {
      place = "row {row + 1} key {column + 1}"
      hand = if column < legends.size.ceil_div(2) { "left" } else { "right" }
      ways: List<Text> = [place, legend, "{hand} {legend}", "{legend} at {place}"]
      if ways.any(way => unicode.equals_no_case(way, name)) { found.push(key) }
      key += 1
    }
  }

  found
}

// Returns none unless each name means exactly one key, and a combo's keys are in order.
pub fn moves_in(words: Str, rows: [List<Text>]) -> List<Move>? {
  var moves = List<Move>()
  for phrase in words.split_text(", ") {
    (word, some(names)) = phrase.trim_suffix(" together").cut(' ') else return none
    verb = try Verb.from_name(word)
    var keys = List<Size>()
    for name in names.split('+') {
      [key] = keys_called(name, rows) else return none
      keys.push(key)
    }

    if verb == :touch or not keys.is_sorted() { return none }
    if phrase.ends_with(" together") != (keys.size > 1 and verb != :release) { return none }
    if verb == :release and moves.last() == Move { verb: :hold, keys } {
      moves[moves.size - 1].verb = :touch
    } else {
      moves.push(Move { verb, keys })
    }
  }

  moves
}

expect keys_called("Shift", [["Shift", "A"], ["", "shift"]]) == [0, 3]

expect moves_in("hold right A, tap left A", [["A", "A"]])
  == [Move { verb: :hold, keys: [1] }, Move { verb: :tap, keys: [0] }]

expect moves_in("tap A", [["A", "A"]]) is none

expect moves_in("hold A+B together, release A+B", [["A", "B"]])
  == [Move { verb: :touch, keys: [0, 1] }]
