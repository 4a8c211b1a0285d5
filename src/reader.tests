// Follows a fingering's words as a person would, who only has the legends on her keys to go by.
import unicode

// A touch is the hold that completes a combination of modifiers alone.
pub type Move = hold(Size) | release(Size) | tap(Size) | touch(Size)

// Returns every key that `name` could mean. `rows` has each key's legend, or "" if it has none.
pub fn keys_called(name: Str, rows: [List<Text>]) -> List<Size> {
  var found = List<Size>(), key = 0
  for row, legends in rows {
    for column, legend in legends {
      place = "row {row + 1} key {column + 1}"
      hand = if column < legends.size.ceil_div(2) { "left" } else { "right" }
      ways: List<Text> = [place, legend, "{hand} {legend}", "{legend} at {place}"]
      if ways.any(way => unicode.equals_no_case(way, name)) { found.push(key) }
      key += 1
    }
  }

  found
}

// Returns none unless each phrase is a move of exactly one key.
pub fn moves_in(words: Str, rows: [List<Text>]) -> List<Move>? {
  var moves = List<Move>()
  for phrase in words.split_text(", ") {
    (verb, name) = phrase.cut(' ')
    [key] = keys_called(try name, rows) else return none
    match verb {
      "hold" => moves.push(:hold(key))
      "tap" => moves.push(:tap(key))
      "release" if moves.last() == :hold(key) => moves[moves.size - 1] = :touch(key)
      "release" => moves.push(:release(key))
      else => return none
    }
  }

  if moves.last() is some(:hold(key)) { moves[moves.size - 1] = :touch(key) }
  moves
}

expect keys_called("Shift", [["Shift", "A"], ["", "shift"]]) == [0, 3]
expect moves_in("hold right A, tap left A", [["A", "A"]]) == [:hold(1), :tap(0)]
expect moves_in("tap A", [["A", "A"]]) is none
