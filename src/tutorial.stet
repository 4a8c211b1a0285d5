// Puts a reader's fingerings into a tutorial.
import ./fingering
import ./formats { Format }
import ./grouping
import ./keyboard { Keyboard }
import ./keys { Combination }
import ./marks
import ./mentions { Mention }
import ./problem { Obstacle }
import ./search
import ./short
import ./shortcuts { Capitals, Shortcut, Unreadable }
import ./terms { has_unknown }
import ./untypable { Untypable }

// In a short note, neighboring moves share their verb.
pub type Wording = full | short

pub type Part = kept([u8]) | note(Text) | list(Text)

// A mark that's left as it is.
pub data Warning { line_number: Int, reason: Unreadable }

// The tutorial is its parts, one after another. `missing` is what its list was written from.
pub data Annotated { parts: List<Part>, warnings: List<Warning>, missing: Untypable }

spec fn kept_bytes(parts: [Part]) -> [u8] {
  last = parts.last() else return []
  kept_bytes(parts[..parts.size - 1]) + if last is :kept(bytes) { bytes } else { [] }
}

// Each note comes just after a whole mention, all of whose names are known.
spec fn has_no_stray_note(parts: [Part], found: [Mention]) -> Bool {
  last = parts.last() else return true
  before = parts[..parts.size - 1]
  is_in_place = any mention in found {
    mention.end == kept_bytes(before).size and not has_unknown(mention.terms)
  }

  has_no_stray_note(before, found) and (last is not :note(_) or is_in_place)
}

spec fn line_at(text: [u8], at: Size) -> Int {
  1 + text[..min(at, text.size)].count(byte => byte == '\n')
}

spec fn are_typed_or_listed(
  board: Keyboard,
  wording: Wording,
  alternatives: [Shortcut],
  line_number: Int,
  missing: Untypable,
) -> Bool {
  every shortcut in alternatives {
    words_for(board, wording, shortcut.combinations) is :words(_)
      or missing.lists(shortcut.combinations, line_number)
  }
}

pub fn annotate(
  board: Keyboard,
  text: Str,
  format: Format,
  capitals: Capitals = :are_legends,
  wording: Wording = :full,
) -> Annotated {
  // Without what's added, the result is the original.
  claim kept_bytes(result.parts) == text.bytes
  claim has_no_stray_note(result.parts, grouping.find_all(text, format))

  // Each shortcut that has no fingering is listed, with every line that it's on.
  claim every mention in grouping.find_all(text, format) {
    if shortcuts.read_alternatives(mention.terms, capitals) returns alternatives {
      are_typed_or_listed(
        board,
        wording,
        alternatives,
        line_at(text.bytes, mention.start),
        result.missing,
      )
    }
  }

  claim result.missing.is_empty() or result.parts.any(part => part is :list(_))

  var parts = List<Part>(), kept_to = 0
  var warnings = List<Warning>(), missing = Untypable.new()
  var fingerings = Fingerings { board, wording }
  var line_number = 1, counted_to = 0
  found = grouping.find_all(text, format)
  for at, mention in found {
    invariant 0 <= kept_to <= text.size and kept_bytes(parts) == text.bytes[..kept_to]
    invariant 0 <= counted_to <= text.size and line_number == line_at(text.bytes, counted_to)
    invariant has_no_stray_note(parts, found)
    invariant fingerings.board == board and fingerings.wording == wording
    invariant every earlier in found[..at] {
      if shortcuts.read_alternatives(earlier.terms, capitals) returns read {
        are_typed_or_listed(board, wording, read, line_at(text.bytes, earlier.start), missing)
      }
    }

    line_number += text.bytes[counted_to..mention.start].count(byte => byte == '\n')
    counted_to = mention.start
    alternatives = shortcuts.read_alternatives(mention.terms, capitals) catch reason {
      warnings.push(Warning { line_number, reason })
      continue
    }

    note = write_note(edit fingerings, edit missing, alternatives, line_number)
    parts.push(:kept(text.bytes[kept_to..mention.end]))
    parts.push(:note(note))
    kept_to = mention.end
  }

  if not missing.is_empty() {
    end = marks.body_end(text, kept_to, format)
    parts.push(:kept(text.bytes[kept_to..end]))
    parts.push(:list(as_lines_after(text[..end], missing.section(board, format))))
    kept_to = end
  }

  parts.push(:kept(text.bytes[kept_to..]))
  Annotated { parts, warnings, missing }
}

// A note needs no escaping, since keys are named by letters, digits and spaces, and only a plus
// sign joins those of a combo.
fn write_note(
  edit fingerings: Fingerings,
  edit missing: Untypable,
  alternatives: [Shortcut],
  line_number: Int,
) -> Text {
  claim fingerings.board == old fingerings.board and fingerings.wording == old fingerings.wording
  claim are_typed_or_listed(
    fingerings.board, fingerings.wording, alternatives, line_number, missing,
  )
  claim every other: List<Combination> {
    every line: Int {
      if (old missing).lists(other, line) { missing.lists(other, line) }
    }
  }

  var notes = List<Text>()
  for shortcut in alternatives {
    presses = match take fingerings.find(shortcut.combinations) {
      :words(words) => words
      :impossible(obstacle) => {
        missing.add(shortcut, obstacle, line_number)
        "can't be typed"
      }
    }

    notes.push(if alternatives.size == 1 { presses } else { "{shortcut.shown}: {presses}" })
  }

  " ({notes.join("; ")})"
}

// Starts `lines` on a line of their own, and ends them as the lines of `text` end.
fn as_lines_after(text: Str, lines: Str) -> Text {
  separated = if text.ends_with("\n") { "{lines}" } else { "\n{lines}" }
  if text.contains("\r\n") { separated.replace("\n", "\r\n") } else { separated }
}

type Answer = words(Text) | impossible(Obstacle)

fn words_for(board: Keyboard, wording: Wording, combinations: [Combination]) -> Answer {
  match search.fewest_presses(board, combinations) {
    :found(moves) if wording == :short => :words(short.describe(board, moves))
    :found(moves) => :words(fingering.describe(board, moves))
    :impossible(obstacle) => :impossible(obstacle)
  }
}

// The fingerings found so far, in words, since a tutorial repeats its shortcuts.
type Fingerings { board: Keyboard, wording: Wording, known: Map<List<Combination>, Answer> = Map() }
  claim every combinations, words in @known { words == words_for(@board, @wording, combinations) }

fn Fingerings.find(edit self, combinations: [Combination]) -> Answer {
  // A shortcut that's repeated gets the fingering that a new search would give.
  claim result == words_for(@board, @wording, combinations)
  claim @board == old @board and @wording == old @wording

  @known.get_or_insert_by(combinations, () => words_for(@board, @wording, combinations))
}
