// Puts a reader's fingerings into a tutorial.
import ./fingering
import ./keyboard { Keyboard }
import ./keys { Combination }
import ./marks { Format }
import ./mentions
import ./search
import ./shortcuts { Shortcut, Unreadable }

pub type Part = kept([u8]) | added(Text)

// A mark that's left as it is.
pub data Warning { line_number: Int, reason: Unreadable }

// The tutorial is its parts, one after another.
pub data Annotated { parts: List<Part>, warnings: List<Warning> }

spec fn kept_bytes(parts: [Part]) -> [u8] {
  last = parts.last() else return []
  kept_bytes(parts[..parts.size - 1]) + if last is :kept(bytes) { bytes } else { [] }
}

pub fn annotate(board: Keyboard, text: Str, format: Format) -> Annotated {
  // Without what's added, the result is the original.
  claim kept_bytes(result.parts) == text.bytes

  var parts = List<Part>(), kept_to = 0
  var warnings = List<Warning>(), fingerings = Fingerings {}
  var line_number = 1, counted_to = 0
  for mention in mentions.find_all(text, format) {
    invariant 0 <= kept_to <= text.size and kept_bytes(parts) == text.bytes[..kept_to]

    line_number += text[counted_to..mention.start].count("\n")
    counted_to = mention.start
    alternatives = shortcuts.read_alternatives(mention.terms) catch reason {
      warnings.push(Warning { line_number, reason })
      continue
    }

    parts.push(:kept(text.bytes[kept_to..mention.end]))
    parts.push(:added(fingerings.note_for(board, alternatives)))
    kept_to = mention.end
  }

  parts.push(:kept(text.bytes[kept_to..]))
  Annotated { parts, warnings }
}

// The fingerings found so far, in words, since a tutorial repeats its shortcuts.
type Fingerings { known: Map<List<Combination>, Text?> = Map() }

fn Fingerings.find(edit self, board: Keyboard, shortcut: Shortcut) -> Text? {
  @known.get_or_insert_by(shortcut.combinations, () => {
    search.fewest_presses(board, shortcut.combinations)
      .map(moves => fingering.describe(board, moves))
  })
}

// The note needs no escaping, since keys are named by letters, digits and spaces.
fn Fingerings.note_for(edit self, board: Keyboard, alternatives: [Shortcut]) -> Text {
  var notes = List<Text>()
  for shortcut in alternatives {
    presses = @find(board, shortcut) else "can't be typed"
    notes.push(if alternatives.size == 1 { presses } else { "{shortcut.shown}: {presses}" })
  }

  " ({notes.join("; ")})"
}
