// Puts a reader's fingerings into a tutorial.
import ./fingering
import ./keyboard { Keyboard }
import ./keys { Combination }
import ./marks { Format }
import ./mentions
import ./search
import ./shortcuts { Capitals, Shortcut, Unreadable }
import ./untypable { Untypable }

pub type Part = kept([u8]) | added(Text)

// A mark that's left as it is.
pub data Warning { line_number: Int, reason: Unreadable }

// The tutorial is its parts, one after another.
pub data Annotated { parts: List<Part>, warnings: List<Warning> }

spec fn kept_bytes(parts: [Part]) -> [u8] {
  last = parts.last() else return []
  kept_bytes(parts[..parts.size - 1]) + if last is :kept(bytes) { bytes } else { [] }
}

pub fn annotate(
  board: Keyboard,
  text: Str,
  format: Format,
  capitals: Capitals = :are_legends,
) -> Annotated {
  // Without what's added, the result is the original.
  claim kept_bytes(result.parts) == text.bytes

  var parts = List<Part>(), kept_to = 0
  var warnings = List<Warning>(), fingerings = Fingerings {}, missing = Untypable.new()
  var line_number = 1, counted_to = 0
  for mention in mentions.find_all(text, format) {
    invariant 0 <= kept_to <= text.size and kept_bytes(parts) == text.bytes[..kept_to]

    line_number += text[counted_to..mention.start].count("\n")
    counted_to = mention.start
    alternatives = shortcuts.read_alternatives(mention.terms, capitals) catch reason {
      warnings.push(Warning { line_number, reason })
      continue
    }

    // The notes need no escaping, since keys are named by letters, digits and spaces.
    var notes = List<Text>()
    for shortcut in alternatives {
      found = fingerings.find(board, shortcut)
      if found is none { missing.add(shortcut, line_number) }
      presses = found else "can't be typed"
      notes.push(if alternatives.size == 1 { presses } else { "{shortcut.shown}: {presses}" })
    }

    parts.push(:kept(text.bytes[kept_to..mention.end]))
    parts.push(:added(" ({notes.join("; ")})"))
    kept_to = mention.end
  }

  if not missing.is_empty() {
    end = kept_to + body_end(text[kept_to..], format)
    parts.push(:kept(text.bytes[kept_to..end]))
    parts.push(:added(as_lines_after(text[..end], missing.section(board, format))))
    kept_to = end
  }

  parts.push(:kept(text.bytes[kept_to..]))
  Annotated { parts, warnings }
}

// Returns where the last thing that a reader sees ends.
fn body_end(text: Str, format: Format) -> Size {
  if format == :markdown { return text.size }
  lower = text.lower_ascii()
  for closing in ["</body", "</html"] {
    if lower.cut_last_text(closing) is (body, some(_)) { return body.size }
  }

  text.size
}

// Starts `lines` on a line of their own, and ends them as the lines of `text` end.
fn as_lines_after(text: Str, lines: Str) -> Text {
  separated = if text.ends_with("\n") { "{lines}" } else { "\n{lines}" }
  if text.contains("\r\n") { separated.replace("\n", "\r\n") } else { separated }
}

// The fingerings found so far, in words, since a tutorial repeats its shortcuts.
type Fingerings { known: Map<List<Combination>, Text?> = Map() }

fn Fingerings.find(edit self, board: Keyboard, shortcut: Shortcut) -> Text? {
  @known.get_or_insert_by(shortcut.combinations, () => {
    search.fewest_presses(board, shortcut.combinations)
      .map(moves => fingering.describe(board, moves))
  })
}
