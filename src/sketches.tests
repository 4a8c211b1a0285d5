// Helpers that read pieces of tutorials. In a page, « and » stand for <kbd> tags. A sketch has
// square brackets for them, which are easier to type where they aren't needed for themselves.
import ./formats { Format }
import ./grouping
import ./keys { Combination }
import ./layout
import ./marks
import ./sample_layouts { split34 }
import ./shortcuts { Shortcut }
import ./splitting
import ./tutorial

pub fn as_page(sketch: Str) -> Text { sketch.replace("[", "«").replace("]", "»") }

pub fn with_tags(page: Str) -> Text { page.replace("«", "<kbd>").replace("»", "</kbd>") }

// Returns the alternatives of each mention. One that's left unchanged has none.
fn shortcuts_in(page: Str, format: Format) -> List<List<Shortcut>> {
  grouping.find_all(with_tags(page), format).map(mention => {
    shortcuts.read_alternatives(mention.terms) catch _ { [] }
  })
}

// The same, as the combinations of each alternative.
pub fn page_meanings(page: Str, format: Format = :markdown) -> List<List<List<Combination>>> {
  shortcuts_in(page, format).map(alternatives => alternatives.map(it => it.combinations))
}

// Returns how each mention is read, or "?" for one that's left unchanged.
pub fn page_readings(page: Str, format: Format = :markdown) -> List<Text> {
  shortcuts_in(page, format).map(alternatives => {
    if alternatives.is_empty() { "?" } else { alternatives.map(it => it.shown).join(" or ") }
  })
}

pub fn readings(sketch: Str, format: Format = :markdown) -> List<Text> {
  page_readings(as_page(sketch), format)
}

// Returns the combinations that a mark's text spells, if it's just one shortcut.
pub fn read_whole(text: Str) -> List<Combination>? {
  [only] =
    shortcuts.read_alternatives(splitting.split(text)) catch _ { return none } else return none
  only.combinations
}

// Windows's editors begin a file with a byte-order mark, and end its lines with CR LF.
pub fn as_file(text: Str, is_from_windows: Bool) -> Text {
  if is_from_windows { "\u{feff}" + text.replace("\n", "\r\n") } else { text }
}

// In `outline`, S is a mark that a reader sees, K is one that has a backtick in it, and H is one
// that's hidden. Expects just the first two kinds to be found, and a list to go at the very end.
pub fn expect_seen(outline: Str, is_from_windows: Bool = false) {
  page = outline.replace("S", "«S»").replace("K", "«`»").replace("H", "«H»")
  file = as_file(with_tags(page), is_from_windows)
  found = marks.find_all(file, :markdown).flat_map(mark => mark.pieces.map(piece => piece.text))
  seen = outline.char_list().filter(char => char is 'S' | 'K').map(char => "{char}")
  expect (outline, found.join("")) == (outline, seen.join("").replace("K", "`"))
  expect (outline, marks.body_end(file, 0, :markdown)) == (outline, file.size)
}

// Returns the tutorial as it's printed, for the keyboard that `description` gives.
pub fn rewritten(text: Str, format: Format = :markdown, description: Str = split34) -> Text {
  var output = List<u8>()
  for part in tutorial.annotate(layout.parse(description), text, format).parts {
    match part {
      :kept(bytes) => output.extend(bytes)
      :note(added) | :list(added) => output.extend(added)
    }
  }

  output.into_text() else panic("a note split a character")
}
