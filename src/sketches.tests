// Helpers that read pieces of tutorials. In a page, « and » stand for <kbd> tags. A sketch has
// square brackets for them, which are easier to type where they aren't needed for themselves.
import ./formats { Format }
import ./grouping
import ./keys { Combination }
import ./shortcuts { Shortcut }
import ./splitting

pub fn as_page(sketch: Str) -> Text { sketch.replace("[", "«").replace("]", "»") }

pub fn with_tags(page: Str) -> Text { page.replace("«", "<kbd>").replace("»", "</kbd>") }

// Returns the alternatives of each mention. One that's left unchanged has none.
fn shortcuts_in(page: Str, format: Format) -> List<List<Shortcut>> {
  grouping.find_all(with_tags(page), format).map(mention => {
    shortcuts.read_alternatives(mention.terms) catch _ { [] }
  })
}

// The same, as the combinations of each alternative.
pub fn page_meanings(page: Str, format: Format = :markdown) -> List<List<List<Combination>>> {
  shortcuts_in(page, format).map(alternatives => alternatives.map(it => it.combinations))
}

// Returns how each mention is read, or "?" for one that's left unchanged.
pub fn page_readings(page: Str, format: Format = :markdown) -> List<Text> {
  shortcuts_in(page, format).map(alternatives => {
    if alternatives.is_empty() { "?" } else { alternatives.map(it => it.shown).join(" or ") }
  })
}

pub fn readings(sketch: Str, format: Format = :markdown) -> List<Text> {
  page_readings(as_page(sketch), format)
}

// Returns the combinations that a mark's text spells, if it's just one shortcut.
pub fn read_whole(text: Str) -> List<Combination>? {
  [only] =
    shortcuts.read_alternatives(splitting.split(text)) catch _ { return none } else return none
  only.combinations
}
