// A sketch is a piece of a tutorial, with square brackets for <kbd> tags.
import ./formats { Format }
import ./grouping
import ./shortcuts

// Returns how each mention is read, or "?" for one that's left unchanged.
pub fn readings(sketch: Str, format: Format = :markdown) -> List<Text> {
  page_readings(sketch.replace("[", "«").replace("]", "»"), format)
}

// The same with « and » for the tags, where square brackets are needed for themselves.
pub fn page_readings(page: Str, format: Format = :markdown) -> List<Text> {
  grouping.find_all(with_tags(page), format).map(mention => {
    alternatives = shortcuts.read_alternatives(mention.terms) catch _ { return "?" }
    alternatives.map(shortcut => shortcut.shown).join(" or ")
  })
}

pub fn with_tags(page: Str) -> Text { page.replace("«", "<kbd>").replace("»", "</kbd>") }
