// Takes square brackets for <kbd> tags, and returns how each mention is read.
fn readings(sketch: Str) -> List<Text> {
  text = sketch.replace("[", "<kbd>").replace("]", "</kbd>")
  find_all(text, :markdown).map(mention => {
    alternatives = shortcuts.read_alternatives(mention.terms) catch _ { return "?" }
    alternatives.map(shortcut => shortcut.shown).join(" or ")
  })
}

test "a combination may have a mark for each key" {
  sketch = each(
    "[Ctrl]+[C]",
    "[Ctrl] +\n[C]",
    "[Ctrl]-[C]",
    "[⌃][C]",
    "[Ctrl+][C]",
    "[Ctrl]&nbsp;[C]",
    "[[Ctrl] + [C]]",
    "[\n[Ctrl]\n[C]\n]",
    "[Ctrl+[C]]",
    "[Ctrl] and [C]",
    "hold [Ctrl] and press [C]",
  )

  expect readings(sketch) == ["Ctrl+C"]
}

test "punctuation in a mark of its own is a key" {
  expect readings(each("[Ctrl]+[+]", "[Ctrl] [+]", "[[Ctrl][+]]")) == ["Ctrl+Plus"]
  expect readings("[Ctrl] [+] [A]") == ["Ctrl+Plus then A"]
  expect readings(each("[g][,][x]", "[[g], [,], [x]]")) == ["G then Comma then X"]
  expect readings("[⌘+] [⌘-]") == ["Cmd+Plus then Cmd+Minus"]
  expect readings("[⌘+]/[⌘-]") == ["Cmd+Plus", "Cmd+Minus"]
}

test "sequences, and alternatives that share a key, are joined" {
  expect readings(each("[Ctrl]+[K] [Ctrl]+[C]", "[Ctrl+K], then [Ctrl+C]"))
    == ["Ctrl+K then Ctrl+C"]
  expect readings(each("[Ctrl]/[Cmd]+[C]", "[Ctrl] or [Cmd] + [C]")) == ["Ctrl+C or Cmd+C"]
  expect readings("[Alt]+[↑]/[↓]") == ["Alt+Up or Alt+Down"]
}

test "other marks stay apart" {
  between = each(", ", " | ", "\n", " or ", " and ", " to copy, ", " and press ", "\n- ", "\n\n+ ")
  expect readings("[Ctrl+C]{between}[Esc]") == ["Ctrl+C", "Esc"]
  expect readings("[:wq] then [Enter]") == ["?", "Enter"]
}

test "an unknown name takes its whole combination with it" {
  expect readings(each("[Fn]+[F5]", "[Ctrl]+[Click]")) == ["?"]
}
