import ./layout

const split34: Str = embed "../examples/split34.layout"

fn rewritten(text: Str, format: Format = :markdown) -> Text {
  var output = List<u8>()
  for part in annotate(layout.parse(split34), text, format).parts {
    match part {
      :kept(bytes) => output.extend(bytes)
      :added(note) => output.extend(note)
    }
  }

  output.into_text() else panic("a note split a character")
}

test "a fingering follows its shortcut" {
  expect rewritten("Save: <kbd>Ctrl</kbd>+<kbd>S</kbd>.\r\nQuit: <kbd>⎋</kbd>", each(Format.all))
    == "Save: <kbd>Ctrl</kbd>+<kbd>S</kbd> (hold K, tap S).\r\nQuit: <kbd>⎋</kbd> (hold Space, tap Q)"
}

test "each alternative is named" {
  expect rewritten("<kbd>Ctrl/⌘+,</kbd>")
    == "<kbd>Ctrl/⌘+,</kbd> (Ctrl+Comma: hold D, tap Comma; Cmd+Comma: hold A, tap Comma)"
}

test "what can't be read stays unchanged, with a warning" {
  text = "<kbd>Fn</kbd>+<kbd>F5</kbd>\n\n<kbd>A+B</kbd> and\n<kbd>Ctrl"
  expect rewritten(text) == text
  expect annotate(layout.parse(split34), text, :markdown).warnings == [
    Warning { line_number: 1, reason: :unknown_name("Fn") },
    Warning { line_number: 3, reason: :not_a_shortcut },
    Warning { line_number: 4, reason: :not_a_shortcut },
  ]
}

test "text without marks comes back as it is" (text: Text, format: Format) {
  if not text.lower_ascii().contains("<kbd") { expect rewritten(text, format) == text }
}
