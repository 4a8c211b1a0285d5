import ./layout
import ./sample_layouts { split34 }
import ./sketches { rewritten }

test "a fingering follows its shortcut" {
  expect rewritten("Save: <kbd>Ctrl</kbd>+<kbd>S</kbd>.\r\nQuit: <kbd>⎋</kbd>", each(Format.all))
    == "Save: <kbd>Ctrl</kbd>+<kbd>S</kbd> (hold K, tap S).\r\nQuit: <kbd>⎋</kbd> (hold Space, tap Q)"
}

test "each alternative is named" {
  expect rewritten("<kbd>Ctrl/⌘+,</kbd>")
    == "<kbd>Ctrl/⌘+,</kbd> (Ctrl+Comma: hold D, tap Comma; Cmd+Comma: hold A, tap Comma)"
}

test "what can't be read stays unchanged, with a warning" {
  text = "<kbd>Fn</kbd>+<kbd>F5</kbd>\n\n<kbd>A+B</kbd> and\n<kbd>Ctrl"
  expect rewritten(text) == text
  expect annotate(layout.parse(split34), text, :markdown).warnings == [
    Warning { line_number: 1, reason: :unknown_name("Fn") },
    Warning { line_number: 3, reason: :not_a_shortcut },
    Warning { line_number: 4, reason: :not_a_shortcut },
  ]
}

test "what can't be typed is listed once, with its lines and the reason" {
  text = """
    <kbd>Ctrl+A</kbd>, <kbd>^a</kbd>
    <kbd>Ctrl+B or Ins</kbd>
    <kbd>Alt+B</kbd>, <kbd>C-a</kbd>
    """
  expect rewritten(text, description: "layer base\nA(Ctrl) B") == """
    <kbd>Ctrl+A</kbd> (can't be typed), <kbd>^a</kbd> (can't be typed)
    <kbd>Ctrl+B or Ins</kbd> (Ctrl+B: hold A, tap B; Ins: can't be typed)
    <kbd>Alt+B</kbd> (can't be typed), <kbd>C-a</kbd> (can't be typed)

    ## Shortcuts that this keyboard can't type

    - Ctrl+A (lines 1, 3): its keys are in the layout, but no order of presses reaches it
    - Ins (line 2): no key types Insert
    - Alt+B (line 3): no key gives Alt

    """
}

test "in HTML, the list is inside the body, and its lines end as the others do" {
  expect rewritten("<body><kbd>F13</kbd>\r\n</BODY></html>", :html).split_text("\r\n") == [
    "<body><kbd>F13</kbd> (can't be typed)",
    "<h2>Shortcuts that this keyboard can't type</h2>",
    "<ul>",
    "<li>F13 (line 1): no key types F13</li>",
    "</ul>",
    "</BODY></html>",
  ]
}

test "the list isn't hidden in a comment, a script or an attribute" {
  decoy = each("<!-- </body> -->", "<script>'</body>'</script>", "<a title='</html>'></a>")
  list = """
    <h2>Shortcuts that this keyboard can't type</h2>
    <ul>
    <li>F13 (line 1): no key types F13</li>
    </ul>
    """
  noted = "<kbd>F13</kbd> (can't be typed)"
  expect rewritten("<kbd>F13</kbd>{decoy}", :html) == "{noted}{decoy}\n{list}\n"
  closing = each("</body>", "</html>")
  expect rewritten("<kbd>F13</kbd>{closing}{decoy}", :html) == "{noted}\n{list}\n{closing}{decoy}"
}

test "the list comes before whatever is never closed" {
  (format, unclosed): (Format, Text) = each(
    (Format.markdown, "```sh\nmake\n"),
    (Format.markdown, "<!-- to do"),
    (Format.html, "<script>run()"),
    (Format.html, "<a href=\"x"),
  )

  closed = rewritten("<kbd>F13</kbd>\n", format)
  expect rewritten("<kbd>F13</kbd>\n{unclosed}", format) == closed + unclosed
}

// With these, generated tutorials are full of marks that nest, touch and don't close.
table Fragment | text: Str {
  open         | "<kbd>"
  close        | "</kbd>"
  ctrl         | "<kbd>Ctrl</kbd>"
  missing      | "<kbd>F13</kbd>"
  name         | "⌘"
  plus         | "+"
  slash        | "/"
  comma        | ","
  space        | " "
  line         | "\n"
  code         | "`"
  escape       | "\\"
  comment      | "<!--"
  body         | "</body>"
  end_comment  | "-->"
  fence        | "\n```\n"
  quoted_fence | "\n> ```\n"
  script       | "<script>"
  end_script   | "</script>"
  attribute    | "<a title='"
}

test "any tutorial is rewritten, and has a list if a note calls for one" (
  fragments: List<Fragment>,
  format: Format,
) {
  output = rewritten(fragments.map(fragment => fragment.text).join(""), format)
  expect output.contains("can't be typed") == output.contains("this keyboard can't type")
}

// If the list can be seen, so can a mark that's put in place of its heading.
fn expect_visible_list(fragments: [Fragment], format: Format) {
  text = "<kbd>F13</kbd>." + fragments.map(fragment => fragment.text).join("")
  probed = rewritten(text, format, "layer base\nCtrl").replace("Shortcuts that", "<kbd>probe</kbd>")
  found = marks.find_all(probed, format).flat_map(mark => mark.pieces.map(piece => piece.text))
  expect (text, found.any(key => key.contains("probe"))) == (text, true)
}

test "the list can be seen, however the tutorial ends" (fragments: List<Fragment>, format: Format) {
  expect_visible_list(fragments, format)
}

test "the same where a script before the last mark is never closed" {
  expect_visible_list([:script, :comment, :ctrl, :script, :fence, :end_script], :markdown)
}

test "the same where a comment ends inside what would be a fence" {
  expect_visible_list(
    [:comment, :line, :script, :end_comment, :line, :comment, :end_script, :fence, :end_comment],
    :markdown,
  )
}

test "the same for every ending of three fragments" {
  (format, one) = (each(Format.all), each(Fragment.all))
  for two in Fragment.all {
    for three in Fragment.all { expect_visible_list([one, two, three], format) }
  }
}

test "text without marks comes back as it is" (text: Text, format: Format) {
  if not text.lower_ascii().contains("<kbd") { expect rewritten(text, format) == text }
}
