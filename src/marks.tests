import ./invisible { raw_text_tags }

// Returns the text of each mark, with brackets around its keycaps.
fn found(text: Str, format: Format = :markdown) -> List<Text> {
  find_all(text, format).map(mark => {
    mark.pieces.map(piece => if piece.is_keycap { "[{piece.text}]" } else { piece.text }).join("")
  })
}

test "a mark spans its element" {
  expect find_all("é <KBD class=\"a>b\">x</kbd >.", each(Format.all))
    == [Mark { start: 3, end: 28, pieces: [Piece { text: "x", is_keycap: true }] }]
}

test "marks may nest, and be styled" {
  expect found("<kbd><kbd>Ctrl</kbd>+<kbd><b>C</b></kbd></kbd> <kbd>V</kbd>")
    == ["[Ctrl]+[C]", "[V]"]
}

test "escapes are decoded" {
  expect found("<kbd>&lt;C-w&gt;&#43;</kbd><kbd><C-w></kbd>", each(Format.all))
    == ["[<C-w>+]", "[<C-w>]"]
  expect found("<kbd>\\|</kbd> <kbd>\\\\</kbd> <kbd>\\</kbd>") == ["[|]", "[\\]", "[\\]"]
  expect found("<kbd>\\|</kbd>", :html) == ["[\\|]"]
}

test "a backtick or a bracket may be a key" {
  expect found("<kbd>`</kbd> <kbd><</kbd> <kbd>`</kbd> <kbd>></kbd>")
    == ["[`]", "[<]", "[`]", "[>]"]
}

test "what a reader doesn't see as a key is passed over" {
  hidden = each(
    "`<kbd>A</kbd>`",
    "`` ` <kbd>A</kbd> ``",
    "```html\n<kbd>A</kbd>\n```",
    "- ~~~~\r\n  ~~~\r\n  <kbd>A</kbd>\r\n  ~~~~\r",
    "\\<kbd>A</kbd>",
    "<!-- <kbd>A</kbd> -->",
    "<script>'<kbd>A</kbd>'</script>",
    "a stray ` or a<b",
    "```a span```",
  )

  expect found("{hidden}\n<kbd>B</kbd> `") == ["[B]"]
  expect found("<p title='<kbd>A</kbd>'>`<kbd>B</kbd>`", :html) == ["[B]"]
}

test "a mark that's left open ends with its paragraph" {
  expect found(each("<kbd>A\n\n<kbd>B</kbd>", "<p><kbd>A</p><kbd>B</kbd>")) == ["", "[B]"]
  expect found(each("<kbd", "<kbd>A")) == [""]
}

test "what has ended hides no mark" {
  before = each(
    "Run `git\ncommit`, and",
    "| ` |",
    "\u{feff}```\ncode\n```\n",
    "```\n> ```\n```\n",
    "```\n    ```\n```\n",
    "> ```\n> code\n\n",
    "- ```\n  code\n\n",
    "Put it in the <title> tag.\n\n",
    "Begin with <!-- and\n\n",
  )

  expect found("{before} <kbd>B</kbd> | `x`") == ["[B]"]
}

test "an element that closes itself hides nothing" {
  icon = "<svg>\n<{each(raw_text_tags)}{each("", " ", " id=\"a\"")}/>\n</svg>"
  expect found("{icon} <kbd>B</kbd>", each(Format.all)) == ["[B]"]
}
