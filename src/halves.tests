// Half of a shortcut must never get a fingering. Whatever stands among its keys, it's read whole or
// left unchanged, and prose that only looks like a part of it does no harm.
import server/scenarios
import ./command { expect_rewritten, partly_marked }
import ./formats { Format }
import ./sample_layouts { no_layers }
import ./sketches { page_readings, readings }

const remarks: List<Text> = [
  "", " key", " (left)", " (or Cmd)", " (or [Cmd])", " ([Cmd])", " ([Cmd] on a Mac)",
  " (not [Cmd])", " (or [Apple])", " on Windows", "<img src=icon.png>", "†", " ☺",
]

test "the last key is only fingered with all of its modifiers" {
  (format, sign) = (each(Format.all), each("+", " + ", "&#43;", " <b>+</b> ", "&nbsp;+\n"))
  for ctrl in ["[Ctrl]", "Ctrl"] {
    for remark in remarks {
      for shift in ["[Shift]", "Shift"] {
        for key in ["[D]", "D"] {
          sketch = "Press {ctrl}{remark}{sign}{shift}{sign}{key} now."
          for reading in readings(sketch, format) {
            is_whole = reading is "Ctrl+Shift+D" | "Ctrl+Shift+D or Cmd+Shift+D"

            // Where a remark can't be read, a modifier in or before it may be named by itself.
            is_named = remark != "" and reading is "Ctrl" | "Cmd"
            expect (sketch, is_whole or is_named or reading == "?") == (sketch, true)
          }
        }
      }
    }
  }
}

test "a list of modifiers that ends with a key is one combination" {
  names: List<Text> = ["Ctrl", "Alt", "Shift", "Cmd", "AltGr"]
  listed = names[..each(1..=5)]
  sketch = "{listed.map(name => "[{name}]").join(", ")} {each("and", "and press")} [D]"
  expect readings(sketch) == ["{listed.join("+")}+D"]
}

test "a sign or a parenthesis in prose leaves a whole shortcut alone" {
  before = each("", "+ ", "- ", "x\n+ ", "> + ", "| + | ", "In Notepad++ ", "1 +\n\n", "pre-", "(")
  after = each("", " - adds", "-like", "\n+ next", "\n\n+x", " | + |", " (C++)", ")", " (a) b + c")
  shortcut = each("Ctrl+D", "Tab")
  expect readings("{before}[{shortcut}]{after}") == ["{shortcut}"]
}

test "a modifier in prose stays apart from its neighbors" {
  between = each(" (", " (or ", ", ", ", and ", " (see) ", " is one (of two), so ")
  expect readings("[Alt]{between}[Ctrl]+[D]) too") == ["Alt", "Ctrl+D"]
  expect readings("[Ctrl], [Alt], [Shift]") == ["Ctrl", "Alt", "Shift"]
}

// What may stand on either side of a plus sign, with # for each of its keys.
table Operand | sketch: Str {
  bare        | "#"
  bracketed   | "[#]"
  quoted      | "&ldquo;#&rdquo;"
  rounded     | "( # )"
  linked      | "[#](keys.html)"
  struck      | "~~#~~"
  tagged      | "<key-cap>#</key-cap>"
  named       | "the # key"
  pictured    | "<img src=a.png> # ⌘"
  footnoted   | "#<sup>1</sup>"
  remarked    | "# (on the left)"
  glossed     | "# (or #)"
  long_gloss  | "# (on a Mac, #+# (sic))"
  in_brackets | "# [or #]"
  optional    | "#(+#)"
  choice      | "(# or #)"
  combination | "(#+#)"
}

table Plus | text: Str {
  tight    | "+"
  spaced   | " + "
  lopsided | " &plus;"
  wide     | "＋"
  broken   | "+<br>\n"
  hidden   | "<!---->+<!-- a -->"
}

fn expect_tied(first: Operand, rest: [(Plus, Operand)], keys: [Text], format: Format) {
  sketch = first.sketch + rest.map(((plus, operand)) => plus.text + operand.sketch).join("")
  var page = ""
  for at, piece in sketch.split('#').list() {
    page.add(if at == 0 { "{piece}" } else { "«{keys[(at - 1) % keys.size]}»{piece}" })
  }

  found = page_readings("Press {page}.", format)
  expect (page, found.size == 1 or found.all(reading => reading == "?")) == (page, true)
}

table Key | legend: Str {
  ctrl    | "Ctrl"
  cmd     | "Cmd"
  shift   | "Shift"
  letter  | "D"
  space   | "Space"
  unknown | "Fn"
}

test "marks that plus signs tie share one note, or all stay unchanged" (
  first: Operand,
  middle: List<(Plus, Operand)>,
  last: (Plus, Operand),
  keys: [Key; 8],
  format: Format,
) {
  // A remark after the last key is no part of the shortcut.
  is_remark = last.1 is :glossed | :long_gloss | :in_brackets
  rest = middle + [if is_remark { (last.0, Operand.bare) } else { last }]
  expect_tied(first, rest, keys.map(key => copy key.legend), format)
}

test "the same for whatever stands on the two sides of each plus sign" {
  (first, plus, format) = (each(Operand.all), each(Plus.all), each(Format.all))
  for second in Operand.all {
    expect_tied(first, [(plus, second), (plus, :bare)], ["Ctrl", "Cmd", "Shift", "Alt"], format)
    expect_tied(first, [(plus, second), (plus, :bare)], ["Space", "D"], format)
  }
}

test "brackets or quotation marks around each mark change nothing in a combination" {
  around =
    each("[#]", "(#)", "\"#\"", "'#'", "“#”", "„#“", "「#」", "**[#]**", "[ # ]", "&lt;#&gt;")
  (opening, some(closing)) = around.cut('#') else panic("each has a #")
  for sign in ["+", " + ", "-", "+<br>", " <BR />+ ", "+\\\n", " ", ""] {
    for (page, reading) in [
      ("«Ctrl»#«Shift»#«D»", "Ctrl+Shift+D"),
      ("«Ctrl»#«+»", "Ctrl+Plus"),
      ("«Ctrl» or «Cmd»#«D»", "Ctrl+D or Cmd+D"),
      ("«Ctrl»#«1»/«2»/«3»", "Ctrl+1 or Ctrl+2 or Ctrl+3"),
      ("«Fn»#«F5»", "?"),
    ] {
      enclosed = page.replace("#", sign).replace("«", "{opening}«").replace("»", "»{closing}")
      expect (enclosed, page_readings(enclosed)) == (enclosed, ["{reading}"])
    }
  }
}

test "a line break, or what can't be seen, beside a plus sign changes nothing" {
  between = each("<br>", "<br/>\n", "<!---->", "<!--[-->", "<nobr>", "\n\n")
  page = each("«Ctrl»+#«D»", "«Ctrl»#+«D»", "«Ctrl»# + #«D»").replace("#", between)
  expect page_readings(page, :html) == ["Ctrl+D"]
}

test "marks that no plus sign ties keep their own notes" {
  page = each(
    "[«Tab»] or [«Ctrl»]+[«D»]",
    "[«Tab»] [«Ctrl»]+[«D»]",
    "(«Tab») - («Ctrl»+«D»)",
    "«Tab» (or «Ctrl»+«D»)",
    "«Tab» (+) «Ctrl»+«D»",
    "+ «Tab»<br>+ «Ctrl»+«D»",
    "(«Tab»\n\n1) a + b, «Ctrl»+«D»",
    "<td>«Tab»</td><td>+</td><td>«Ctrl»+«D»</td>",
    "| «Tab» | + | «Ctrl»+«D» |",
  )

  expect page_readings(page) == ["Tab", "Ctrl+D"]
  expect page_readings("\"«⌘»+«Bksp»\" or \"«Delete»\"") == ["Cmd+Bksp", "Delete"]
  expect page_readings("\"«Alt»\" or \"«Shift»+«F10»\"") == ["Alt", "Shift+F10"]
}

test "no key is fingered without a modifier that's written outside its mark" {
  key = each("«Q»", "«Shift»+«Q»", "<b>«Q»</b>")
  for symbol in ["⌘", "⌥", "⌃", "⊞", "⌃⌘", "&#8984;"] {
    for sign in ["", " ", "&nbsp;", "+", "–"] {
      expect (symbol, sign, page_readings("Press {symbol}{sign}{key}")) == (symbol, sign, ["?"])
    }
  }

  for sign in ["-", "–", "−", "‐", "‑", "+", "+<br>"] {
    for before in ["Command#", "Command (⌘)#", "[Ctrl]#["] {
      expect (before, sign, page_readings(before.replace("#", sign) + key)) == (before, sign, ["?"])
    }
  }

  expect page_readings("Press {each("^", "C-", "M-")}{key}") == ["?"]
}

test "nor is a modifier fingered without such a key" {
  page = each("«⌘»Q", "«⌘»⇧Q", "«Alt»F4", "«Cmd»–Q", "«Shift»‑click", "[«Ctrl»]+[D]")
  expect page_readings(page) == ["?"]
}

test "a modifier or a dash in the prose beside a mark is no part of it" {
  before = each("Command – ", "Command—", "on Windows ", "⌘\n\n", "⌘ or ", "⌘ (", "C++<br>", "ABC-")
  expect page_readings("{before}«Alt»{each("", "s", "键", " – opens", "<sup>1</sup>")}") == ["Alt"]
  expect page_readings(each("⌘ «Cmd»+«Q»", "⌘«Cmd»+«Q»")) == ["Cmd+Q"]
}

test "whole sets of modifiers that share a key after a remark all stay unchanged" {
  (remark, choice) = (each("", " (Windows)"), each(" or ", " / "))
  for (one, other) in [("[Ctrl]+[Shift]", "[⌘]+[Shift]"), ("[Ctrl+Alt]", "[⌘+Option]")] {
    expect readings("{one}{remark}{choice}{other} (Mac) + [P]") == ["?", "?"]
  }

  expect readings("[Alt]+[Shift]{remark}{choice}[Win] (logo) + [Space]")
    == ["Alt+Shift", "Win+Space"]
  expect readings("[Alt]+[Shift]{remark}{choice}[Ctrl]+[Win]+[Space] (Mac)")
    == ["Alt+Shift", "Ctrl+Win+Space"]
}

test "in HTML, tied marks share one note, or each gets a warning" with scenarios {
  page = """
    <p>Send with «Enter» «↵»⟦ (tap Enter)⟧.</p>
    <p>Copy with «Ctrl»<!---->+<!---->«C»⟦ (hold Ctrl, tap C)⟧.</p>
    <p>Find with «Ctrl» (or «Cmd») + «F»⟦ (Ctrl+F: hold Ctrl, tap F; Cmd+F: hold Cmd, tap F)⟧.</p>
    <p>Switch with ««Alt»+«Tab»»⟦ (hold Alt, tap Tab)⟧.</p>
    """
  expect_rewritten(page, [], "--format html", no_layers)

  choice = "<p>Copy or cut with «Ctrl» + («C» or «X»).</p>"
  expect_rewritten(choice, List.filled(3, partly_marked), "--format html", no_layers)
}

test "brackets or a line break beside a plus sign don't split a shortcut" with scenarios {
  expect_rewritten(
    each(
      "Press [«Ctrl»]+[«D»⟦ (hold K, tap D)⟧].",
      "Press \"«Ctrl»\" + \"«P»⟦ (hold D, tap P)⟧\".",
      "Press («Alt»)+(«J»⟦ (hold S, tap J)⟧).",
      "| Duplicate | «Ctrl»+<br>«D»⟦ (hold K, tap D)⟧ |",
      "Press [«F5»⟦ (hold Space, tap Tab)⟧] or [«Tab»⟦ (tap Tab)⟧].",
    )
  )
}

test "a key after a modifier that isn't marked stays unchanged" with scenarios {
  quit = each("Quit with ⌘«Q».", "Or with Command–«Q».")
  expect_rewritten("{quit}\n\nThen press «Q»⟦ (tap Q)⟧.", [partly_marked])
}

test "so does all that a plus sign ties across a remark" with scenarios {
  expect_rewritten("Press «Ctrl»+«Shift» (or «Cmd»+«Shift») + «P».", List.filled(3, partly_marked))
}
