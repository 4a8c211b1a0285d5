// Half of a shortcut must never get a fingering. Whatever stands among its keys, it's read whole or
// left unchanged, and prose that only looks like a part of it does no harm.
import ./marks { Format }
import ./sketches { readings }

const remarks: List<Text> = [
  "", " key", " (left)", " (or Cmd)", " (or [Cmd])", " ([Cmd])", " ([Cmd] on a Mac)",
  " (not [Cmd])", " (or [Apple])", " on Windows", "<img src=icon.png>", "†", " ☺",
]

test "the last key is only fingered with all of its modifiers" {
  (format, sign) = (each(Format.all), each("+", " + ", "&#43;", " <b>+</b> ", "&nbsp;+\n"))
  for ctrl in ["[Ctrl]", "Ctrl"] {
    for remark in remarks {
      for shift in ["[Shift]", "Shift"] {
        for key in ["[D]", "D"] {
          sketch = "Press {ctrl}{remark}{sign}{shift}{sign}{key} now."
          for reading in readings(sketch, format) {
            is_whole = reading is "Ctrl+Shift+D" | "Ctrl+Shift+D or Cmd+Shift+D"

            // Where a remark can't be read, a modifier in or before it may be named by itself.
            is_named = remark != "" and reading is "Ctrl" | "Cmd"
            expect (sketch, is_whole or is_named or reading == "?") == (sketch, true)
          }
        }
      }
    }
  }
}

test "a list of modifiers that ends with a key is one combination" {
  names: List<Text> = ["Ctrl", "Alt", "Shift", "Cmd", "AltGr"]
  listed = names[..each(1..=5)]
  sketch = "{listed.map(name => "[{name}]").join(", ")} {each("and", "and press")} [D]"
  expect readings(sketch) == ["{listed.join("+")}+D"]
}

test "a sign or a parenthesis in prose leaves a whole shortcut alone" {
  before = each("", "+ ", "- ", "x\n+ ", "> + ", "| + | ", "In Notepad++ ", "1 +\n\n", "pre-", "(")
  after = each("", " - adds", "-like", "\n+ next", "\n\n+x", " | + |", " (C++)", ")", " (a) b + c")
  shortcut = each("Ctrl+D", "Tab")
  expect readings("{before}[{shortcut}]{after}") == ["{shortcut}"]
}

test "a modifier in prose stays apart from its neighbors" {
  between = each(" (", " (or ", ", ", ", and ", " (see) ", " is one (of two), so ")
  expect readings("[Alt]{between}[Ctrl]+[D]) too") == ["Alt", "Ctrl+D"]
  expect readings("[Ctrl], [Alt], [Shift]") == ["Ctrl", "Alt", "Shift"]
}
