import ./sketches { readings }

test "a combination may have a mark for each key" {
  sketch = each(
    "[Ctrl]+[C]",
    "[Ctrl] +\n[C]",
    "[Ctrl]-[C]",
    "[⌃][C]",
    "[Ctrl+][C]",
    "[Ctrl]&nbsp;[C]",
    "[[Ctrl] + [C]]",
    "[\n[Ctrl]\n[C]\n]",
    "[Ctrl+[C]]",
    "[Ctrl] and [C]",
    "hold [Ctrl] and press [C]",
  )

  expect readings(sketch) == ["Ctrl+C"]
}

test "styling and wrapped lines don't cut a combination in two" {
  sketch = each(
    "[Ctrl]<span>+</span>[D]",
    "<b>[Ctrl]</b> + <b>[D]</b>",
    "[Ctrl]&minus;[D]",
    "[Ctrl]\n  +\n  [D]",
    "[Ctrl]\r\n+[D]",
    "[Ctrl]\n[D]",
    "Hold [Ctrl] And\nPress [D]",
  )

  expect readings(sketch, each(Format.all)) == ["Ctrl+D"]
}

test "only Markdown has emphasis, escapes and bullets" {
  expect readings(each("**[Ctrl]**+**[D]**", "_[Ctrl]_ _[D]_", "[Ctrl]\\+[D]")) == ["Ctrl+D"]
  expect readings("[Ctrl]\n+ [D]", :html) == ["Ctrl+D"]
  expect readings("[Ctrl]\n{each("+", "  -", "*")} [D]") == ["Ctrl", "D"]
}

test "a modifier doesn't reach into the next paragraph, cell or item" {
  between = each("\n\n", "</td><td>", "</li>\n<li>", "<br>")
  expect readings("[Ctrl]{between}[D]", each(Format.all)) == ["Ctrl", "D"]
  expect readings("[Ctrl] +\r\n \r\n[D]") == ["Ctrl", "D"]
  expect readings("[Ctrl] +\r\n \r\n[D]", :html) == ["Ctrl+D"]  // There it's only a space.
}

test "punctuation in a mark of its own is a key" {
  expect readings(each("[Ctrl]+[+]", "[Ctrl] [+]", "[[Ctrl][+]]")) == ["Ctrl+Plus"]
  expect readings("[Ctrl] [+] [A]") == ["Ctrl+Plus then A"]
  expect readings(each("[g][,][x]", "[[g], [,], [x]]")) == ["G then Comma then X"]
  expect readings("[⌘+] [⌘-]") == ["Cmd+Plus then Cmd+Minus"]
  expect readings("[⌘+]/[⌘-]") == ["Cmd+Plus", "Cmd+Minus"]
}

test "a sign that ends a mark leads to the next, unless that repeats a modifier" {
  expect readings(each("[Ctrl+][Shift+][P]", "[Ctrl-] [Shift-P]")) == ["Ctrl+Shift+P"]
  expect readings("[⌥⌘+] [⌥⌘-]") == ["Option+Cmd+Plus then Option+Cmd+Minus"]
}

test "sequences, and alternatives that share a key, are joined" {
  expect readings(each("[Ctrl]+[K] [Ctrl]+[C]", "[Ctrl+K], then [Ctrl+C]"))
    == ["Ctrl+K then Ctrl+C"]
  expect readings(each("[Ctrl]/[Cmd]+[C]", "[Ctrl] or [Cmd] + [C]")) == ["Ctrl+C or Cmd+C"]
  expect readings("[Alt]+[↑]/[↓]") == ["Alt+Up or Alt+Down"]
}

test "other marks stay apart" {
  between = each(", ", " | ", "\n", " or ", " and ", " to copy, ", " and press ", "\n- ", "\n\n+ ")
  expect readings("[Ctrl+C]{between}[Esc]") == ["Ctrl+C", "Esc"]
}

test "an unknown name takes its whole combination with it" {
  expect readings(each("[Fn]+[F5]", "[Ctrl]+[Click]")) == ["?"]
}

test "a mark that can't be read takes its whole shortcut with it, wherever it stands" {
  (one, other) = (each("+", " - ", " ", "", " then "), each("+", " - ", " ", "", " then "))
  unreadable = each("[Fn]", "[:wq]", "[A+B]", "[]", "[ ]", "[<i class=globe></i>]")
  expect readings("{unreadable}{one}[Enter]") == ["?"]
  expect readings("{unreadable}{one}[Ctrl]{other}[D]") == ["?"]
  expect readings("[Ctrl]{one}{unreadable}{other}[D]") == ["?"]
  expect readings("[Ctrl]{one}[D]{other}{unreadable}") == ["?"]
  expect readings("[[Ctrl]{one}{unreadable}{other}[D]]") == ["?"]
}

test "so does a mark that's never closed" { expect readings("[Ctrl]+[D\n\n[Esc]") == ["?", "Esc"] }

test "an unknown name may be a modifier, or share one" {
  sketch = each(
    "hold [Fn] and press [F5]",
    "[⌃Fn] and [F5]",
    "[Ctrl]/[Apple]+[D]",
    "[Ctrl] or [Apple]+[D]",
    "[Ctrl]+[Click]/[D]",
  )

  expect readings(sketch) == ["?"]
}

test "an unknown name leaves other shortcuts alone" {
  between = each(", ", " or ", " / ", " | ", " to open, ", "\n- ")
  expect readings("[Ctrl+Click]{between}[Enter]") == ["?", "Enter"]
  expect readings("[Enter]{between}[Fn]+[F5]") == ["Enter", "?"]
  expect readings("type [:wq] and press [Enter]") == ["?", "Enter"]
}

test "a no-break space or a wrapped line doesn't cut a name in two" {
  expect readings(each("[Left&nbsp;Shift]+[A]", "[Left\nShift+A]")) == ["LeftShift+A"]
}

test "the margin of a quotation isn't part of a shortcut" {
  expect readings("> [Ctrl] +\n> [D]") == ["Ctrl+D"]
  expect readings("> [Ctrl+K\n> Ctrl+C]") == ["Ctrl+K then Ctrl+C"]
}

test "what a reader can't see doesn't cut a combination in two" {
  between = each("<!-- -->+<!-- -->", "+<wbr>", "+&#8203;", "\n<span>\n+\n</span>\n", "＋")
  expect readings("[Ctrl]{between}[D]") == ["Ctrl+D"]
}

test "a key isn't fingered alone if a sign ties it to something else" {
  expect readings(each("Ctrl+[D]", "Fn + [F5]", "[Ctrl]+D", "[Shift]-click")) == ["?"]
}

test "a remark in parentheses doesn't cut a combination in two" {
  expect readings(each("[Ctrl] (or [Cmd]) + [D]", "[Ctrl] ([Cmd] on a Mac) + [D]"))
    == ["Ctrl+D or Cmd+D"]
  expect readings(each("[Ctrl] (on the left) + [D]", "[Ctrl] key + [D]")) == ["Ctrl+D"]
}

test "modifiers may be listed" {
  expect readings("[Ctrl], [Alt] and [Del]") == ["Ctrl+Alt+Del"]
  expect readings("[Ctrl], [Alt], [Shift] and press [D]") == ["Ctrl+Alt+Shift+D"]
}
