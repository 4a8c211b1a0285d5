import ./keys { Modifiers }
import ./splitting

fn parse(text: Str) -> List<Shortcut> { read_alternatives(splitting.split(text)) }

fn shown(text: Str) -> Text { parse(text).map(shortcut => shortcut.shown).join(" or ") }

fn meanings(text: Str) -> List<List<Combination>> {
  parse(text).map(shortcut => shortcut.combinations)
}

test "a combination means the same in each of its spellings" {
  text = each("Cmd+Shift+P", "shift-command-p", "⇧⌘P", "⌘ ⇧ P", "Shift + Win + p", "Super Shift P")
  expect meanings(text)
    == [[Combination { modifiers: Modifiers { gui: true, shift: true }, key: "P" }]]
}

test "a symbol brings its Shift" {
  expect meanings(each("Ctrl++", "Ctrl+Shift+=", "Ctrl+Shift++", "Ctrl +"))
    == [[Combination { modifiers: Modifiers { ctrl: true, shift: true }, key: "Equals" }]]
}

test "sequences" {
  expect shown(each("Ctrl+K Ctrl+C", "Ctrl+K, Ctrl+C", "Ctrl+K then Ctrl+C", "⌃K⌃C"))
    == "Ctrl+K then Ctrl+C"
  expect shown("Alt, F, S") == "Alt then F then S"
  expect shown(each("Shift Shift", "Shift+Shift")) == "Shift then Shift"
  expect shown("Ctrl+Shift") == "Ctrl+Shift"
}

test "alternatives" {
  expect shown(each("Ctrl+C or Cmd+C", "Ctrl+C/Cmd+C", "Ctrl/Cmd+C", "Ctrl or Cmd + C"))
    == "Ctrl+C or Cmd+C"
  expect shown(each("Alt+Up/Down", "Alt+ ↑ / ↓")) == "Alt+Up or Alt+Down"
  expect shown(each("Ctrl+C/Esc", "Ctrl+C / Esc", "Ctrl+C | Esc")) == "Ctrl+C or Esc"
  expect shown("Ctrl+ 1 / 2 / 3") == "Ctrl+1 or Ctrl+2 or Ctrl+3"
  expect shown("Alt+F1/F2") == "Alt+F1 or Alt+F2"
  expect shown("Shift+F3/F3") == "Shift+F3 or F3"
  expect shown("Ctrl+./,") == "Ctrl+Period or Ctrl+Comma"
  expect shown("F5/Ctrl+R") == "F5 or Ctrl+R"
  expect shown("Ctrl+Shift or Alt+Shift") == "Ctrl+Shift or Alt+Shift"
  expect shown("Ctrl/Cmd+K Ctrl/Cmd+C") == "Ctrl+K then Ctrl+C or Cmd+K then Cmd+C"
  expect shown("Ctrl/Cmd+Alt/Option+I") == "Ctrl+Alt+I or Cmd+Alt+I"
  expect shown("Ctrl/Cmd+Z/Y") == "Ctrl+Z or Ctrl+Y or Cmd+Z or Cmd+Y"
  expect shown(each("Ctrl+/-", "Ctrl++/-")) == "Ctrl+Plus or Ctrl+Minus"
}

test "an alternative keeps what it shares with the one before" {
  expect shown("Ctrl+=/+") == "Ctrl+Equals or Ctrl+Plus"
  expect shown("Ctrl+Enter/Return") == "Ctrl+Enter"
  expect shown("Ctrl+Page Up/Down") == "Ctrl+PageUp or Ctrl+PageDown"
  expect shown("Ctrl+F1/2") == "Ctrl+F1 or Ctrl+F2"
  expect shown("Shift+A/a") == "Shift+A or A"
}

test "a choice of modifiers needn't come first" {
  expect shown("Ctrl / Cmd + Alt / Option + I") == "Ctrl+Alt+I or Cmd+Alt+I"
  expect shown("Shift + Ctrl or Cmd + P") == "Shift+Ctrl+P or Shift+Cmd+P"
  expect shown("Alt+Shift or Win+Space") == "Alt+Shift or Win+Space"
  expect shown("Ctrl+Shift or Shift+Space") == "Ctrl+Shift or Shift+Space"
}

test "a capital is a choice of its own if it needs Shift" {
  expect read_alternatives(splitting.split("h/l/H/L"), :need_shift).map(shortcut => shortcut.shown)
    == ["H", "L", "Shift+H", "Shift+L"]
}

test "the notations of Emacs, Vim and terminals" {
  expect shown(each("C-x C-s", "<C-x><c-s>", "^X^S", "^X ^S")) == "Ctrl+X then Ctrl+S"
  expect shown(each("C-M-<left>", "<C-A-Left>", "C-Meta-Left")) == "Ctrl+Alt+Left"
  expect shown("S-TAB s-a") == "Shift+Tab then Super+A"
  expect shown("M-< M->") == "Alt+LessThan then Alt+GreaterThan"
  expect shown("C-x + or C--") == "Ctrl+X then Plus or Ctrl+Minus"
  expect shown("C-, C-+") == "Ctrl+Comma then Ctrl+Plus"
  expect shown("<C-w>+") == "Ctrl+W then Plus"
  expect shown("g<C->>") == "G then Ctrl+GreaterThan"
  expect shown("<S-Tab><D-s><M-x>") == "Shift+Tab then Cmd+S then Alt+X"
  expect parse("<T-x>") fails :unknown_name("T-x")
  expect shown("^") == "Caret"
  expect parse("<leader>f") fails :unknown_name("leader")
}

test "a capital letter needs Shift if that's asked for, unless it follows Ctrl" {
  alternatives =
    read_alternatives(splitting.split("n/N or <C-W>H or M-F or Shift+A or Esc"), :need_shift)
  expect alternatives.map(shortcut => shortcut.shown)
    == ["N", "Shift+N", "Ctrl+W then Shift+H", "Alt+Shift+F", "Shift+A", "Esc"]
  expect alternatives[1].combinations == meanings("Shift+n")[0]
}

test "what isn't a shortcut is refused" {
  expect parse("Ctrl+Click") fails :unknown_name("Click")
  expect parse("Ctrl+Shift/Cmd+Shift+P") fails :not_a_shortcut
  expect parse("cd /home") fails :unknown_name("cd")
  expect parse(each("", " ", "A+B", ":w", "Ctrl+K,", "a/b c/d/e")) fails :not_a_shortcut
}

test "punctuation that belongs to a modifier isn't typed" {
  expect parse(":command") fails :unknown_name(":command")
  expect parse("[Ctrl]") fails :unknown_name("[Ctrl")
  expect shown("Command (⌘)-C") == "Command+C"
  expect shown("Shift (⇧) Tab") == "Shift+Tab"
  expect shown("^⌘F") == "Ctrl+Cmd+F"
}

test "a long run of choices doesn't multiply" { expect parse("a/b ".repeat(100)).size == 2 }

// The keys that look like separators, and one that doesn't.
table Lookalike | text: Str | key: Str    | needs_shift: Bool {
  plus          | "+"       | "Equals"    | true
  comma         | ","       | "Comma"     | false
  minus         | "-"       | "Minus"     | false
  slash         | "/"       | "Slash"     | false
  pipe          | "|"       | "Backslash" | true
  letter        | "k"       | "K"         | false
}

fn Lookalike.meaning(self, ctrl: Bool) -> Combination {
  Combination { modifiers: Modifiers { ctrl, shift: @needs_shift }, key: @key }
}

test "keys that look like separators read back, in every place" {
  (first, second) = (each(Lookalike.all), each(Lookalike.all))
  (prefix, next_prefix) = (each("", "Ctrl+", "Ctrl-", "Ctrl + "), each("", "Ctrl+", "Ctrl + "))
  (one, other) = (first.meaning(prefix != ""), second.meaning(next_prefix != ""))
  expect meanings("{prefix}{first.text}") == [[one]]
  for separator in [", ", " then ", ", then "] {
    expect meanings("{prefix}{first.text}{separator}{next_prefix}{second.text}") == [[one, other]]
  }

  if next_prefix != "" {
    for separator in [" or ", " / ", " | "] {
      expect meanings("{prefix}{first.text}{separator}{next_prefix}{second.text}")
        == [[one], [other]]
    }
  }
}
