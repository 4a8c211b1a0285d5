table sign(separator: Separator) -> Str {
  :space       => " "
  :nothing     => "~"
  :plus        => "+"
  :then        => ","
  :either      => "|"
  :tight_slash => "/"
}

// Writes each key as a word, so that any punctuation in the result is a separator.
fn sketch(text: Str) -> Text {
  sketches = split(text).map(term => match term.word {
    :known(name) => "{sign(term.separator)}{name.shown}"
    :unknown(word) => "{sign(term.separator)}?{word}"
    :blank | :missing_part => panic("only a mention has these")
  })

  sketches.join("").trim()
}

test "a plus sign is a key or a separator by its place" {
  expect sketch(each("Ctrl++", "Ctrl + +", "Ctrl-+", "ctrl plus plus")) == "Ctrl+Plus"
  expect sketch("+") == "Plus"
  expect sketch("Ctrl +") == "Ctrl Plus"
  expect sketch("⌘+") == "Cmd~Plus"
  expect sketch("⌘+ or ⌘-") == "Cmd~Plus|Cmd~Minus"
  expect sketch("⌘+ ⌘/ ⌘K") == "Cmd~Plus Cmd~Slash Cmd~K"
  expect sketch("Ctrl++, Ctrl+-") == "Ctrl+Plus,Ctrl+Minus"
  expect sketch("Ctrl +, Ctrl -") == "Ctrl Plus,Ctrl Minus"
  expect sketch("Ctrl + / Ctrl -") == "Ctrl Plus|Ctrl Minus"
  expect sketch("Ctrl + / or Ctrl + -") == "Ctrl+Slash|Ctrl+Minus"
  expect sketch("^W + / ^W -") == "Ctrl+W Plus|Ctrl+W Minus"
  expect sketch(each("Ctrl Plus sign", "Ctrl Plus (+)")) == "Ctrl Plus"
  expect sketch("Ctrl+/-") == "Ctrl~Plus/Minus"
  expect sketch("Ctrl+Num +") == "Ctrl+NumpadPlus"
}

test "a comma is a key or a separator by its place" {
  expect sketch(each("Ctrl+,", "Ctrl + ,")) == "Ctrl+Comma"
  expect sketch(each("Ctrl+,,Ctrl+.", "Ctrl+,, then Ctrl+.")) == "Ctrl+Comma,Ctrl+Period"
  expect sketch("Ctrl+K, ,") == "Ctrl+K,Comma"
  expect sketch("Space , a") == "Space Comma A"
  expect sketch("Ctrl+K , Ctrl+C") == "Ctrl+K,Ctrl+C"
  expect sketch("Alt, F, S") == "Alt,F,S"
  expect sketch("⌘, or Ctrl+,") == "Cmd~Comma|Ctrl+Comma"
  expect sketch("Ctrl+C, or Esc") == "Ctrl+C|Esc"
}

test "the rest of a mark shows whether it writes a sign before each key" {
  expect sketch("⌘+, ⌘-") == "Cmd~Plus,Cmd~Minus"
  expect sketch("⌘+, ⌘+-") == "Cmd+Comma Cmd+Minus"
  expect sketch("⌘+⌘-") == "Cmd~Plus~Cmd~Minus"
  expect sketch("Ctrl + / Ctrl + -") == "Ctrl+Slash Ctrl+Minus"
  expect sketch("Ctrl+ / Ctrl-") == "Ctrl~Plus|Ctrl~Minus"
  expect sketch("Ctrl + Ctrl + Up") == "Ctrl+Ctrl+Up"
}

test "a sign before a slash without spaces may be a key" {
  expect sketch("⌘+/⌘-") == "Cmd~Plus/Cmd~Minus"
  expect sketch("Ctrl -/Ctrl +") == "Ctrl Minus/Ctrl Plus"
}

test "a mark may have both styles" {
  expect sketch(each("Ctrl+, / ⌘,", "Ctrl + , or ⌘,")) == "Ctrl+Comma|Cmd~Comma"
  expect sketch(each("Ctrl+/ / ⌘/", "Ctrl + / or ⌘/")) == "Ctrl+Slash|Cmd~Slash"
  expect sketch("⌃+C or ⌘C") == "Ctrl+C|Cmd~C"
  expect sketch("Ctrl + Alt K") == "Ctrl+Alt K"
  expect sketch("⌃/⌘K") == "Ctrl/Cmd~K"
}

test "a name may have two words" {
  expect sketch(each("Page Up", "page-up", "Page_Up")) == "PageUp"
  expect sketch("⇧ Shift + Tab ↹") == "Shift+Tab"
  expect sketch("← Backspace") == "Backspace"
  expect sketch("Right Ctrl+Left Arrow") == "RightCtrl+LeftArrow"
  expect sketch("Shift+Right Shift+Left") == "Shift+Right Shift+Left"
  expect sketch("Shift+Alt Gr+E") == "Shift+AltGr+E"
  expect sketch("F 1") == "F 1"
}

test "Left and Right may be sides or arrows" {
  expect sketch("Left Alt+Left Shift+Print Screen") == "LeftAlt+LeftShift+PrintScreen"
  expect sketch("Ctrl + Left Ctrl + Right") == "Ctrl+Left Ctrl+Right"
  expect sketch("Cmd or Right Alt+X") == "Cmd|RightAlt+X"
}

test "the other modifiers say which, in any notation" {
  (one, other, sign) = (each("Left", "Right"), each("Left", "Right"), each("+", " + ", "-", " "))
  names: List<Text> = ["Ctrl", "Shift", "Alt", "Cmd"]
  separator = if sign == " " { " " } else { "+" }
  for first in names {
    expect sketch("{first}{sign}{one} {first}{sign}{other}")
      == "{first}{separator}{one} {first}{separator}{other}"

    for second in names {
      expect sketch("{one} {first}{sign}{other} {second}{sign}K")
        == "{one}{first}{separator}{other}{second}{separator}K"
    }
  }
}

test "the manuals' ways to spell out a key" {
  expect sketch(each("Ctrl+\"+\"", "Ctrl+'+'", "Ctrl+Plus sign (+)", "Ctrl–Plus")) == "Ctrl+Plus"
  expect sketch("Windows logo key + comma (,)") == "Windows+Comma"
}

expect sketch("Ctrl+Order") == "Ctrl+?Order"
expect sketch("Ctrl\u{a0}+\u{a0}C") == "Ctrl+C"

test "any text has at most a term for each byte" (text: Text) {
  expect split(text).size <= text.size
}
