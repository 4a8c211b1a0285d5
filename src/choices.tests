// Alternatives that are written short mean the same as each of them written out by itself.
import server/scenarios
import ./command { expect_rewritten }
import ./keys { Combination }
import ./sample_layouts { one_row }
import ./shortcuts { Capitals }
import ./sketches { page_readings, readings }
import ./splitting

fn meanings(text: Str, capitals: Capitals) -> Set<List<Combination>> {
  alternatives = shortcuts.read_alternatives(splitting.split(text), capitals)
  Set.of(alternatives.map(shortcut => shortcut.combinations))
}

fn expect_short_for(short: Str, full: [Text], capitals: Capitals = :are_legends) {
  var meant = Set<List<Combination>>()
  for text in full { meant.add_all(meanings(text, capitals)) }
  expect (short, meanings(short, capitals)) == (short, meant)
}

// Several of these are on one key.
const characters: List<Text> = ["n", "N", "p", "P", "1", "!", "=", "+", "-", "_", ",", "<"]

test "any two or three characters share their modifiers" {
  (held, capitals) = (each("", "Ctrl+", "Alt+", "C-M-"), each(Capitals.all))
  for one in characters {
    for two in characters.filter(it => it != one) {
      expect_short_for("{held}{one}/{two}", [held + one, held + two], capitals)
      for three in characters.filter(it => it != two) {
        expect_short_for(
          "{held}{one}/{two}/{three}",
          [held + one, held + two, held + three],
          capitals,
        )
      }
    }
  }
}

table Series | stem: Str | endings: Str {
  page       | "Page "   | "Up Down"
  short_page | "Pg"      | "Dn Up"
  volume     | "Volume " | "Down Up"
  signs      | "Num "    | "+ -"
  operators  | "Keypad " | "* /"
  digits     | "Numpad"  | "4 6 8"
}

test "names that begin alike share that, and their modifiers" {
  (series, held, between) = (each(Series.all), each("", "Ctrl+"), each("/", " / ", " or "))
  endings = series.endings.words().list()
  full = endings.map(ending => "{held}{series.stem}{ending}")
  expect_short_for("{held}{series.stem}{endings.join(between)}", full)
  expect_short_for(held + endings.map(ending => "{series.stem}{ending}").join(between), full)
}

test "a key that only ends like the one before it is another key" {
  [one, other] = each("PgDn Down", "NumpadEnter Enter", "Num5 Home", "Num0 Enter", "F3 3")
      .words()
      .list()
    else panic("each has two names")
  expect_short_for("{one}{each("/", " or ")}{other}", [one, other])
}

test "a Mac's modifier may stand beside its counterpart, in any place" {
  (one, other) = each(("Ctrl", "Cmd"), ("⌘", "Control"), ("Alt", "⌥"), ("Command", "Win"))
  (before, after) = each(("", ""), ("Shift+", ""), ("", "+Shift"), ("AltGr+", "+Shift"))
  short = "{before}{one}{each("/", " / ", " or ")}{other}{after}+P"
  expect_short_for(short, ["{before}{one}{after}+P", "{before}{other}{after}+P"])

  // It's the same with a mark for each key.
  marked = short.replace("+", "]+[").replace(" or ", "] or [").replace("/", "]/[")
  expect readings("[{marked}]") == readings("[{short}]")
}

test "plus and minus share any modifiers, however they're spelled and spaced" {
  held = each("Ctrl", "Alt", "⌘", "Ctrl+Shift", "Ctrl + Alt", "⌥⌘", "Ctrl/Cmd", "Left Alt")
  (plus, minus) = each(("+", "-"), ("+", "−"), ("+", "–"), (" plus", " Minus"))
  for (one, other) in [(plus, minus), (minus, plus)] {
    full: List<Text> = ["{held}+{one.trim()}", "{held}+{other.trim()}"]
    for between in ["/", " / ", " /"] {
      expect_short_for("{held}{one}{between}{other.trim()}", full)
      expect_short_for("{held} {one}{between}{other} or F5", full + ["F5"])
    }

    expect readings("[{held} {one}/ {other}]") == readings("[{full[0]}/{other.trim()}]")
  }
}

// Each has # where a remark may stand, and | for "or" or a slash.
const remarked_choices: List<Text> = [
  "[Ctrl]#|[⌘] (Mac) + [D]",
  "[Ctrl]#|[⌘]+[D]",
  "[Ctrl]#|[⌘+D]",
  "[Ctrl]#|[⌘]+[D] (Mac)",
  "[Alt]#|[⌥]+[D]",
  "[Ctrl]#|[⌘] (or [Alt]) + [D]",
  "[Ctrl]#|[⌘][D]",
  "[Ctrl]#|[⌘]# + [Shift] + [D] (duplicate)",
  "[Shift]+[Ctrl]#|[⌘]#+[D]",
  "[Ctrl]#|[⌘]# + [Alt]#|[Option]# + [I]",
  "[Ctrl]#|[Alt]#|[⌘]# + [Left]/[Right]",
  "[Ctrl]#|[⌘]# + [K], then [Ctrl]#|[⌘]# + [C]",
  "[Ctrl]#|[Apple]# + [D]",
  "[Ctrl]#|[⌘]+[Click]",
  "Hold [Ctrl]#|[⌘] and press [D]",
  "Hold [Ctrl]#|[⌘], press [D]",
  "[D] while holding [Ctrl]#|[⌘] (Mac)",
]

test "a remark after any choice of modifiers changes nothing in their shortcut" {
  remark =
    each(" (Windows)", "(PC)", " (Windows 10+, Linux)", " <i>(a/b or c)</i>", "\n(on (old) PCs)")
  choice = each(" or ", ", or ", " / ", "/")
  for sketch in remarked_choices.map(it => it.replace("|", choice)) {
    (remarked, plain) = (sketch.replace("#", remark), readings(sketch.replace("#", "")))
    expect (remarked, plain.size, readings(remarked)) == (remarked, 1, plain)
  }

  // After an unknown name, "or" begins another shortcut either way.
  expect readings("[Fn]{remark}{choice}[⌘] + [D]") == readings("[Fn]{choice}[⌘] + [D]")
}

test "any number of modifiers in brackets may share a key" {
  expect page_readings("[«Ctrl»]/[«Alt»]/[«⌘»]+[«D»]") == ["Ctrl+D or Alt+D or Cmd+D"]
}

test "whole shortcuts that each have a remark stay apart" {
  for (one, other) in [
    ("[Ctrl]", "[⌘]"),
    ("[Win]", "[⌘]+[Space]"),
    ("[Alt]", "[Ctrl+F2]"),
    ("[⌘]+[Backspace]", "[Delete]"),
    ("[Left]", "[Right]"),
  ] {
    expect readings("{one} (here) or {other} (there)") == readings(one) + readings(other)
  }
}

test "digits that are listed mean what they do with \"or\" between each two" {
  place =
    each("[#]", "[Ctrl+#]", "[⌘#]", "[C-#]", "[Ctrl+K, #]", "[F5 or Alt + #, then V]", "[Num #]")
  for count in 2..=9 {
    digits = List.filled_by(count, at => "{(at * 7) % 10}")
    full = readings(place.replace("#", digits.join(" or ")))
    for (comma, last) in [(", ", " or "), (", ", ", or "), (",", " OR "), (",\n", ",&nbsp;or ")] {
      sketch = place.replace("#", "{digits[..count - 1].join(comma)}{last}{digits[count - 1]}")
      expect (sketch, readings(sketch)) == (sketch, full)
    }
  }

  expect readings("[[Ctrl]+[1], [2], or [3]]") == ["Ctrl+1 or Ctrl+2 or Ctrl+3"]
}

test "any other comma before a digit begins the next combination" {
  sketch = each(
    "Ctrl+1# 2",
    "Ctrl+K# 1 or 2",
    "F1# 2 or 3",
    "Ctrl+1# 2 or F3",
    "Ctrl+1# 2 / 3",
    "1 or 2# 3 or 4",
    "1# A or B",
  )

  expect readings("[{sketch.replace("#", ",")}]") == readings("[{sketch.replace("#", " then")}]")
}

test "two signs with a spaced slash between them are the keys that zoom" with scenarios {
  expect_rewritten(
    each(
      "Zoom with «Ctrl + / -»⟦ (Ctrl+Plus: hold D, hold Space, tap J; Ctrl+Minus: hold D, hold Space, tap K)⟧.",
      "Or with «Alt - / +»⟦ (Alt+Minus: hold A, hold Space, tap K; Alt+Plus: hold A, hold Space, tap J)⟧.",
      "Comment with «Ctrl + /»⟦ (hold D, hold Space, tap C)⟧.",
    ),
    layout: one_row,
  )
}

test "a remark doesn't lose an alternative" with scenarios {
  expect_rewritten(
    each(
      "Press «Ctrl» (Windows) or «⌘» (Mac) + «D»⟦ (Ctrl+D: hold K, tap D; Cmd+D: hold A, tap D)⟧.",
      "Press «Ctrl» (Windows, Linux) / «Cmd» (macOS) + «P»⟦ (Ctrl+P: hold D, tap P; Cmd+P: hold A, tap P)⟧.",
      "Press «Ctrl»+«E»⟦ (hold K, tap E)⟧ (Windows) or «⌘»+«E»⟦ (hold A, tap E)⟧ (Mac).",
    )
  )
}

test "digits that are listed with a last \"or\" are choices" with scenarios {
  choices = "Ctrl+1: hold K, hold Space, tap A; Ctrl+2: hold K, hold Space, tap S; "
    + "Ctrl+3: hold K, hold Space, tap D"
  expect_rewritten(
    each(
      "Focus a group with «Ctrl+1, 2, or 3»⟦ ({choices})⟧.",
      "Or with «Ctrl+1, 2 or 3»⟦ ({choices})⟧.",
      "Press «Ctrl+1, 2»⟦ (hold K, hold Space, tap A, release K, tap S)⟧.",
      "Press «Q, 1 or 2»⟦ (Q then 1: tap Q, hold Space, tap A; Q then 2: tap Q, hold Space, tap S)⟧.",
    )
  )
}
