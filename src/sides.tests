// A word that names a modifier's side is never pressed as an arrow key.
import server/scenarios
import ./command { expect_rewritten }
import ./sample_layouts { one_row }
import ./sketches { readings }

const modifiers: List<Text> = [
  "Ctrl", "control", "Shift", "Alt", "Option", "Cmd", "Windows key", "Super", "⌘", "⇧", "Alt Gr",
]

// Each is a shortcut, with # in the place of a modifier.
const places: List<Text> = [
  "[#]", "[#+A]", "[# A]", "[#]+[Left/Right]", "[F5 or #-A]", "[Esc, then # + A]",
]

test "a choice of sides reads as the modifier alone does" {
  (one, other) = each(("Left", "Right"), ("Right", "Left"), ("left", "RIGHT"))
  between = each("/", " / ", " or ")
  for modifier in modifiers {
    for place in places {
      sketch = place.replace("#", "{one}{between}{other} {modifier}")
      expect (sketch, readings(sketch)) == (sketch, readings(place.replace("#", modifier)))
    }
  }
}

test "so it does among other modifiers" {
  (first, sign) = (each("Left/Right Ctrl", "Ctrl"), each("+", " + ", "-", " "))
  expect readings("[{first}{sign}Right or Left Shift{sign}A]") == ["Ctrl+Shift+A"]
  expect readings("[Left/Right Ctrl{sign}Left Shift{sign}A]") == ["Ctrl+LeftShift+A"]
}

test "both sides of a modifier are never fingered as one combination" {
  (one, other) = each(("Left", "Right"), ("Right", "Left"))
  sign = each("+", " + ", "-", "]+[", "+Meh+")
  for modifier in modifiers {
    for place in places + ["[Meh+#+A]"] {
      sketch = place.replace("#", "{one} {modifier}{sign}{other} {modifier}")
      expect (sketch, readings(sketch)) == (sketch, ["?"])
    }
  }

  expect readings(each("[LShift+RShift]", "[Right Ctrl+Left Control]")) == ["?"]
}

test "arrows, and sides that are pressed one after the other, are still read" {
  expect readings("[Shift+Left Shift+Right Shift+Left]")
    == ["Shift+Left then Shift+Right then Shift+Left"]
  expect readings("[⌘Left ⌘Right]") == ["Cmd+Left then Cmd+Right"]
  expect readings("[Left/Right, Shift]") == ["Left then Shift or Right then Shift"]
  expect readings(each("[Left Shift, Right Shift]", "[Left Shift Right Shift]"))
    == ["LeftShift then RightShift"]
  expect readings("[Left Shift+Left Shift]") == ["LeftShift then LeftShift"]
}

const symbols: List<(Text, Text)> = [
  ("⌘", "Cmd"),
  ("⌥", "Option"),
  ("⌃", "Ctrl"),
  ("⇧", "Shift"),
  ("⎇", "Alt"),
  ("⊞", "Win"),
]

// In each, $ is Left or Right. It's a side in some, and an arrow in others.
const sided_places: List<Text> = [
  "[$ #]", "[$#+E]", "[$-#-E]", "[$ # E]", "[$ #]+[E]", "[$ #, then E]", "[F5 or $ # + E]",
  "[AltGr + $ # + E]", "[AltGr+$ #+E]", "[#+$ #+$]", "[# $ # $]", "[Left Ctrl+$ #+E]", "[$ #/$ #]",
  "[$, #]", "[$] [#]",
]

test "Left or Right means the same before a modifier's symbol as before its name" {
  (side, place) = (each("Left", "right"), each(sided_places))
  for (symbol, name) in symbols {
    sketch = place.replace("$", side)
    meant = readings(sketch.replace("#", name))
    expect (sketch, symbol, readings(sketch.replace("#", symbol))) == (sketch, symbol, meant)
  }
}

test "so it does before both, and a key may cling to the symbol" {
  expect readings(each("[Right ⌥ Option+E]", "[Right ⌥E]")) == ["RightOption+E"]
  expect readings("[⌥Left ⌘Right]") == ["Option+Left then Cmd+Right"]
}

test "either side of a modifier is just that modifier" with scenarios {
  expect_rewritten(
    each(
      "Run with «Left/Right Shift»⟦ (hold F)⟧.",
      "Walk with «Right or Left Alt»⟦ (hold A)⟧.",
      "Jump with «Left/Right Shift+J»⟦ (hold F, tap J)⟧.",
      "Select with «Shift+Left/Right»⟦ (Shift+Left: hold F, hold Space, tap A; Shift+Right: hold F, hold Space, tap D)⟧.",
    ),
    layout: one_row,
  )
}

test "both sides of a modifier can't be told apart" with scenarios {
  warning = "left and right modifiers aren't told apart"
  expect_rewritten("Switch with «Left Shift+Right Shift».", [warning], layout: one_row)
  expect_rewritten("Search with «Shift Shift»⟦ (hold F, release F, hold F)⟧.", layout: one_row)
}

test "a side before a modifier's symbol isn't an arrow" with scenarios {
  expect_rewritten(
    each("Type «Right ⌥+E»⟦ (hold S, tap E)⟧.", "Explore with «Left ⌘»+«E»⟦ (hold A, tap E)⟧.")
  )
}
