// A key's symbol beside its name never adds a press.
import server/scenarios
import ./command { expect_rewritten }
import ./keys { all_names, is_word, meaning }
import ./sketches { page_meanings }

// Returns each name in words, with each symbol of the same key, as HTML writes it.
fn keycaps() -> List<(Text, Text)> {
  symbols = all_names().keys().filter(it => it.char_count() == 1 and not it[0].is_digit())
  spellings =
    all_names().keys().filter(it => is_word(it.replace("_", "")) and it is not ("_" | "lt" | "gt"))
  spellings.flat_map(spelling => {
    own = symbols.filter(symbol => meaning(symbol) == meaning(spelling))
    own.map(symbol => (spelling.replace("_", " "), symbol.replace("<", "&lt;")))
  })
}

test "any name beside its symbol reads as the name alone does, in any place" {
  place = each("«#»", "«Meh+#»", "«#»+«A»", "«F5, #, then A»", "«F5 or #»", "«#, #»")
  for (name, symbol) in keycaps() {
    plain = page_meanings(place.replace("#", name), :html)
    var ways: List<Text> = ["{symbol} {name}", "{name} {symbol}", "{name} ( {symbol} )"]
    if not symbol.is_ascii() {
      ways += ["{symbol}{name}", "{name}{symbol}", "{name} key {symbol}"]
    }

    for keycap in ways {
      page = place.replace("#", keycap)
      expect (page, page_meanings(page, :html)) == (page, plain)
    }
  }
}

test "so it does with a mark for each, but a symbol or a name that's repeated is pressed twice" {
  for (name, symbol) in keycaps() {
    [[[key]]] = page_meanings("«{name}»", :html) else panic("{name} is one key")
    for page in ["«{symbol}» «{name}»", "«{name}» «{symbol}»"] {
      expect (page, page_meanings(page, :html)) == (page, [[[key]]])
    }

    both = "«{symbol}» «{name}»"
    for page in ["«{symbol} {symbol}»", "«{name}» «{name}»", "{both} {both}"] {
      expect (page, page_meanings(page, :html)) == (page, [[[key, key]]])
    }
  }
}

test "a keycap may have the symbol of a key that's like it" {
  for (keycap, name) in [
    ("⌫ Delete", "Backspace"),
    ("Del (⌫)", "Backspace"),
    ("Back Space ←", "Backspace"),
    ("← Backspace", "Backspace"),
    ("^ Control", "Ctrl"),
    ("⎇ Alt Gr", "AltGr"),
    ("Numpad Enter ↵", "NumpadEnter"),
    ("+ Num Add", "NumpadPlus"),
    ("⇧ Left/Right Shift", "Shift"),
    ("⌘ Command ⌘", "Cmd"),
    ("Page Up ⇞/Down ⇟", "PageUp/PageDown"),
    ("Ctrl+← Left Shift+→ Right", "Ctrl+Left, Shift+Right"),
  ] {
    expect (keycap, page_meanings("«{keycap}»", :html))
      == (keycap, page_meanings("«{name}»", :html))
  }
}

test "another key's symbol, or a separator, is no part of a name" {
  for (page, plain) in [
    ("«Right Right»", "«Right, Right»"),
    ("«⇧ Left»", "«Shift+Left»"),
    ("«Ctrl ^»", "«Ctrl+Caret»"),
    ("«Slash / F5»", "«Slash or F5»"),
    ("«←» «Backspace»", "«Left, Backspace»"),
    ("«^Ctrl»", "«gg»"),
  ] {
    expect (page, page_meanings(page, :html)) == (page, page_meanings(plain, :html))
  }
}

test "a key that's written with its symbol and its name is pressed once" with scenarios {
  expect_rewritten(
    each(
      "Press «Ctrl+Right Arrow →»⟦ (hold D, hold Space, tap K)⟧.",
      "Press «⇟ Page Down»⟦ (hold Space, tap P)⟧.",
      "Press «← Left Arrow»⟦ (hold Space, tap J)⟧.",
      "Press «␣ Space Bar»⟦ (tap Space)⟧.",
      "Press «⇧ Left Shift»+«A»⟦ (hold F, tap A)⟧.",
      "Press «⌘ Command»+«⌫ Delete»⟦ (hold A, tap Bspc)⟧.",
      "Press «Delete ⌫»⟦ (tap Bspc)⟧, and not «⌦ Delete»⟦ (hold Space, tap Bspc)⟧.",
      "Press «→ →»⟦ (hold Space, tap K, tap K)⟧.",
    )
  )
}
