import ./grouping
import ./shortcuts
import ./splitting

fn meaning(spelling: Str) -> Combination? { find(spelling)?.meaning }

fn shown(spelling: Str) -> Text? { find(spelling)?.shown }

test "a key means the same in each of its spellings" {
  expect meaning(each("PgDn", "page_down", "PAGEDOWN", "⇟")) == Combination { key: "PageDown" }
  expect meaning(each("KP_Add", "num_+", "NumpadPlus")) == Combination { key: "NumpadPlus" }
  expect meaning(each("é", "É")) == Combination { key: "É" }
  expect meaning(each("cmd", "⌘", "Super", "LGui", "Right_Win"))
    == Combination { modifiers: Modifiers { gui: true } }
}

test "letters that only share a capital are different keys" {
  expect meaning("ı") != meaning("i")
  expect meaning("ς") != meaning("σ")
}

// A spelling that's in two rows would quietly take the later row's meaning.
test "no spelling is taken over by another key" {
  for (row, modifiers) in modifier_rows + other_modifier_rows {
    expect_row(row, Combination { modifiers })
  }

  for row in key_rows { expect_row(row, Combination { key: first_spelling(row) }) }
  for (plain, shifted) in symbol_rows {
    key = first_spelling(plain)
    expect_row(plain, Combination { key })
    expect_row(shifted, Combination { modifiers: Modifiers { shift: true }, key })
  }
}

fn expect_row(row: Str, meant: Combination) {
  for spelling in row.words() { expect (spelling, meaning(spelling)) == (spelling, meant) }
}

test "each symbol of the US layout is its key with Shift" {
  plain = "`1234567890-=[]\\;',./".char_list()
  shifted = "~!@#$%^&*()_+\{}|:\"<>?".char_list()
  at = each(0..21)
  some(key) = meaning("{plain[at]}") else panic("a plain symbol has no name")
  expect key.modifiers == Modifiers {}
  expect meaning("{shifted[at]}") == Combination { ..key, modifiers: Modifiers { shift: true } }
}

test "a name is shown in letters and digits, which read back as the same key" {
  for _, name in names {
    expect name.shown.bytes.all(byte => byte.is_letter() or byte.is_digit())
    expect meaning(name.shown) == name.meaning
  }
}

fn read_whole(text: Str) -> List<Combination>? {
  [only] =
    shortcuts.read_alternatives(splitting.split(text)) catch _ { return none } else return none
  only.combinations
}

fn is_word(spelling: Str) -> Bool { spelling.bytes.all(byte => byte.is_letter()) }

test "a name with punctuation stuck to its front is text, whatever it names" {
  sign = each(":/.-$*`[(\{\"".char_list())
  for spelling in names.keys().filter(it => is_word(it)) {
    expect (spelling, read_whole("{sign}{spelling}")) == (spelling, none)
  }
}

test "a modifier's remark in parentheses is never typed" {
  for spelling, name in names {
    if not is_word(spelling) or name.meaning == meaning("Ctrl") { continue }
    expect (spelling, read_whole("Ctrl ({spelling}) C")) == (spelling, none)
  }
}

test "nor is any other modifier in parentheses, however it's spelled and spaced" {
  before = each("Ctrl ", "Ctrl", "⌃", "Ctrl+", "C-", "Alt+Ctrl ", "Ctrl key ", "Ctrl+K ")
  (opening, closing) = each(("(", ")"), ("( ", " )"), ("(or ", ")"), ("(", "+⇧)"), ("(⌥/", ")"))
  for spelling, name in names {
    if not name.is_modifier() or name.meaning == meaning("Ctrl") { continue }
    for after in [" C", "C", "+C", ""] {
      text = "{before}{opening}{spelling.replace("_", " ")}{closing}{after}"
      read = shortcuts.read_alternatives(splitting.split(text)) catch _ { [] }
      expect (text, read) == (text, [])
    }
  }
}

test "a parenthesis that's a key is still typed" {
  [x, left, right] = ["x", "(", ")"].filter_map(key => meaning(key)) else panic("each is a key")
  expect read_whole("C-x (") == [with_ctrl(x), left]
  expect read_whole("C-x ( C-x )") == [with_ctrl(x), left, with_ctrl(x), right]
  expect read_whole(each("⌃( ⌃)", "⌃(, ⌃)", "Ctrl ( Ctrl )", "Ctrl+( Ctrl+)"))
    == [with_ctrl(left), with_ctrl(right)]
}

fn with_ctrl(plain: Combination) -> Combination {
  Combination { ..plain, modifiers: Modifiers { ..plain.modifiers, ctrl: true } }
}

test "any other spelling of a key may follow its name in parentheses" {
  for one, name in names {
    if not is_word(one) or one is "lt" | "gt" { continue }  // Those two are typed text.
    for other, gloss in names {
      if gloss.meaning != name.meaning or not (is_word(other) or other.char_count() == 1) {
        continue
      }

      expect (one, other, read_whole("{one} ({other})")) == (one, other, [name.meaning])
    }
  }
}

test "a caret is Ctrl before the symbol of any other modifier" {
  for symbol, name in names {
    if not name.is_modifier() or symbol.is_ascii() or name.meaning.modifiers.ctrl { continue }
    expect read_whole("^{symbol}F") == read_whole("⌃{symbol}F")
  }
}

expect shown("⌘") == "Cmd" and shown(",") == "Comma" and shown("control") == "Control"
test "other names are unknown" { expect find(each("", "Fn", "F25", "gg", "☃")) is none }

// In `page`, « and » stand for <kbd> tags. Returns the alternatives of each shortcut.
fn read_page(page: Str) -> List<List<List<Combination>>> {
  text = page.replace("<", "&lt;").replace("«", "<kbd>").replace("»", "</kbd>")
  grouping.find_all(text, :html).map(mention => {
    alternatives = shortcuts.read_alternatives(mention.terms) catch _ { [] }
    alternatives.map(shortcut => shortcut.combinations)
  })
}

// Returns each name in words, with each symbol of the same key.
fn keycaps() -> List<(Text, Text)> {
  symbols = names.keys().filter(it => it.char_count() == 1 and not it[0].is_digit())
  spellings =
    names.keys().filter(it => is_word(it.replace("_", "")) and it is not ("_" | "lt" | "gt"))
  spellings.flat_map(spelling => {
    own = symbols.filter(symbol => meaning(symbol) == meaning(spelling))
    own.map(symbol => (spelling.replace("_", " "), copy symbol))
  })
}

test "any name beside its symbol reads as the name alone does, in any place" {
  place = each("«#»", "«Meh+#»", "«#»+«A»", "«F5, #, then A»", "«F5 or #»", "«#, #»")
  for (name, symbol) in keycaps() {
    plain = read_page(place.replace("#", name))
    var ways: List<Text> = ["{symbol} {name}", "{name} {symbol}", "{name} ( {symbol} )"]
    if not symbol.is_ascii() {
      ways += ["{symbol}{name}", "{name}{symbol}", "{name} key {symbol}"]
    }

    for keycap in ways {
      page = place.replace("#", keycap)
      expect (page, read_page(page)) == (page, plain)
    }
  }
}

test "so it does with a mark for each, but a symbol or a name that's repeated is pressed twice" {
  for (name, symbol) in keycaps() {
    [[[key]]] = read_page("«{name}»") else panic("{name} is one key")
    for page in ["«{symbol}» «{name}»", "«{name}» «{symbol}»"] {
      expect (page, read_page(page)) == (page, [[[key]]])
    }

    both = "«{symbol}» «{name}»"
    for page in ["«{symbol} {symbol}»", "«{name}» «{name}»", "{both} {both}"] {
      expect (page, read_page(page)) == (page, [[[key, key]]])
    }
  }
}

test "a keycap may have the symbol of a key that's like it" {
  for (keycap, name) in [
    ("⌫ Delete", "Backspace"),
    ("Del (⌫)", "Backspace"),
    ("Back Space ←", "Backspace"),
    ("← Backspace", "Backspace"),
    ("^ Control", "Ctrl"),
    ("⎇ Alt Gr", "AltGr"),
    ("Numpad Enter ↵", "NumpadEnter"),
    ("+ Num Add", "NumpadPlus"),
    ("⇧ Left/Right Shift", "Shift"),
    ("⌘ Command ⌘", "Cmd"),
    ("Page Up ⇞/Down ⇟", "PageUp/PageDown"),
    ("Ctrl+← Left Shift+→ Right", "Ctrl+Left, Shift+Right"),
  ] {
    expect (keycap, read_page("«{keycap}»")) == (keycap, read_page("«{name}»"))
  }
}

test "another key's symbol, or a separator, is no part of a name" {
  for (page, plain) in [
    ("«Right Right»", "«Right, Right»"),
    ("«⇧ Left»", "«Shift+Left»"),
    ("«Ctrl ^»", "«Ctrl+Caret»"),
    ("«Slash / F5»", "«Slash or F5»"),
    ("«←» «Backspace»", "«Left, Backspace»"),
    ("«^Ctrl»", "«gg»"),
  ] {
    expect (page, read_page(page)) == (page, read_page(plain))
  }
}

// Vim has a command for nearly any two letters.
test "two letters that begin with a small one are text, apart from a few well-known names" {
  place = each("#", "<C-w>#", "Esc, #", "Ctrl+#")
  for first in "abcdefghijklmnopqrstuvwxyz".chars {
    for second in "abcdefghijklmnopqrstuvwxyzABCDEFGHIJKLMNOPQRSTUVWXYZ".chars {
      letters = "{first}{second}"
      if letters.lower_ascii() is "up" | "cr" | "bs" { continue }
      expect (letters, read_whole(place.replace("#", letters))) == (letters, none)
    }
  }
}
