import ./shortcuts
import ./terms

fn meaning(spelling: Str) -> Combination? { find(spelling)?.meaning }

fn shown(spelling: Str) -> Text? { find(spelling)?.shown }

test "a key means the same in each of its spellings" {
  expect meaning(each("PgDn", "page_down", "PAGEDOWN", "⇟")) == Combination { key: "PageDown" }
  expect meaning(each("KP_Add", "num_+", "NumpadPlus")) == Combination { key: "NumpadPlus" }
  expect meaning(each("é", "É")) == Combination { key: "É" }
  expect meaning(each("cmd", "⌘", "Super", "LGui", "Right_Win"))
    == Combination { modifiers: Modifiers { gui: true } }
}

test "letters that only share a capital are different keys" {
  expect meaning("ı") != meaning("i")
  expect meaning("ς") != meaning("σ")
}

// A spelling that's in two rows would quietly take the later row's meaning.
test "no spelling is taken over by another key" {
  for (row, modifiers) in modifier_rows + other_modifier_rows {
    expect_row(row, Combination { modifiers })
  }

  for row in key_rows { expect_row(row, Combination { key: first_spelling(row) }) }
  for (plain, shifted) in symbol_rows {
    key = first_spelling(plain)
    expect_row(plain, Combination { key })
    expect_row(shifted, Combination { modifiers: Modifiers { shift: true }, key })
  }
}

fn expect_row(row: Str, meant: Combination) {
  for spelling in row.words() { expect (spelling, meaning(spelling)) == (spelling, meant) }
}

test "each symbol of the US layout is its key with Shift" {
  plain = "`1234567890-=[]\\;',./".char_list()
  shifted = "~!@#$%^&*()_+\{}|:\"<>?".char_list()
  at = each(0..21)
  some(key) = meaning("{plain[at]}") else panic("a plain symbol has no name")
  expect key.modifiers == Modifiers {}
  expect meaning("{shifted[at]}") == Combination { ..key, modifiers: Modifiers { shift: true } }
}

test "a name is shown in letters and digits, which read back as the same key" {
  for _, name in names {
    expect name.shown.bytes.all(byte => byte.is_letter() or byte.is_digit())
    expect meaning(name.shown) == name.meaning
  }
}

fn read_whole(text: Str) -> List<Combination>? {
  [only] = shortcuts.read_alternatives(terms.split(text)) catch _ { return none } else return none
  only.combinations
}

fn is_word(spelling: Str) -> Bool { spelling.bytes.all(byte => byte.is_letter()) }

test "a name with punctuation stuck to its front is text, whatever it names" {
  sign = each(":/.-$*`[(\{\"".char_list())
  for spelling in names.keys().filter(it => is_word(it)) {
    expect (spelling, read_whole("{sign}{spelling}")) == (spelling, none)
  }
}

test "a modifier's remark in parentheses is never typed" {
  for spelling, name in names {
    if not is_word(spelling) or name.meaning == meaning("Ctrl") { continue }
    expect (spelling, read_whole("Ctrl ({spelling}) C")) == (spelling, none)
  }
}

test "nor is any other modifier in parentheses, however it's spelled and spaced" {
  before = each("Ctrl ", "Ctrl", "⌃", "Ctrl+", "C-", "Alt+Ctrl ", "Ctrl key ", "Ctrl+K ")
  (opening, closing) = each(("(", ")"), ("( ", " )"), ("(or ", ")"), ("(", "+⇧)"), ("(⌥/", ")"))
  for spelling, name in names {
    if not name.is_modifier() or name.meaning == meaning("Ctrl") { continue }
    for after in [" C", "C", "+C", ""] {
      text = "{before}{opening}{spelling.replace("_", " ")}{closing}{after}"
      read = shortcuts.read_alternatives(terms.split(text)) catch _ { [] }
      expect (text, read) == (text, [])
    }
  }
}

test "a parenthesis that's a key is still typed" {
  [x, left, right] = ["x", "(", ")"].filter_map(key => meaning(key)) else panic("each is a key")
  expect read_whole("C-x (") == [with_ctrl(x), left]
  expect read_whole("C-x ( C-x )") == [with_ctrl(x), left, with_ctrl(x), right]
  expect read_whole(each("⌃( ⌃)", "⌃(, ⌃)", "Ctrl ( Ctrl )", "Ctrl+( Ctrl+)"))
    == [with_ctrl(left), with_ctrl(right)]
}

fn with_ctrl(plain: Combination) -> Combination {
  Combination { ..plain, modifiers: Modifiers { ..plain.modifiers, ctrl: true } }
}

test "any other spelling of a key may follow its name in parentheses" {
  for one, name in names {
    if not is_word(one) { continue }
    for other, gloss in names {
      if gloss.meaning != name.meaning or not (is_word(other) or other.char_count() == 1) {
        continue
      }

      expect (one, other, read_whole("{one} ({other})")) == (one, other, [name.meaning])
    }
  }
}

test "a caret is Ctrl before the symbol of any other modifier" {
  for symbol, name in names {
    if not name.is_modifier() or symbol.is_ascii() or name.meaning.modifiers.ctrl { continue }
    expect read_whole("^{symbol}F") == read_whole("⌃{symbol}F")
  }
}

expect shown("⌘") == "Cmd" and shown(",") == "Comma" and shown("control") == "Control"
test "other names are unknown" { expect find(each("", "Fn", "F25", "gg", "☃")) is none }
