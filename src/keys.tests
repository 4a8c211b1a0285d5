pub fn all_names() -> Map<Text, Name> { names }

pub fn is_word(spelling: Str) -> Bool { spelling.bytes.all(byte => byte.is_letter()) }

pub fn meaning(spelling: Str) -> Combination? { find(spelling)?.meaning }

fn shown(spelling: Str) -> Text? { find(spelling)?.shown }

test "a key means the same in each of its spellings" {
  expect meaning(each("PgDn", "page_down", "PAGEDOWN", "⇟")) == Combination { key: "PageDown" }
  expect meaning(each("KP_Add", "num_+", "NumpadPlus")) == Combination { key: "NumpadPlus" }
  expect meaning(each("é", "É")) == Combination { key: "É" }
  expect meaning(each("cmd", "⌘", "Super", "LGui", "Right_Win"))
    == Combination { modifiers: Modifiers { gui: true } }
}

test "letters that only share a capital are different keys" {
  expect meaning("ı") != meaning("i")
  expect meaning("ς") != meaning("σ")
}

// A spelling that's in two rows would quietly take the later row's meaning.
test "no spelling is taken over by another key" {
  for (row, modifiers) in modifier_rows + other_modifier_rows {
    expect_row(row, Combination { modifiers })
  }

  for row in key_rows { expect_row(row, Combination { key: first_spelling(row) }) }
  for (plain, shifted) in symbol_rows {
    key = first_spelling(plain)
    expect_row(plain, Combination { key })
    expect_row(shifted, Combination { modifiers: Modifiers { shift: true }, key })
  }
}

fn expect_row(row: Str, meant: Combination) {
  for spelling in row.words() { expect (spelling, meaning(spelling)) == (spelling, meant) }
}

test "each symbol of the US layout is its key with Shift" {
  plain = "`1234567890-=[]\\;',./".char_list()
  shifted = "~!@#$%^&*()_+\{}|:\"<>?".char_list()
  at = each(0..21)
  some(key) = meaning("{plain[at]}") else panic("a plain symbol has no name")
  expect key.modifiers == Modifiers {}
  expect meaning("{shifted[at]}") == Combination { ..key, modifiers: Modifiers { shift: true } }
}

test "a name is shown in letters and digits, which read back as the same key" {
  for _, name in names {
    expect name.shown.bytes.all(byte => byte.is_letter() or byte.is_digit())
    expect meaning(name.shown) == name.meaning
  }
}

expect shown("⌘") == "Cmd" and shown(",") == "Comma" and shown("control") == "Control"
test "other names are unknown" { expect find(each("", "Fn", "F25", "gg", "☃")) is none }
