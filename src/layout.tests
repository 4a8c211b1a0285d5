import ./keys { Combination, Modifiers }
import ./reader
import ./sample_layouts { split34 }

fn binding(cell: Str) -> Binding? {
  parse("layer base\n{cell}\nlayer Nav\n___").layers[0].bindings[0]
}

fn key_names(rows: Str) -> List<Text> { parse("layer base\n{rows}").keys.map(key => key.name) }

test "the example" {
  board = parse(split34)
  expect board.keys.size == 34 and board.layers.size == 4
  expect board.keys[30] == PhysicalKey { name: "Space", hand: :left }
  expect board.keys[19] == PhysicalKey { name: "Semicolon", hand: :right }
}

test "each kind of cell" {
  (ctrl, shift) = (Modifiers { ctrl: true }, Modifiers { shift: true })
  expect binding("___") is none
  expect binding("xxx") == Binding {}
  expect binding("a // a comment") == Binding { tap: :send(Combination { key: "A" }) }
  expect binding("#") == Binding { tap: :send(Combination { modifiers: shift, key: "3" }) }
  expect binding("_") == Binding { tap: :send(Combination { modifiers: shift, key: "Minus" }) }
  expect binding("Ctrl+,") == Binding { tap: :send(Combination { modifiers: ctrl, key: "Comma" }) }
  expect binding(each("Ctrl", "(Ctrl)")) == Binding { hold: :modifiers(ctrl) }
  expect binding("(Ctrl+Shift)") == Binding { hold: :modifiers(ctrl.union(shift)) }
  expect binding("(nav)") == Binding { hold: :layer(1) }
  expect binding("((nav)")
    == Binding { tap: :send(Combination { modifiers: shift, key: "9" }), hold: :layer(1) }
}

test "a one-shot key is held for what it arms, unless it has its own hold" {
  ctrl_alt = Hold.modifiers(Modifiers { ctrl: true, alt: true })
  expect binding("once:Ctrl+Alt") == Binding { tap: :once(ctrl_alt), hold: ctrl_alt }
  expect binding("once:nav") == Binding { tap: :once(:layer(1)), hold: :layer(1) }
  expect binding("once:⌃⌥(nav)") == Binding { tap: :once(ctrl_alt), hold: :layer(1) }
  expect key_names("once:⇧(Alt) once:Ctrl+Alt") == ["Shift", "row 1 key 2"]
}

test "a toggle has no hold but its own" {
  expect binding("toggle:nav") == Binding { tap: :toggle(1) }
  expect binding("toggle:nav(Alt)")
    == Binding { tap: :toggle(1), hold: :modifiers(Modifiers { alt: true }) }
}

fn combo_keys(names: Str) -> List<Key> {
  parse("""
    combo Esc {names} // a comment
    layer base
    Escape , once:⌘(nav) toggle:nav
    combo Tab 1.1 2.2 2.3
    + = . once:Ctrl+Alt
    layer nav
    ___ ___ ___ ___
    ___ ___ ___ ___
    """).combos[0].keys
}

test "a combo names its keys by any spelling of their legends, or by row and place" {
  expect combo_keys(each("esc ,", "Comma ⎋", "1.2 1.1")) == [0, 1]
  expect combo_keys(each("Cmd nav", "NAV win")) == [2, 3]
  expect combo_keys(each("+ = . Ctrl+Alt", "plus equals 2.3 ⌥⌃")) == [4, 5, 6, 7]
}

test "a layer's combo replaces the one for every layer, whole" {
  board = parse("combo Esc(Ctrl) A B\nlayer base\nA B\nlayer nav\n1 2\ncombo toggle:nav B A")
  expect board.combos
    == [Combo { keys: [0, 1], by_top_layer: [binding("Esc(Ctrl)"), binding("toggle:nav")] }]
}

test "no two keys have the same name" {
  expect key_names("Shift , xxx shift") == ["left Shift", "Comma", "row 1 key 3", "right Shift"]
  expect key_names("A A Ctrl+C (base)")
    == ["A at row 1 key 1", "A at row 1 key 2", "row 1 key 3", "base"]
}

// Cells whose legends clash with each other, or with the words that tell keys apart.
table Keycap   | cell: Str    | legend: Str {
  a            | "A"          | "A"
  small_a      | "a(Ctrl)"    | "A"
  layer_a      | "(a)"        | "a"
  shift        | "Shift"      | "Shift"
  shift_symbol | "(⇧)"        | "Shift"
  left         | "←"          | "Left"
  comma        | ","          | "Comma"
  comma_word   | "comma(row)" | "Comma"
  layer_row    | "(row)"      | "row"
  whole        | "Ctrl+A(a)"  | ""
  dead         | "xxx"        | ""
  see_through  | "___"        | ""
}

type KeycapRow = List<Keycap> where 1 <= it.size <= 12
type KeycapRows = List<KeycapRow> where 1 <= it.size <= 4

fn on_each_layer(grid: Str) -> Keyboard {
  parse("layer base\n{grid}\nlayer a\n{grid}\nlayer row\n{grid}")
}

fn expect_clear_names(rows: [KeycapRow]) {
  grid = rows.map(row => row.map(keycap => keycap.cell).join(" ")).join("\n// a comment\n")
  board = on_each_layer(grid)
  cells = rows.flat_map(row => row.map(keycap => keycap.cell))
  legends = rows.map(row => row.map(keycap => "{keycap.legend}"))
  expect board.keys.size == rows.sum(row => row.size)
  for at, key in board.keys {
    expect (key.name, reader.keys_called(key.name, legends)) == (key.name, [at])

    // The key of that name does what its own cell says.
    alone = on_each_layer(cells[at]).layers[0].bindings[0]
    expect board.layers.all(layer => layer.bindings[at] == alone)

    // Notes aren't escaped, and commas divide their moves.
    expect key.name.bytes.all(byte => byte.is_letter() or byte.is_digit() or byte == ' ')
  }
}

test "a key's name means that key to a reader, and no other" (rows: KeycapRows) {
  expect_clear_names(rows)
}

test "the same for every three keys, in one row or two" {
  for one in Keycap.all {
    for two in Keycap.all {
      for three in Keycap.all {
        expect_clear_names([[one, two, three]])
        expect_clear_names([[one, two], [three]])
      }
    }
  }
}

test "a byte-order mark and CR LF are accepted" {
  expect parse("\u{feff}layer base\r\nA B\r\n").keys.size == 2
}

table Faulty   | text: Str                          | line_number: Int | message: Str {
  empty        | "// nothing"                       | 1                | "there are no layers"
  no_heading   | "\nA B"                            | 2                | "expected \"layer\""
  no_name      | "layer"                            | 1                | "expected one name"
  odd_name     | "layer <b>"                        | 1                | "letters and digits"
  taken_name   | "layer shift"                      | 1                | "is a modifier"
  twice        | "layer a\nA\nlayer A\nA"           | 3                | "already a layer"
  no_keys      | "layer a"                          | 1                | "has no keys"
  extra_row    | "layer a\nA\nlayer b\nA\nB"        | 3                | "has 2 rows, but the first has 1"
  short_row    | "layer a\nA B\nlayer b\nA"         | 4                | "has 1 key, but the first layer's has 2"
  unknown_key  | "layer a\nA Boot"                  | 2                | "\"Boot\" isn't a known key"
  sequence     | "layer a\nA,B"                     | 2                | "isn't a known key"
  bad_hold     | "layer a\nA(B)"                    | 2                | "\"B\" isn't a layer or a modifier"
  two_holds    | "layer a\nShift(a)"                | 2                | "has to be held"
  once_nothing | "layer a\nonce:(Alt)"              | 2                | "expected modifiers or a layer"
  once_key     | "layer a\nonce:Ctrl+B"             | 2                | "expected modifiers or a layer"
  once_first   | "layer a\nonce:a"                  | 2                | "the first layer is always on"
  toggle_none  | "layer a\ntoggle:"                 | 2                | "expected a layer"
  toggle_shift | "layer a\ntoggle:Shift"            | 2                | "expected a layer"
  toggle_first | "layer a\nA\nlayer b\ntoggle:a"    | 4                | "the first layer is always on"
  clear_combo  | "combo ___ A B\nlayer a\nA B"      | 1                | "has to do something"
  dead_combo   | "layer a\nA B\ncombo xxx A B"      | 3                | "has to do something"
  odd_combo    | "layer a\nA B\ncombo Boot A B"     | 3                | "isn't a known key"
  bare_combo   | "layer a\nA B\ncombo"              | 3                | "two or more keys"
  one_key      | "layer a\nA B\ncombo Esc A"        | 3                | "two or more keys"
  same_key     | "layer a\nA B\ncombo C A B 1.1"    | 3                | "repeats a key"
  no_legend    | "layer a\nA B\ncombo C A D"        | 3                | "has no key \"D\""
  no_place     | "layer a\nA B\ncombo C A 1.3"      | 3                | "has no key \"1.3\""
  two_legends  | "layer a\nB A (a)\ncombo C A B"    | 3                | "several keys"
  two_names    | "layer a\nB ⎋ Escape\ncombo C ⎋ B" | 3                | "several keys"
}

test "two combos of the same keys, for the same layers, are a mistake" {
  (grid, combos) = ("layer a\nA B\n", "combo C A B\ncombo D b 1.1\n")
  expect parse(combos + grid) fails Mistake { line_number: 2, .. }
  expect parse(grid + combos) fails Mistake { line_number: 4, .. }
}

test "a mistake is reported with its line" {
  faulty = each(Faulty.all)
  _ = parse(faulty.text) catch found {
    expect found.line_number == faulty.line_number and found.message.contains(faulty.message)
    return
  }

  panic("the layout was accepted")
}

test "LT and GT are signs in a layout, in any case" {
  cells = each("LT GT Ctrl+GT", "lt gt Ctrl+gt", "Lt gT Ctrl+Gt")
  expect parse("layer base\n{cells}").layers == parse("layer base\n< > Ctrl+>").layers
}
