// Reads the description of a keyboard. README.md gives the format.
import unicode
import ./characters { byte_order_mark }
import ./editors
import ./keyboard { Binding, Combo, Hand, Hold, Key, Keyboard, Layer, PhysicalKey }
import ./keys { Combination }
import ./shortcuts { Shortcut }
import ./splitting

pub data Mistake { line_number: Int, message: Text }

type Row { line_number: Int, cells: List<Str> }
type Grid { name: Str, line_number: Int, rows: List<Row> }

// `cells` are the words after "combo". `layer` is none for a combo that works on every layer.
type ComboLine { line_number: Int, layer: Size?, cells: List<Str> }

// A layer's name has no `meaning`.
type Legend { shown: Text, meaning: Combination? = none }
type Cell { binding: Binding?, legend: Legend? = none }

pub fn parse(text: Str) -> Keyboard {
  (grids, combo_lines) = read_grids(text.trim_prefix(byte_order_mark))
  base = grids.first() else fail mistake(1, "there are no layers. Begin one with \"layer base\"")
  var layers = List<Layer>()
  for grid in grids {
    check_shape(grid, base)
    bindings = grid.rows.flat_map(row => {
      row.cells.map(cell => read_cell(cell, grids, row.line_number).binding)
    })

    layers.push(Layer { bindings })
  }

  spots = read_spots(base, grids)
  Keyboard { keys: name_keys(spots), layers, combos: read_combos(combo_lines, spots, grids) }
}

fn mistake(line_number: Int, take message: Text) -> Mistake { Mistake { line_number, message } }

fn read_grids(text: Str) -> (List<Grid>, List<ComboLine>) {
  var grids = List<Grid>(), combo_lines = List<ComboLine>()
  for index, line in text.lines() {
    line_number = index + 1
    var cells = unicode.words(line)
    cells.truncate(cells.find_where(cell => cell.starts_with("//")) else cells.size)
    if cells.is_empty() { continue }
    if cells[0] == "layer" {
      [_, name] = cells else fail mistake(line_number, "expected one name after \"layer\"")
      check_layer_name(name, grids, line_number)
      grids.push(Grid { name, line_number, rows: [] })
    } else if cells[0] == "combo" {
      combo_lines.push(ComboLine { line_number, layer: Size.of(grids.size - 1), cells: cells[1..] })
    } else {
      edit grid = grids.last() else fail mistake(line_number, "expected \"layer\" and a name first")
      grid.rows.push(Row { line_number, cells })
    }
  }

  (grids, combo_lines)
}

fn find_layer(name: Str, grids: [Grid]) -> Size? {
  grids.find_where(grid => unicode.equals_no_case(grid.name, name))
}

fn check_layer_name(name: Str, earlier: [Grid], line_number: Int) {
  if not name.char_list().all(char => unicode.is_letter(char) or char.is_digit()) {
    fail mistake(line_number, "a layer's name can only have letters and digits")
  }

  if keys.find(name) is some(key) and key.is_modifier() {
    fail mistake(line_number, "\"{name}\" is a modifier, so it can't name a layer")
  }

  if find_layer(name, earlier) is not none {
    fail mistake(line_number, "there's already a layer \"{name}\"")
  }
}

fn check_shape(grid: Grid, base: Grid) {
  if grid.rows.is_empty() { fail mistake(grid.line_number, "this layer has no keys") }
  if grid.rows.size != base.rows.size {
    rows = grid.rows.size.with_noun("row", "rows")
    fail mistake(grid.line_number, "this layer has {rows}, but the first has {base.rows.size}")
  }

  for at, row in grid.rows {
    expected = base.rows[at].cells.size
    if row.cells.size != expected {
      found = row.cells.size.with_noun("key", "keys")
      fail mistake(row.line_number, "this row has {found}, but the first layer's has {expected}")
    }
  }
}

fn read_cell(text: Str, grids: [Grid], line_number: Int) -> Cell {
  if text == "___" { return Cell { binding: none } }
  if text.equals_no_case_ascii("xxx") { return Cell { binding: Binding {} } }

  (tap_text, hold_text) = cut_hold(text)
  var binding = Binding {}, legend: Legend? = none
  if hold_text is some(name) {
    (hold, of_hold) = read_hold(name, grids)
      else fail mistake(line_number, "\"{name}\" isn't a layer or a modifier")

    (binding.hold, legend) = (hold, of_hold)
  }

  if tap_text.strip_prefix("once:") is some(name) {
    (armed, of_armed) = read_hold(name, grids)
      else fail mistake(line_number, "expected modifiers or a layer after \"once:\"")

    (binding, legend) = (Binding { tap: :once(armed), hold: binding.hold else armed }, of_armed)
  } else if tap_text.strip_prefix("toggle:") is some(name) {
    layer =
      find_layer(name, grids) else fail mistake(line_number, "expected a layer after \"toggle:\"")
    binding.tap = :toggle(layer)
    legend = Legend { shown: grids[layer].name }
  } else if not tap_text.is_empty() {
    tap = read_combination(tap_text) else fail mistake(
      line_number,
      "\"{tap_text}\" isn't a known key. If it types nothing, write xxx",
    )

    legend = legend_of(tap)
    if tap.combinations[0].key is not none {
      binding.tap = :send(tap.combinations[0])
    } else if hold_text is none {
      binding.hold = :modifiers(tap.combinations[0].modifiers)
    } else {
      fail mistake(line_number, "\"{tap_text}\" has to be held, so it can't share a key")
    }
  }

  if binding.tap is some(:once(:layer(0)) | :toggle(0)) {
    fail mistake(line_number, "the first layer is always on, so it can't be armed or toggled")
  }

  Cell { binding, legend }
}

fn legend_of(shortcut: Shortcut) -> Legend {
  Legend { shown: shortcut.shown, meaning: shortcut.combinations[0] }
}

// Splits "A(Ctrl)" into what a tap does and what a hold does. Either may be a parenthesis itself.
fn cut_hold(text: Str) -> (Str, Str?) {
  inner = text.strip_suffix(")") else return (text, none)
  (tap, some(hold)) = inner.cut_last('(') else return (text, none)
  (tap, hold)
}

fn read_hold(name: Str, grids: [Grid]) -> (Hold, Legend)? {
  if find_layer(name, grids) is some(layer) {
    return (:layer(layer), Legend { shown: grids[layer].name })
  }

  held = try read_combination(name)
  if held.combinations[0].key is not none { return none }
  (:modifiers(held.combinations[0].modifiers), legend_of(held))
}

fn read_combination(text: Str) -> Shortcut? {
  named = splitting.split(editors.without_vim_commands(text))
  alternatives = shortcuts.read_alternatives(named) catch _ { return none }
  [only] = alternatives else return none
  if only.combinations.size == 1 { only } else { none }
}

// A key of the first layer. Rows and places are counted from 1.
type Spot { legend: Legend?, hand: Hand, row: Int, place: Int }

fn read_spots(base: Grid, grids: [Grid]) -> List<Spot> {
  var spots = List<Spot>()
  for row_index, row in base.rows {
    for column, cell in row.cells {
      spots.push(Spot {
        legend: read_cell(cell, grids, row.line_number).legend,
        hand: if column * 2 < row.cells.size { :left } else { :right },
        row: row_index + 1,
        place: column + 1,
      })
    }
  }

  spots
}

// Returns the legend if it's just one word, since "tap Ctrl+C" would read as two presses.
fn Spot.word(self) -> Str? {
  legend = try @legend
  if legend.shown.has('+') { none } else { legend.shown }
}

// Calls each key by its legend on the first layer, and adds where it is if that's not enough.
fn name_keys(spots: [Spot]) -> List<PhysicalKey> {
  by_legend = spots.group_by(spot => unicode.lower(spot.word() else ""))
  spots.map(spot => {
    place = "row {spot.row} key {spot.place}"
    legend = spot.word() else return PhysicalKey { name: place, hand: spot.hand }
    name = match by_legend[unicode.lower(legend)] {
      [_] => "{legend}"
      [one, other] if one.hand != other.hand => "{spot.hand.name} {legend}"
      else => "{legend} at {place}"
    }

    PhysicalKey { name, hand: spot.hand }
  })
}

// The lines for every layer come first in a file, so a layer's own line overwrites them.
fn read_combos(lines: [ComboLine], spots: [Spot], grids: [Grid]) -> List<Combo> {
  var by_keys = Map<List<Key>, List<Binding?>>(), seen = Set<(Size?, List<Key>)>()
  for line in lines {
    (binding, together) = read_combo(line, spots, grids)
    if seen.has((line.layer, together)) {
      fail mistake(line.line_number, "there's already a combo of these keys")
    }

    edit bindings = by_keys.get_or_insert(together, List.filled(grids.size, none))
    match line.layer {
      some(layer) => bindings[layer] = binding
      none => bindings = List.filled(grids.size, binding)
    }

    seen.add((line.layer, together))
  }

  by_keys.map((together, by_top_layer) => Combo { keys: together, by_top_layer })
}

fn read_combo(line: ComboLine, spots: [Spot], grids: [Grid]) -> (Binding, List<Key>) {
  (cells, line_number) = (line.cells[..], line.line_number)
  if cells.size < 3 {
    fail mistake(line_number, "expected what the combo does, and then two or more keys")
  }

  binding = read_cell(cells[0], grids, line_number).binding else Binding {}
  if binding == Binding {} { fail mistake(line_number, "a combo has to do something") }
  together = cells[1..].map(name => find_key(name, spots, line_number)).sorted()
  if Set.of(together).size < together.size { fail mistake(line_number, "this combo repeats a key") }
  (binding, together)
}

fn find_key(name: Str, spots: [Spot], line_number: Int) -> Key {
  (position, meaning) =
    (read_position(name), read_combination(name).map(named => named.combinations[0]))
  var found = List<Key>()
  for key, spot in spots {
    has_legend = spot.legend is some(legend)
      and (unicode.equals_no_case(legend.shown, name)
        or (meaning is not none and legend.meaning == meaning))
    if has_legend or position == (spot.row, spot.place) { found.push(key) }
  }

  match found {
    [key] => key
    [] => fail mistake(line_number, "the first layer has no key \"{name}\"")
    else =>
      fail mistake(line_number, "several keys are \"{name}\". Give a row and place, as in 2.7")
  }
}

// Reads a row and a place, such as "2.7".
fn read_position(text: Str) -> (Int, Int)? {
  (row, some(place)) = text.cut('.') else return none
  (try Int.of(try row.parse_digits(10)), try Int.of(try place.parse_digits(10)))
}
