// Reads the description of a keyboard. README.md gives the format.
import unicode
import ./keyboard { Binding, Hand, Hold, Keyboard, Layer, PhysicalKey }
import ./keys
import ./shortcuts { Shortcut }
import ./terms

pub data Mistake { line_number: Int, message: Text }

type Row { line_number: Int, cells: List<Str> }
type Grid { name: Str, line_number: Int, rows: List<Row> }

// A cell of a grid. Its legend is what to call the key, if that takes just one word.
type Cell { binding: Binding?, legend: Text? = none }

pub fn parse(text: Str) -> Keyboard {
  grids = read_grids(text.trim_prefix("\u{feff}"))
  base = grids.first() else fail mistake(1, "there are no layers. Begin one with \"layer base\"")
  var layers = List<Layer>()
  for grid in grids {
    check_shape(grid, base)
    bindings = grid.rows.flat_map(row => {
      row.cells.map(cell => read_cell(cell, grids, row.line_number).binding)
    })

    layers.push(Layer { bindings })
  }

  Keyboard { keys: name_keys(base, grids), layers }
}

fn mistake(line_number: Int, take message: Text) -> Mistake { Mistake { line_number, message } }

fn read_grids(text: Str) -> List<Grid> {
  var grids = List<Grid>()
  for index, line in text.lines() {
    line_number = index + 1
    var cells = unicode.words(line)
    cells.truncate(cells.find_where(cell => cell.starts_with("//")) else cells.size)
    if cells.is_empty() { continue }
    if cells[0] == "layer" {
      [_, name] = cells else fail mistake(line_number, "expected one name after \"layer\"")
      check_layer_name(name, grids, line_number)
      grids.push(Grid { name, line_number, rows: [] })
    } else {
      edit grid = grids.last() else fail mistake(line_number, "expected \"layer\" and a name first")
      grid.rows.push(Row { line_number, cells })
    }
  }

  grids
}

fn find_layer(name: Str, grids: [Grid]) -> Size? {
  grids.find_where(grid => unicode.equals_no_case(grid.name, name))
}

fn check_layer_name(name: Str, earlier: [Grid], line_number: Int) {
  if not name.char_list().all(char => unicode.is_letter(char) or char.is_digit()) {
    fail mistake(line_number, "a layer's name can only have letters and digits")
  }

  if keys.find(name) is some(key) and key.is_modifier() {
    fail mistake(line_number, "\"{name}\" is a modifier, so it can't name a layer")
  }

  if find_layer(name, earlier) is not none {
    fail mistake(line_number, "there's already a layer \"{name}\"")
  }
}

fn check_shape(grid: Grid, base: Grid) {
  if grid.rows.is_empty() { fail mistake(grid.line_number, "this layer has no keys") }
  if grid.rows.size != base.rows.size {
    rows = grid.rows.size.with_noun("row", "rows")
    fail mistake(grid.line_number, "this layer has {rows}, but the first has {base.rows.size}")
  }

  for at, row in grid.rows {
    expected = base.rows[at].cells.size
    if row.cells.size != expected {
      found = row.cells.size.with_noun("key", "keys")
      fail mistake(row.line_number, "this row has {found}, but the first layer's has {expected}")
    }
  }
}

fn read_cell(text: Str, grids: [Grid], line_number: Int) -> Cell {
  if text == "___" { return Cell { binding: none } }
  if text.equals_no_case_ascii("xxx") { return Cell { binding: Binding {} } }

  (tap_text, hold_text) = cut_hold(text)
  var binding = Binding {}, legend: Text? = none
  if hold_text is some(name) {
    (hold, shown) = read_hold(name, grids)
      else fail mistake(line_number, "\"{name}\" isn't a layer or a modifier")

    (binding.hold, legend) = (hold, shown)
  }

  if tap_text.strip_prefix("once:") is some(name) {
    (armed, shown) = read_hold(name, grids)
      else fail mistake(line_number, "expected modifiers or a layer after \"once:\"")

    (binding, legend) = (Binding { tap: :once(armed), hold: binding.hold else armed }, shown)
  } else if tap_text.strip_prefix("toggle:") is some(name) {
    layer =
      find_layer(name, grids) else fail mistake(line_number, "expected a layer after \"toggle:\"")
    binding.tap = :toggle(layer)
    legend = grids[layer].name
  } else if not tap_text.is_empty() {
    tap = read_combination(tap_text) else fail mistake(
      line_number,
      "\"{tap_text}\" isn't a known key. If it types nothing, write xxx",
    )

    legend = tap.shown
    if tap.combinations[0].key is not none {
      binding.tap = :send(tap.combinations[0])
    } else if hold_text is none {
      binding.hold = :modifiers(tap.combinations[0].modifiers)
    } else {
      fail mistake(line_number, "\"{tap_text}\" has to be held, so it can't share a key")
    }
  }

  if binding.tap is some(:once(:layer(0)) | :toggle(0)) {
    fail mistake(line_number, "the first layer is always on, so it can't be armed or toggled")
  }

  // "tap Ctrl+C" would read as two presses.
  Cell { binding, legend: if legend is some(word) and not word.has('+') { word } else { none } }
}

// Splits "A(Ctrl)" into what a tap does and what a hold does. Either may be a parenthesis itself.
fn cut_hold(text: Str) -> (Str, Str?) {
  inner = text.strip_suffix(")") else return (text, none)
  (tap, some(hold)) = inner.cut_last('(') else return (text, none)
  (tap, hold)
}

fn read_hold(name: Str, grids: [Grid]) -> (Hold, Text)? {
  if find_layer(name, grids) is some(layer) { return (:layer(layer), grids[layer].name) }
  held = try read_combination(name)
  if held.combinations[0].key is not none { return none }
  (:modifiers(held.combinations[0].modifiers), held.shown)
}

fn read_combination(text: Str) -> Shortcut? {
  alternatives = shortcuts.read_alternatives(terms.split(text)) catch _ { return none }
  [only] = alternatives else return none
  if only.combinations.size == 1 { only } else { none }
}

type Spot { legend: Text?, hand: Hand, place: Text }

// Calls each key by its legend on the first layer, and adds where it is if that's not enough.
fn name_keys(base: Grid, grids: [Grid]) -> List<PhysicalKey> {
  var spots = List<Spot>()
  for row_index, row in base.rows {
    for column, cell in row.cells {
      spots.push(Spot {
        legend: read_cell(cell, grids, row.line_number).legend,
        hand: if column * 2 < row.cells.size { :left } else { :right },
        place: "row {row_index + 1} key {column + 1}",
      })
    }
  }

  by_legend = spots.group_by(spot => unicode.lower(spot.legend else ""))
  spots.map(spot => {
    legend = spot.legend else return PhysicalKey { name: spot.place, hand: spot.hand }
    name = match by_legend[unicode.lower(legend)] {
      [_] => legend
      [one, other] if one.hand != other.hand => "{spot.hand.name} {legend}"
      else => "{legend} at {spot.place}"
    }

    PhysicalKey { name, hand: spot.hand }
  })
}
