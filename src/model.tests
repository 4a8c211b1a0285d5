// Compares the printed fingerings with a plain model of a keyboard, which tries every move and
// rules out none. The model shares no code with the program: they only meet in the text of layouts,
// tutorials and notes.
import random
import ./layout
import ./reader { Move }
import ./tutorial

const key_count = 5
const layer_count = 4

// Modifiers are bits: 1 for Ctrl and 2 for Shift. A `letter` or a `layer` of 0 means none.
table Cell        | text: Str      | letter: Int | tapped: u8 | held: u8 | layer: Int {
  see_through     | "___"          | 0           | 0          | 0        | 0
  dead            | "xxx"          | 0           | 0          | 0        | 0
  a               | "A"            | 1           | 0          | 0        | 0
  equals          | "="            | 2           | 0          | 0        | 0
  plus            | "+"            | 2           | 2          | 0        | 0
  ctrl_a          | "Ctrl+A"       | 1           | 1          | 0        | 0
  ctrl            | "Ctrl"         | 0           | 0          | 1        | 0
  shift           | "Shift"        | 0           | 0          | 2        | 0
  both            | "(Ctrl+Shift)" | 0           | 0          | 3        | 0
  a_or_ctrl       | "A(Ctrl)"      | 1           | 0          | 1        | 0
  equals_or_shift | "=(Shift)"     | 2           | 0          | 2        | 0
  one             | "(n1)"         | 0           | 0          | 0        | 1
  two             | "(n2)"         | 0           | 0          | 0        | 2
  three           | "(n3)"         | 0           | 0          | 0        | 3
  a_or_one        | "A(n1)"        | 1           | 0          | 0        | 1
  equals_or_two   | "=(n2)"        | 2           | 0          | 0        | 2
}

table Goal     | text: Str      | letter: Int | modifiers: u8 {
  a            | "A"            | 1           | 0
  ctrl_a       | "Ctrl A"       | 1           | 1
  shift_a      | "Shift A"      | 1           | 2
  ctrl_shift_a | "Ctrl Shift A" | 1           | 3
  equals       | "="            | 2           | 0
  plus         | "+"            | 2           | 2
  ctrl_equals  | "Ctrl ="       | 2           | 1
  ctrl_plus    | "Ctrl +"       | 2           | 3
  ctrl         | "Ctrl"         | 0           | 1
  ctrl_shift   | "Ctrl Shift"   | 0           | 3
}

// What the program is given in place of the model's A and Ctrl.
table RealKey | cell: Str | legend: Str | written: Str {
  letter      | "A"       | "A"         | "a"
  comma       | ","       | "Comma"     | ","
  named_comma | ","       | "Comma"     | "comma"
  minus       | "-"       | "Minus"     | "-"
  slash       | "Slash"   | "Slash"     | "/"
  page_up     | "PgUp"    | "PgUp"      | "Page Up"
}

table RealModifier | cell: Str | written: Str {
  ctrl             | "Ctrl"    | "Ctrl"
  alt              | "Alt"     | "option"
  gui              | "Gui"     | "⌘"
  alt_gr           | "AltGr"   | "Alt Gr"
}

data Spelling { key: RealKey, modifier: RealModifier, joiner: Text }

const joiners: List<Text> = ["+", " + ", "-", " ", "</kbd>+<kbd>", "</kbd> <kbd>"]

fn Spelling.of_cell(self, cell: Cell) -> Text {
  cell.text.replace("A", @key.cell).replace("Ctrl", @modifier.cell)
}

fn Spelling.of_goal(self, goal: Goal) -> Text {
  names = goal.text.words().map(name => match name {
    "A" => @key.written
    "Ctrl" => @modifier.written
    else => name
  })

  names.join(@joiner)
}

fn Spelling.of_legend(self, cell: Cell) -> Text {
  match cell {
    :see_through | :dead | :ctrl_a | :both => ""
    :a | :a_or_ctrl | :a_or_one => @key.legend
    :equals | :equals_or_shift | :equals_or_two => "Equals"
    :plus => "Plus"
    :ctrl => @modifier.cell
    :shift => "Shift"
    :one | :two | :three => "n{cell.layer}"
  }
}

// `down` has what each key was when it was pressed. `used` has the keys held for this combination.
data Hands { down: [Cell?; key_count], used: [Bool; key_count], done: Int }

const at_rest = Hands { down: [none; key_count], used: [false; key_count], done: 0 }

fn after_move(grid: [List<Cell>], goals: [Goal], hands: Hands, move: Move) -> Hands? {
  key = match move {
    :hold(k) | :release(k) | :tap(k) | :touch(k) => k
  }

  var cell = Cell.dead, modifiers: u8 = 0, next = hands
  for layer, cells in grid {
    is_on = layer == 0 or hands.down.any(down => down?.layer == layer)
    if is_on and cells[key] != :see_through { cell = cells[key] }
  }

  for down in hands.down { modifiers |= down?.held else 0 }
  if (hands.down[key] is not none) != (move is :release(_)) { return none }
  match move {
    :release(_) => next.down[key] = none
    :hold(_) => {
      if cell.held == 0 and cell.layer == 0 { return none }
      next.down[key] = cell
      next.used[key] = true
    }
    :tap(_) | :touch(_) => {
      goal = try goals.get(hands.done)
      is_right = if move is :tap(_) {
        cell.letter != 0
          and cell.letter == goal.letter
          and (modifiers | cell.tapped) == goal.modifiers
      } else {
        goal.letter == 0
          and modifiers != goal.modifiers
          and (modifiers | cell.held) == goal.modifiers
      }

      if hands.used[key] or not is_right { return none }
      next.used = [false; key_count]
      next.done += 1
    }
  }

  next
}

// What NOTES.md ranks fingerings by, in order.
data Effort { presses: Int = 0, releases: Int = 0, held_by_tapping_hand: Int = 0 }

Effort is Ordered

const is_left: [Bool; key_count] = [true, true, true, false, false]

fn Effort.after(self, hands: Hands, move: Move) -> Effort {
  var effort = self
  if move is :release(_) { effort.releases += 1 } else { effort.presses += 1 }
  if move is :tap(tapped) | :touch(tapped) {
    for key, down in hands.down {
      if down is not none and is_left[key] == is_left[tapped] { effort.held_by_tapping_hand += 1 }
    }
  }

  effort
}

// Tries every move from every state, and again whenever it finds an easier way to that state.
fn least_by_model(grid: [List<Cell>], goals: [Goal]) -> Effort? {
  var least = Map.of_pairs([(at_rest, Effort {})]), waiting = Deque<Hands>()
  waiting.push_back(at_rest)
  while waiting.pop_front() is some(hands) {
    for key in 0..key_count {
      for move in [Move.hold(key), Move.release(key), Move.tap(key), Move.touch(key)] {
        next = after_move(grid, goals, hands, move) else continue
        effort = least[hands].after(hands, move)
        if least.get(next) is some(known) and known <= effort { continue }
        least[next] = effort
        if next.done < goals.size { waiting.push_back(next) }
      }
    }
  }

  least.filter_map((hands, effort) => if hands.done == goals.size { effort } else { none }).min()
}

// Returns none unless the moves type just the goals.
fn play(grid: [List<Cell>], goals: [Goal], moves: [Move]) -> Effort? {
  var hands = at_rest, effort = Effort {}
  for move in moves {
    effort = effort.after(hands, move)
    hands = try after_move(grid, goals, hands, move)
  }

  if hands.done == goals.size { effort } else { none }
}

fn note_for(description: Str, shortcut: Str) -> Text {
  text = "<kbd>{shortcut}</kbd>"
  parts = tutorial.annotate(layout.parse(description), text, :markdown).parts
  [:kept(before), :note(note), ..] = parts else panic("{shortcut} has no note")
  expect before == text.bytes
  note.trim_prefix(" (").trim_suffix(")")
}

// Returns the moves that a reader would make, after checking them against the model.
fn compare(grid: [List<Cell>], goals: [Goal], spelling: Spelling) -> List<Move>? {
  var description = ""
  for layer, cells in grid {
    description.add("layer n{layer}\n{cells.map(cell => spelling.of_cell(cell)).join(" ")}\n")
  }

  shortcut = goals.map(goal => spelling.of_goal(goal)).join(" then ")
  note = note_for(description, shortcut)
  context = "{shortcut} ({note}) on {description}"
  least = least_by_model(grid, goals) else {
    expect (context, note) == (context, "can't be typed")
    return none
  }

  moves = reader.moves_in(note, [grid[0].map(cell => spelling.of_legend(cell))])
    else panic("can't follow {context}")
  expect (context, play(grid, goals, moves)) == (context, least)
  moves
}

fn compare_at_random(edit rng: random.Rng) -> List<Move>? {
  grid = List.filled_by(layer_count, _ => List.filled_by(key_count, _ => {
    if rng.below(5) == 0 { Cell.see_through } else { Cell.all[rng.below(Cell.all.size)] }
  }))

  goals = List.filled_by(1 + rng.below(3), _ => Goal.all[rng.below(Goal.all.size)])
  compare(grid, goals, Spelling {
    key: RealKey.all[rng.below(RealKey.all.size)],
    modifier: RealModifier.all[rng.below(RealModifier.all.size)],
    joiner: joiners[rng.below(joiners.size)],
  })
}

test "a fingering works and takes the least effort, and one is found if there is one" (seed: u64) {
  var rng = random.new(seed)
  _ = compare_at_random(edit rng)
}

test "the same on many keyboards, which include the hard cases" {
  set_time_limit(120s)
  var rng = random.new(1), impossible = 0, with_releases = 0, long = 0
  for _ in 0..5_000 {
    moves = compare_at_random(edit rng) else {
      impossible += 1
      continue
    }

    if moves.any(move => move is :release(_)) { with_releases += 1 }
    if moves.size >= 8 { long += 1 }
  }

  expect impossible > 500 and with_releases > 500 and long > 50
}
