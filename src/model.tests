// Compares the printed fingerings with a plain model of a keyboard, which tries every move and
// rules out none. The model shares no code with the program: they only meet in the text of layouts,
// tutorials and notes.
import random
import ./layout
import ./reader { Move, Verb }
import ./tutorial { Wording }

const key_count = 5
const layer_count = 4

// Modifiers are bits: 1 for Ctrl and 2 for Shift. A `letter` or a `layer` of 0 means none.
table Cell            | text: Str          | letter: Int | tapped: u8 | held: u8 | layer: Int {
  see_through         | "___"              | 0           | 0          | 0        | 0
  dead                | "xxx"              | 0           | 0          | 0        | 0
  a                   | "A"                | 1           | 0          | 0        | 0
  equals              | "="                | 2           | 0          | 0        | 0
  plus                | "+"                | 2           | 2          | 0        | 0
  ctrl_a              | "Ctrl+A"           | 1           | 1          | 0        | 0
  ctrl                | "Ctrl"             | 0           | 0          | 1        | 0
  shift               | "Shift"            | 0           | 0          | 2        | 0
  both                | "(Ctrl+Shift)"     | 0           | 0          | 3        | 0
  a_or_ctrl           | "A(Ctrl)"          | 1           | 0          | 1        | 0
  equals_or_shift     | "=(Shift)"         | 2           | 0          | 2        | 0
  one                 | "(n1)"             | 0           | 0          | 0        | 1
  two                 | "(n2)"             | 0           | 0          | 0        | 2
  three               | "(n3)"             | 0           | 0          | 0        | 3
  a_or_one            | "A(n1)"            | 1           | 0          | 0        | 1
  equals_or_two       | "=(n2)"            | 2           | 0          | 0        | 2
  once_ctrl           | "once:Ctrl"        | 0           | 0          | 1        | 0
  once_shift          | "once:Shift"       | 0           | 0          | 2        | 0
  once_both           | "once:Ctrl+Shift"  | 0           | 0          | 3        | 0
  once_shift_or_one   | "once:Shift(n1)"   | 0           | 0          | 0        | 1
  once_one            | "once:n1"          | 0           | 0          | 0        | 1
  once_two            | "once:n2"          | 0           | 0          | 0        | 2
  once_three_or_ctrl  | "once:n3(Ctrl)"    | 0           | 0          | 1        | 0
  toggle_one          | "toggle:n1"        | 0           | 0          | 0        | 0
  toggle_two          | "toggle:n2"        | 0           | 0          | 0        | 0
  toggle_two_or_shift | "toggle:n2(Shift)" | 0           | 0          | 2        | 0
  toggle_one_or_three | "toggle:n1(n3)"    | 0           | 0          | 0        | 3
}

// What a tap does that types nothing.
data Effect { arms: u8 = 0, arms_layer: Int = 0, toggles: Int = 0 }

table effect_of(cell: Cell) -> Effect? {
  :once_ctrl                          => Effect { arms: 1 }
  :once_shift or :once_shift_or_one   => Effect { arms: 2 }
  :once_both                          => Effect { arms: 3 }
  :once_one                           => Effect { arms_layer: 1 }
  :once_two                           => Effect { arms_layer: 2 }
  :once_three_or_ctrl                 => Effect { arms_layer: 3 }
  :toggle_one or :toggle_one_or_three => Effect { toggles: 1 }
  :toggle_two or :toggle_two_or_shift => Effect { toggles: 2 }
  else                                => none
}

table Goal     | text: Str      | letter: Int | modifiers: u8 {
  a            | "A"            | 1           | 0
  ctrl_a       | "Ctrl A"       | 1           | 1
  shift_a      | "Shift A"      | 1           | 2
  ctrl_shift_a | "Ctrl Shift A" | 1           | 3
  equals       | "="            | 2           | 0
  plus         | "+"            | 2           | 2
  ctrl_equals  | "Ctrl ="       | 2           | 1
  ctrl_plus    | "Ctrl +"       | 2           | 3
  ctrl         | "Ctrl"         | 0           | 1
  ctrl_shift   | "Ctrl Shift"   | 0           | 3
}

// What the program is given in place of the model's A and Ctrl.
table RealKey | cell: Str | legend: Str | written: Str {
  letter      | "A"       | "A"         | "a"
  comma       | ","       | "Comma"     | ","
  named_comma | ","       | "Comma"     | "comma"
  minus       | "-"       | "Minus"     | "-"
  slash       | "Slash"   | "Slash"     | "/"
  page_up     | "PgUp"    | "PgUp"      | "Page Up"
}

table RealModifier | cell: Str | written: Str {
  ctrl             | "Ctrl"    | "Ctrl"
  alt              | "Alt"     | "option"
  gui              | "Gui"     | "⌘"
  alt_gr           | "AltGr"   | "Alt Gr"
}

data Spelling { key: RealKey, modifier: RealModifier, joiner: Text }

const joiners: List<Text> = ["+", " + ", "-", " ", "</kbd>+<kbd>", "</kbd> <kbd>"]

fn Spelling.of_cell(self, cell: Cell) -> Text {
  cell.text.replace("A", @key.cell).replace("Ctrl", @modifier.cell)
}

fn Spelling.of_goal(self, goal: Goal) -> Text {
  names = goal.text.words().map(name => match name {
    "A" => @key.written
    "Ctrl" => @modifier.written
    else => name
  })

  names.join(@joiner)
}

fn Spelling.of_legend(self, cell: Cell) -> Text {
  match cell {
    :see_through | :dead | :ctrl_a | :both | :once_both => ""
    :a | :a_or_ctrl | :a_or_one => @key.legend
    :equals | :equals_or_shift | :equals_or_two => "Equals"
    :plus => "Plus"
    :ctrl | :once_ctrl => @modifier.cell
    :shift | :once_shift | :once_shift_or_one => "Shift"
    :one | :once_one | :toggle_one | :toggle_one_or_three => "n1"
    :two | :once_two | :toggle_two | :toggle_two_or_shift => "n2"
    :three | :once_three_or_ctrl => "n3"
  }
}

// `down` has what each key was when it was pressed, and `down_with` a bit for each key of that
// move. `was_held` and `was_tapped` are about this combination.
data Hands {
  down: [Cell?; key_count] = [none; key_count],
  down_with: [u8; key_count] = [0; key_count],
  was_held: [Bool; key_count] = [false; key_count],
  was_tapped: [Bool; key_count] = [false; key_count],
  is_toggled: [Bool; layer_count] = [false; layer_count],
  armed: u8 = 0,
  armed_layer: Int = 0,
  done: Int = 0,
}

const at_rest = Hands {}

fn Hands.modifiers(self) -> u8 {
  var modifiers = @armed
  for down in @down { modifiers |= down?.held else 0 }
  modifiers
}

fn Hands.has_typed(self, goals: [Goal]) -> Bool {
  @done == goals.size and @armed == 0 and @armed_layer == 0
}

fn Hands.has_finished(self, goals: [Goal]) -> Bool {
  @has_typed(goals) and not @is_toggled.has(true)
}

// `layer` is none for a combo that works on every layer.
data Combo { cell: Cell, keys: List<Size>, layer: Int? }
data Board { grid: List<List<Cell>>, combos: List<Combo> }

fn Board.cell_of(self, keys: [Size], hands: Hands) -> Cell {
  var cell = Cell.dead, highest = 0
  for layer, cells in @grid {
    is_on = layer == 0
      or layer == hands.armed_layer
      or hands.is_toggled[layer]
      or hands.down.any(down => down?.layer == layer)
    if is_on { highest = layer }
    if is_on and cells[keys[0]] != :see_through { cell = cells[keys[0]] }
  }

  if keys.size == 1 { return cell }
  own = @combos.first_where(combo => combo.keys[..] == keys and combo.layer == highest)
  general = @combos.first_where(combo => combo.keys[..] == keys and combo.layer is none)
  own?.cell else general?.cell else :dead
}

fn after_move(board: Board, goals: [Goal], hands: Hands, move: Move) -> Hands? {
  group = u8(move.keys.sum(key => 1 << key))
  if move.keys.any(key => hands.down_with[key] != if move.verb == :release { group } else { 0 }) {
    return none
  }

  cell = board.cell_of(move.keys, hands)
  (was_held, was_tapped) =
    (move.keys.any(key => hands.was_held[key]), move.keys.any(key => hands.was_tapped[key]))
  modifiers = hands.modifiers()
  var next = hands
  if move.verb != :release { next.armed_layer = 0 }
  match move.verb {
    :release => {
      is_after_modifiers = hands.done == goals.size and goals.last()?.letter == 0
      if is_after_modifiers and hands.down[move.keys[0]]?.held != 0 { return none }
      for key in move.keys { (next.down[key], next.down_with[key]) = (none, 0) }
    }
    :hold => {
      if was_tapped or (cell.held == 0 and cell.layer == 0) { return none }
      if hands.done == goals.size and cell.held != 0 { return none }
      for key in move.keys {
        (next.down[key], next.down_with[key], next.was_held[key]) = (cell, group, true)
      }
    }
    :tap => {
      if was_held { return none }
      for key in move.keys { next.was_tapped[key] = true }
      if effect_of(cell) is some(effect) {
        next.armed |= effect.arms
        next.armed_layer = effect.arms_layer
        if effect.toggles != 0 {
          next.is_toggled[effect.toggles] = not hands.is_toggled[effect.toggles]
        }
      } else {
        goal = try goals.get(hands.done)
        if cell.letter == 0 or cell.letter != goal.letter { return none }
        if (modifiers | cell.tapped) != goal.modifiers { return none }
        next.armed = 0
        next.done += 1
      }
    }
    :touch => {
      goal = try goals.get(hands.done)
      if was_held or was_tapped or hands.armed != 0 { return none }
      if goal.letter != 0 or modifiers == goal.modifiers { return none }
      if (modifiers | cell.held) != goal.modifiers { return none }
      next.done += 1
      if next.done == goals.size {
        for key in move.keys { (next.down[key], next.down_with[key]) = (cell, group) }
      }
    }
  }

  if hands.done < next.done < goals.size {
    (next.was_held, next.was_tapped) = (at_rest.was_held, at_rest.was_tapped)
  }

  next
}

// What NOTES.md ranks fingerings by, in order.
data Effort { presses: Int = 0, releases: Int = 0, holds: Int = 0, held_by_tapping_hand: Int = 0 }

Effort is Ordered

const is_left: [Bool; key_count] = [true, true, true, false, false]

// A touch is released at once, unless it completes the last combination.
fn Effort.after(self, hands: Hands, move: Move, is_last: Bool) -> Effort {
  var effort = self
  for pressed in move.keys {
    if move.verb == :release or (move.verb == :touch and not is_last) { effort.releases += 1 }
    if move.verb != :release { effort.presses += 1 }
    if move.verb is :hold | :touch { effort.holds += 1 }
    if move.verb is :hold | :release { continue }
    for key, down in hands.down {
      if down is not none and is_left[key] == is_left[pressed] { effort.held_by_tapping_hand += 1 }
    }
  }

  effort
}

type Verdict = least(Effort) | stays_toggled | impossible

// Tries every move from every state, and again whenever it finds an easier way to that state.
fn least_by_model(board: Board, goals: [Goal]) -> Verdict {
  groups =
    List.filled_by(key_count, key => copy [Size(key)][..]) + board.combos.map(combo => combo.keys)
  moves = groups.flat_map(keys => Verb.all.map(verb => Move { verb, keys }))
  var least = Map.of_pairs([(at_rest, Effort {})]), waiting = Deque<Hands>()
  waiting.push_back(at_rest)
  while waiting.pop_front() is some(hands) {
    for move in moves {
      next = after_move(board, goals, hands, move) else continue
      effort = least[hands].after(hands, move, next.done == goals.size)
      if least.get(next) is some(known) and known <= effort { continue }
      least[next] = effort
      if not next.has_finished(goals) { waiting.push_back(next) }
    }
  }

  efforts =
    least.filter_map((hands, effort) => if hands.has_finished(goals) { effort } else { none })
  if efforts.min() is some(effort) { return :least(effort) }
  if least.any((hands, _) => hands.has_typed(goals)) { :stays_toggled } else { :impossible }
}

// Returns none unless the moves type just the goals.
fn play(board: Board, goals: [Goal], moves: [Move]) -> Effort? {
  var hands = at_rest, effort = Effort {}
  for written in moves {
    // The words don't say which hold completes the last combination, if other moves follow it.
    touch = Move { ..written, verb: :touch }
    is_touch = written.verb == :hold and after_move(board, goals, hands, touch)?.done == goals.size
    move = if is_touch { touch } else { written }
    effort = effort.after(hands, move, is_touch)
    hands = try after_move(board, goals, hands, move)
  }

  if hands.has_finished(goals) { effort } else { none }
}

// Plays moves just as they're written, so the hold that completes modifiers alone may stay down.
fn types_as_written(board: Board, goals: [Goal], moves: [Move]) -> Bool {
  var hands = at_rest, alone: u8? = none
  for move in moves {
    // Modifiers alone only end when one of them is released.
    if move.verb != :release and alone.take() == hands.modifiers() { return false }

    // A modifier that goes down and up again for no combination is a shortcut of its own.
    key = move.keys[0]
    is_stray = move.verb == :release and hands.was_held[key] and hands.down[key]?.held != 0
    if is_stray and hands.done < goals.size { return false }

    is_touch = move.verb == :hold
      and after_move(board, goals, hands, Move { ..move, verb: :touch }) is not none
    hands = after_move(board, goals, hands, move) else return false
    if not is_touch { continue }
    hands.done += 1
    if hands.done < goals.size {
      alone = hands.modifiers()
      (hands.was_held, hands.was_tapped) = (at_rest.was_held, at_rest.was_tapped)
    }
  }

  hands.has_finished(goals)
}

// A move of a full note, and the words after its verb.
data Written { move: Move, names: Text }

// Gives each verb the most moves that still type the goals once they're sorted. There's one row, so
// the keys' own order has the left hand's first.
fn shortened(board: Board, goals: [Goal], note: Str, legends: List<Text>) -> Text {
  var all = note.split_text(", ").map(words => {
    some([move]) = reader.moves_in(words, [legends]) else panic("can't follow {words}")
    Written { move, names: words.trim_prefix("{move.verb.name} ") }
  })

  var phrases = List<Text>(), start = 0
  while start < all.size {
    verb = all[start].move.verb
    var best = copy all[start..start + 1]
    for end in start + 2..=all.size {
      var group = copy all[start..end]
      if group.any(one => one.move.verb != verb or one.move.keys.size > 1) { break }
      if verb != :tap { group.sort_by(one => one.move.keys[0]) }
      whole = all[..start] + group + all[end..]
      if types_as_written(board, goals, whole.map(one => one.move)) { best = group }
    }

    phrases.push("{verb.name} {best.map(one => one.names).join(", ")}")
    all = all[..start] + best + all[start + best.size..]
    start += best.size
  }

  expect (note, types_as_written(board, goals, all.map(one => one.move))) == (note, true)
  phrases.join(", ")
}

// Returns the note, and whether the list blames a toggle.
fn note_for(description: Str, shortcut: Str, wording: Wording) -> (Text, Bool) {
  text = "<kbd>{shortcut}</kbd>"
  parts = tutorial.annotate(layout.parse(description), text, :markdown, wording: wording).parts
  [:kept(before), :note(note), ..] = parts else panic("{shortcut} has no note")
  expect before == text.bytes
  blames_toggle = parts.any(part => part is :list(list) and list.contains("a layer toggled on"))
  (note.trim_prefix(" (").trim_suffix(")"), blames_toggle)
}

fn combo_lines(board: Board, layer: Int?, spelling: Spelling) -> Text {
  lines = board.combos.filter(combo => combo.layer == layer).map(combo => {
    places = combo.keys.reversed().map(key => "1.{key + 1}")
    "combo {spelling.of_cell(combo.cell)} {places.join(" ")}\n"
  })

  lines.join("")
}

// Returns the moves that a reader would make, after checking them against the model.
fn compare(board: Board, goals: [Goal], spelling: Spelling) -> List<Move>? {
  var description = combo_lines(board, none, spelling)
  for layer, cells in board.grid {
    description.add("layer n{layer}\n{cells.map(cell => spelling.of_cell(cell)).join(" ")}\n")
    description.add(combo_lines(board, layer, spelling))
  }

  shortcut = goals.map(goal => spelling.of_goal(goal)).join(" then ")
  (note, blames_toggle) = note_for(description, shortcut, :full)
  short = note_for(description, shortcut, :short)
  context = "{shortcut} ({note}) on {description}"
  verdict = least_by_model(board, goals)
  expect (context, blames_toggle) == (context, verdict == :stays_toggled)
  :least(least) = verdict else {
    expect (context, note) == (context, "can't be typed")
    expect (context, short) == (context, (note, blames_toggle))
    return none
  }

  legends = board.grid[0].map(cell => spelling.of_legend(cell))
  moves = reader.moves_in(note, [legends]) else panic("can't follow {context}")
  expect (context, play(board, goals, moves)) == (context, least)
  expect (context, short.0) == (context, shortened(board, goals, note, legends))
  moves
}

const plain_cells = Cell.all.filter(cell => effect_of(cell) is none)

fn draw_combos(edit rng: random.Rng, cells: [Cell], tries: Int) -> List<Combo> {
  var combos = List<Combo>()
  for _ in 0..tries {
    drawn = List.filled_by(2 + rng.below(4) / 3, _ => Size(rng.below(key_count)))
    (cell, keys) = (cells[rng.below(cells.size)], Set.of(drawn).keys().sorted())
    layer: Int? = if rng.below(2) == 0 { none } else { rng.below(layer_count) }
    is_taken = combos.any(other => other.keys == keys and other.layer == layer)
    if keys.size < 2 or is_taken or cell is :see_through | :dead { continue }
    combos.push(Combo { cell, keys, layer })
  }

  combos
}

fn compare_at_random(edit rng: random.Rng, cells: [Cell], max_combos: Int = 0) -> List<Move>? {
  grid = List.filled_by(layer_count, _ => List.filled_by(key_count, _ => {
    if rng.below(5) == 0 { Cell.see_through } else { cells[rng.below(cells.size)] }
  }))

  goals = List.filled_by(1 + rng.below(3), _ => Goal.all[rng.below(Goal.all.size)])
  compare(Board { grid, combos: draw_combos(edit rng, cells, max_combos) }, goals, Spelling {
    key: RealKey.all[rng.below(RealKey.all.size)],
    modifier: RealModifier.all[rng.below(RealModifier.all.size)],
    joiner: joiners[rng.below(joiners.size)],
  })
}

test "a fingering works and takes the least effort, and one is found if there is one" (seed: u64) {
  var rng = random.new(seed)
  _ = compare_at_random(edit rng, plain_cells)
  _ = compare_at_random(edit rng, Cell.all, max_combos: 4)
}

test "the same on many keyboards, which include the hard cases" {
  set_time_limit(120s)
  var rng = random.new(1), impossible = 0, with_releases = 0, long = 0
  for _ in 0..5_000 {
    moves = compare_at_random(edit rng, plain_cells) else {
      impossible += 1
      continue
    }

    if moves.any(move => move.verb == :release) { with_releases += 1 }
    if moves.size >= 8 { long += 1 }
  }

  expect impossible > 500 and with_releases > 500 and long > 50
}

test "the same with one-shot keys and toggles" {
  set_time_limit(120s)
  var rng = random.new(2), impossible = 0, long = 0
  for _ in 0..500 {
    match compare_at_random(edit rng, Cell.all) {
      none => impossible += 1
      some(moves) => if moves.size >= 8 { long += 1 }
    }
  }

  expect impossible > 50 and long > 20
}

test "the same with combos too" {
  set_time_limit(120s)
  var rng = random.new(3), of_combos = List<Verb>()
  for _ in 0..300 {
    moves = compare_at_random(edit rng, Cell.all, max_combos: 6) else continue
    of_combos.append(moves.filter(move => move.keys.size > 1).map(move => move.verb))
  }

  expect Verb.all.all(verb => of_combos.count(made => made == verb) >= 3)
}
