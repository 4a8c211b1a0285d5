// The list, for the end of a tutorial, of the shortcuts that a keyboard can't type.
import ./formats { Format }
import ./keyboard { Binding, Keyboard }
import ./keys { Combination, Modifiers }
import ./problem { Obstacle }
import ./shortcuts { Shortcut }

// A shortcut is listed once, as it was first spelled.
pub type Untypable { entries: Map<List<Combination>, Entry> }

type Entry { shown: Text, obstacle: Obstacle, line_numbers: List<Int> }

pub spec fn Untypable.lists(self, combinations: [Combination], line_number: Int) -> Bool {
  @entries.get(combinations) is some(entry) and entry.line_numbers.has(line_number)
}

pub fn Untypable.new() -> Untypable { Untypable { entries: Map() } }

pub fn Untypable.is_empty(self) -> Bool {
  claim every combinations: List<Combination> {
    every line: Int { not (result and @lists(combinations, line)) }
  }

  @entries.is_empty()
}

// Lines have to be added in order.
pub fn Untypable.add(edit self, shortcut: Shortcut, obstacle: Obstacle, line_number: Int) {
  claim @lists(shortcut.combinations, line_number)
  claim every other: List<Combination> {
    every line: Int {
      if (old self).lists(other, line) { @lists(other, line) }
    }
  }

  new_entry = Entry { shown: shortcut.shown, obstacle, line_numbers: [] }
  edit entry = @entries.get_or_insert(shortcut.combinations, new_entry)
  if entry.line_numbers.last() != line_number { entry.line_numbers.push(line_number) }
}

const heading = "Shortcuts that this keyboard can't type"

pub fn Untypable.section(self, board: Keyboard, format: Format) -> Text {
  items = @entries.map((combinations, entry) => {
    noun = if entry.line_numbers.size == 1 { "line" } else { "lines" }
    numbers = entry.line_numbers.map(number => "{number}").join(", ")
    "{entry.shown} ({noun} {numbers}): {reason(board, combinations, entry.obstacle)}"
  })

  match format {
    :markdown => "\n## {heading}\n\n" + items.map(item => "- {item}\n").join("")
    :html => "<h2>{heading}</h2>\n<ul>\n{items.map(item => "<li>{item}</li>\n").join("")}</ul>\n"
  }
}

const modifier_names: List<(Modifiers, Text)> = [
  (Modifiers { ctrl: true }, "Ctrl"),
  (Modifiers { shift: true }, "Shift"),
  (Modifiers { alt: true }, "Alt"),
  (Modifiers { gui: true }, "Cmd or Win"),
  (Modifiers { alt_gr: true }, "AltGr"),
]

// Says what the reader would have to change in her layout.
fn reason(board: Keyboard, combinations: [Combination], obstacle: Obstacle) -> Text {
  if obstacle == :stays_toggled { return "typing it would leave a layer toggled on" }
  for wanted in combinations {
    if wanted.key is some(key) and not board.has_binding(binding => types(binding, key)) {
      return "no key types {key}"
    }

    for (modifier, name) in modifier_names {
      if not wanted.modifiers.has_all(modifier) { continue }
      is_given = board.has_binding(binding => gives(binding, modifier, wanted))
      if not is_given { return "no key gives {name}" }
    }
  }

  "its keys are in the layout, but no order of presses reaches it"
}

fn types(binding: Binding, key: Str) -> Bool {
  binding.tap is some(:send(sent)) and sent.key == key
}

fn gives(binding: Binding, modifier: Modifiers, wanted: Combination) -> Bool {
  binding.can_give(hold => hold is :modifiers(given) and given.has_all(modifier))
    or (binding.tap is some(:send(sent))
      and sent.key == wanted.key
      and sent.modifiers.has_all(modifier))
}
