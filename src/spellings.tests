// Writes shortcuts in each notation, and expects them to read back as they were meant. Nearly all
// of their keys look like separators.
import server/scenarios
import ./command { expect_rewritten }
import ./keys { Combination, Modifiers }
import ./sample_layouts { no_layers }
import ./sketches { as_page, page_meanings }

table Key | sign: Str | word: Str | sent: Str   | needs_shift: Bool {
  plus    | "+"       | "Plus"    | "Equals"    | true
  comma   | ","       | "Comma"   | "Comma"     | false
  minus   | "-"       | "Minus"   | "Minus"     | false
  slash   | "/"       | "Slash"   | "Slash"     | false
  pipe    | "|"       | "Pipe"    | "Backslash" | true
  letter  | "k"       | "K"       | "K"         | false
}

type Holding = nothing | ctrl | ctrl_alt
data Step { holding: Holding, key: Key }

// Square brackets stand for <kbd> tags. In `key`, # stands for a key's sign and $ for its word.
table Notation | ctrl: Str  | alt: Str  | key: Str | omits_signs: Bool {
  plus         | "Ctrl+"    | "Alt+"    | "#"      | false
  spaced_plus  | "Ctrl + "  | "Alt + "  | "#"      | false
  hyphen       | "Control-" | "Option-" | "#"      | false
  symbols_plus | "⌃+"       | "⌥+"      | "#"      | false
  emacs        | "C-"       | "M-"      | "#"      | false
  vim          | "C-"       | "A-"      | "#"      | false
  quoted       | "Ctrl+"    | "Alt+"    | "\"#\""  | false
  named        | "Ctrl+"    | "Alt+"    | "$"      | false
  glossed      | "Ctrl + "  | "Alt + "  | "$ (#)"  | false
  spaced       | "Ctrl "    | "Alt "    | "#"      | true
  spaced_named | "Ctrl "    | "Alt "    | "$"      | true
  symbols      | "⌃"        | "⌥"       | "#"      | true
  marks_plus   | "[Ctrl]+"  | "[Alt]+"  | "[#]"    | false
  marks_spaced | "[Ctrl] "  | "[Alt] "  | "[#]"    | false
  marks_ending | "[Ctrl+]"  | "[Alt+]"  | "[#]"    | false
  marks_hyphen | "[Ctrl-]"  | "[Alt-]"  | "[#]"    | false
}

table Link    | text: Str | is_choice: Bool {
  nothing     | ""        | false
  space       | " "       | false
  comma       | ", "      | false
  then        | " then "  | false
  comma_then  | ", then " | false
  either      | " or "    | true
  slash       | " / "     | true
  tight_slash | "/"       | true
}

fn spell(step: Step, notation: Notation) -> Text {
  key = notation.key.replace("#", step.key.sign).replace("$", step.key.word)
  text = match step.holding {
    :nothing => return key
    :ctrl => "{notation.ctrl}{key}"
    :ctrl_alt => "{notation.ctrl}{notation.alt}{key}"
  }

  if notation == :vim { "<{text}>" } else { text }
}

fn Step.meaning(self) -> Combination {
  (ctrl, alt) = (@holding != :nothing, @holding == :ctrl_alt)
  Combination { modifiers: Modifiers { ctrl, alt, shift: @key.needs_shift }, key: @key.sent }
}

// Whether a person could tell what's meant. "Ctrl + K" can't stand for Ctrl+Plus and then K.
fn is_clear(before: Step, link: Link, after: Step, notation: Notation, is_last: Bool) -> Bool {
  if link is :then | :either { return true }
  if after.holding != :nothing { return link != :nothing or notation is :symbols | :vim }
  if notation.omits_signs and before.holding != :nothing and before.key is not (:letter | :comma) {
    return false
  }

  // "Ctrl + / -" is the two keys that zoom, which choices.tests covers.
  has_slash = notation == :spaced_plus and before.holding != :nothing and before.key == :slash
  if has_slash and link == :space and after.key == :minus { return false }

  // Between two other keys, a bare sign would be a separator, as in "K / K".
  can_be_bare = is_last or after.key == :letter
  match link {
    :nothing => can_be_bare and notation == :vim and before.holding != :nothing
    :space => can_be_bare
    else => true
  }
}

fn expect_read_back(first: Step, rest: [(Link, Step)], notation: Notation) {
  var sketch = spell(first, notation), before = first
  var meant: List<List<Combination>> = [[first.meaning()]]
  for at, (wanted_link, step) in rest {
    // A bare key after "or" may share the modifiers before it, which shortcuts.tests covers.
    may_share = wanted_link.is_choice and step.holding == :nothing
    is_usable = not may_share and is_clear(before, wanted_link, step, notation, at == rest.size - 1)
    link: Link = if is_usable { wanted_link } else { :then }
    sketch.add("{link.text}{spell(step, notation)}")
    if link.is_choice { meant.push([]) }
    meant[meant.size - 1].push(step.meaning())
    before = step
  }

  expect (sketch, page_meanings(as_page("[{sketch}]"))) == (sketch, [meant])
}

test "every shortcut of one or two combinations reads back, in every notation" {
  set_time_limit(120s)
  notation = each(Notation.all)
  steps = Holding.all.flat_map(holding => Key.all.map(key => Step { holding, key }))
  for first in steps {
    expect_read_back(first, [], notation)
    for second in steps {
      for link in Link.all { expect_read_back(first, [(link, second)], notation) }
    }
  }
}

test "so do longer ones" (first: Step, rest: List<(Link, Step)>) {
  for notation in Notation.all { expect_read_back(first, rest, notation) }
}

test "a plus sign or a comma that's a key is tapped" with scenarios {
  page = """
    Zoom in with «Ctrl++»⟦ (hold Ctrl, tap Plus)⟧.
    Or with «Ctrl»+«+»⟦ (hold Ctrl, tap Plus)⟧.
    Zoom out with «C--»⟦ (hold Ctrl, tap Minus)⟧.
    Open the settings with «⌘,»⟦ (hold Cmd, tap Comma)⟧.
    Go on with «Ctrl+, Ctrl+.»⟦ (hold Ctrl, tap Comma, tap Period)⟧.
    Leave with «Alt, F, X»⟦ (hold Alt, release Alt, tap F, tap X)⟧.
    """
  expect_rewritten(page, layout: no_layers)
}
