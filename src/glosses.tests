// What stands in parentheses after a name is never typed, unless the parenthesis is a key.
import server/scenarios
import ./command { expect_rewritten }
import ./keys { Combination, Modifiers, all_names, is_word, meaning }
import ./sample_layouts { one_row }
import ./shortcuts
import ./sketches { read_whole }
import ./splitting

test "any other spelling of a key may follow its name in parentheses" {
  for one, name in all_names() {
    if not is_word(one) or one is "lt" | "gt" { continue }  // Those two are typed text.
    for other, gloss in all_names() {
      if gloss.meaning != name.meaning or not (is_word(other) or other.char_count() == 1) {
        continue
      }

      expect (one, other, read_whole("{one} ({other})")) == (one, other, [name.meaning])
    }
  }
}

test "a modifier's remark in parentheses is never typed" {
  for spelling, name in all_names() {
    if not is_word(spelling) or name.meaning == meaning("Ctrl") { continue }
    expect (spelling, read_whole("Ctrl ({spelling}) C")) == (spelling, none)
  }
}

test "nor is any other modifier in parentheses, however it's spelled and spaced" {
  before = each("Ctrl ", "Ctrl", "⌃", "Ctrl+", "C-", "Alt+Ctrl ", "Ctrl key ", "Ctrl+K ")
  (opening, closing) = each(("(", ")"), ("( ", " )"), ("(or ", ")"), ("(", "+⇧)"), ("(⌥/", ")"))
  for spelling, name in all_names() {
    if not name.is_modifier() or name.meaning == meaning("Ctrl") { continue }
    for after in [" C", "C", "+C", ""] {
      text = "{before}{opening}{spelling.replace("_", " ")}{closing}{after}"
      read = shortcuts.read_alternatives(splitting.split(text)) catch _ { [] }
      expect (text, read) == (text, [])
    }
  }
}

test "a parenthesis that's a key is still typed" {
  [x, left, right] = ["x", "(", ")"].filter_map(key => meaning(key)) else panic("each is a key")
  expect read_whole("C-x (") == [with_ctrl(x), left]
  expect read_whole("C-x ( C-x )") == [with_ctrl(x), left, with_ctrl(x), right]
  expect read_whole(each("⌃( ⌃)", "⌃(, ⌃)", "Ctrl ( Ctrl )", "Ctrl+( Ctrl+)"))
    == [with_ctrl(left), with_ctrl(right)]
}

fn with_ctrl(plain: Combination) -> Combination {
  Combination { ..plain, modifiers: Modifiers { ..plain.modifiers, ctrl: true } }
}

test "parentheses around another modifier aren't typed" with scenarios {
  expect_rewritten("Copy with «Ctrl (⌘) C».", ["\"(⌘)\" isn't a known key"], layout: one_row)
  expect_rewritten("Go back with «Shift (⇧) Tab»⟦ (hold F, tap Tab)⟧.", layout: one_row)
}
