// Whole tutorials, on keyboards whose keys do more than type when tapped and modify when held.
import ./layout
import ./tutorial

// The tutorial is what's expected, without its notes and its list.
fn expect_output(description: Str, expected: Str) {
  marked = expected.lines().filter(line => line.contains("<kbd>"))
  text = marked.map(line => "{line.cut_text(" (").0}.\n").join("")
  var output = List<u8>()
  for part in tutorial.annotate(layout.parse(description), text, :markdown).parts {
    match part {
      :kept(bytes) => output.extend(bytes)
      :note(added) | :list(added) => output.extend(added)
    }
  }

  expect output.into_text() == "{expected}\n"
}

test "one-shot modifiers are tapped, unless holding them saves a press" {
  description = """
    layer base
    once:Shift D F (nav) J K

    layer nav
    xxx once:Ctrl once:Alt ___ Left Right
    """
  expect_output(description, """
    Use <kbd>Shift+J</kbd> (tap Shift, tap J).
    Use <kbd>Ctrl+D</kbd> (hold nav, tap D, release nav, tap D).
    Use <kbd>Ctrl+Shift+Left</kbd> (tap Shift, hold nav, tap D, tap J).
    Use <kbd>Shift+J then Shift+K</kbd> (hold Shift, tap J, tap K).
    Use <kbd>Shift+J then K</kbd> (tap Shift, tap J, tap K).
    Use <kbd>Shift</kbd> (hold Shift).
    """)
}

test "a one-shot layer lasts for one hold or tap" {
  description = """
    layer base
    A B once:sym C(Ctrl)

    layer sym
    1 2 3 Alt
    """
  expect_output(description, """
    Use <kbd>1</kbd> (tap sym, tap A).
    Use <kbd>3</kbd> (tap sym, tap sym).
    Use <kbd>1 then 2</kbd> (hold sym, tap A, tap B).
    Use <kbd>Alt+B</kbd> (tap sym, hold C, tap B).
    Use <kbd>Ctrl+1</kbd> (hold C, tap sym, tap A).
    """)
}
