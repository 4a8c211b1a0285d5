// Whole tutorials, on keyboards whose keys do more than type when tapped and modify when held.
import ./sketches { rewritten }

// The tutorial is what's expected, without its notes and its list.
fn expect_output(description: Str, expected: Str) {
  marked = expected.lines().filter(line => line.contains("<kbd>"))
  text = marked.map(line => "{line.cut_text(" (").0}.\n").join("")
  expect rewritten(text, :markdown, description) == "{expected}\n"
}

test "one-shot modifiers are tapped, unless holding them saves a press" {
  description = """
    layer base
    once:Shift D F (nav) J K

    layer nav
    xxx once:Ctrl once:Alt ___ Left Right
    """
  expect_output(description, """
    Use <kbd>Shift+J</kbd> (tap Shift, tap J).
    Use <kbd>Ctrl+D</kbd> (hold nav, tap D, release nav, tap D).
    Use <kbd>Ctrl+Shift+Left</kbd> (tap Shift, hold nav, tap D, tap J).
    Use <kbd>Shift+J then Shift+K</kbd> (hold Shift, tap J, tap K).
    Use <kbd>Shift+J then K</kbd> (tap Shift, tap J, tap K).
    Use <kbd>Shift</kbd> (hold Shift).
    """)
}

test "a one-shot layer lasts for one hold or tap" {
  description = """
    layer base
    A B once:sym C(Ctrl)

    layer sym
    1 2 3 Alt
    """
  expect_output(description, """
    Use <kbd>1</kbd> (tap sym, tap A).
    Use <kbd>3</kbd> (tap sym, tap sym).
    Use <kbd>1 then 2</kbd> (hold sym, tap A, tap B).
    Use <kbd>Alt+B</kbd> (tap sym, hold C, tap B).
    Use <kbd>Ctrl+1</kbd> (hold C, tap sym, tap A).
    """)
}

test "toggles are undone, or the list says that they can't be" {
  description = """
    layer base
    A(Ctrl) B C toggle:num toggle:game

    layer num
    1 2 Alt ___ xxx

    layer game
    F1 xxx xxx xxx xxx
    """
  expect_output(description, """
    Use <kbd>1</kbd> (tap num, tap A, tap num).
    Use <kbd>1 then 2</kbd> (tap num, tap A, tap B, tap num).
    Use <kbd>2 then B</kbd> (tap num, tap B, tap num, tap B).
    Use <kbd>Ctrl+2</kbd> (hold A, tap num, tap B, tap num).
    Use <kbd>Alt+B</kbd> (tap num, hold C, tap num, tap B).
    Use <kbd>Alt</kbd> (tap num, hold C, tap num).
    Use <kbd>F1</kbd> (can't be typed).
    Use <kbd>Ctrl+1</kbd> (can't be typed).

    ## Shortcuts that this keyboard can't type

    - F1 (line 7): typing it would leave a layer toggled on
    - Ctrl+1 (line 8): its keys are in the layout, but no order of presses reaches it
    """)
}

test "combos are tapped and held, on every layer or on one" {
  description = """
    combo Esc K J
    combo Tab 1.1 1.2
    combo Enter J K ,

    layer base
    S D F Space(nav) J K ,
    combo Ctrl D F

    layer nav
    Home xxx xxx ___ Left Right Enter
    combo End J K
    """
  expect_output(description, """
    Use <kbd>Esc</kbd> (tap J+K together).
    Use <kbd>End</kbd> (hold Space, tap J+K together).
    Use <kbd>Enter</kbd> (hold Space, tap Comma).
    Use <kbd>Ctrl+Left</kbd> (hold D+F together, hold Space, tap J).
    Use <kbd>Ctrl+K then S</kbd> (hold D+F together, tap K, release D+F, tap S).
    Use <kbd>Left then Tab</kbd> (hold Space, tap J, tap S+D together).
    Use <kbd>Left then Esc</kbd> (hold Space, tap J, release Space, tap J+K together).
    Use <kbd>Ctrl+Tab</kbd> (can't be typed).
    Use <kbd>Alt+Esc</kbd> (can't be typed).

    ## Shortcuts that this keyboard can't type

    - Ctrl+Tab (line 8): its keys are in the layout, but no order of presses reaches it
    - Alt+Esc (line 9): no key gives Alt
    """)
}

test "one-shot keys and toggles may have holds of their own" {
  description = """
    combo Esc A B

    layer base
    A(Ctrl) B once:Shift(nav) K(Ctrl) toggle:num(Alt)

    layer nav
    xxx Left ___ xxx xxx

    layer num
    xxx 2 xxx xxx ___
    """
  expect_output(description, """
    Use <kbd>Ctrl+Esc</kbd> (hold K, tap A+B together).
    Use <kbd>Shift+Esc</kbd> (tap Shift, tap A+B together).
    Use <kbd>Left</kbd> (hold Shift, tap B).
    Use <kbd>Shift+2</kbd> (tap Shift, tap num, tap B, tap num).
    Use <kbd>Shift+B then Left</kbd> (tap Shift, tap B, hold Shift, tap B).
    Use <kbd>Shift+Left</kbd> (can't be typed).
    Use <kbd>Alt+2</kbd> (can't be typed).

    ## Shortcuts that this keyboard can't type

    - Shift+Left (line 6): its keys are in the layout, but no order of presses reaches it
    - Alt+2 (line 7): its keys are in the layout, but no order of presses reaches it
    """)
}

test "a combo may arm or toggle" {
  description = """
    layer base
    Q W E
    A S once:nav
    combo once:Ctrl A S

    layer nav
    toggle:pad xxx xxx
    xxx xxx ___

    layer pad
    F1 F2 F3
    xxx xxx xxx
    combo toggle:pad 2.1 Q
    """
  expect_output(description, """
    Use <kbd>Ctrl+A</kbd> (tap A+S together, tap A).
    Use <kbd>F1</kbd> (tap nav, tap Q, tap Q, tap Q+A together).
    Use <kbd>Ctrl+F3</kbd> (tap A+S together, tap nav, tap Q, tap E, tap Q+A together).
    """)
}

test "the list's reasons count what one-shot keys and combos give" {
  description = """
    layer base
    A B
    layer lost
    once:Shift(lost) toggle:lost(Ctrl)
    combo F1(Alt) A B
    """
  expect_output(description, """
    Use <kbd>Meh+F1</kbd> (can't be typed).
    Use <kbd>Hyper+F1</kbd> (can't be typed).

    ## Shortcuts that this keyboard can't type

    - Meh+F1 (line 1): its keys are in the layout, but no order of presses reaches it
    - Hyper+F1 (line 2): no key gives Cmd or Win
    """)
}

test "a toggle isn't undone by holding the key that was tapped" {
  expect_output(
    "layer base\nA toggle:num\nlayer num\n1(out) 2\nlayer out\nxxx toggle:num",
    """
      Use <kbd>2</kbd> (tap num, tap num, hold A, tap num).
      Use <kbd>1 then 2</kbd> (tap num, tap A, tap num, hold A, tap num).
      Use <kbd>1</kbd> (can't be typed).

      ## Shortcuts that this keyboard can't type

      - 1 (line 3): typing it would leave a layer toggled on
      """,
  )
}

test "a tie goes to the fewest holds, for modifiers alone too" {
  expect_output(
    "layer base\nA once:nav\nlayer nav\nShift ___",
    "Use <kbd>Shift</kbd> (tap nav, hold A).",
  )
}

test "the example in README.md" {
  description = """
    combo Esc J K
    layer base
    once:Shift  once:nav  toggle:num  J     K
    combo Ctrl  1.1 nav
    layer nav
    ___         ___       ___         Left  Right
    layer num
    ___         ___       ___         1     2
    """
  expect_output(description, """
    <kbd>Shift+J</kbd> (tap Shift, tap J).
    <kbd>Left</kbd> (tap nav, tap J).
    <kbd>Left Right</kbd> (hold nav, tap J, tap K).
    <kbd>1</kbd> (tap num, tap J, tap num).
    <kbd>Esc</kbd> (tap J+K together).
    <kbd>Ctrl+J K</kbd> (hold Shift+nav together, tap J, release Shift+nav, tap K).
    """)
}
