import ./layout
import ./sample_layouts { split34 }
import ./tutorial

const home_row = """
  layer base
  Q        W         O(Alt)  P(Gui)
  A(Ctrl)  S(Shift)  K       L
  """

fn note(description: Str, shortcut: Str) -> Text {
  text = "<kbd>{shortcut}</kbd>"
  parts = tutorial.annotate(layout.parse(description), text, :markdown, wording: :short).parts
  [_, :note(added), ..] = parts else panic("{shortcut} has no note")
  added.trim_prefix(" (").trim_suffix(")")
}

test "holds and releases go left hand first, and then row by row" {
  expect note(home_row, "Q") == "tap Q"
  expect note(home_row, "Ctrl+K") == "hold A, tap K"
  expect note(home_row, "Ctrl+Alt+Q") == "hold A, O, tap Q"
  expect note(home_row, "Cmd+Shift+Alt+Ctrl+L") == "hold A, S, O, P, tap L"
  expect note(home_row, "Ctrl+Alt+K, L, Q") == "hold A, O, tap K, release A, O, tap L, Q"
  expect note("layer base\nQ W(Alt) P(Gui)\nA(Ctrl) S L(Shift)", "Hyper+Q")
    == "hold W, A, P, L, tap Q"
}

test "only neighbors share a verb, and a key that's tapped twice is named twice" {
  expect note(home_row, "Ctrl+K Ctrl+K") == "hold A, tap K, K"
  expect note(home_row, "Alt+K Ctrl+Alt+W") == "hold O, tap K, hold A, tap W"
}

test "taps keep their order, whether they type, arm or toggle" {
  description = """
    layer base
    once:Shift  once:sym  toggle:num  J    K          P
    layer sym
    ___         ___       ___         xxx  once:Ctrl  xxx
    layer num
    ___         ___       ___         1    2          xxx
    """
  expect note(description, "Ctrl+P") == "tap sym, K, P"
  expect note(description, "Ctrl+Shift+P") == "tap Shift, sym, K, P"
  expect note(description, "2 1") == "tap num, K, J, num"
  expect note(description, "Shift+J") == "tap Shift, J"
}

test "a combo's move keeps its own verb and its place" {
  description = "combo Esc J K\ncombo Alt D F\nlayer base\nonce:Ctrl D F J K L"
  expect note(description, "Ctrl+Esc, L, D") == "tap Ctrl, tap J+K together, tap L, D"
  expect note(description, "Alt+L, K, J") == "hold D+F together, tap L, release D+F, tap K, J"
  expect note(description, "Esc Esc") == "tap J+K together, tap J+K together"
}

test "no key is sorted past a combo" {
  board = layout.parse("combo Alt D F\nlayer base\nCtrl D F Shift")
  (ctrl, shift, alt) = (0, 3, 4)
  holds: List<Move> = [:hold(shift), :hold(alt), :hold(ctrl)]
  expect describe(board, holds + holds.map(move => Move.release(move.trigger())))
    == "hold Shift, hold D+F together, hold Ctrl, release Shift, release D+F, release Ctrl"
}

test "keys keep their names, and alternatives their labels" {
  description = "layer base\nQ Ctrl+Z(Gui) Space(Alt) P\nSpace(Ctrl) S K L"
  expect note(description, "Ctrl/Cmd+Alt+K").split_text("; ") == [
    "Ctrl+Alt+K: hold left Space, right Space, tap K",
    "Cmd+Alt+K: hold row 1 key 2, right Space, tap K",
  ]
}

test "modifiers alone are sorted like other holds" {
  expect note(home_row, "Ctrl+Alt") == "hold A, O"
  expect note(home_row, "Ctrl+Alt then K") == "hold A, O, release A, O, tap K"
  expect note(home_row, "Ctrl+Alt then Alt+K") == "hold A, O, release A, tap K"
}

test "a key is never held before the layer that it needs" {
  expect note(split34, "F5") == "hold Bspc, hold Space, tap T"
  expect note(split34, "F5 A") == "hold Bspc, hold Space, tap T, release Space, Bspc, tap A"
}

test "a key is never held after a layer that hides it" {
  hidden = each("xxx", "Alt", "Down")
  expect note("layer base\n(nav) A B K(Ctrl)\nlayer nav\n___ Up ___ {hidden}", "Ctrl+Up")
    == "hold K, hold nav, tap A"
}

test "an armed layer still goes to the hold that needs it" {
  board = layout.parse("layer base\nA(Ctrl) once:sym B K\nlayer sym\n___ ___ ___ Alt")
  (a, sym, b, k) = (0, 1, 2, 3)
  expect describe(board, [:switch(sym), :hold(k), :hold(a), :tap(b)])
    == "tap sym, hold K, hold A, tap B"
}

test "holds that can't all share a verb share it where they can" {
  description = """
    layer base
    A     S      D  J   K(Alt)  (nav)
    layer nav
    Ctrl  Shift  D  Up  xxx     ___
    """
  expect note(description, "Ctrl+Shift+Alt+Up") == "hold K, nav, hold A, S, tap J"
}

// Either order of the layer keys turns on `both`, but the layer that shows through it differs.
const tri_layer = """
  layer base
  A        B    C    (raise)
  (lower)  D    E    F
  layer lower
  xxx      1    Alt  (both)
  ___      xxx  xxx  xxx
  layer raise
  xxx      2    Gui  ___
  (both)   xxx  3    xxx
  layer both
  F1       ___  ___  ___
  ___      xxx  xxx  xxx
  """

test "keys that reach a layer in either order share their verb" {
  expect note(tri_layer, "F1") == "hold lower, raise, tap A"

  (a, raise, lower, d) = (0, 3, 4, 5)
  moves: List<Move> = [
    :hold(raise),
    :hold(lower),
    :tap(a),
    :release(raise),
    :release(lower),
    :tap(d),
  ]
  expect describe(layout.parse(tri_layer), moves)
    == "hold lower, raise, tap A, release lower, raise, tap D"
}

test "they don't if a later tap, hold or release depends on which was first" {
  expect note(tri_layer, "F1 2") == "hold raise, hold lower, tap A, B"
  expect note(tri_layer, "F1 then Cmd") == "hold raise, hold lower, tap A, hold C"
  expect note(tri_layer, "F1 3") == "hold raise, hold lower, tap A, release lower, tap E"
}

test "a sorted hold leaves no layer toggled on" {
  board = layout.parse("""
    layer base
    (lower)  A    toggle:num    (raise)
    layer num
    ___      ___  ___           ___
    layer lower
    ___      1    toggle:raise  ___
    layer raise
    (num)    1    ___           ___
    """)
  (lower, a, num, raise) = (0, 1, 2, 3)
  expect describe(board, [:switch(num), :hold(raise), :hold(lower), :tap(a), :switch(num)])
    == "tap num, hold raise, hold lower, tap A, num"
}

test "a hold isn't sorted into a combination that taps its key" {
  description = "layer base\nCtrl X A Space(nav)\nlayer nav\n___ once:Alt ___ ___"
  expect note(description, "Ctrl then Alt+Space")
    == "hold Space, hold Ctrl, release Ctrl, tap X, release Space, tap Space"

  (ctrl, x, a, space) = (0, 1, 2, 3)
  moves: List<Move> = [:hold(space), :touch(ctrl), :switch(x), :release(space), :tap(a)]
  expect describe(layout.parse(description), moves)
    == "hold Ctrl, Space, release Ctrl, tap X, release Space, tap A"
}

test "modifiers alone aren't completed by a key that was held earlier for them" {
  description = "layer base\nZ Y X(one)\nlayer one\nxxx (two) ___\nlayer two\nShift ___ Ctrl"
  expect note(description, "Ctrl+Shift") == "hold X, hold Y, release X, hold X, hold Z"
}

test "sorted holds give all of their modifiers, even if a later hold would make up for them" {
  description = """
    layer base
    xxx  B  Shift        C            (nav)
    layer nav
    A    B  (Alt+Shift)  (Alt+Shift)  ___
    """
  (a, shift, c, nav) = (0, 2, 3, 4)
  expect describe(layout.parse(description), [:hold(nav), :touch(shift), :hold(c), :tap(a)])
    == "hold nav, hold Shift, release Shift, hold C, tap row 1 key 1"
}

test "keys don't trade jobs if a modifier alone would then never be released" {
  description = "layer base\nA(nav) B K(nav)\nlayer nav\nAlt Up Alt"
  (a, b, k) = (0, 1, 2)
  expect describe(layout.parse(description), [:hold(k), :touch(a), :hold(a), :tap(b)])
    == "hold K, hold A, release A, hold A, tap B"
}
