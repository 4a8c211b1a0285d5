import ./keys { Modifiers }
import ./layout

const ctrl = Modifiers { ctrl: true }
const a = 0
const b = 1
const space = 2
const tab = 3

fn board() -> Keyboard {
  layout.parse("""
    layer base
    A(Ctrl)  B    Space(nav)  Tab(Alt)
    layer nav
    Ctrl     Up   ___         (fun)
    layer fun
    xxx      F1   ___         ___
    """)
}

test "layer keys only work in the right order" {
  expect typed_by(board(), [:hold(space), :hold(tab), :tap(b)]) == [Combination { key: "F1" }]
  expect typed_by(board(), [:hold(tab), :hold(space), :tap(b)])
    == [Combination { modifiers: Modifiers { alt: true }, key: "Up" }]
}

test "a modifier outlasts the layer that it was pressed on" {
  expect typed_by(board(), [:hold(space), :hold(a), :release(space), :tap(b)])
    == [Combination { modifiers: ctrl, key: "B" }]
}

test "a key isn't held and tapped for one combination, but may be for two" {
  expect typed_by(board(), [:hold(a), :tap(a)]) is none
  expect typed_by(board(), [:hold(a), :tap(b), :tap(a)]) is none
  expect typed_by(board(), [:hold(space), :hold(a), :release(space), :tap(space)]) is none
  expect typed_by(board(), [:hold(a), :tap(b), :release(a), :tap(a)])
    == [Combination { modifiers: ctrl, key: "B" }, Combination { key: "A" }]
}

test "moves that can't be made or do nothing are refused" {
  expect typed_by(board(), [:hold(a), :hold(a)]) is none
  expect typed_by(board(), [:release(a)]) is none
  expect typed_by(board(), [:hold(b)]) is none
  expect typed_by(board(), [:touch(space)]) is none
  expect typed_by(board(), [:hold(space), :tap(a)]) is none
}

test "a modifier alone is held and not tapped" {
  expect typed_by(board(), [:touch(a)]) == [Combination { modifiers: ctrl }]
  expect describe(board(), [:touch(a), :touch(a)]) == "hold A, release A, hold A"
}

expect describe(board(), [:hold(a), :tap(b), :release(a), :tap(a)])
  == "hold A, tap B, release A, tap A"

// The second key is one-shot Ctrl, or one-shot Alt on the layer that the third arms.
fn with_one_shots(moves: [Move]) -> List<Combination>? {
  typed_by(layout.parse("layer base\nA once:Ctrl once:nav\nlayer nav\nUp once:Alt Shift"), moves)
}

test "armed modifiers add up, and last through one tap that types" {
  expect with_one_shots([:switch(1), :switch(2), :switch(1), :tap(a), :tap(a)]) == [
    Combination { modifiers: Modifiers { ctrl: true, alt: true }, key: "A" },
    Combination { key: "A" },
  ]
}

test "an armed layer lasts for one hold or tap" {
  expect with_one_shots([:switch(2), :tap(a), :tap(a)])
    == [Combination { key: "Up" }, Combination { key: "A" }]
  expect with_one_shots([:switch(2), :hold(1), :tap(a)])
    == [Combination { modifiers: Modifiers { alt: true }, key: "A" }]
}

test "a one-shot key that's held arms nothing" {
  key = each(1, 2)
  expect with_one_shots([:hold(key), :release(key), :tap(a)]) == [Combination { key: "A" }]
}

test "a one-shot key isn't held and tapped for one combination, in either order" {
  expect with_one_shots([:switch(1), :hold(1), :tap(a)]) is none
  expect with_one_shots([:hold(1), :release(1), :switch(1), :tap(a)]) is none
  expect with_one_shots([:switch(2), :touch(2)]) is none
}

test "modifiers alone are never armed, and nothing is left armed" {
  expect with_one_shots([:switch(1), :tap(a), :touch(1)]) is not none
  expect typed_by(layout.parse("layer base\nA once:Ctrl Alt"), [:switch(1), :touch(2), :tap(a)])
    is none
  expect with_one_shots([:tap(a), :switch(each(1, 2))]) is none
}

// The third key toggles a layer, which the fourth keeps on while it's held.
fn toggling() -> Keyboard {
  layout.parse("layer base\nA(num) B toggle:num(Ctrl) (num)\nlayer num\n1(num) Alt ___ ___")
}

test "a toggle lasts until it's tapped again, and has to be" {
  (one, letter) = (Combination { key: "1" }, Combination { key: "A" })
  expect typed_by(toggling(), [:switch(2), :tap(a), :tap(a), :switch(2), :tap(a)])
    == [one, one, letter]
  expect typed_by(toggling(), [:hold(3), :switch(2), :switch(2), :tap(a)]) == [one]
  expect typed_by(toggling(), [:switch(2), :tap(a)]) is none
}

test "the moves that undo a toggle belong to the last combination" {
  expect typed_by(toggling(), [:switch(2), :tap(a), :hold(3), :switch(2)]) is not none
  expect typed_by(toggling(), [:switch(2), :tap(a), :hold(a), :switch(2)]) is none
}

test "modifiers alone stay down while toggles are undone" {
  expect typed_by(toggling(), [:switch(2), :touch(b), :switch(2)]) is not none
  expect typed_by(toggling(), [:switch(2), :touch(b), :release(b), :switch(2)]) is none
  expect describe(toggling(), [:touch(b), :switch(a)]) == "hold B, tap A"
}

const a_and_b = 4
const b_and_space = 5

fn with_combos() -> Keyboard {
  layout.parse("""
    combo Esc(Ctrl) A B
    layer base
    A(Alt) B Space(nav) Tab
    combo Enter B Space
    layer nav
    ___ ___ ___ ___
    """)
}

test "a layer's combo stops working when a higher layer is on" {
  expect typed_by(with_combos(), [:tap(b_and_space)]) == [Combination { key: "Enter" }]
  expect with_combos().tap_of(b_and_space, Active { armed_layer: 1 }) is none
  expect typed_by(with_combos(), [:hold(space), :tap(a_and_b)]) == [Combination { key: "Esc" }]
}

test "a combo's keys have to be up, and aren't both held and tapped" {
  expect typed_by(with_combos(), [:hold(a_and_b), :tap(tab)])
    == [Combination { modifiers: ctrl, key: "Tab" }]
  expect typed_by(with_combos(), [:hold(a), :hold(a_and_b), :tap(tab)]) is none
  expect typed_by(with_combos(), [:hold(a_and_b), :tap(tab), :tap(b_and_space)]) is none
  expect typed_by(with_combos(), [:hold(a), :release(a), :tap(a_and_b)]) is none
  expect typed_by(with_combos(), [:hold(a_and_b), :release(a_and_b), :tap(b)]) is none
  expect typed_by(with_combos(), [:hold(a_and_b), :release(a), :tap(tab)]) is none
}

expect describe(with_combos(), [:touch(a_and_b), :tap(b_and_space)])
  == "hold A+B together, release A+B, tap B+Space together"
