import ./keys { Modifiers }
import ./layout

const ctrl = Modifiers { ctrl: true }
const a = 0
const b = 1
const space = 2
const tab = 3

fn board() -> Keyboard {
  layout.parse("""
    layer base
    A(Ctrl)  B    Space(nav)  Tab(Alt)
    layer nav
    Ctrl     Up   ___         (fun)
    layer fun
    xxx      F1   ___         ___
    """)
}

test "layer keys only work in the right order" {
  expect typed_by(board(), [:hold(space), :hold(tab), :tap(b)]) == [Combination { key: "F1" }]
  expect typed_by(board(), [:hold(tab), :hold(space), :tap(b)])
    == [Combination { modifiers: Modifiers { alt: true }, key: "Up" }]
}

test "a modifier outlasts the layer that it was pressed on" {
  expect typed_by(board(), [:hold(space), :hold(a), :release(space), :tap(b)])
    == [Combination { modifiers: ctrl, key: "B" }]
}

test "a key isn't held and tapped for one combination, but may be for two" {
  expect typed_by(board(), [:hold(a), :tap(a)]) is none
  expect typed_by(board(), [:hold(a), :tap(b), :tap(a)]) is none
  expect typed_by(board(), [:hold(space), :hold(a), :release(space), :tap(space)]) is none
  expect typed_by(board(), [:hold(a), :tap(b), :release(a), :tap(a)])
    == [Combination { modifiers: ctrl, key: "B" }, Combination { key: "A" }]
}

test "moves that can't be made or do nothing are refused" {
  expect typed_by(board(), [:hold(a), :hold(a)]) is none
  expect typed_by(board(), [:release(a)]) is none
  expect typed_by(board(), [:hold(b)]) is none
  expect typed_by(board(), [:touch(space)]) is none
  expect typed_by(board(), [:hold(space), :tap(a)]) is none
}

test "a modifier alone is held and not tapped" {
  expect typed_by(board(), [:touch(a)]) == [Combination { modifiers: ctrl }]
  expect describe(board(), [:touch(a), :touch(a)]) == "hold A, release A, hold A"
}

expect describe(board(), [:hold(a), :tap(b), :release(a), :tap(a)])
  == "hold A, tap B, release A, tap A"
