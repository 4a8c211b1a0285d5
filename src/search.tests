import ./layout
import ./sample_layouts { split34 }
import ./shortcuts
import ./splitting

fn finger_on(description: Str, shortcut: Str) -> Text {
  board = layout.parse(description)
  wanted = shortcuts.read_alternatives(splitting.split(shortcut))[0].combinations
  :found(moves) = fewest_presses(board, wanted) else return "impossible"
  fingering.describe(board, moves)
}

fn finger(shortcut: Str) -> Text { finger_on(split34, shortcut) }

test "a modifier is held with the other hand, and never on the key to tap" {
  expect finger("Ctrl+D") == "hold K, tap D"
  expect finger("Ctrl+K") == "hold D, tap K"
  expect finger("Ctrl+T") == "hold K, tap T"
  expect finger_on("layer base\nA(Ctrl) B", "Ctrl+A") == "impossible"
}

test "layer keys come in an order that works" {
  expect finger("F5") == "hold Bspc, hold Space, tap T"
  expect finger("Shift+Left") == "hold F, hold Space, tap H"
}

test "a symbol is typed by its own key, or with Shift" {
  expect finger("+") == "hold Bspc, tap F"
  expect finger("?") == "hold F, tap Slash"
  expect finger_on("layer base\nShift +", "=") == "impossible"
}

test "a key stays down through a sequence if that saves a press" {
  expect finger("Ctrl+K Ctrl+O") == "hold D, tap K, tap O"
  expect finger("Ctrl+X, K") == "hold K, tap X, release K, tap K"
  expect finger("Up Up Down") == "hold Space, tap K, tap K, tap J"
}

test "a layer key is released if it hides the key to tap" {
  callum = "layer base\nA B Space(nav)\nlayer nav\nCtrl Up ___"
  expect finger_on(callum, "Ctrl+B") == "hold Space, hold A, release Space, tap B"
  expect finger_on(callum, each("Ctrl+A", "Ctrl+Space")) == "impossible"
}

test "a key that sends a whole combination is one press" {
  expect finger_on("layer base\nCtrl C Ctrl+C", "Ctrl+C") == "tap row 1 key 3"
}

test "modifiers alone" {
  expect finger("Shift") == "hold F"
  expect finger("Shift Shift") == "hold F, release F, hold F"
  expect finger("Ctrl+Shift") == "hold J, hold D"
}

test "a key that's missing, or on a layer that nothing reaches, can't be typed" {
  expect finger(each("Insert", "AltGr+E", "A Insert")) == "impossible"
  expect finger_on("layer base\nA B\nlayer lost\n(lost) F1", "F1") == "impossible"
}
