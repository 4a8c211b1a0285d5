#!/bin/sh
# Times 200 different shortcuts on a keyboard that's full of one-shot keys, toggles and combos.
set -eu

layout=$(dirname "$0")/../examples/split36.layout
for key in A D J Space Left Home 7 0 F5 F12 Esc Tab Enter Del Insert Menu NumpadEnter F13 Pause F20; do
  for before in '' Ctrl+ Shift+ AltGr+ Ctrl+Shift+ Cmd+Alt+ Meh+ Hyper+ 'Ctrl+K Ctrl+' \
    'Ctrl+Shift+5 then Up then Ctrl+Shift+'
  do
    echo "Use <kbd>$before$key</kbd>."
  done
done > in.md

timeout 10 "$PROGRAM" "$layout" in.md > out
test "$(grep -c '</kbd> (' out)" = 200
test "$(grep -c "can't be typed" out)" = 30
test "$(grep -c 'no key types F20$' out)" = 10
test "$(grep -cE '(F13|Pause) .*a layer toggled on$' out)" = 20
