#!/bin/sh
# Runs very large inputs through $PROGRAM, to show that none of them makes it slow or wrong: a
# keyboard with many layers, long tutorials, marks and sentences, and markup that's deeply nested or
# never closed. The comment above each check says what it guards against.
set -eu

# Each of 12 layers has a key that works on all the others, so any set of them can be on at once.
awk 'BEGIN {
  print "layer base"
  for (n = 1; n <= 12; n++) printf "(n%d) ", n
  print "A B C"
  for (layer = 1; layer <= 12; layer++) {
    print "layer n" layer
    for (n = 1; n <= 12; n++) printf "___ "
    print "Ctrl Shift F" layer
  }
}' > keys

# Each of 100,000 shortcuts gets its note, and the rest of the tutorial is kept.
awk 'BEGIN {
  for (n = 0; n < 100000; n++) printf "Press <kbd>Ctrl</kbd>+<kbd>F%d</kbd> now.\n", n % 10 + 1
}' > long.md
"$PROGRAM" keys long.md > out
test "$(grep -c '</kbd> (hold n[0-9]*, hold A, tap C) now\.$' out)" = 100000
sed 's/ ([^)]*)//' out | cmp - long.md

# One layer key stays down through a whole long sequence.
awk 'BEGIN { printf "<kbd>"; for (n = 0; n < 10000; n++) printf "F1 "; print "</kbd>" }' > sequence.md
"$PROGRAM" keys sequence.md > out
test "$(tr ',' '\n' < out | grep -c 'hold')" = 1
test "$(tr ',' '\n' < out | grep -c 'tap C')" = 10000

# Shortening a note mustn't play the whole sequence again for each run of holds that it sorts.
printf 'layer base\nQ O(Alt)\nA(Ctrl) K\n' > home
awk 'BEGIN { printf "<kbd>"; for (n = 0; n < 50000; n++) printf "C-M-k Q "; print "</kbd>" }' > runs.md
timeout 20 "$PROGRAM" --short home runs.md > out
test "$(grep -o 'hold A, O, tap K, release A, O, tap Q' out | wc -l)" = 50000

# Nor may each comma in a run of digits look ahead for a last "or".
printf 'layer base\n1 2\n' > digits
awk 'BEGIN { printf "<kbd>"; for (n = 0; n < 100000; n++) printf "1, "; print "2</kbd>" }' > list.md
timeout 20 "$PROGRAM" digits list.md > out
test "$(grep -o 'tap 1' out | wc -l)" = 100000

# Nor may a side or a symbol look further than the name beside it.
printf 'layer base\nCmd Left Right\n' > arrows
awk 'BEGIN { printf "<kbd>"; for (n = 0; n < 100000; n++) printf "⌘ Left "; print "</kbd>" }' > sides.md
timeout 20 "$PROGRAM" arrows sides.md > out
test "$(grep -o 'tap Left' out | wc -l)" = 100000

# A is the only Ctrl key, so every set of layers is tried before this is given up.
echo '<kbd>Ctrl+Shift+A</kbd>' | "$PROGRAM" keys > out
grep -qF -- '- Ctrl+Shift+A (line 1): its keys are in the layout' out

# Each of these opens something that nothing closes, or leads a look ahead on. Searching the rest
# of the text for each would take minutes. The first is a code span after an escaped backtick.
for opener in '\`` ' '<!-- ' '<title> ' '<script ' '<a b="c" ' '<kbd>Alt</kbd>, ' '<kbd>A</kbd> (' '+ ' \
  '<a b="' "<a b='\" c=\"" '<a b ' '+ <!-- ' '+ <a b="' '+ </a ' '(<kbd>A</kbd>) + (' '<kbd>A</kbd>) + ' \
  '<kbd><svg></kbd> ' '<kbd><a b="</kbd> ' '<kbd><i></i></kbd> '
do
  for ending in '' '\n' '\n\n'; do
    OPENER=$opener awk -v ending="$ending" 'BEGIN {
      for (n = 0; n < 100000; n++) printf "a %s%s", ENVIRON["OPENER"], ending
      print "\n\n<kbd>F1</kbd>"
    }' > open.md
    timeout 20 "$PROGRAM" keys open.md > out || { echo "too slow: $opener$ending"; exit 1; }
    grep -qF '</kbd> (hold n1, tap C)' out
  done
done

# One sentence goes on for 100,000 marks, all of which are joined, or looked at ahead or behind.
# This times reading it, so the keyboard has no layers to search.
printf 'layer base\nCtrl Shift Alt F1 F2\n' > flat
for marks in '<kbd>Ctrl</kbd>, then ' '<kbd>Ctrl</kbd> while holding ' '<kbd>F1</kbd> or ' \
  '<kbd>Ctrl+Shift</kbd> or ' '<kbd>F1</kbd> while holding <kbd>Ctrl</kbd>, then ' '<kbd>Fn</kbd> ' \
  '<kbd>Ctrl</kbd> (a) or ' '<kbd>Fn</kbd> (a) or ' '<kbd>Ctrl</kbd>]/['
do
  for opening in 'Hold' '<kbd>F1</kbd> while holding'; do
    OPENING=$opening MARKS=$marks awk 'BEGIN {
      printf "%s ", ENVIRON["OPENING"]
      for (n = 0; n < 100000; n++) printf "%s", ENVIRON["MARKS"]
      print "<kbd>F2</kbd> while holding <kbd>Alt</kbd>.\n\n<kbd>F1</kbd>"
    }' > held.md
    timeout 20 "$PROGRAM" flat held.md > out 2> err || { echo "too slow: $opening $marks"; exit 1; }
    grep -qxF '<kbd>F1</kbd> (tap F1)' out
  done
done

# Each of these lines is code, or opens some. The first line of all begins 100,000 lists, one inside
# another, which a blank line doesn't end.
for line in '' '    <!-- a' '    <script>' '    `' '<pre>' '<p><code>' '- ```' '> ~~~'; do
  for ending in '' '\n' '\n\n'; do
    LINE=$line awk -v ending="$ending" 'BEGIN {
      for (n = 0; n < 100000; n++) printf "- "
      print "a\n"
      if (ENVIRON["LINE"] != "") print "a\n"
      for (n = 0; n < 100000; n++) printf "%s%s", ENVIRON["LINE"], ending
      print "\n\n<kbd>F1</kbd>"
    }' > code.md
    timeout 20 "$PROGRAM" flat code.md > out || { echo "too slow: $line$ending"; exit 1; }
    grep -qxF '<kbd>F1</kbd> (tap F1)' out
  done
done
