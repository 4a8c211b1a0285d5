# Notes

README.md gives the main rules, and its limits say where the program is known to fall short of those
that must always hold. In a quoted sentence, each key stands for a mark of its own.

## Rules that must always hold
1. I'm never asked to tap a key that I'm holding, or to both hold and tap a key for one combination,
   in either order, alone or in a combo.
2. If I press the keys in the order given, my keyboard types exactly the shortcut.
3. No fingering with fewer presses exists, and I'm told that I can't type a shortcut only if there's
   no fingering at all.
4. A plus sign or a comma that's a key is never taken for a separator, nor the other way around.
5. A shortcut with a name that the program doesn't know stays as it is, and gets no guess.
6. Every byte of my tutorial comes back, in order. The program only adds to it.
7. Every shortcut that I can't type is in the list at the end.
8. Where words about holding join marks, I get just the fingering, list entry or warning that the
   same shortcut would get with plus signs.
9. I'm never told to press a key that the shortcut doesn't ask for, in the wordings with "hold" or
   in spellings like `Ctrl + / -`, `Ctrl (⌘) C`, `Left/Right Shift` and `Left Shift+Right Shift`.
10. Once I finish a fingering and let go, nothing is armed and no layer is toggled on.
11. A short note has just the holds, taps and releases of the full one, with none added or lost.
12. Nothing in a piece of code hides a shortcut that I can see after that code.
13. Where I see a plus sign tie marks together, they share one note, or they all stay unchanged,
    with a warning.
14. Writing a key's symbol beside its name never adds a press.

## Fingerings

### What a keyboard does
- The computer is taken to use the US layout, so `+` is Shift and `=`, and either a `+` key or those
  two will type it.
- A shortcut is typed with exactly its modifiers, and no others.
- A key may stay down through a sequence, and a layer key may be released while a modifier from its
  layer stays down.
- A release doesn't use up an armed layer. Arming a modifier twice doesn't cancel or lock it.
- A layer's combo replaces an every-layer combo of the same keys whole, both its tap and its hold.
  A held combo's keys are released together.

### Which combination a move is for
- A move belongs to the next combination that's completed, even if it undoes an earlier one's
  toggle. The moves that undo the last toggles belong to the last combination.
- Rule 1 covers all of a combination's moves, even a hold that's released before the tap. But a hold
  is a move of just one combination. So `Ctrl+X, A` can be typed where holding A gives Ctrl, and a
  layer key may stay down to arm the next combination's modifier, and then be released and tapped
  for it.

### Ties
- The keys held by a hand that taps are summed over all taps, so a key that the right hand holds
  counts twice against "tap J+K together".
- The first half of each row is the left hand's, with any middle key.

### Modifiers alone
- They're held and not tapped, since tapping a dual-role key types something else, and no modifier
  is armed at that moment. If they end the shortcut, every key that gives them stays down while the
  last toggles are undone, though layer keys may be held and released.
- The hold that completes them counts as a tap in two ways: ties prefer the other hand for it, and
  its key can't have been held earlier for that combination.

### Short notes
- Holds share a verb only if, once they're sorted, they give the same modifiers and every later
  press still has its effect. The keys may trade jobs, as two that reach one layer in either order
  do. Each "hold" takes as many of the full note's next holds as it can, and then the verb is
  repeated.
- The hold that completes modifiers alone is sorted like any other, and so is its release: "hold O,
  hold A, release A, tap K" becomes "hold A, O, release A, tap K". The last hold to add a modifier
  then completes them. The holds don't share a verb if its key was held earlier for that
  combination, or if a layer key would come after it and then be tapped for the next one.

## Layouts
- An unknown name in a layout is a mistake, since a typo there would make shortcuts look untypable.
- A key with no one-word legend is called by its row and place. Keys with the same legend are told
  apart by hand, or else by row and place. So `once:Ctrl+Alt` is called by its row and place, though
  a combo's line may name it `Ctrl+Alt`.
- To a combo, `LShift` and `RShift` are two spellings of one legend, as `Esc` and `Escape` are. If
  the first layer has both, naming either is a mistake, and it takes a row and place.

## Reading a mark

### Names
- Cmd, Win, Super and Meta are one modifier, but Emacs's `M-` and `Meta-` are Alt. AltGr and the
  number pad's keys are distinct from Alt and the main keys.
- Any single letter, such as Ö, is a key. It can only be typed if the layout has it.
- With `--exact-case`, a capital letter still doesn't add Shift to a combination that has Ctrl.
- A key's symbol beside its name is that one key, even with a mark for each. Punctuation counts if a
  space sets it off and it isn't a separator, as in `Plus +`. In one mark, `←` also goes with
  Backspace, `^` before Ctrl, Alt's symbols with AltGr, and a main key's symbol with the number
  pad's key.
- A name or a symbol that's repeated is pressed twice, as in `→ →`, `Right Right` and `Shift Shift`.
- Any run of white space in a shortcut is one space. Characters that can't be seen, and the margin
  of a Markdown quotation, are ignored.

### Unknown names
- One unknown name leaves its whole mark unchanged, with any alternatives in that mark and every
  mark that's joined to it. A mark with no text counts as an unknown name.
- An unknown name may be a modifier, so "hold `Fn` and press `F5`" is joined too. `Fn` can't be told
  from text such as `gg`, so in "`:wq` then `Enter`", Enter gets no fingering either.
- Two keys joined by a plus sign, as in `A+B`, and typed text, such as `gg` or `:w`, aren't
  shortcuts. In a tutorial, `gt` and `lt` are text if they begin with a small letter, but `GT` and
  Vim's `<lt>` are signs.
- Modifiers in parentheses count as an unknown name, unless they only spell the one before them
  again, as in `Shift (⇧) Tab`. The parentheses of `C-x (` and `⌘( ⌘)` are keys.

### Sides
- Between two modifiers, Left or Right is a side if the first has one too. Otherwise it's an arrow
  if the modifier is repeated or a sign clings to the second, as in `Ctrl+Left Shift+Right`.
  After a slash or "or" it's a side, as in `Cmd or Right Alt+X`. All that holds before a symbol
  too, as in `Left ⌘`, and there a key that clings counts as a sign does, as in `⌥Left ⌘Right`.
- A choice of sides, as in `Left/Right Shift`, is just that modifier, unless the combination has it
  already.

### Punctuation as keys
- Where a name is due, punctuation is a key, so `Ctrl+, Ctrl+.` is Ctrl and comma, and then Ctrl and
  period. A comma with a space before it is a key too, unless it's between a key and a modifier.
- A sign that stands alone between two names is a separator. So `Ctrl + K` is never Ctrl and plus
  and then K, `G / K` is G or K, and Emacs's `C-x + C-f` stays unchanged, as `A+B` does.
- If a mark puts a key straight after its modifier anywhere, a sign that could be read either way is
  a key. So `⌘+, ⌘-` begins with Cmd and plus, and `⌘+, ⌘+-` with Cmd and comma.
- After a modifier, plus and minus with a slash between them are two alternatives, in the order
  written, so `Ctrl + / -` is `Ctrl+/-`. But `Ctrl + /` and `Ctrl+/ -` have a slash key.

### Alternatives
- Across a slash without spaces, two characters or two function keys share their modifiers, as in
  `Ctrl+C/V`. Across a spaced slash or "or", only digits, arrows and pairs such as Home and End do.
  Such a choice is of one key in a sequence, so `1 2 or 3 4` isn't two sequences.
- In one mark, Page, Volume and Numpad are shared too, as in `Page Up/Down`, and so is `F1/2`'s F.
- Digits that are listed with commas are choices only in one mark, and with a last "or".
  `Ctrl+1, 2`, `Ctrl+K, 1 or 2` and `1 or 2, 3 or 4` are sequences.
- After another modifier, a spaced slash or "or" offers a choice of modifiers only between a Mac's
  and its counterpart, as in `Shift+Ctrl or Cmd+P`. Otherwise it begins another shortcut.

## Joining marks

### What stands between them
- Neighboring marks are one shortcut if a plus sign, a hyphen, a space or "then" joins them. After a
  modifier, so do a line break, "and", "and press", "and tap", "and hit", "key and press" and "while
  pressing". Styling between them is ignored.
- Any other prose keeps marks apart, and so does a comma, a blank line or a bullet. But modifiers
  that are listed, as in "`Ctrl`, `Alt` and `Del`", are one combination, though each mark of
  "`Ctrl`, `Shift`, and `D`" gets its own fingering.
- Brackets or quotation marks around each mark don't divide a combination, or the choices in it, and
  nor does a `<br>` beside a plus sign. In HTML, a blank line there is only a space.
- A plus sign or hyphen that clings to a modifier at the end of a mark is a separator if the next
  mark goes on with that combination, as in "`Ctrl+` `Shift+` `P`".

### Remarks in parentheses
- A remark may stand between a modifier and its plus sign. A mark that begins the remark is an
  alternative, as in "`Ctrl` (or `Cmd`) + `C`".
- A remark between a modifier and "or" or a slash is ignored if the next choice goes on to a key.
  With no key, each modifier has its own note. So does a lone Alt or Win, if the next remark is
  after the key: "`Win` (Windows) or `⌘`+`Space` (Mac)".
- Two whole sets of modifiers stay unchanged, with warnings, if a remark stands before the plus sign
  of their key, as in "`Ctrl`+`Shift` or `⌘`+`Shift` (Mac) + `P`".

### Holding
- Modifiers that are held are joined to the next mark as by a plus sign, and so on until a key is
  reached. The case of the words doesn't matter.
- After "while holding", each alternative or combination of the first shortcut gets the modifiers,
  unless it has them all already. So both keys get Ctrl in "`J` or `K` while holding `Ctrl`", but a
  comma keeps the first apart, as in "`F5`, or `R` while holding `Ctrl`".
- With a key on both sides of "while holding", the modifiers go to the first, as in "`D` while
  holding `Ctrl`, then press `C`". They go to the second if a comma, "and" or "then" comes before
  "while", as in "`Esc`, then while holding `Ctrl`, press `D`".

### Parts of a shortcut, which stay unchanged
- A plus sign ties a mark to text if it follows a modifier, or is spaced alike on both sides, as in
  "Fn+`F5`". A hyphen or an en dash does if it follows a modifier and has no spaces, as in
  "`Shift`-click".
- A modifier's symbol just before a mark, as in "⌘`Q`" or "⌘ `Q`", is a part of its shortcut, unless
  the mark is that modifier. So are `^` and Emacs's `C-` there, and a capital that clings to a
  marked modifier, as in "`⌘`Q".
- A plus sign ties all the marks in the brackets on either side of it, and a mark that those on its
  left are a remark on. It ties across the words the, key, keys, button, press, tap and hit, but not
  into another cell, item or paragraph. If what it ties can't be read as one shortcut, as in
  "`Ctrl` + (`C` or `V`)", each part gets a warning.

## Markup

### Marks that are left alone
- Marks in comments, scripts, tags' attributes and Markdown's code spans are left alone.
- A code span that runs past its line or its table's cell hides no mark, since its backtick may be a
  stray one.
- In Markdown, only what CommonMark takes for a tag is one, so a less-than sign in prose hides
  nothing. A `<!--` or a `<script>` in a paragraph is only text, unless it's closed there.

### Markdown's blocks of code
- Lists and quotations are followed as in CommonMark, so a fence ends with its item.
- No fence begins in indented code, in `<pre>`, or in a `<code>` in a block of HTML.
- Indented code needs no blank line before it, and what it opens ends with it. In `<pre>`, a comment
  or a script that isn't escaped is a real one.

### The list
- The list is left out if it would be empty. It gives the line of the original tutorial on which
  each shortcut begins.
- It goes before any comment, script, tag or fence that's never closed, unless that fence is in a
  list or a quotation.
