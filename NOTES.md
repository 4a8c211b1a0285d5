# Notes

## Rules that must always hold
1. I'm never asked to tap a key that I'm holding, or to both hold and tap a key for one combination,
   in either order, alone or in a combo.
2. If I press the keys in the order given, my keyboard types exactly the shortcut.
3. No fingering with fewer presses exists, and I'm told that I can't type a shortcut only if there's
   no fingering at all.
4. A plus sign or a comma that's a key is never taken for a separator, nor the other way around.
5. A shortcut with a name that the program doesn't know stays as it is, and gets no guess.
6. Every byte of my tutorial comes back, in order. The program only adds to it.
7. Every shortcut that I can't type is in the list at the end.
8. Where words about holding join marks, I get just the fingering, list entry or warning that the
   same shortcut would get with plus signs.
9. I'm never told to press a key that the shortcut doesn't ask for, in the wordings with "hold" or
   in spellings like `Ctrl + / -`, `Ctrl (⌘) C`, `Left/Right Shift` and `Left Shift+Right Shift`.
10. Once I finish a fingering and let go, nothing is armed and no layer is toggled on.
11. A short note has just the holds, taps and releases of the full one, with none added or lost.
12. Nothing in a piece of code hides a shortcut that I can see after that code.
13. Where I see a plus sign tie marks together, they share one note, or they all stay unchanged,
    with a warning.
14. Writing a key's symbol beside its name never adds a press.

## Other rules
- Shortcuts are read from `<kbd>` elements, in Markdown and in HTML.
- "Both held and tapped" covers all that's pressed for one combination, even a key that's released
  before the tap. A later combination of a sequence may tap a key that was held for an earlier one,
  once it's released. Otherwise `Ctrl+X, A` couldn't be typed where holding A gives Ctrl.
- A move belongs to the next combination that's completed, even if it undoes an earlier one's
  toggle. The moves that undo the last toggles belong to the last combination.
- A key counts as held for the combination in which it went down. So a layer key may stay down to
  arm the next combination's modifier, and then be released and tapped for it.
- A release doesn't use up an armed layer. Arming a modifier twice doesn't cancel or lock it.
- The computer is taken to use the US layout, so `+` is Shift and `=`, and either a `+` key or those
  two will type it.
- A layer or a modifier that two held keys give is taken to stay on until both are released, and a
  sequence's fingering may rely on that.
- Every hold and every tap is one press, and a release is none. A key may stay down through a
  sequence, and a layer key may be released while a modifier from its layer stays down.
- Among fingerings with the fewest presses, ties go to the fewest releases, then the fewest holds,
  then the fewest keys held by a hand that taps, summed over all taps. Each key of a combo counts
  separately throughout, so a key that the right hand holds counts twice against "tap J+K together".
  The first half of each row is the left hand's, with any middle key.
- The hold that completes modifiers alone counts as a tap in two ways: ties prefer the other hand
  for it, and its key can't have been held earlier for that combination.
- With `--short`, neighboring moves of one kind share a verb, but a combo's move never does. Taps
  keep their order. Keys that share a "hold" or a "release" go left hand first, then row by row.
- Holds share a verb only if, in that order, they give the same modifiers and every later press
  still has its effect. The keys may trade jobs, as two that reach one layer in either order do.
  Each "hold" takes as many of the full note's next holds as it can, and then the verb is repeated.
  So F5 on examples/split34.layout stays "hold Bspc, hold Space, tap T".
- In a short note, the hold that completes modifiers alone is sorted like any other, and so is its
  release: "hold O, hold A, release A, tap K" becomes "hold A, O, release A, tap K". The last hold
  to add a modifier then completes them. The holds don't share a verb if its key was held earlier
  for that combination, or if a layer key would come after it and then be tapped for the next one.
- A shortcut is typed with exactly its modifiers, and no others.
- Modifiers alone are held and not tapped, since tapping a dual-role key types something else. No
  modifier is armed at that moment. If they end the shortcut, every key that gives them stays down
  while the last toggles are undone, though layer keys may be held and released.
- A layer's combo replaces an every-layer combo of the same keys whole, both its tap and its hold.
  A held combo's keys are released together.
- To a combo, `LShift` and `RShift` are two spellings of one legend, as `Esc` and `Escape` are. If
  the first layer has both, naming either is a mistake, and it takes a row and place.
- Left and right modifiers are the same. Cmd, Win, Super and Meta are one modifier, but Emacs's `M-`
  and `Meta-` are Alt. AltGr and the number pad's keys are distinct from Alt and the main keys.
- Between two modifiers, Left or Right is a side if the first has one too. Otherwise it's an arrow
  if the modifier is repeated or a sign clings to the second, as in `Ctrl+Left Shift+Right`.
  After a slash or "or" it's a side, as in `Cmd or Right Alt+X`. All that holds before a symbol
  too, as in `Left ⌘`, and there a key that clings counts as a sign does, as in `⌥Left ⌘Right`.
- `Left/Right Shift` and `Right or Left Shift` are just Shift, and so for any modifier, unless the
  combination has that modifier already. Both sides of one modifier, joined by a plus sign, stay
  unchanged, with a warning. `Shift Shift` is Shift twice.
- A key's symbol beside its name is that one key, even with a mark for each. `⌫ Delete` is
  Backspace. Punctuation counts if a space sets it off and it isn't a separator, as in `Plus +`. In
  one mark, `←` also goes with Backspace, `^` before Ctrl, Alt's symbols with AltGr, and a main
  key's symbol with the number pad's key. `→ →` and `Right Right` are two taps.
- Any single letter, such as Ö, is a key. It can only be typed if the layout has it.
- Emacs's `DEL` is taken for Delete, though Emacs means Backspace.
- With `--exact-case`, a capital letter still doesn't add Shift to a combination that has Ctrl.
- Where a name is due, punctuation is a key, so `Ctrl+, Ctrl+.` is Ctrl and comma, and then Ctrl and
  period. A comma with a space before it is a key too, unless it's between a key and a modifier.
- A sign that stands alone between two names is a separator. So `Ctrl + K` is never Ctrl and plus
  and then K, `G / K` is G or K, and Emacs's `C-x + C-f` stays unchanged, as `A+B` does.
- `1 2 or 3 4` and `g t/g T` offer a choice of their middle key, and not two sequences.
- In one mark, digits that are listed with commas and a last "or" are choices, as in
  `Ctrl+1, 2, or 3`. `Ctrl+1, 2`, `Ctrl+K, 1 or 2` and `1 or 2, 3 or 4` are sequences.
- If a mark puts a key straight after its modifier anywhere, a sign that could be read either way is
  a key. So `⌘+, ⌘-` begins with Cmd and plus, and `⌘+, ⌘+-` with Cmd and comma.
- After a modifier, plus and minus with a slash between them are two alternatives, in the order
  written, so `Ctrl + / -` is `Ctrl+/-`. But `Ctrl + /` and `Ctrl+/ -` have a slash key.
- Across a slash without spaces, two characters or two function keys share their modifiers, as in
  `Ctrl+C/V`. Across a spaced slash or "or", only digits, arrows and pairs such as Home and End do.
  In one mark, Page, Volume and Numpad are shared too, as in `Page Up/Down`, and so is `F1/2`'s F.
- After another modifier, a spaced slash or "or" offers a choice of modifiers only between a Mac's
  and its counterpart, as in `Shift+Ctrl or Cmd+P`. `Alt+Shift or Win+Space` is two shortcuts.
- Whole sets of modifiers don't share the key after them, so `Ctrl+Shift or ⌘+Shift+P` is Ctrl+Shift
  alone, or Cmd+Shift+P. With a remark before its last plus sign, it stays unchanged, with warnings.
- Two keys joined by a plus sign, as in `A+B`, and typed text, such as `gg` or `:w`, aren't
  shortcuts. In a tutorial, `gt` and `lt` are text if they begin with a small letter, but `GT` and
  Vim's `<lt>` are signs.
- One unknown name leaves its whole mark unchanged, with any alternatives in that mark and every
  mark that's joined to it. It may be a modifier, so "hold `Fn` and press `F5`" is joined too.
  A mark with no text counts as an unknown name. `Fn` can't be told from text such as `gg`, so in
  "`:wq` then `Enter`", Enter gets no fingering either.
- An icon in a mark is an `<img>`, an `<svg>`, an empty element, or one with a class and only
  spaces.
- Neighboring marks are one shortcut if a plus sign, a hyphen, a space or "then" joins them, or
  "and", "and press" or a line break after a modifier. Styling between them is ignored. A comma
  between marks is prose, so each gets its own fingering, as it does after a blank line or a bullet.
  But modifiers that are listed, as in "`Ctrl`, `Alt` and `Del`", are one combination.
- Marked modifiers are held if "hold" or "holding" comes before them, with at most "down" and "the"
  between. If only commas, spaces and the words key, keys, down, and, then, press, tap, hit and the
  stand before the next mark, they're joined to it as by a plus sign, and so on until a key is
  reached. A full stop, a blank line, a bullet or any other word ends that. Case doesn't matter.
- "`D` while holding `Ctrl`" is Ctrl+D too, with those words allowed around "while holding". Each
  alternative or combination of the first shortcut gets the modifiers, unless it has them all
  already. The note comes after the last mark.
- "`J` or `K` while holding `Ctrl`" is one shortcut, so both keys get Ctrl. A comma keeps the first
  apart, as in "`F5`, or `R` while holding `Ctrl`".
- With a key on both sides of "while holding", the modifiers go to the first, as in "`D` while
  holding `Ctrl`, then press `C`". They go to the second if a comma, "and" or "then" comes before
  "while", as in "`Esc`, then while holding `Ctrl`, press `D`".
- No other prose is understood, so "press `Alt`, then `F`" is a sequence, and each mark of "`Ctrl`,
  `Shift`, and `D`" gets its own fingering.
- A remark in parentheses may stand between a modifier and its plus sign. A mark that begins the
  remark is an alternative, as in "`Ctrl` (or `Cmd`) + `C`".
- A remark between a modifier and "or" or a slash is ignored if the next choice goes on to a key, as
  in "`Ctrl` (Windows) or `⌘` (Mac) + `D`". With no key, each modifier has its own note. So does a
  lone Alt or Win, if the next remark is after the key: "`Win` (Windows) or `⌘`+`Space` (Mac)".
- Inside one mark, modifiers in parentheses count as an unknown name, so `Ctrl (⌘) C` stays
  unchanged, with a warning. But `Shift (⇧) Tab` only spells Shift again, and the parentheses of
  `C-x (` and `⌘( ⌘)` are keys.
- A shortcut that's only partly marked stays unchanged, with a warning, as "Fn+`F5`" and
  "`Shift`-click" do. A plus sign ties a mark to text if it follows a modifier, or is spaced alike
  on both sides. A hyphen or an en dash does if it follows a modifier and has no spaces.
- A modifier's symbol just before a mark, as in "⌘`Q`" or "⌘ `Q`", is a part of its shortcut, unless
  the mark is that modifier. So are `^` and Emacs's `C-` there, and a capital that clings to a
  marked modifier, as in "`⌘`Q".
- Brackets or quotation marks around each mark don't divide a combination, or the choices in it, and
  nor does a `<br>` beside a plus sign. In HTML, a blank line there is only a space.
- A plus sign ties all the marks in the brackets on either side of it, and a mark that those on its
  left are a remark on. It ties across the words the, key, keys, button, press, tap and hit, but not
  into another cell, item or paragraph. If what it ties can't be read as one shortcut, as in
  "`Ctrl` + (`C` or `V`)", each part gets a warning.
- Any run of white space in a shortcut is one space. Characters that can't be seen, and the margin
  of a Markdown quotation, are ignored.
- A plus sign or hyphen that clings to a modifier at the end of a mark is a separator if the next
  mark goes on with that combination, as in `Ctrl+` `Shift+` `P`.
- Marks in comments and scripts, and in Markdown's fenced blocks and code spans, are left alone.
  A code span that runs past its line or its table's cell hides no mark, since its backtick may be a
  stray one. In a Markdown paragraph, a `<!--` or a `<script>` that isn't closed there is only text.
- Marks in Markdown's indented code and in `<pre>` get notes. No fence begins in either, or in a
  `<code>` in a block of HTML. Lists and quotations are followed as in CommonMark, so a fence ends
  with its item. Indented code needs no blank line before it, and what it opens ends with it. In
  `<pre>`, a comment or a script that isn't escaped is a real one.
- A mark in a tag's attribute is left alone. In Markdown, only what CommonMark takes for a tag is
  one, so a less-than sign in prose hides nothing.
- A key with no one-word legend is called by its row and place. Keys with the same legend are told
  apart by hand, or else by row and place. So `once:Ctrl+Alt` is called by its row and place, though
  a combo's line may name it `Ctrl+Alt`.
- The list is left out if it would be empty. It gives the line of the original tutorial on which
  each shortcut begins. It goes before any comment, script, tag or fence that's never closed, unless
  that fence is in a list or a quotation.
- An unknown name in a layout is a mistake, since a typo there would make shortcuts look untypable.
