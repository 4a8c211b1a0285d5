# Notes

## Open questions about the spec
- **How are shortcuts marked?** The spec doesn't say. They're read from `<kbd>` elements, which
  Markdown and HTML tutorials both use.
- **How far does "both held and tapped" reach?** It's taken to cover all that's pressed for one
  combination, even a key that's released before the tap. A later combination of a sequence may tap
  a key that was held for an earlier one, once it's released. Otherwise `Ctrl+X, A` couldn't be
  typed where holding A gives Ctrl.
- **What does the computer make of the keys?** It's taken to use the US layout, so `+` is Shift and
  `=`, and either a `+` key or those two will type it.
- **What if a spelling has two meanings?** A sign that stands alone between two names is taken for a
  separator. So `Ctrl + K` is never Ctrl and plus and then K, `G / K` is G or K, and Emacs's
  `C-x + C-f` stays unchanged, as `A+B` does. Commas have their own rules, below.
  `1 2 or 3 4` and `g t/g T` offer a choice of their middle key, and not two sequences.
- **How far does an unknown name reach?** `Fn` can't be told from text such as `gg`, so no mark
  that's joined to either gets a fingering. In "`:wq` then `Enter`", that costs Enter its own.
- **Should a partly marked shortcut get a note?** "`Ctrl`+click" gets none, like `Ctrl+Click`.
  Naming the key for Ctrl would help there, but in "`Ctrl`+D" it could be the D key.
- **Should editors' names be told apart?** Emacs's `DEL` is taken for Delete, though Emacs means
  Backspace.
- **What if two held keys give the same layer or modifier?** It's taken to stay on until both are
  released, and a sequence's fingering may rely on that. Some firmware turns it off with the first.
- **Is indented Markdown code?** It can't be told from the rest of a list's item without reading
  the list, so a mark in it gets a note.

## Rules that must always hold
1. I'm never asked to tap a key that I'm holding, or that I held for the same combination.
2. If I press the keys in the order given, my keyboard types exactly the shortcut.
3. No fingering with fewer presses exists, and I'm told that I can't type a shortcut only if there's
   no fingering at all.
4. A plus sign or a comma that's a key is never taken for a separator, nor the other way around.
5. A shortcut with a name that the program doesn't know stays as it is, and gets no guess.
6. Every byte of my tutorial comes back, in order. The program only adds to it.
7. Every shortcut that I can't type is in the list at the end.

## Other rules
- Every hold and every tap is one press, and a release is none. A key may stay down through a
  sequence, and a layer key may be released while a modifier from its layer stays down.
- Among fingerings with the fewest presses, the one with the fewest releases wins, and then the one
  that holds the fewest keys with the hand that taps. The first half of each row is the left hand's,
  with any middle key.
- A shortcut is typed with exactly its modifiers, and no others.
- Modifiers alone are held and not tapped, since tapping a dual-role key types something else.
- Left and right modifiers are the same. Cmd, Win, Super and Meta are one modifier, but Emacs's `M-`
  and `Meta-` are Alt. AltGr and the number pad's keys are distinct from Alt and the main keys.
- Between two modifiers, Left or Right is a side if the first has one too. Otherwise it's an arrow
  if the modifier is repeated or a sign clings to the second, as in `Ctrl+Left Shift+Right`.
  After a slash or "or" it's a side, as in `Cmd or Right Alt+X`.
- `Left/Right Shift` and `Right or Left Shift` are just Shift, and so for any modifier, unless the
  combination has that modifier already. Both sides of one modifier, joined by a plus sign, stay
  unchanged, with a warning. `Shift Shift` is Shift twice.
- Any single letter, such as Ö, is a key. It can only be typed if the layout has it.
- With `--exact-case`, a capital letter still doesn't add Shift to a combination that has Ctrl.
- Where a name is due, punctuation is a key, so `Ctrl+, Ctrl+.` is Ctrl and comma, and then Ctrl and
  period. A comma with a space before it is a key too, unless it's between a key and a modifier.
- If a mark puts a key straight after its modifier anywhere, a sign that could be read either way is
  a key. So `⌘+, ⌘-` begins with Cmd and plus, and `⌘+, ⌘+-` with Cmd and comma.
- After a modifier, plus and minus with a slash between them are two alternatives, in the order
  written, so `Ctrl + / -` is `Ctrl+/-`. But `Ctrl + /` and `Ctrl+/ -` have a slash key.
- Across a slash without spaces, two characters or two function keys share their modifiers, as in
  `Ctrl+C/V`. Across a spaced slash or "or", only digits, arrows and pairs such as Home and End do.
  In one mark, Page, Volume and Numpad are shared too, as in `Page Up/Down`, and so is `F1/2`'s F.
- After another modifier, a spaced slash or "or" offers a choice of modifiers only between a Mac's
  and its counterpart, as in `Shift+Ctrl or Cmd+P`. `Alt+Shift or Win+Space` is two shortcuts.
- Two keys joined by a plus sign, as in `A+B`, and typed text, such as `gg` or `:w`, aren't
  shortcuts.
- One unknown name leaves its whole mark unchanged, with any alternatives in that mark and every
  mark that's joined to it. It may be a modifier, so "hold `Fn` and press `F5`" is joined too.
  A mark with no text, such as an icon, counts as an unknown name.
- Neighboring marks are one shortcut if a plus sign, a hyphen, a space or "then" joins them, or
  "and", "and press" or a line break after a modifier. Styling between them is ignored. A comma
  between marks is prose, so each gets its own fingering, as it does after a blank line or a bullet.
  But modifiers that are listed, as in "`Ctrl`, `Alt` and `Del`", are one combination.
- Marked modifiers are held if "hold" or "holding" comes before them, with at most "down" and "the"
  between. If only commas, spaces and the words key, keys, down, and, then, press, tap, hit and the
  stand before the next mark, they're joined to it as by a plus sign, and so on until a key is
  reached. A full stop, a blank line, a bullet or any other word ends that. Case doesn't matter.
- "`D` while holding `Ctrl`" is Ctrl+D too, with those words allowed around "while holding". Each
  alternative or combination of the first shortcut gets the modifiers, unless it has them all
  already. A key after them isn't given them, unless a comma, "and" or "then" comes before "while",
  as in "`Esc`, then while holding `Ctrl`, press `D`". Then they're that key's alone.
- No other prose is understood, so "press `Alt`, then `F`" is a sequence, and each mark of "`Ctrl`,
  `Shift`, and `D`" gets its own fingering.
- A remark in parentheses may stand between a modifier and its plus sign. A mark that begins the
  remark is an alternative, as in "`Ctrl` (or `Cmd`) + `C`".
- Inside one mark, modifiers in parentheses count as an unknown name, so `Ctrl (⌘) C` stays
  unchanged, with a warning. But `Shift (⇧) Tab` only spells Shift again, and the parentheses of
  `C-x (` and `⌘( ⌘)` are keys.
- A shortcut that's only partly marked stays unchanged, with a warning, as "Fn+`F5`" and
  "`Shift`-click" do. A plus sign ties a mark to text if it follows a modifier, or is spaced alike
  on both sides. A hyphen does if it follows a modifier and has no spaces.
- Any run of white space in a shortcut is one space. Characters that can't be seen, and the margin
  of a Markdown quotation, are ignored.
- A plus sign or hyphen that clings to a modifier at the end of a mark is a separator if the next
  mark goes on with that combination, as in `Ctrl+` `Shift+` `P`.
- Marks in comments and scripts, and in Markdown's fenced blocks and code spans, are left alone.
  A code span that runs past its line or its table's cell hides no mark, since its backtick may be a
  stray one. In a Markdown paragraph, a `<!--` or a `<script>` that isn't closed there is only text.
- A mark in a tag's attribute is left alone. In Markdown, only what CommonMark takes for a tag is
  one, so a less-than sign in prose hides nothing.
- A key with no one-word legend is called by its row and place. Keys with the same legend are told
  apart by hand, or else by row and place.
- The list is left out if it would be empty. It gives the line of the original tutorial on which
  each shortcut begins. It goes before any comment, script, tag or fence that's never closed.
- An unknown name in a layout is a mistake, since a typo there would make shortcuts look untypable.
