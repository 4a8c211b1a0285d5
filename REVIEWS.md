# Reviews

## 2027-01-08, at c4d519b

Below, «X» stands for `<kbd>X</kbd>`. Tutorials are Markdown, and the layout is
examples/split34.layout unless another is given.

### What I tried
- About 3,400 random layouts with one-shot keys, toggles and combos, and some 250,000 shortcuts on
  them, with and without `--short`. On a model that I wrote, every note typed its shortcut and left
  nothing on, and nothing panicked. For about 2,600 shortcuts, trying every move gave the same
  counts of presses, releases and holds, the same "can't be typed", and the same blame on a toggle.
- About 400 hand-written spellings, sentences and pieces of Markdown. All the bugs are from these.
- Odd legends, CRLF, a layout cut short, empty and non-UTF-8 input, and a full disk: all fine.
- 200,000 shortcuts took 1.3 s, and the worst of 60 heavy sequences on split36 took 0.9 s. With ten
  more toggled layers, one untypable shortcut took 3 s.

### Bugs, worst first
1. **A key that's written with both its symbol and its name gets extra presses, with no warning.**
   Each of these names one key, as «⇟ PgDn» and «Left ←» do, which are read rightly.

   | Input | Right | The program |
   |-|-|-|
   | «Ctrl+Right Arrow →» | hold D, hold Space, tap L | adds "release D, tap L" |
   | «⇟ Page Down» | hold Space, tap U | adds "tap U" |
   | «␣ Space Bar» | tap Space | adds "hold F, hold Bspc, tap H", which types a vertical bar |
   | «⇧ Left Shift»+«A» | Shift+A | types Shift+Left, and then Shift+A |
   | «⌘ Command»+«⌫ Delete» | hold A, tap Bspc, or a warning | types Cmd+Backspace, and then Delete |

2. **Part of a shortcut gets a fingering of its own.** README.md says that keys which plus signs tie
   together are read whole or left unchanged, and that a partly marked shortcut gets a warning.
   - `[«Ctrl»]+[«D»]` gets "(hold D)" and then "(tap D)", with no warning. So one key is both held
     and tapped. Ctrl+D is "hold K, tap D".
   - `⌘«Q»`, and `Command–«Q»` with an en dash, get "(tap Q)" and no warning. They should be left
     unchanged, as `Command-«Q»` is.
   - `«Ctrl»+<br>«P»` gets "(tap P)", and `«Ctrl»+«Shift» (or «Cmd»+«Shift») + «P»` gets two notes
     for the modifiers alone. Only the other part of each is warned about.

3. **Backticks in an HTML table in Markdown hide its shortcuts.**
   ```
   <table>
   <tr><td>Type a `</td><td>«AltGr»+«`»</td></tr>
   </table>
   ```
   An HTML block has no code spans, so a reader sees both marks. They should get "(can't be typed)"
   and be in the list (rule 7), as with `--format html`. There's no note, list or warning.

4. **A plus key is taken for a separator.** «Ctrl+, Ctrl-» gets "hold D, tap Comma, hold Bspc, tap
   S", which begins with Ctrl+Comma. It should begin with Ctrl and plus, by rule 4 and NOTES.md's
   line on marks that put a key straight after its modifier. «⌘+, ⌘-» is right, but «Cmd+, Cmd-»
   isn't.

5. **Emacs's Meta changes its meaning with a mark for each key.** «Meta»-«x» gets "hold Semicolon,
   tap X", which is Cmd+X. NOTES.md says that `Meta-` is Alt, and «Meta-x» gets "hold L, tap X".

6. **A heading is joined to the paragraph below it.** With `## The role of «Ctrl»` on one line and
   `«D» deletes a line.` on the next, D gets "(hold K, tap D)". A reader sees two blocks, so it
   should get "(tap D)".

### For the owner to decide
These are named gaps, or readings that could be meant. Each can mislead a reader, with no warning.
- **A remark ends "hold".** `Hold «Ctrl» (or «Cmd») and press «D»` gets "(hold D)", "(hold A)" and
  "(tap D)", though `«Ctrl» (or «Cmd») + «D»` is understood. README.md's own `Keep «Ctrl» down as
  you press «D»` also says to hold D and tap D.
- **"Release" is read as "hold".** `Release «Ctrl» and press «D»` and `without holding «Ctrl», press
  «D»` both get Ctrl+D, the opposite of what they say.
- **"Hold" reaches only the first choice.** In `Hold «Ctrl» and press «C» or «V»`, V gets "(tap V)",
  though with "while holding" both keys get Ctrl.
- **A modifier that's a whole alternative takes the next one's key.** `«Win» or «Ctrl»+«Esc»` offers
  Win+Esc, and `Tap «Alt», or «Shift»+«F10»` offers Alt+F10.
- **A slash between pairs of modifiers** divides just the two beside it. «Cmd+Option/Ctrl+Shift+I»
  offers Cmd+Option+Shift+I and Cmd+Ctrl+Shift+I, and neither is meant.
- **Other separators are typed as keys,** in «Ctrl+K → S», «Alt > F > S» and «Ctrl & C». So is the
  side of «Right ⌥»+«E», as an arrow.
- **A comma in one mark never offers a choice.** «Ctrl+C, Ctrl+Insert» "can't be typed" as a whole.
- **A key may be held, released and tapped for one combination if it went down for an earlier one.**
  With the rows `Space(nav) A B` and `___ Left once:Alt`, «Left, Alt+Space» gets "hold Space, tap A,
  tap B, release Space, tap Space". That works, but «Alt+Space» alone is listed with "no order of
  presses reaches it", when it's only rule 1 that forbids one.
- **Notes go into a Markdown link's title,** as in `[x](a "«F5»")`, and into an image's text, though
  an HTML attribute is left alone.
- **Running it on its own output** repeats every note, and the list.

README.md's limits on `g t/g T`, `DEL` and indented code are as it says, and already settled.
