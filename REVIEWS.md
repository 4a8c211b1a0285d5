# Reviews

Since these reviews, bugs 1 and 2 of the first have been mended, and so have bugs 1, 2 and 4 of the
second, its bug 3 apart from a blank line inside a mark, and the side of «Right ⌥». The rest stand.

## 2027-01-08, at c4d519b

Below, «X» stands for `<kbd>X</kbd>`. Tutorials are Markdown, and the layout is
examples/split34.layout unless another is given.

### What I tried
- About 3,400 random layouts with one-shot keys, toggles and combos, and some 250,000 shortcuts on
  them, with and without `--short`. On a model that I wrote, every note typed its shortcut and left
  nothing on, and nothing panicked. For about 2,600 shortcuts, trying every move gave the same
  counts of presses, releases and holds, the same "can't be typed", and the same blame on a toggle.
- About 400 hand-written spellings, sentences and pieces of Markdown. All the bugs are from these.
- Odd legends, CRLF, a layout cut short, empty and non-UTF-8 input, and a full disk: all fine.
- 200,000 shortcuts took 1.3 s, and the worst of 60 heavy sequences on split36 took 0.9 s. With ten
  more toggled layers, one untypable shortcut took 3 s.

### Bugs, worst first
1. **A key that's written with both its symbol and its name gets extra presses, with no warning.**
   Each of these names one key, as «⇟ PgDn» and «Left ←» do, which are read rightly.

   | Input | Right | The program |
   |-|-|-|
   | «Ctrl+Right Arrow →» | hold D, hold Space, tap L | adds "release D, tap L" |
   | «⇟ Page Down» | hold Space, tap U | adds "tap U" |
   | «␣ Space Bar» | tap Space | adds "hold F, hold Bspc, tap H", which types a vertical bar |
   | «⇧ Left Shift»+«A» | Shift+A | types Shift+Left, and then Shift+A |
   | «⌘ Command»+«⌫ Delete» | hold A, tap Bspc, or a warning | types Cmd+Backspace, and then Delete |

2. **Part of a shortcut gets a fingering of its own.** README.md says that keys which plus signs tie
   together are read whole or left unchanged, and that a partly marked shortcut gets a warning.
   - `[«Ctrl»]+[«D»]` gets "(hold D)" and then "(tap D)", with no warning. So one key is both held
     and tapped. Ctrl+D is "hold K, tap D".
   - `⌘«Q»`, and `Command–«Q»` with an en dash, get "(tap Q)" and no warning. They should be left
     unchanged, as `Command-«Q»` is.
   - `«Ctrl»+<br>«P»` gets "(tap P)", and `«Ctrl»+«Shift» (or «Cmd»+«Shift») + «P»` gets two notes
     for the modifiers alone. Only the other part of each is warned about.

3. **Backticks in an HTML table in Markdown hide its shortcuts.**
   ```
   <table>
   <tr><td>Type a `</td><td>«AltGr»+«`»</td></tr>
   </table>
   ```
   An HTML block has no code spans, so a reader sees both marks. They should get "(can't be typed)"
   and be in the list (rule 7), as with `--format html`. There's no note, list or warning.

4. **A plus key is taken for a separator.** «Ctrl+, Ctrl-» gets "hold D, tap Comma, hold Bspc, tap
   S", which begins with Ctrl+Comma. It should begin with Ctrl and plus, by rule 4 and NOTES.md's
   line on marks that put a key straight after its modifier. «⌘+, ⌘-» is right, but «Cmd+, Cmd-»
   isn't.

5. **Emacs's Meta changes its meaning with a mark for each key.** «Meta»-«x» gets "hold Semicolon,
   tap X", which is Cmd+X. NOTES.md says that `Meta-` is Alt, and «Meta-x» gets "hold L, tap X".

6. **A heading is joined to the paragraph below it.** With `## The role of «Ctrl»` on one line and
   `«D» deletes a line.` on the next, D gets "(hold K, tap D)". A reader sees two blocks, so it
   should get "(tap D)".

### For the owner to decide
These are named gaps, or readings that could be meant. Each can mislead a reader, with no warning.
- **A remark ends "hold".** `Hold «Ctrl» (or «Cmd») and press «D»` gets "(hold D)", "(hold A)" and
  "(tap D)", though `«Ctrl» (or «Cmd») + «D»` is understood. README.md's own `Keep «Ctrl» down as
  you press «D»` also says to hold D and tap D.
- **"Release" is read as "hold".** `Release «Ctrl» and press «D»` and `without holding «Ctrl», press
  «D»` both get Ctrl+D, the opposite of what they say.
- **"Hold" reaches only the first choice.** In `Hold «Ctrl» and press «C» or «V»`, V gets "(tap V)",
  though with "while holding" both keys get Ctrl.
- **A modifier that's a whole alternative takes the next one's key.** `«Win» or «Ctrl»+«Esc»` offers
  Win+Esc, and `Tap «Alt», or «Shift»+«F10»` offers Alt+F10.
- **A slash between pairs of modifiers** divides just the two beside it. «Cmd+Option/Ctrl+Shift+I»
  offers Cmd+Option+Shift+I and Cmd+Ctrl+Shift+I, and neither is meant.
- **Other separators are typed as keys,** in «Ctrl+K → S», «Alt > F > S» and «Ctrl & C». So is the
  side of «Right ⌥»+«E», as an arrow.
- **A comma in one mark never offers a choice.** «Ctrl+C, Ctrl+Insert» "can't be typed" as a whole.
- **A key may be held, released and tapped for one combination if it went down for an earlier one.**
  With the rows `Space(nav) A B` and `___ Left once:Alt`, «Left, Alt+Space» gets "hold Space, tap A,
  tap B, release Space, tap Space". That works, but «Alt+Space» alone is listed with "no order of
  presses reaches it", when it's only rule 1 that forbids one.
- **Notes go into a Markdown link's title,** as in `[x](a "«F5»")`, and into an image's text, though
  an HTML attribute is left alone.
- **Running it on its own output** repeats every note, and the list.

README.md's limits on `g t/g T`, `DEL` and indented code are as it says, and already settled.

## 2027-01-08, a second look, at 3b17f96

The code is as it was for the review above, whose bugs aren't repeated here. The notation and the
layout are the same too.

### What I tried
- About 350 hand-written inputs, most of them HTML as templates and frameworks write it, spellings
  from Vim, Emacs and vendors' manuals, and `--exact-case`.
- About 15,000 random Markdown documents with nested lists, quotations and code, comparing the marks
  that got notes with those that rustdoc's CommonMark renderer shows. That found bugs 1 and 7.
- About 127,000 tutorials and 76,000 layouts of random fragments and odd Unicode: no panic.
- Keyboards like Miryoku, with nine layers, with and without toggles. Ordinary shortcuts took under
  half a second. The worst of 168 random sequences, one of 20 combinations on split36, took 8 s.
  With 18 layers that can be reached, an untypable shortcut took 3 s.
- A link, a pipe and a folder as files, and arguments swapped or left over: all fine.

### Bugs, worst first
1. **A line of tildes in Markdown's indented code, or in `<pre>`, hides the rest of the tutorial.**
   Python and gcc underline their errors this way.
   ```
   The error is:

       x = a[1] / b
           ~~~~~^~~

   Press «F5» or «Insert».
   ```
   No fence begins in indented code or in `<pre>`, so a reader sees both marks. F5 should get its
   fingering, and Insert should be in the list (rule 7). The program prints the text unchanged, with
   no warning, and exits with 0. An indented line of three backticks does the same. If an untypable
   shortcut comes earlier, the list is put between the two lines of code, and not at the end.

2. **A remark after the first of two modifiers loses that alternative.**
   `«Ctrl» (Windows) or «⌘» (Mac) + «D»` should get "(Ctrl+D: hold K, tap D; Cmd+D: hold Semicolon,
   tap D)", as it does without "(Windows)", or else a warning. Ctrl gets "(hold D)", and D gets just
   Cmd+D's fingering, with no label and no warning. So a reader on Windows holds D and then taps it.
   A slash for "or" does the same. On the one-row layout `A(Gui) F(Ctrl)`, with «F» for «D», Ctrl+F
   can't be typed and isn't listed (rule 7).

3. **In HTML, what a reader can't see splits a combination.** Each of these shows as Ctrl+D, which
   is "hold K, tap D". README.md says that a shortcut means the same however it's spaced or styled,
   and that keys which plus signs tie together are read whole or left unchanged. Each gets "(hold
   D)" and then "(tap D)", with no warning.
   - `«Ctrl» + «D»` with a blank line on either side of the plus sign, as a template's loop leaves.
     In HTML that's only a space. A mark with a blank line inside it is said not to be closed.
   - `«Ctrl»<!---->+<!---->«D»` and `«Ctrl»<!--[-->+<!--]-->«D»`, as Vue and Svelte write. The same
     with `<!-- -->` is read rightly.

4. **An icon beside text in a mark is dropped, and its separator becomes a key.** These should stay
   unchanged, with a warning, as they do when the icon has a mark of its own (rules 4 and 5). There's
   no warning.

   | Input | The program |
   |-|-|
   | `«Alt + <i class="fa fa-arrow-left"></i>»` | hold L, hold Bspc, tap F, which is Alt and plus |
   | `«<i class="fa fa-windows"></i> + D»` | types a plus sign, and then D |
   | `«<span class="icon-cmd"></span>S»` | tap S |

5. **«Ctrl+Left/Right Bracket» gets two shortcuts that it doesn't name:** Ctrl with the left arrow,
   and `]` with no Ctrl. It means Ctrl+`[` or Ctrl+`]`, as «Ctrl+Left Bracket/Right Bracket» is
   read, and README.md says that short alternatives mean what they do when written out. "Left or
   Right Bracket" and "Left/Right Brace" go wrong in the same way, with no warning.

6. **The list says that a key is in the layout when only its shifted symbol is.** With the one-row
   layout `{ A`, «[» is listed with "its keys are in the layout, but no order of presses reaches
   it". No key types `[`, and the list should say so, or the reader looks for a fault in her layers.
   The same goes for «1» with only `!`, and «C» with only `Ctrl+C`.

7. **A comment that begins an item of a Markdown list doesn't hide its marks past a blank line.**
   ```
   - <!-- old

     «Insert»
     -->
   ```
   No reader sees that mark, and NOTES.md says that marks in comments are left alone. It gets a
   note, and Insert is put in the list.

### For the owner to decide
These are named gaps, or readings that could be meant. Each can mislead a reader, with no warning.
- **Spacing decides whether Left is a side.** «Ctrl+Left Alt+Del» types Ctrl+Left and then Alt+Del,
  as NOTES.md says, but «Ctrl + Left Alt + Del» is one combination. «L Ctrl»+«C» taps L first.
- **"And" joins two shortcuts if the first is modifiers alone.** `«Alt»+«Shift» and «Win»+«Space»
  both switch the language` gets one fingering, with all three modifiers.
- **A list of choices keeps its modifiers only so far.** «Ctrl+Shift+Left/Right/Home/End» offers
  plain Home and End. In `«Ctrl»+«Page Up»/«Down»`, the second is the plain down arrow.
- **"Or" splits a whole sequence.** «Ctrl+B, then n or p» offers P with no Ctrl+B before it, and
  «Ctrl+B or Ctrl+A, then C» offers Ctrl+B with no C.
- **A slash or a comma is a separator even in Emacs's and Vim's notations,** which have none.
  «C-c / t» is read as Ctrl+C or T, and `«<Space>,a»` loses its comma.
- **A caret for Control is typed as a caret** if a space or the mark's end follows, as in «^ C» and
  `«^»«⌘»«Q»`.
- **"Hold" is ignored before a key that isn't a modifier.** `Hold «Space» and press «J»` says to tap
  each. And `Hold «Alt» and press «0» «1» «6» «9»` releases Alt after the 0.
- **Variants for each system are one sequence** if they're in neighboring spans, of which a page
  shows one: `<span class="win">«Ctrl»+«C»</span><span class="mac">«Cmd»+«C»</span>`.
- **A page that begins with `<?xml` or a comment is taken for Markdown,** unless its name ends in
  .html or .htm. Its list is then Markdown, after `</html>`.
- **With `--exact-case`, «⌘C» and «Alt+F» get Shift,** though «Ctrl+C» doesn't. That hurts in a Vim
  tutorial that also gives the terminal's shortcuts.
