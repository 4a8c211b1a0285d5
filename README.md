# fingerings

A small keyboard reaches its missing keys through layers, so a shortcut in a tutorial seldom says
what your fingers have to do. This command reads a description of your keyboard, and a tutorial
whose shortcuts are marked with `<kbd>`. It prints the tutorial with a note beside each shortcut
that it can read. The note gives a fingering, which is the fewest presses that type that shortcut on
your keyboard. Those that you can't type are listed at the end.

## Running it

Build the command, and give it a layout and a tutorial:

    stet build -o tmp/fingerings
    tmp/fingerings examples/split34.layout examples/tutorial.md

It prints this. The first line is a warning, which goes to standard error.

```
fingerings: examples/tutorial.md:6: left unchanged: "Click" isn't a known key
Zoom in with <kbd>Ctrl</kbd>+<kbd>+</kbd> (hold K, hold Bspc, tap F).
Open the settings with <kbd>Ctrl/⌘+,</kbd> (Ctrl+Comma: hold D, tap Comma; Cmd+Comma: hold A, tap Comma).
Comment a line with <kbd>C-k C-c</kbd> (hold D, tap K, tap C).
Debug with <kbd>F5</kbd> (hold Bspc, hold Space, tap T).
Paste with <kbd>Shift+Insert</kbd> (can't be typed).
Follow a link with <kbd>Ctrl+Click</kbd>.

## Shortcuts that this keyboard can't type

- Shift+Insert (line 5): no key types Insert
```

Make the moves in order, and keep each held key down until you're told to release it or the
fingering ends. A key is called by its legend on your first layer, or by where it is if that isn't
enough.

Each `<kbd>` element is called a mark. A mark that can't be read, such as `Ctrl+Click`, stays
unchanged and gets a warning. So does a mark that a sign ties to unmarked text, as in
`Fn+<kbd>F5</kbd>`.

The tutorial may be Markdown or HTML, from a file or standard input. It's taken for HTML if its name
ends in .html or .htm, or if it begins with `<html` or `<!doctype html`. You can choose for yourself
with `--format html` or `--format markdown`. With `--exact-case`, `G` means Shift and G, as it does
in Vim's and Emacs's tutorials.

The command exits with 0 if it printed the tutorial, even if some shortcuts can't be typed. It exits
with 1 for a mistake in the layout, 2 for a wrong option or input that can't be read, and 3 if
output was lost, or 141 if that's because a pipe was closed.

### Shorter notes

With `--short`, moves of one kind that follow one another share their verb. You still make them one
at a time, as you read them.

    tmp/fingerings --short examples/split34.layout examples/tutorial.md

| Full | Short | |
|-|-|-|
| hold D, tap K, tap C | hold D, tap K, C | Taps keep their order. |
| hold O, hold A, tap Q | hold A, O, tap Q | Holds and releases go left hand first, then row by row. |
| tap J+K together, tap L, tap D | tap J+K together, tap L, D | A combo keeps its own verb. |
| hold Bspc, hold Space, tap T | hold Bspc, hold Space, tap T | Space first wouldn't type F5. |

As in the last row, holds don't share a verb if sorting them would spoil the fingering.

## Describing your keyboard

Write `layer` and a name, and then the keys in rows, with spaces between them. Every layer has the
same shape, and `//` begins a comment. [examples/split34.layout](examples/split34.layout) is a whole
keyboard.

```
layer base
A(Ctrl)  B       Shift  Space(nav)

layer nav
Left     Ctrl+C  xxx    ___
```

| Write | For a key that |
|-|-|
| `A`, `+`, `PgUp`, `Ctrl+C` | types this when it's tapped |
| `Shift`, `Ctrl+Alt` | gives these modifiers while it's held |
| `(nav)` | turns that layer on while it's held |
| `A(Ctrl)`, `Space(nav)` | does one thing when it's tapped and another when it's held |
| `once:Shift`, `once:Ctrl+Alt`, `once:nav` | arms these modifiers or that layer when it's tapped |
| `toggle:num` | turns that layer on, or off again, when it's tapped |
| `___` | does what it does on the layers below |
| `xxx` | does nothing that a shortcut could use |

As in QMK and ZMK, the first layer is always on, later layers cover earlier ones, and a held key
keeps the job that it had when you pressed it. Tap dances can't be described.

### One-shot keys, toggles and combos

```
combo Esc J K

layer base
once:Shift  once:nav  toggle:num  J     K
combo Ctrl  1.1 nav

layer nav
___         ___       ___         Left  Right

layer num
___         ___       ___         1     2
```

| Shortcut | Fingering |
|-|-|
| `Shift+J` | tap Shift, tap J |
| `Left` | tap nav, tap J |
| `Left Right` | hold nav, tap J, tap K |
| `1` | tap num, tap J, tap num |
| `Esc` | tap J+K together |
| `Ctrl+J K` | hold Shift+nav together, tap J, release Shift+nav, tap K |

[examples/split36.layout](examples/split36.layout) is a whole keyboard with all three.

**One-shot keys.** Armed modifiers add up, and last through the next tap that types a key. An armed
layer is on for just the next hold or tap, whatever that does. Firmware differs on how long a
one-shot layer lasts, so check yours. Held, the key is an ordinary modifier or layer key. A shortcut
of modifiers alone is held, and never armed.

**Toggles.** A fingering starts and ends with nothing toggled or armed, so it includes the presses
that toggle layers off. If only that is impossible, the list says so. A toggle or a one-shot key may
have its own hold, as in `once:Shift(nav)`, and its legend is what follows the colon.

**Combos.** Write `combo`, what it does, as for any key, and two or more keys. Name each by its
legend on the first layer, in any spelling, or by row and place, as `2.7`. Before the first `layer`
line, a combo works on every layer. Under a layer, it works only while that's the highest one on,
and beats an every-layer combo of the same keys. Its keys all have to be up, and separate moves
never set it off.

Every tap and hold is a press. Ties go to the fewest releases, then the fewest holds, then the
fewest keys held by a hand that taps. Each key of a combo counts separately.

## Spellings that it reads

A combination is a key with any modifiers, and a sequence is several of those, one after another.

| | For example |
|-|-|
| Combinations | `Ctrl+Shift+P`, `Control-C`, `Ctrl C`, `⇧⌘P`, `C-M-f`, `<C-w>`, `^X`, or a mark for each key, even in brackets |
| Punctuation as keys | `Ctrl++`, `Ctrl +`, `⌘,`, `C--`, `Ctrl+"+"`, `Ctrl+Plus sign (+)` |
| A symbol and its name | `⇟ Page Down`, `Right Arrow →`, `Command (⌘)`, and `⌫ Delete` for Backspace |
| Sequences | `Ctrl+K Ctrl+C`, `Alt, F, S`, `Ctrl+B then C`, `<C-w>h` |
| Sides | `Left Shift+A`, `Right ⌥+E`, `Left/Right Shift`, `Right or Left Alt` |
| Alternatives | `F5 or Ctrl+R`, `Ctrl+C / Esc`, `Ctrl/Cmd+S`, `Alt+↑/↓`, `Page Up/Down`, `Ctrl + / -`, `Ctrl+1, 2, or 3`, "`Ctrl` (Windows) or `⌘` (Mac) + `D`" |

[src/keys.stet](src/keys.stet) lists the names of the keys.

In the quoted sentences on this page, each key stands for a mark of its own. Two wordings say to
hold a modifier, and each gets one note, after its last mark:
- "Hold `Ctrl`, then press `D`". "Hold" or "holding" has to come before the marked modifiers, with
  at most "down" and "the" between.
- "`D` while holding `Ctrl`".

Between the marks there may be only commas, spaces and the words *key, keys, down, and, then, press,
tap, hit* and *the*. A full stop, a blank line, a bullet or any other word ends the shortcut.

Without "hold", only a few phrases join a modifier to the next mark, as in "`Ctrl` and press `D`".

## Limits

The program goes by a few words and signs, and doesn't understand prose. So a note can be for
another shortcut than the author meant, with no warning. These readings mislead most:
- "Release `Ctrl` and press `D`" gets the fingering for Ctrl+D, since "and press" joins a modifier
  to the next key whatever comes before it.
- `Ctrl+B, then n or p` offers P with no Ctrl+B before it, since "or" divides the whole sequence.
- `Ctrl+Left Alt+Del` is read as Ctrl with the left arrow, and then Alt+Del. With spaces around its
  plus signs, it's one combination.
- `Ctrl+Shift or ⌘+Shift+P` is read as Ctrl+Shift alone, or else Cmd+Shift+P, as `Alt+Shift or
  Win+Space` is. It doesn't offer Ctrl+Shift+P.
- "Press `Alt`, then `F`" is a sequence, and "Keep `Ctrl` down as you press `D`" gets a fingering
  for each key.
- `g t/g T` is read as a choice of its middle key, and not as two sequences.
- Emacs's `DEL` is taken for Delete, though Emacs means Backspace.

These bugs are known:
- In an HTML table in Markdown, two backticks hide the marks between them, which get no note or
  warning and aren't listed.
- `Ctrl+, Ctrl-` and `Cmd+, Cmd-` are read with a comma key, where a plus key is meant.
- "`Meta`-`x`", with a mark for each key, is read as Cmd+X, though `Meta-x` is Alt+X.
- A modifier that ends a Markdown heading is joined to a mark that begins the very next line.
- In HTML, a mark with a blank line inside it is taken for one that isn't closed, and gets no note.
- `Ctrl+Left/Right Bracket` is read as Ctrl with the left arrow, or else `]` with no Ctrl.
- If your layout has `{` but not `[`, or `Ctrl+C` but not `C`, the list says that the missing key is
  in the layout.
- A mark in a comment that begins an item of a Markdown list gets a note, and may be listed, if the
  comment has a blank line.
- After an unmarked "Ctrl+", a `<BR>` in capitals or with attributes lets the next mark get a
  fingering without Ctrl.

These are by design:
- Marks in Markdown's indented code and in `<pre>` get notes. Those in fenced code don't.
- An icon in a mark counts as an unknown name, so its shortcut stays unchanged, with a warning. An
  icon is an `<img>`, an `<svg>`, an empty element, or one with a class and only spaces. The one
  exception is a mark whose only text is one modifier, such as an icon and "Win". That's read as the
  modifier, even if the icon was meant as another key.
- A layer or modifier that two held keys give is taken to stay on until both are released, and a
  sequence's fingering may rely on that. Some firmware turns it off with the first.
- Left and right modifiers aren't told apart, so `Left Shift+Right Shift` stays unchanged, with a
  warning. So does a mark with another modifier in parentheses, such as `Ctrl (⌘) C`.

## What's proved and what's tested

`stet prove` proves the claims in the code for every input, and `stet test --scripts` runs the
tests.

These things are proved:
- Without the notes and the list, the rewritten tutorial is the original, byte for byte, and the
  function that prints it prints all of it, in order, or fails. Reading the file, and passing it
  from one step to the next, are only tested.
- Marks with just a plus sign, a hyphen, a space or "then" between them are read as one shortcut. If
  one of them has a name that wasn't recognized, none of them gets a note. Finding the marks,
  recognizing the names in them and what's between them, and joining them across brackets, remarks
  or a `<br>`, are only tested.
- Each shortcut that was read and got no fingering is recorded for the list, with every line that it
  begins on, and a list is then added. Putting that record into words, and where a reader will see
  it, are only tested.
- Looking up a repeated shortcut gives the fingering that a new search would. Putting each fingering
  in its own shortcut's note is only tested.
- A short note has just the holds, taps and releases of the full one. Taps and combos keep their
  places, and no move is sorted past one. Only moves of one kind share a verb, and a combo's never
  does. Keys that share a "hold" or a "release" go left hand first, then in the layout's order.
  Telling which hand a key belongs to, and putting the moves into words, are only tested.

These are checked on every run, and a failure would stop the program:
- Each fingering is played on a simulation of your keyboard, and has to type exactly the shortcut as
  it was read. The moves are played in the full note's order, even with `--short`. It's proved that
  this check refuses a fingering that:
  - taps a key that's still down, alone or in a combo.
  - both holds and taps a key for one combination, in either order, alone or in a combo. A hold
    counts only for the combination in which the key went down, so a later one in a sequence may
    rely on that hold, release the key and then tap it.
  - leaves anything armed or toggled in the simulation.

  It's also proved that the simulation finds the highest layer that's on, and that a toggle flips
  just its own layer. The rest of it is only tested, and so is putting the moves into words.
- No two of your keys have the same name.

The rest is only tested, on the inputs that each line gives. [Limits](#limits) has the cases that
are known to go wrong.
- The printed words type the shortcut, no fingering has fewer presses, ties are broken as above, a
  fingering is found whenever there is one, and the list blames a toggle just when it should. The
  words are followed on a model that tries every move, on keyboards of five keys and four layers:
  5,000 plain ones, 500 with one-shot keys and toggles, and 300 with combos too.
- A short note still types the shortcut once its holds are sorted, with no key both held and tapped
  for one combination, and each verb takes as many moves as it can. The same model checks that.
- A key's name means that key to a reader, and no other, on layouts whose legends clash.
- Shortcuts whose keys are plus signs, commas and their lookalikes are written in 16 notations and
  read back: all of up to two combinations, and random longer ones. That leaves out spellings with
  two meanings, and `Ctrl+, Ctrl-`, which is misread.
- Ten sample shortcuts mean the same with other spaces, line breaks and styling. Short alternatives
  of characters, digits, modifiers and keys such as `Page Up/Down` mean what they do when written
  out.
- Marks that plus signs tie together are read whole or left unchanged, with random brackets, remarks
  and markup around each sign.
- Every name beside each of its symbols reads as the name alone does.
- An icon leaves a shortcut unchanged, at every place in sample marks that have a key.
- In sample shortcuts, a remark after a choice of single modifiers changes nothing.
- A sentence that says to hold modifiers gets the notes, list and warnings that the shortcut gets
  with plus signs, for random sentences in both wordings.
- A choice of sides reads as the modifier alone. Both sides of a modifier that a plus sign joins, or
  another modifier in parentheses, get no fingering. A side means the same before a symbol as before
  a name.
- Just the marks that a reader sees are found, in random Markdown that's built from samples of code,
  tags, quotations and Markdown's own tables. Nothing in indented code or a fence hides a later
  mark, in nested lists too, and nor does escaped text in a `<pre>`.
- Each shortcut that was read gets a note. The whole output, with its list and warnings, is as
  expected for random tutorials.
- Sample layouts are read as they're described above, and their mistakes are reported.

## Speed

A tutorial with 100,000 ordinary shortcuts takes under a second. The search's time can double with
each layer that can be on together with all the others, and is about a second with 16 of them.

On the 36-key example, 200 different shortcuts take under a second, untypable ones included. With so
many one-shot keys and combos, one sequence whose combinations each have three or four modifiers can
take seconds by itself.
