// Runs the command on pieces of real pages, whose code, brackets and icons stand among the marks.
import server/scenarios
import ./command { expect_rewritten, partly_marked }

test "an error message doesn't hide the rest of the tutorial" with scenarios {
  expect_rewritten("""
    Paste with «Insert»⟦ (can't be typed)⟧. The error is:

        x = a[1] / b
            ~~~~~^~~

    Press «F5»⟦ (hold Space, tap Tab)⟧.

    <pre>
    ```
    </pre>

    Press «Home»⟦ (can't be typed)⟧.

    1. Write this:

        ~~~
        «End»
        ~~~

    2. Press «Tab»⟦ (tap Tab)⟧.
    ⟦
    ## Shortcuts that this keyboard can't type

    - Insert (line 1): no key types Insert
    - Home (line 12): no key types Home
    ⟧
    """)
}

test "brackets or a line break beside a plus sign don't split a shortcut" with scenarios {
  expect_rewritten(
    each(
      "Press [«Ctrl»]+[«D»⟦ (hold K, tap D)⟧].",
      "Press \"«Ctrl»\" + \"«P»⟦ (hold D, tap P)⟧\".",
      "Press («Alt»)+(«J»⟦ (hold S, tap J)⟧).",
      "| Duplicate | «Ctrl»+<br>«D»⟦ (hold K, tap D)⟧ |",
      "Press [«F5»⟦ (hold Space, tap Tab)⟧] or [«Tab»⟦ (tap Tab)⟧].",
    )
  )
}

test "a key after a modifier that isn't marked stays unchanged" with scenarios {
  quit = each("Quit with ⌘«Q».", "Or with Command–«Q».")
  expect_rewritten("{quit}\n\nThen press «Q»⟦ (tap Q)⟧.", [partly_marked])
}

test "so does all that a plus sign ties across a remark" with scenarios {
  expect_rewritten("Press «Ctrl»+«Shift» (or «Cmd»+«Shift») + «P».", List.filled(3, partly_marked))
}

test "a remark doesn't lose an alternative" with scenarios {
  expect_rewritten(
    each(
      "Press «Ctrl» (Windows) or «⌘» (Mac) + «D»⟦ (Ctrl+D: hold K, tap D; Cmd+D: hold A, tap D)⟧.",
      "Press «Ctrl» (Windows, Linux) / «Cmd» (macOS) + «P»⟦ (Ctrl+P: hold D, tap P; Cmd+P: hold A, tap P)⟧.",
      "Press «Ctrl»+«E»⟦ (hold K, tap E)⟧ (Windows) or «⌘»+«E»⟦ (hold A, tap E)⟧ (Mac).",
    )
  )
}

test "a key that's written with its symbol and its name is pressed once" with scenarios {
  expect_rewritten(
    each(
      "Press «Ctrl+Right Arrow →»⟦ (hold D, hold Space, tap K)⟧.",
      "Press «⇟ Page Down»⟦ (hold Space, tap P)⟧.",
      "Press «← Left Arrow»⟦ (hold Space, tap J)⟧.",
      "Press «␣ Space Bar»⟦ (tap Space)⟧.",
      "Press «⇧ Left Shift»+«A»⟦ (hold F, tap A)⟧.",
      "Press «⌘ Command»+«⌫ Delete»⟦ (hold A, tap Bspc)⟧.",
      "Press «Delete ⌫»⟦ (tap Bspc)⟧, and not «⌦ Delete»⟦ (hold Space, tap Bspc)⟧.",
      "Press «→ →»⟦ (hold Space, tap K, tap K)⟧.",
    )
  )
}

test "an icon beside text in a mark is an unknown name" with scenarios {
  page = each(
    "<p>Go back with «Alt + <i class=\"fa fa-arrow-left\"></i>».</p>",
    "<p>Show the desktop with «<i class=\"fa fa-windows\"></i> + D».</p>",
    "<p>Save with «<span class=\"icon-cmd\"></span>S».</p>",
  )

  expect_rewritten(page, ["an icon isn't a known key"], "--format html")
}

test "but it may stand beside one modifier, and styling is no icon" with scenarios {
  page = each(
    "<p>Explore with «<i class=\"fa fa-windows\"></i> Win»+«E»⟦ (hold A, tap E)⟧.</p>",
    "<p>Duplicate with «<b>Ctrl</b>+<wbr><i>D</i>»⟦ (hold K, tap D)⟧.</p>",
  )

  expect_rewritten(page, options: "--format html")
}

test "Vim's gt, gT and lt are typed text" with scenarios {
  (page, text) = each(
    ("Change tabs with «gt».", "gt"),
    ("Go back with «gT».", "gT"),
    ("Jump with «lt».", "lt"),
    ("In a terminal, use «&lt;C-w&gt;gt».", "gt"),
  )

  expect_rewritten("{page}\n\nMap «&lt;lt&gt;»⟦ (hold Space, tap E)⟧.", [
    "\"{text}\" isn't a known key",
  ])
}

test "digits that are listed with a last \"or\" are choices" with scenarios {
  choices = "Ctrl+1: hold K, hold Space, tap A; Ctrl+2: hold K, hold Space, tap S; "
    + "Ctrl+3: hold K, hold Space, tap D"
  expect_rewritten(
    each(
      "Focus a group with «Ctrl+1, 2, or 3»⟦ ({choices})⟧.",
      "Or with «Ctrl+1, 2 or 3»⟦ ({choices})⟧.",
      "Press «Ctrl+1, 2»⟦ (hold K, hold Space, tap A, release K, tap S)⟧.",
      "Press «Q, 1 or 2»⟦ (Q then 1: tap Q, hold Space, tap A; Q then 2: tap Q, hold Space, tap S)⟧.",
    )
  )
}

test "a side before a modifier's symbol isn't an arrow" with scenarios {
  expect_rewritten(
    each("Type «Right ⌥+E»⟦ (hold S, tap E)⟧.", "Explore with «Left ⌘»+«E»⟦ (hold A, tap E)⟧.")
  )
}
