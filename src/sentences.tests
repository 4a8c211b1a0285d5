// Runs the command on sentences as tutorials write them, and checks all that it prints.
import server/scenarios
import ./command { expect_rewritten, one_row }

test "two signs with a spaced slash between them are the keys that zoom" with scenarios {
  expect_rewritten(
    each(
      "Zoom with «Ctrl + / -»⟦ (Ctrl+Plus: hold D, hold Space, tap J; Ctrl+Minus: hold D, hold Space, tap K)⟧.",
      "Or with «Alt - / +»⟦ (Alt+Minus: hold A, hold Space, tap K; Alt+Plus: hold A, hold Space, tap J)⟧.",
      "Comment with «Ctrl + /»⟦ (hold D, hold Space, tap C)⟧.",
    ),
    layout: one_row,
  )
}

test "parentheses around another modifier aren't typed" with scenarios {
  expect_rewritten("Copy with «Ctrl (⌘) C».", ["\"(⌘)\" isn't a known key"], layout: one_row)
  expect_rewritten("Go back with «Shift (⇧) Tab»⟦ (hold F, tap Tab)⟧.", layout: one_row)
}

test "either side of a modifier is just that modifier" with scenarios {
  expect_rewritten(
    each(
      "Run with «Left/Right Shift»⟦ (hold F)⟧.",
      "Walk with «Right or Left Alt»⟦ (hold A)⟧.",
      "Jump with «Left/Right Shift+J»⟦ (hold F, tap J)⟧.",
      "Select with «Shift+Left/Right»⟦ (Shift+Left: hold F, hold Space, tap A; Shift+Right: hold F, hold Space, tap D)⟧.",
    ),
    layout: one_row,
  )
}

test "both sides of a modifier can't be told apart" with scenarios {
  warning = "left and right modifiers aren't told apart"
  expect_rewritten("Switch with «Left Shift+Right Shift».", [warning], layout: one_row)
  expect_rewritten("Search with «Shift Shift»⟦ (hold F, release F, hold F)⟧.", layout: one_row)
}

test "no note lands inside a tag in Markdown" with scenarios {
  expect_rewritten(
    each(
      "# Keys\n\nSee <img alt=\"«F5»\" src=\"a.png\"> and press «F5»⟦ (hold Space, tap F)⟧.\n",
      "If a <b, press «J»⟦ (tap J)⟧ until a > b.\n",
    ),
    layout: one_row,
  )
}

test "a modifier that I'm told to hold stays down for the next key" with scenarios {
  expect_rewritten(
    each(
      "Hold «Ctrl», then press «D»⟦ (hold K, tap D)⟧.",
      "Hold down the «Ctrl» key and press the «D»⟦ (hold K, tap D)⟧ key.",
      "While holding «Ctrl», press «D»⟦ (hold K, tap D)⟧.",
      "Press and HOLD «Ctrl», then «D»⟦ (hold K, tap D)⟧.",
      "Hold «Ctrl» and then tap «Left»/«Right»⟦ (Ctrl+Left: hold K, hold Space, tap A; Ctrl+Right: hold K, hold Space, tap D)⟧.",
    ),
    layout: one_row,
  )
}

test "what's held gets the list entry or the warning of a whole shortcut" with scenarios {
  expect_rewritten("Hold «Fn», then press «F5».", ["\"Fn\" isn't a known key"], layout: one_row)
  expect_rewritten(
    """
      Hold «Shift», then press «F»⟦ (can't be typed)⟧.
      ⟦
      ## Shortcuts that this keyboard can't type

      - Shift+F (line 1): its keys are in the layout, but no order of presses reaches it
      ⟧
      """,
    layout: one_row,
  )
}

test "other wordings don't hold a modifier" with scenarios {
  expect_rewritten(
    each(
      "Press «Alt», then «F»⟦ (hold A, release A, tap F)⟧.",
      "Hold «Shift»⟦ (hold F)⟧. Then press «J»⟦ (tap J)⟧.",
      "Hold «Shift»⟦ (hold F)⟧ to select, and press «C»⟦ (tap C)⟧ to cut.",
      "The threshold «Alt», then «F»⟦ (hold A, release A, tap F)⟧.",
    ),
    layout: one_row,
  )
}

test "the modifiers to hold may come after the key" with scenarios {
  expect_rewritten(
    each(
      "Press «D» while holding «Ctrl»⟦ (hold K, tap D)⟧.",
      "Press the «Tab» key while holding down the «Alt»⟦ (hold A, tap Tab)⟧ key.",
      "Tap «Left/Right» while holding «Shift»⟦ (Shift+Left: hold F, hold Space, tap A; Shift+Right: hold F, hold Space, tap D)⟧.",
    ),
    layout: one_row,
  )
}
