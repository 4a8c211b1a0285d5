import server/scenarios
import ./command { expect_rewritten }
import ./keys { all_names, is_word }
import ./sample_layouts { no_layers }
import ./sketches { read_whole }

test "the notations of Emacs, Vim and terminals get notes" with scenarios {
  page = """
    Open a file with «C-x C-f»⟦ (hold Ctrl, tap X, tap F)⟧.
    Run a command with «M-x»⟦ (hold Alt, tap X)⟧.
    Go left with «&lt;C-w&gt;h»⟦ (hold Ctrl, tap W, release Ctrl, tap H)⟧.
    Leave with «^X»⟦ (hold Ctrl, tap X)⟧.
    Go to the end with «G»⟦ (hold Shift, tap G)⟧, and not «g»⟦ (tap G)⟧.
    """
  expect_rewritten(page, options: "--exact-case", layout: no_layers)
}

test "a caret is Ctrl before the symbol of any other modifier" {
  for symbol, name in all_names() {
    if not name.is_modifier() or symbol.is_ascii() or name.meaning.modifiers.ctrl { continue }
    expect read_whole("^{symbol}F") == read_whole("⌃{symbol}F")
  }
}

test "a name with punctuation stuck to its front is text, whatever it names" {
  sign = each(":/.-$*`[(\{\"".char_list())
  for spelling in all_names().keys().filter(it => is_word(it)) {
    expect (spelling, read_whole("{sign}{spelling}")) == (spelling, none)
  }
}

// Vim has a command for nearly any two letters.
test "two letters that begin with a small one are text, apart from a few well-known names" {
  place = each("#", "<C-w>#", "Esc, #", "Ctrl+#")
  for first in "abcdefghijklmnopqrstuvwxyz".chars {
    for second in "abcdefghijklmnopqrstuvwxyzABCDEFGHIJKLMNOPQRSTUVWXYZ".chars {
      letters = "{first}{second}"
      if letters.lower_ascii() is "up" | "cr" | "bs" { continue }
      expect (letters, read_whole(place.replace("#", letters))) == (letters, none)
    }
  }
}

test "Vim's gt, gT and lt are typed text" with scenarios {
  (page, text) = each(
    ("Change tabs with «gt».", "gt"),
    ("Go back with «gT».", "gT"),
    ("Jump with «lt».", "lt"),
    ("In a terminal, use «&lt;C-w&gt;gt».", "gt"),
  )

  expect_rewritten("{page}\n\nMap «&lt;lt&gt;»⟦ (hold Space, tap E)⟧.", [
    "\"{text}\" isn't a known key",
  ])
}
