// A sentence that says to hold modifiers means what the same shortcut does with plus signs.
import server/scenarios
import ./command { expect_rewritten }
import ./formats { Format }
import ./layout
import ./sample_layouts { one_row, split34 }
import ./sketches { as_page, readings, with_tags }
import ./tutorial { Warning }

// Returns the notes and the list, and the warnings.
fn added(sketch: Str, format: Format) -> (List<Text>, List<Warning>) {
  text = with_tags(as_page(sketch))
  annotated = tutorial.annotate(layout.parse(split34), text, format)
  parts = annotated.parts.filter_map(part => if part is :note(new) | :list(new) {
    copy new
  } else {
    none
  })

  (parts, annotated.warnings)
}

fn expect_same(sentence: Str, with_signs: Str, format: Format = :markdown) {
  expect (sentence, readings(sentence, format)) == (sentence, readings(with_signs, format))
  expect (sentence, added(sentence, format)) == (sentence, added(with_signs, format))
}

table Opening     | text: Str {
  hold            | "Hold "
  down            | "Press-and-HOLD down "
  the             | "While holding the "
  styled          | "Now <b>hold</b>&nbsp;Down  The "
  item            | "<li>hold "
  after_less_than | "If a <b, hold "
}

table Filler | text: Str {
  comma      | ","
  key        | " key"
  keys       | " Keys"
  down       | " down"
  and_word   | " and"
  then       | " THEN"
  press      | " <em>press</em>"
  tap        | "\u{a0}tap"
  hit        | " hit"
  the        | " the"
}

table Held | sketch: Str {
  ctrl     | "[Ctrl]"
  shift    | "[⇧]"
  two      | "[Alt]+[Cmd]"
  choice   | "[Ctrl] or [Cmd]"
  left     | "[Left Alt]"
  right    | "[Right Alt]"
  unknown  | "[Fn]"
}

table Pressed   | sketch: Str {
  letter        | "[D]"
  plus          | "[+]"
  comma         | "[,]"
  combination   | "[Shift+Tab]"
  arrows        | "[Left]/[Right]"
  sequence      | "[K], then [C]"
  two_steps     | "[K] and then press [C]"
  missing       | "[Insert]"
  text          | "[:wq]"
  partly_marked | "[A]+B"
}

fn prose(fillers: [Filler]) -> Text { fillers.map(filler => filler.text).join("") + " " }

test "held modifiers are joined to the next mark as a plus sign would join them" (
  opening: Opening,
  first: (Held, List<Filler>),
  more: List<(Held, List<Filler>)>,
  pressed: Pressed,
  format: Format,
) {
  // HTML has no such prose, since a browser takes it for a tag.
  if opening == :after_less_than and format == :html { return }
  held = [first] + more
  sentence = held.map(((keys, fillers)) => "{keys.sketch}{prose(fillers)}").join("")
  with_signs = held.map(((keys, _)) => "{keys.sketch}+").join("")
  expect_same("{opening.text}{sentence}{pressed.sketch}", "{with_signs}{pressed.sketch}", format)
}

test "the same after each opening, with any two words between" {
  opening = each(Opening.all)
  for one in Filler.all {
    for two in Filler.all {
      expect readings("{opening.text}[Ctrl]{prose([one, two])}[D]") == ["Ctrl+D"]
    }
  }
}

test "the same where the sentence is wrapped, or a sign is left in a mark" {
  expect readings("> Hold\n> down [Ctrl],\n> then\r\n> press [D]") == ["Ctrl+D"]
  expect readings("[Esc]\n\n- Hold [Ctrl+][Shift], then [D]") == ["Esc", "Ctrl+Shift+D"]
}

test "a full stop, a blank line, a bullet or another word ends what's held" {
  ending = each(". ", "; ", "\n\n", "\n>\n> ", "\n- ", "\n* ", "\n2. ", " to ", " keypress ", " | ")
  expect readings("Hold [Ctrl]{ending}press [D]") == ["Ctrl", "D"]
  expect readings("Hold{ending}[Alt], then [F]") == ["Alt then F"]
}

test "nothing is held without the word, or once a key is reached" {
  opening = each("threshold ", "Withholding ", "holds ", "éhold ", "Hold, ", "Hold both ", "the ")
  expect readings("{opening}[Alt], then [F]") == ["Alt then F"]
  expect readings("Hold [Space], then press [D]") == ["Space", "D"]
  expect readings("Hold [Ctrl] and press [K], then [Alt], then [F]") == ["Ctrl+K then Alt then F"]
  expect readings("Hold [Ctrl] to scroll. Press [Alt], then [F]") == ["Ctrl", "Alt then F"]
}

// A shortcut by itself, and with # wherever the held modifiers belong.
table First     | sketch: Str               | with_signs: Str {
  letter        | "[D]"                     | "#[D]"
  plus          | "[+]"                     | "#[+]"
  modifier      | "[AltGr]"                 | "#[AltGr]"
  combination   | "[AltGr]+[Tab]"           | "#[AltGr]+[Tab]"
  arrows        | "[Left]/[Right]"          | "#[Left]/[Right]"
  sequence      | "[K], then [AltGr+C] [V]" | "#[K], then #[AltGr+C] #[V]"
  one_mark      | "[K C, Insert]"           | "#[K] #[C] then #[Insert]"
  unknown       | "[Click]"                 | "#[Click]"
  two_keys      | "[A+B]"                   | "#[A+B]"
  partly_marked | "[A]+B+[C]"               | "[A]+B+#[C]"
}

test "modifiers after \"while holding\" go before each combination of the shortcut" (
  first: First,
  around: (List<Filler>, List<Filler>),
  held: Held,
  more: List<(List<Filler>, Held)>,
  format: Format,
) {
  rest = more.map(((fillers, keys)) => "{prose(fillers)}{keys.sketch}").join("")
  sentence =
    "Press {first.sketch}{prose(around.0)}While holding{prose(around.1)}{held.sketch}{rest}."
  signs = ([held] + more.map(it => it.1)).map(keys => "{keys.sketch}+").join("")
  expect_same(sentence, first.with_signs.replace("#", signs), format)
}

test "each alternative gets them" {
  (held, one_mark) = each(("[Ctrl]", "Ctrl"), ("[Ctrl]/[Cmd] and [Shift]", "Ctrl/Cmd+Shift"))
  for (sketch, with_signs) in [
    ("[F5 or Alt+R]", "#F5 or #Alt+R"),
    ("[Esc/J K]", "#Esc or #J #K"),
    ("[J] or [K] / [Esc]", "#J or #K or #Esc"),
    ("[Ins or Left/Right]", "#Ins or #Left/Right"),
  ] {
    expect_same("{sketch} while holding {held}", "[{with_signs.replace("#", "{one_mark}+")}]")
  }

  expect readings("[Alt] or [Shift]+[A] while holding [Ctrl]") == ["Ctrl+Alt+A or Ctrl+Shift+A"]
}

test "a modifier that the shortcut has already is held once" {
  expect readings("[Ctrl+K] then [C] while holding [Control]") == ["Ctrl+K then Control+C"]
  expect readings("[Alt+Shift or Ctrl+X] while holding [Ctrl]") == ["Ctrl+Alt+Shift or Ctrl+X"]
  expect readings("Hold [Ctrl], and while holding [Ctrl], press [D]") == ["Ctrl+D"]
  expect readings("[Right Shift] while holding [Left Shift]") == ["?"]
}

test "the modifiers may be named in two parts" {
  expect readings("[D] while holding [Ctrl] while holding [Alt]") == ["Ctrl+Alt+D"]
  expect readings("Hold [Alt] while holding [Ctrl], then press [D]") == ["Ctrl+Alt+D"]
}

test "they go to no other shortcut" {
  next = each("[C]", "[Alt]+[F]", "[⌥][F]", "[Alt]/[Cmd]+[F]", "[C] while holding [Alt]")
  for between in [", ", ", then press ", " and ", " or ", "\n", ". "] {
    expect (between, readings("[D] while holding [Ctrl]{between}{next}"))
      == (between, ["Ctrl+D"] + readings(next))
  }

  for between in [", ", ", or ", " and ", ". "] {
    expect readings("{next}{between}[D] while holding [Ctrl]") == readings(next) + ["Ctrl+D"]
  }
}

test "nor across brackets and a slash, even where broken tags make those look like filler" {
  between = each(")/(", "<b ! <!-- > the <b x=\"--> > )/(")
  expect readings("[D] while holding [Ctrl]{between}[K]") == ["Ctrl+D", "K"]
}

test "a sequence may go on after them" {
  expect readings("[D] while holding [Ctrl], then [C]") == ["Ctrl+D then C"]
  expect readings("[D] while holding [Ctrl], then [C] while holding [Alt]") == ["Ctrl+D then Alt+C"]
}

test "\"while holding\" may begin a clause about the next key" {
  between = each(", then ", " and, ", ", ", ". ", "\n\n")
  (first, reading) = each(("Esc", "Esc"), ("Alt", "Alt"), ("Settings", "?"))
  expect readings("Press [{first}]{between}while holding [Ctrl], press [D]") == [reading, "Ctrl+D"]
}

test "it joins only marked modifiers, within one sentence" {
  between = each(
    " twice while holding ",
    ". While holding ",
    "\n\nwhile holding ",
    " holding ",
    " while holding\n- ",
    " while still holding ",
  )
  expect readings("[D]{between}[Ctrl]") == ["D", "Ctrl"]
  expect readings("[D] while holding [Space]") == ["D", "Space"]
  expect readings("[D] while holding [Ctrl]+[K]") == ["D", "Ctrl+K"]
  expect readings(each("Fn+[D] while holding [Ctrl]", "[D] while holding [Ctrl]+Fn")) == ["?"]
}

test "a modifier that I'm told to hold stays down for the next key" with scenarios {
  expect_rewritten(
    each(
      "Hold «Ctrl», then press «D»⟦ (hold K, tap D)⟧.",
      "Hold down the «Ctrl» key and press the «D»⟦ (hold K, tap D)⟧ key.",
      "While holding «Ctrl», press «D»⟦ (hold K, tap D)⟧.",
      "Press and HOLD «Ctrl», then «D»⟦ (hold K, tap D)⟧.",
      "Hold «Ctrl» and then tap «Left»/«Right»⟦ (Ctrl+Left: hold K, hold Space, tap A; Ctrl+Right: hold K, hold Space, tap D)⟧.",
    ),
    layout: one_row,
  )
}

test "what's held gets the list entry or the warning of a whole shortcut" with scenarios {
  expect_rewritten("Hold «Fn», then press «F5».", ["\"Fn\" isn't a known key"], layout: one_row)
  expect_rewritten(
    """
      Hold «Shift», then press «F»⟦ (can't be typed)⟧.
      ⟦
      ## Shortcuts that this keyboard can't type

      - Shift+F (line 1): its keys are in the layout, but no order of presses reaches it
      ⟧
      """,
    layout: one_row,
  )
}

test "other wordings don't hold a modifier" with scenarios {
  expect_rewritten(
    each(
      "Press «Alt», then «F»⟦ (hold A, release A, tap F)⟧.",
      "Hold «Shift»⟦ (hold F)⟧. Then press «J»⟦ (tap J)⟧.",
      "Hold «Shift»⟦ (hold F)⟧ to select, and press «C»⟦ (tap C)⟧ to cut.",
      "The threshold «Alt», then «F»⟦ (hold A, release A, tap F)⟧.",
    ),
    layout: one_row,
  )
}

test "the modifiers to hold may come after the key" with scenarios {
  expect_rewritten(
    each(
      "Press «D» while holding «Ctrl»⟦ (hold K, tap D)⟧.",
      "Press the «Tab» key while holding down the «Alt»⟦ (hold A, tap Tab)⟧ key.",
      "Tap «Left/Right» while holding «Shift»⟦ (Shift+Left: hold F, hold Space, tap A; Shift+Right: hold F, hold Space, tap D)⟧.",
    ),
    layout: one_row,
  )
}
