// What a computer receives from a keyboard, and the names that people have for it.
import unicode

pub data Modifiers {
  ctrl: Bool = false,
  shift: Bool = false,
  alt: Bool = false,
  gui: Bool = false,  // Command, Windows or Super
  alt_gr: Bool = false,
}

pub fn Modifiers.union(self, other: Modifiers) -> Modifiers {
  Modifiers {
    ctrl: @ctrl or other.ctrl,
    shift: @shift or other.shift,
    alt: @alt or other.alt,
    gui: @gui or other.gui,
    alt_gr: @alt_gr or other.alt_gr,
  }
}

pub fn Modifiers.has_all(self, other: Modifiers) -> Bool { @union(other) == self }

// Each set of modifiers has its own number.
pub fn Modifiers.number(self) -> Size {
  var number = 0
  for is_on in [@ctrl, @shift, @alt, @gui, @alt_gr] {
    number = number * 2 + if is_on { 1 } else { 0 }
  }

  number
}

// Modifiers and a key, or modifiers alone. A key has one name here, whatever it was called, and a
// symbol such as `+` is Shift and the key that has it in the US layout.
pub data Combination { modifiers: Modifiers = Modifiers {}, key: Text? = none }

// Which of a modifier's two keys a name asks for. The side is no part of its meaning.
pub table Side | prefix: Str {
  unsaid       | ""
  left         | "Left"
  right        | "Right"
  either       | ""
}

// `shown` has no punctuation that Markdown, HTML or the reader could take for something else.
pub data Name { meaning: Combination, shown: Text, is_capital: Bool = false, side: Side = :unsaid }

pub fn Name.is_modifier(self) -> Bool { @meaning.key is none }

pub fn Name.is_other_side_of(self, other: Name) -> Bool {
  @meaning == other.meaning and (@side, other.side) is (:left, :right) | (:right, :left)
}

// Each row below lists the spellings of one key, and a symbol is shown as the row's first. An
// underscore divides words, which may also be run together.
const modifier_rows: List<(Text, Modifiers)> = [
  ("Ctrl Control Ctl Strg ⌃", Modifiers { ctrl: true }),
  ("Shift Sft ⇧", Modifiers { shift: true }),
  ("Alt ⎇", Modifiers { alt: true }),
  ("Option Opt ⌥", Modifiers { alt: true }),
  ("Cmd Command ⌘", Modifiers { gui: true }),
  ("Win Windows Super Gui Meta ⊞ ❖", Modifiers { gui: true }),
]

const other_modifier_rows: List<(Text, Modifiers)> = [
  ("Alt_Gr Alt_Graph", Modifiers { alt_gr: true }),
  ("Meh", Modifiers { ctrl: true, shift: true, alt: true }),
  ("Hyper", Modifiers { ctrl: true, shift: true, alt: true, gui: true }),
]

const key_rows: List<Text> = [
  "Enter Return Ret CR Ent ↵ ⏎ ↩",
  "Esc Escape ⎋",
  "Tab ⇥ ↹",
  "Space Space_Bar Spc ␣",
  "Backspace Back_Space Bksp Bspc BS ⌫",
  "Delete Del Forward_Delete ⌦",
  "Insert Ins",
  "Home ↖",
  "End ↘",
  "Page_Up Pg_Up ⇞",
  "Page_Down Pg_Down Pg_Dn Page_Dn ⇟",
  "Left Left_Arrow Arrow_Left ←",
  "Right Right_Arrow Arrow_Right →",
  "Up Up_Arrow Arrow_Up ↑",
  "Down Down_Arrow Arrow_Down ↓",
  "Caps_Lock Caps ⇪",
  "Num_Lock",
  "Scroll_Lock Scr_Lk",
  "Print_Screen Prt_Sc Prt_Scr Prt_Scn Sys_Rq",
  "Pause Break",
  "Menu Context_Menu Apps",
  "Volume_Up Vol_Up",
  "Volume_Down Vol_Down",
  "Mute",
  "Play_Pause Play",
  "Next_Track",
  "Previous_Track Prev_Track",
]

// The keys of the US layout that type a symbol: alone, and with Shift.
const symbol_rows: List<(Text, Text)> = [
  ("Backtick Grave Backquote `", "Tilde ~"),
  ("1", "Exclamation Exclamation_Mark !"),
  ("2", "At_Sign @"),
  ("3", "Hash #"),
  ("4", "Dollar $"),
  ("5", "Percent %"),
  ("6", "Caret ^"),
  ("7", "Ampersand &"),
  ("8", "Asterisk Star *"),
  ("9", "Left_Paren ("),
  ("0", "Right_Paren )"),
  ("Minus Hyphen Dash - − –", "Underscore _"),
  ("Equals Equal =", "Plus +"),
  ("Left_Bracket Bracket_Left [", "Left_Brace \{"),
  ("Right_Bracket Bracket_Right ]", "Right_Brace }"),
  ("Backslash Bslash \\", "Pipe Bar |"),
  ("Semicolon ;", "Colon :"),
  ("Quote Apostrophe '", "Double_Quote \""),
  ("Comma ,", "Less_Than Lt <"),
  ("Period Dot Full_Stop .", "Greater_Than Gt >"),
  ("Slash Forward_Slash /", "Question_Mark Question ?"),
]

const numpad_rows =
  "0,1,2,3,4,5,6,7,8,9,Plus Add +,Minus Subtract -,Multiply *,Divide /,Decimal .,Enter"

const names: Map<Text, Name> = list_names()

fn list_names() -> Map<Text, Name> {
  var listed = Map<Text, Name>()
  for (row, modifiers) in modifier_rows {
    add_row(edit listed, row, Combination { modifiers })
    for word in row.words() {
      if not word.is_ascii() { continue }
      add_row(edit listed, "Left_{word} L{word}", Combination { modifiers }, :left)
      add_row(edit listed, "Right_{word} R{word}", Combination { modifiers }, :right)
    }
  }

  for (row, modifiers) in other_modifier_rows {
    add_row(edit listed, row, Combination { modifiers })
  }

  for row in key_rows { add_key(edit listed, row) }
  for number in 1..=24 { add_key(edit listed, "F{number}") }
  for (plain, shifted) in symbol_rows {
    add_key(edit listed, plain)
    meaning = Combination { modifiers: Modifiers { shift: true }, key: first_spelling(plain) }
    add_row(edit listed, shifted, meaning)
  }

  for row in numpad_rows.split(',') {
    spellings = row.words().map(word => "Numpad_{word} Num_{word} Keypad_{word} KP_{word}")
    add_key(edit listed, spellings.join(" "))
  }

  listed
}

fn first_spelling(row: Str) -> Text { row.cut(' ').0.replace("_", "") }

fn add_key(edit listed: Map<Text, Name>, row: Str) {
  add_row(edit listed, row, Combination { key: first_spelling(row) })
}

fn add_row(edit listed: Map<Text, Name>, row: Str, meaning: Combination, side: Side = :unsaid) {
  for spelling in row.words() {
    joined = if spelling == "_" { "_" } else { spelling.replace("_", "") }
    is_word = joined.bytes.all(byte => byte.is_letter() or byte.is_digit())
    name = Name { meaning, shown: if is_word { joined } else { first_spelling(row) }, side }
    listed[spelling.lower_ascii()] = name
    listed[joined.lower_ascii()] = name
  }
}

// Looks up a spelling in any case, with underscores between its words. Any one letter is a key.
pub fn find(spelling: Str) -> Name? {
  if names.get(spelling.lower_ascii()) is some(name) { return name }
  [letter] = spelling.char_list() else return none
  if not unicode.is_letter(letter) { return none }

  // Turkish ı and Greek ς have keys of their own, though their capitals are those of i and σ.
  capital = unicode.upper_char(letter)
  key = "{if unicode.lower_char(capital) == letter { capital } else { letter }}"
  Name { meaning: Combination { key }, shown: key, is_capital: unicode.is_upper(letter) }
}

// Returns the key whose cap has both this name and this symbol, if there is one.
pub fn with_symbol(name: Name, symbol: Str) -> Name? {
  own = try names.get(symbol)
  if own.meaning == name.meaning { return name }

  // Backspace is "⌫ Delete" on a Mac, and "← Backspace" on a PC.
  if symbol == "⌫" and name.shown is "Delete" | "Del" { return own }
  if symbol == "←" and name.meaning.key == "Backspace" { return find("⌫") }

  is_borrowed = match symbol {
    "^" => name.meaning == Combination { modifiers: Modifiers { ctrl: true } }
    "⎇" | "⌥" => name.meaning.modifiers.alt_gr
    else => name.meaning.key is some(key)
      and stem_of(key) == "Numpad"
      and [symbol, own.shown].any(ending => find("Numpad_{ending}")?.meaning == name.meaning)
  }

  if is_borrowed { name } else { none }
}

pub fn modifier_with_symbol(symbol: Str) -> Name? {
  if symbol.is_ascii() { return none }
  name = try names.get(symbol)
  if name.is_modifier() { name } else { none }
}

// These take the `key` of a Combination.
pub fn types_character(key: Str) -> Bool {
  key.char_count() == 1 or symbol_rows.any(((plain, _)) => first_spelling(plain) == key)
}

pub fn is_function_key(key: Str) -> Bool { key.strip_prefix("F")?.to_int() is not none }

const stems: List<Text> = ["Page", "Volume", "Numpad"]

// Returns the word that the key's name shares with its neighbors', if there is one.
pub fn stem_of(key: Str) -> Text? { try stems.first_where(stem => key.starts_with(stem)) }
