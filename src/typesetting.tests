// A shortcut that looks the same to a reader means the same, however its source is set.
import ./formats { Format }
import ./sketches { readings }

// Each space may be set in another way, and so may nothing at a ~, which is outside the marks.
table Sample | sketch: Str                          | reading: Str {
  marks      | "[Ctrl]~+~[D]"                       | "Ctrl+D"
  spaced     | "[Ctrl]~ +~ [Shift] ~[D]"            | "Ctrl+Shift+D"
  held       | "[Ctrl] ~and press~ [D]"             | "Ctrl+D"
  choice     | "[Ctrl]~/~[Cmd]~+~[D]"               | "Ctrl+D or Cmd+D"
  sided      | "[Left Shift]~+~[Space Bar]"         | "LeftShift+SpaceBar"
  two_words  | "[Alt Gr + Page Up]"                 | "AltGr+PageUp"
  sequence   | "[Ctrl+K Ctrl+C, then V]"            | "Ctrl+K then Ctrl+C then V"
  signs      | "[Ctrl + / Ctrl -]"                  | "Ctrl+Plus or Ctrl+Minus"
  comma      | "[Ctrl +, Ctrl -]"                   | "Ctrl+Plus then Ctrl+Minus"
  glossed    | "[Windows logo key + Plus sign (+)]" | "Windows+Plus"
}

const spaces: List<Text> = [" ", "  ", "\t", "&nbsp;", "\u{202f}", " \u{200b}", "\n", "\r\n   "]
const quoted_breaks: List<Text> = ["\n> ", "\r\n  > > "]

const unseen: List<Text> = [
  "",
  "<!-- -->",
  "<wbr>",
  "&#8203;",
  "\u{2060}",
  "<small>",
  "</sup>",
  "<a href=\"#\">",
  "</u>",
]

// `choose` is given a place in the sketch, and picks the way to set it.
fn typeset(sketch: Str, format: Format, choose: fn(Int) -> Int) -> Text {
  ways = if format == :markdown { spaces + quoted_breaks } else { spaces }
  var text = ""
  for at, char in sketch.char_list() {
    match char {
      ' ' => {
        // A line of Markdown that begins with a sign may be an item of a list.
        way = ways[choose(at) % ways.size]
        next = sketch.trim_prefix(sketch.first_chars(at + 1)).trim_prefix("~")
        may_be_bullet = format == :markdown and way.has('\n') and next.get(0) is some('+' | '-')
        text.add(if may_be_bullet { " " } else { way })
      }
      '~' => text.add(unseen[choose(at) % unseen.size])
      else => text.push_char(char)
    }
  }

  text
}

test "each way to set a space, or nothing, leaves a shortcut as it was" {
  (sample, format, way) = (each(Sample.all), each(Format.all), each(0..10))
  text = typeset(sample.sketch, format, _ => way)
  expect (text, readings(text, format)) == (text, ["{sample.reading}"])
}

test "so does any mixture of them" (sample: Sample, format: Format, ways: [u8; 40]) {
  text = typeset(sample.sketch, format, at => ways[at])
  expect (text, readings(text, format)) == (text, ["{sample.reading}"])
}

test "a sign between marks joins them in any of its shapes and styles" {
  sign = each("+", "＋", "-", "‐", "‑", "–", "−")
  (style, space) = (each("", "*", "**", "_", "`"), each("", " "))
  expect readings("[Ctrl]{space}{style}{sign}{style}{space}[D]") == ["Ctrl+D"]
}

test "code between marks is seen, even if it looks like styling" {
  code = each("`<b>`", "`*`", "`_`", "`", "``<b>``")
  expect readings("[Ctrl+B] {code} [Ctrl+I]") == ["Ctrl+B", "Ctrl+I"]
}
