// An icon in a mark may be any key, so the shortcut is never fingered without it.
import server/scenarios
import ./command { expect_rewritten }
import ./formats { Format }
import ./sketches { readings }

const icons: List<Text> = [
  "<i class=\"fa fa-windows\"></i>",
  "<SPAN></span>",
  "<i class=icon />",
  "<span class=\"icon\">&nbsp;</span>",
  "<b><i class='a>b'></i></b>",
  "<ion-icon name=\"logo\"></ion-icon>",
  "<Icon name=\"logo\" />",
  "<img src=\"logo.png\" alt=\"Logo\">",
  "<svg viewBox=\"0 0 1 1\"><title>D</title><path d=\"M0 0\"></path></svg>",
]

test "wherever an icon stands in a mark that has a key, the shortcut stays unchanged" {
  (icon, format) = (each(icons), each(Format.all))
  for text in ["D", "+", "Alt + ", " + D", "Ctrl+Shift", "⌥⌘", "Page Up", "Ctrl+K, V", "F5 or ⌘R"] {
    for at in 0..=text.char_count() {
      before = text.first_chars(at)
      mark = "[{before}{icon}{text.trim_prefix(before)}]"
      for sketch in [mark, "[Meh]+{mark}", "{mark}+[E]", "[[Meh]+{mark}]"] {
        expect (sketch, readings(sketch, format)) == (sketch, ["?"])
      }
    }
  }

  expect readings("[[Alt]{each("", "+")}{icon}{each("", "[D]")}+[E]]", format) == ["?"]
}

test "beside one modifier, it changes nothing" {
  (icon, format) = (each(icons), each(Format.all))
  for modifier in ["Win", "⌘", "Left Shift", "Windows logo key", "⌥ Option"] {
    for mark in ["[{icon} {modifier}]", "[{modifier}{icon}]", "[{icon}[{modifier}]]"] {
      for place in ["#", "#+[E]", "[#+E]", "[[Meh] #]"] {
        (sketch, plain) = (place.replace("#", mark), place.replace("#", "[{modifier}]"))
        if mark.ends_with("]]") and place.starts_with("[") { continue }  // It isn't the mark's own.
        expect (sketch, readings(sketch, format)) == (sketch, readings(plain, format))
      }
    }
  }
}

test "what shows no picture is no icon" {
  unseen = each("<wbr>", "<wbr/>", "<wbr></wbr>", "<span> </span>", "<b class=a>", "&#8203;")
  expect readings("[Ctrl+{unseen}D]", each(Format.all)) == ["Ctrl+D"]
  expect readings("[<C-/>]", each(Format.all)) == ["Ctrl+Slash"]
}

test "an icon beside text in a mark is an unknown name" with scenarios {
  page = each(
    "<p>Go back with «Alt + <i class=\"fa fa-arrow-left\"></i>».</p>",
    "<p>Show the desktop with «<i class=\"fa fa-windows\"></i> + D».</p>",
    "<p>Save with «<span class=\"icon-cmd\"></span>S».</p>",
  )

  expect_rewritten(page, ["an icon isn't a known key"], "--format html")
}

test "but it may stand beside one modifier, and styling is no icon" with scenarios {
  page = each(
    "<p>Explore with «<i class=\"fa fa-windows\"></i> Win»+«E»⟦ (hold A, tap E)⟧.</p>",
    "<p>Duplicate with «<b>Ctrl</b>+<wbr><i>D</i>»⟦ (hold K, tap D)⟧.</p>",
  )

  expect_rewritten(page, options: "--format html")
}
