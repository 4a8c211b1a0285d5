// Draws tutorials, and compares all that the command prints with what's worked out here.
import server/scenarios { CommandResult, run_command }
import ./command { expect_rewritten }
import ./formats { Format }
import ./main
import ./sample_layouts { four_keys }
import ./sketches { as_file, as_page, with_tags }

const two_keys = "layer base\nA(Ctrl) B"

table Missing   | reason: Str {
  ctrl_a        | "its keys are in the layout, but no order of presses reaches it"
  insert        | "no key types Insert"
  b_then_insert | "no key types Insert"
  ctrl_insert   | "no key types Insert"
  alt_b         | "no key gives Alt"
}

// A piece of a tutorial, with square brackets for <kbd> tags, and the note that it should get.
table Passage       | sketch: Str        | note: Str {
  prose             | "prose, é"         | ""
  line_break        | "\n"               | ""
  blank_line        | "\n\n"             | ""
  hidden            | "<!-- [F13]\n -->" | ""
  unknown           | "[Ins] [Fn] [A]"   | ""
  typed_text        | "[:w]"             | ""
  partly_marked     | "Fn+[B]"           | ""
  typable           | "[B]"              | "tap B"
  typable_with_ctrl | "[Ctrl]+[B]"       | "hold A, tap B"
  ctrl_a            | "[Ctrl+A]"         | "can't be typed"
  ctrl_a_wrapped    | "[Control] +\n[a]" | "can't be typed"
  insert            | "[Insert]"         | "can't be typed"
  sequence          | "[B] then [Ins]"   | "can't be typed"
  one_of_two        | "[Ctrl/Alt+B]"     | "Ctrl+B: hold A, tap B; Alt+B: can't be typed"
  two_of_two        | "[Ins or C-Ins]"   | "Ins: can't be typed; Ctrl+Ins: can't be typed"
}

// Returns what the passage adds to the list, and how it spells each.
fn Passage.missing(self) -> List<(Missing, Text)> {
  match self {
    :ctrl_a => [(:ctrl_a, "Ctrl+A")]
    :ctrl_a_wrapped => [(:ctrl_a, "Control+A")]
    :insert => [(:insert, "Insert")]
    :sequence => [(:b_then_insert, "B then Ins")]
    :one_of_two => [(:alt_b, "Alt+B")]
    :two_of_two => [(:insert, "Ins"), (:ctrl_insert, "Ctrl+Ins")]
    else => []
  }
}

table warning(passage: Passage) -> Str? {
  :unknown       => "\"Fn\" isn't a known key"
  :typed_text    => "the mark isn't a shortcut, or isn't closed"
  :partly_marked => "a sign ties the mark to text that isn't marked"
  else           => none
}

data Sighting { missing: Missing, shown: Text, line: Int }

fn expected_list(sightings: [Sighting], format: Format) -> Text {
  if sightings.is_empty() { return "" }
  var items = ""
  for missing, same in sightings.group_by(sighting => sighting.missing) {
    lines = Set.of(same.map(sighting => "{sighting.line}")).keys()
    noun = if lines.size == 1 { "line" } else { "lines" }
    item = "{same[0].shown} ({noun} {lines.join(", ")}): {missing.reason}"
    items.add(if format == :html { "<li>{item}</li>\n" } else { "- {item}\n" })
  }

  match format {
    :html => "<h2>Shortcuts that this keyboard can't type</h2>\n<ul>\n{items}</ul>\n"
    :markdown => "\n## Shortcuts that this keyboard can't type\n\n{items}"
  }
}

fn expect_output(passages: [Passage], format: Format, is_from_windows: Bool) {
  var input = "", output = "", stderr = "", sightings = List<Sighting>()
  for passage in passages {
    line = 1 + input.count("\n")
    input.add("{passage.sketch}; ")
    output.add(
      if passage.note == "" { "{passage.sketch}; " } else { "{passage.sketch} ({passage.note}); " }
    )
    for (missing, shown) in passage.missing() { sightings.push(Sighting { missing, shown, line }) }
    if warning(passage) is some(reason) {
      stderr.add("fingerings: standard input:{line}: left unchanged: {reason}\n")
    }
  }

  ending = if format == :html { "</body></html>" } else { "" }
  input = as_file(with_tags(as_page("{input}\n{ending}")), is_from_windows)
  stdout = as_file(
    with_tags(as_page("{output}\n{expected_list(sightings, format)}{ending}")),
    is_from_windows,
  )
  scenarios.run(main.main, autostart: false, files: [("keys", two_keys)], () => {
    expect run_command("keys --format {format.name}", input: input)
      == CommandResult { stdout, stderr }
  })
}

test "each shortcut that can't be typed is listed once, with all of its lines" (
  passages: List<Passage>,
  format: Format,
  is_from_windows: Bool,
) with scenarios {
  expect_output(passages, format, is_from_windows)
}

test "the same when every passage follows every other" with scenarios {
  passages = Passage.all.flat_map(one => Passage.all.flat_map(other => [one, other]))
  expect_output(passages, each(Format.all), each(false, true))
}

test "a page's list gives each reason, and leaves out comments and scripts" with scenarios {
  page = """
    <html><body>
    <p>Paste with «Insert»⟦ (can't be typed)⟧.</p>
    <!-- «Home» -->
    <p>Go back with «Alt+Left»⟦ (can't be typed)⟧.</p>
    <p>Select with «Ctrl+A»⟦ (can't be typed)⟧.</p>
    <script>show("«End»")</script>
    <p>Paste again with «Ins»⟦ (can't be typed)⟧, and run with «F5»⟦ (hold Space, tap B)⟧.</p>
    ⟦<h2>Shortcuts that this keyboard can't type</h2>
    <ul>
    <li>Insert (lines 2, 7): no key types Insert</li>
    <li>Alt+Left (line 4): no key gives Alt</li>
    <li>Ctrl+A (line 5): its keys are in the layout, but no order of presses reaches it</li>
    </ul>
    ⟧</body></html>
    """
  expect_rewritten(page, layout: four_keys)
}

test "a key is called by its hand or its place if its legend isn't enough" with scenarios {
  layout = """
    layer base
    Space(nav)  A       B    Space
    xxx         Ctrl+C  Tab  Enter

    layer nav
    ___         ___     ___  Left
    F5          ___     ___  ___
    """
  page = """
    Go back with «Left»⟦ (hold left Space, tap right Space)⟧.
    Run with «F5»⟦ (hold left Space, tap row 2 key 1)⟧.
    Copy with «Ctrl+C»⟦ (tap row 2 key 2)⟧.
    """
  expect_rewritten(page, layout: layout)
}
