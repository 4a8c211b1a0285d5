// Runs the command on a page, and checks all that it prints.
import server/scenarios { CommandResult, run_command }
import ./main
import ./sample_layouts { two_rows }
import ./sketches { with_tags }

pub const partly_marked: Text = "a sign ties the mark to text that isn't marked"

// In `page`, « and » stand for <kbd> tags, and what the command adds is between ⟦ and ⟧. Each of
// the warnings is about the first line.
pub fn expect_rewritten(
  page: Str,
  warnings: [Text] = [],
  options: Str = "",
  layout: Str = two_rows,
) {
  var input = "", stdout = ""
  for at, piece in with_tags(page).replace("⟧", "⟦").split_text("⟦") {
    if at % 2 == 0 { input.add(piece) }
    stdout.add(piece)
  }

  stderr =
    warnings.map(reason => "fingerings: standard input:1: left unchanged: {reason}\n").join("")
  scenarios.run(main.main, autostart: false, files: [("keys", layout)], () => {
    expect run_command("keys {options}", input: input) == CommandResult { stdout, stderr }
  })
}
