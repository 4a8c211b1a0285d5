// fingerings LAYOUT [TUTORIAL]
import cli
import io
import system
import ./characters { byte_order_mark }
import ./formats { Format }
import ./layout
import ./shortcuts { Capitals }
import ./tutorial { Part, Warning, Wording }
import ./visible

// Prints a tutorial with your own fingering beside each shortcut that's marked with <kbd>.
data Options {
  layout: cli.File,     // the description of your keyboard
  tutorial: cli.File?,  // a Markdown or HTML file. Without one, standard input is read
  format: Format?,      // by default, the tutorial's name and first line decide
  exact_case: Bool,     // a capital letter means Shift too, as in Vim and Emacs
  short: Bool,          // moves of one kind share their verb, as in "hold A, O, tap K, L"
}

Options is cli.Cli {
  layout as "LAYOUT", tutorial as "TUTORIAL", format as "--format"
}

// The ways that a run can fail. Each one holds the message for the user.
type Failure = bad_layout(Text) | read_failed(Text) | write_failed(Text)

fn read_text(file: cli.File?) -> Text {
  bytes = io.reader_or_stdin(file?.path()).read_all() catch e { fail Failure.read_failed("{e}") }
  bytes.into_text() else fail Failure.read_failed("{name_of(file)} isn't UTF-8 text")
}

fn name_of(file: cli.File?) -> Text { file?.text() else "standard input" }

fn guess_format(file_name: Str, text: Str) -> Format {
  name = file_name.lower_ascii()
  start = text.trim_prefix(byte_order_mark).trim_start().first_bytes(16).lower_ascii()
  is_html = [".html", ".htm"].any(ending => name.ends_with(ending))
    or ["<!doctype html", "<html"].any(opening => start.starts_with(opening))
  if is_html { :html } else { :markdown }
}

fn explain(warning: Warning) -> Text {
  match warning.reason {
    :unknown_name(name) if name == visible.icon => "an icon isn't a known key"
    :unknown_name(name) => "\"{name}\" isn't a known key"
    :not_a_shortcut => "the mark isn't a shortcut, or isn't closed"
    :incomplete => "a sign ties the mark to text that isn't marked"
    :both_sides => "left and right modifiers aren't told apart"
  }
}

fn run(options: Options) {
  board = layout.parse(read_text(options.layout)) catch layout.Mistake(mistake) {
    fail Failure.bad_layout("{options.layout.text()}:{mistake.line_number}: {mistake.message}")
  }

  (name, text) = (name_of(options.tutorial), read_text(options.tutorial))
  format = options.format else guess_format(name, text)
  capitals: Capitals = if options.exact_case { :need_shift } else { :are_legends }
  wording: Wording = if options.short { :short } else { :full }
  annotated = tutorial.annotate(board, text, format, capitals, wording)
  for warning in annotated.warnings {
    say("{name}:{warning.line_number}: left unchanged: {explain(warning)}")
  }

  print(annotated.parts) catch e {
    fail Failure.write_failed("the output is incomplete: {e.text()}")
  }
}

spec fn bytes_of(part: Part) -> [u8] {
  match part {
    :kept(bytes) => bytes
    :note(added) | :list(added) => added.bytes
  }
}

fn print(parts: [Part]) {
  claim if succeeds { io.printed() == parts.flat_map(part => bytes_of(part)) }

  io.with_stdout(add => {
    for part in parts {
      match part {
        :kept(bytes) => add(bytes)
        :note(added) | :list(added) => add(added)
      }
    }
  })
}

// Prints the message on standard error, with any control characters escaped.
fn say(message: Str) { Log.line("fingerings: {system.unquoted_line(message)}") }

fn main() -> u8 {
  options = cli.read<Options>("fingerings") catch e { return cli.report(e) }
  run(options) catch failure {
    (exit_code, message): (u8, Text) = match failure {
      :bad_layout(message) => (1, message)
      :read_failed(message) => (2, message)
      :write_failed(message) => (3, message)
    }

    say(message)
    return exit_code
  }

  0
}
