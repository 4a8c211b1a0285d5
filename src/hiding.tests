// Whatever a piece of code holds, and wherever it stands, it ends where a reader sees it end.
import server/scenarios
import ./command { expect_rewritten }
import ./sketches { expect_seen }

// Each of these would open or close something if it weren't in code.
table Line  | text: Str {
  underline | "~~~~~^~~"
  backticks | "```"
  in_item   | "- ```"
  in_quote  | "> ~~~"
  indented  | "    ````````"
  backtick  | "a ` b"
  backslash | "C:\\"
  blank     | ""
  comment   | "<!-- a"
  script    | "<script>"
  style     | "a <style>"
  pre       | "<pre>"
  attribute | "<a title='"
  mark      | "<kbd>a"
}

// S is a mark that's seen, H is one that's hidden, and # is the lines of code.
table Code      | sketch: Str                                | margin: Str | is_html: Bool {
  indented      | "S\n\n#"                                   | "    "      | false
  tabbed        | "S\n\n#"                                   | "\t\t"      | false
  after_rule    | "* * *\n#"                                 | "    "      | false
  after_title   | "S\n===\n#"                                | "    "      | false
  after_prose   | "S\n#"                                     | "    "      | false
  pre           | "<pre>\n#</pre>"                           | ""          | true
  styled_pre    | "<PRE class=\"a\"><code>S\n#</code></PRE>" | ""          | true
  fenced        | "`````\n#\nH\n`````"                       | ""          | false
  tildes        | "S\n\n  ~~~~~~ `a`\n#\nH\n~~~~~~"          | ""          | false
  after_stray   | "S `\n`````\n#\nH\n`````"                  | ""          | false
  after_opening | "S <!--\n`````\n#\n--> H\n`````"           | ""          | false
}

table Container | first_margin: Str   | margin: Str {
  quote         | "> "                | "> "
  bullet        | "+ "                | "  "
  number        | "1. "               | "   "
  wide          | "a\n\n10)  "        | "     "
  lazy          | "-   a\n==\n\n    " | "    "
}

fn nest(sketch: Str, containers: [Container]) -> Text {
  var nested: Text = sketch
  for container in containers {
    nested = container.first_margin + nested.replace("\n", "\n{container.margin}")
  }

  nested
}

fn write(code: Code, lines: [Line]) -> Text {
  // In HTML, a comment or a script is a real one unless it's escaped.
  texts =
    lines.map(line => code.margin + line.text.replace("<", if code.is_html { "&lt;" } else { "<" }))
  code.sketch.replace("#", "{code.margin}a\n{texts.join("\n")}")
}

// This would close anything that the code had left open, and so hide the mark.
const sequel = "S `H` '> -->\n"

test "nothing in code hides a mark after it, or moves the list from the end" (
  pieces: List<(Code, List<Line>, List<Container>)>,
  is_from_windows: Bool,
) {
  sketches = pieces.map(((code, lines, containers)) => {
    nest("{write(code, lines)}\n\n{sequel}", containers.first_items(4))
  })

  expect_seen(sketches.join("\nS\n\n"), is_from_windows)
}

test "the same for each line of each kind of code, with or without a blank line after it" {
  (code, line) = (each(Code.all), each(Line.all))
  for between in if code == :after_prose { ["\n\n"] } else { ["\n\n", "\n"] } {
    sketch = write(code, [line]) + between + sequel
    expect_seen(sketch)
    for container in Container.all { expect_seen(nest(sketch, [container])) }
  }
}

test "code that isn't closed ends with its item or its quotation" {
  (code, container) = (each("```\nH\n\nH", "a\n\n ~~~\nH", "<pre>\n~~~\nS"), each(Container.all))
  expect_seen("{nest(code, [container])}\n{each("", "\n", "- ")}{sequel}")
}

test "a <pre> or a <code> may stand in a line of other HTML, and a <pre> may end a line of prose" {
  (opening, closing) =
    each(("<td>a <pre>", "</pre></td>"), ("a: <pre>", "</pre>"), ("<code>", "</code>"))
  expect_seen("{opening}\n{each("~~~~~^~~", "```", "`")}\n{closing} {sequel}")
}

test "a tag in prose opens no code" {
  expect_seen(
    "Use {each("<pre>", "<code>", "`<pre>`")}:\n```\n<pre><code>H</code></pre>\n```\n{sequel}"
  )
}

test "only a list's marker may come before a fence" {
  expect_seen("{each("+", "--- ", "12 ", ") ", "a\n2. ")}~~~\n\n{sequel}")
}

test "an error message doesn't hide the rest of the tutorial" with scenarios {
  expect_rewritten("""
    Paste with «Insert»⟦ (can't be typed)⟧. The error is:

        x = a[1] / b
            ~~~~~^~~

    Press «F5»⟦ (hold Space, tap Tab)⟧.

    <pre>
    ```
    </pre>

    Press «Home»⟦ (can't be typed)⟧.

    1. Write this:

        ~~~
        «End»
        ~~~

    2. Press «Tab»⟦ (tap Tab)⟧.
    ⟦
    ## Shortcuts that this keyboard can't type

    - Insert (line 1): no key types Insert
    - Home (line 12): no key types Home
    ⟧
    """)
}
