// These tests run the real main on a simulated machine.
import server/scenarios { CommandResult, run_command, start_command, write_file }
import ./sample_layouts { split34 }

fn with_tool(scene: fn()) {
  scenarios.run(
    main,
    autostart: false,
    files: [("keys", split34), ("in.md", "<kbd>F5</kbd>\n")],
    scene,
  )
}

test "the tutorial is a file or standard input" with scenarios {
  with_tool(() => {
    expected = CommandResult { stdout: "<kbd>F5</kbd> (hold Bspc, hold Space, tap T)\n" }
    expect run_command("keys in.md") == expected
    expect run_command("keys", input: "<kbd>F5</kbd>\n") == expected
  })
}

const readme: Str = embed "../README.md"
const example: Str = embed "../examples/tutorial.md"

test "README.md shows all that its example prints" with scenarios {
  scenarios.run(
    main,
    autostart: false,
    files: [("examples/split34.layout", split34), ("examples/tutorial.md", example)],
    () => {
      result = run_command("examples/split34.layout examples/tutorial.md")
      expect readme.contains("```\n{result.stderr}{result.stdout}```")
    },
  )
}

test "an unknown name is reported, and isn't a failure" with scenarios {
  with_tool(() => {
    expect run_command("keys", input: "\n<kbd>Ctrl+Click</kbd>") == CommandResult {
      stdout: "\n<kbd>Ctrl+Click</kbd>",
      stderr: "fingerings: standard input:2: left unchanged: \"Click\" isn't a known key\n",
    }
  })
}

test "backticks only hide a mark in Markdown" with scenarios {
  with_tool(() => {
    (text, as_html) = ("`<kbd>A</kbd>`", "`<kbd>A</kbd> (tap A)`")
    write_file("in.HTML", text)
    expect run_command("keys", input: text).stdout == text
    expect run_command("keys in.HTML").stdout == as_html
    expect run_command("keys --format html", input: text).stdout == as_html
    expect run_command("keys --format markdown in.HTML").stdout == text
    expect run_command("keys", input: "<!DOCTYPE html>{text}").stdout == "<!DOCTYPE html>{as_html}"
  })
}

test "--exact-case tells G from g" with scenarios {
  with_tool(() => {
    expect run_command("keys", input: "<kbd>G</kbd>").stdout == "<kbd>G</kbd> (tap G)"
    expect run_command("keys --exact-case", input: "<kbd>G</kbd>").stdout
      == "<kbd>G</kbd> (hold J, tap G)"
  })
}

const home_row = "layer base\nQ W O(Alt) P(Gui)\nA(Ctrl) S(Shift) K L\n"

test "--short is in the help, and works with the other options" with scenarios {
  with_tool(() => {
    write_file("home", home_row)
    input = "<p>Press <kbd>M-K</kbd>.</p>\n"
    expect run_command("home --format html --short --exact-case", input: input)
      == CommandResult { stdout: "<p>Press <kbd>M-K</kbd> (hold S, O, tap K).</p>\n" }
    expect run_command("home --format html --exact-case", input: input)
      == CommandResult { stdout: "<p>Press <kbd>M-K</kbd> (hold O, hold S, tap K).</p>\n" }
    expect run_command("--help").stdout.contains("--short")
  })
}

test "--short leaves the list and the warnings as they are" with scenarios {
  with_tool(() => {
    write_file("home", home_row)
    input = "Press <kbd>Shift+Alt+W or F5</kbd>.\nPress <kbd>Ctrl+Click</kbd>.\n"
    stdout = """
      Press <kbd>Shift+Alt+W or F5</kbd> (Shift+Alt+W: hold S, O, tap W; F5: can't be typed).
      Press <kbd>Ctrl+Click</kbd>.

      ## Shortcuts that this keyboard can't type

      - F5 (line 1): no key types F5

      """
    stderr = "fingerings: standard input:2: left unchanged: \"Click\" isn't a known key\n"
    expect run_command("home --short", input: input) == CommandResult { stdout, stderr }
  })
}

test "each failure has its message and exit code" with scenarios {
  with_tool(() => {
    write_file("bad", "layer base\nA(nav)")
    expect run_command("bad in.md") == CommandResult {
      exit_code: 1,
      stderr: "fingerings: bad:2: \"nav\" isn't a layer or a modifier\n",
    }

    expect run_command(each("x in.md", "keys x"))
      == CommandResult { exit_code: 2, stderr: "fingerings: \"x\": no such file or folder\n" }
    expect run_command("keys", input: [0xff])
      == CommandResult { exit_code: 2, stderr: "fingerings: standard input isn't UTF-8 text\n" }
    expect run_command("").exit_code == 2
    expect run_command("--help").stdout.contains("usage")
  })
}

test "a typo in a layout is a mistake, even if no shortcut needs that key" with scenarios {
  with_tool(() => {
    write_file("typo", "layer base\nA(Ctrl) B Space(nav)\n\nlayer nav\nLeft Rihgt ___\n")
    expect run_command("typo", input: "Press <kbd>Left</kbd>.\n") == CommandResult {
      exit_code: 1,
      stderr: "fingerings: typo:5: \"Rihgt\" isn't a known key. If it types nothing, write xxx\n",
    }
  })
}

test "a mistake in a combo or a toggle is reported with its line" with scenarios {
  with_tool(() => {
    write_file("combo", "layer base\nShift J K Shift\ncombo Tab 1.1 J\ncombo Esc Shift K\n")
    expect run_command("combo in.md") == CommandResult {
      exit_code: 1,
      stderr: "fingerings: combo:4: several keys are \"Shift\". Give a row and place, as in 2.7\n",
    }

    write_file("toggle", "layer base\nA toggle:num\n\nlayer num\n1 toggle:base\n")
    expect run_command("toggle in.md") == CommandResult {
      exit_code: 1,
      stderr: "fingerings: toggle:5: the first layer is always on, so it can't be armed or toggled\n",
    }
  })
}

test "a reader that goes away ends the tool with 141" with scenarios {
  with_tool(() => {
    process = start_command("keys in.md")
    process.close_output()
    expect process.wait_for_exit(1m) == 141
  })
}
