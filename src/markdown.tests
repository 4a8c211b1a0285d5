// Builds documents from blocks whose meaning CommonMark and its tables settle, and expects just the
// marks that a reader sees. They're sketched as `expect_seen` takes them.
import server/scenarios
import ./command { expect_rewritten }
import ./sample_layouts { four_keys, one_row }
import ./sketches { expect_seen }

table Inline    | sketch: Str {
  seen          | "S"
  backtick_key  | "K"
  span          | "`H`"
  double_span   | "`` ` H ``"
  span_with_bar | "`H | H`"
  wrapped_span  | "`git\ncommit`"
  escaped       | "\\` \\H"
  comment       | "<!-- H\nand H -->"
  script        | "<script>H</script>"
  attribute     | "<img alt=\"H\" src=\"a.png\">"
  attributes    | "<a x y = 'H \" > H' z=1 data-b=\"'H\">S</a>"
  wrapped_tag   | "<img\n  alt=\"H\nand H\"/>"
  code_in_tag   | "<i title=\"` <!--\">S</i>"
  escaped_tag   | "\\<img alt=\"S\">"
  less_than     | "a <b, S until a > b"
  like_a_tag    | "a <b and S > c"
  like_a_value  | "a <b and c=\"S\", so c > a"
  like_a_quote  | "a <b isn't S, isn't > c"
}

table Block             | sketch: Str {
  fence                 | "```\nH\n\nH\n```"
  tildes                | "~~~~ md\n~~~\n```\nH\n~~~~~"
  quote_in_fence        | "```\n> ```\nH\n```"
  indent_in_fence       | "```\n    ```\n\t```\nH\n   ```"
  fence_in_quote        | "> ```\n> H\n>\n> > ```\n> H\n> ```\n> S"
  ended_by_quote        | "> > ```\n> > H\n> S"
  fence_in_list         | "1. S\n\n    ```\n    H\n    ```\n\n    S"
  ended_by_item         | "- ```\n  H\n\n  H\n- S"
  long_comment          | "<!--\nH\n\nH\n-->"
  long_script           | "<style>\nH\n\nH\n</style>"
  open_comment          | "Type <!-- then S"
  open_tag              | "Fill in <title> and <style> then S"
  tag_in_quote          | "> > <img\n> > alt=\"H\"> S"
  tag_on_lines          | "<div\n  title=\"H\"\n>\nS</div>"
  broken_tag            | "a <b c=\"S\n\nS\"> d"
  broken_in_quote       | "> a <b c=\"S\n>\n> S\"> d"
  broken_by_item        | "- a <b c=\"S\n- S\"> d"
  stray_backtick        | "A stray ` and S"
  list_with_backticks   | "- the ` key\n- `H` S `H`"
  heading_with_backtick | "# The ` key\nUse `x` S `y`"
  backticks_in_cells    | "| a | b | c |\n|-|-|-|\n| ` | S | ` |\n| `H \\| H` | S | `H` |"
}

type Passage = paragraph(List<Inline>) | block(Block)

fn Passage.sketch(self) -> Text {
  match self {
    :paragraph(inlines) => inlines.map(inline => "so {inline.sketch}").join(" ")
    :block(block) => block.sketch
  }
}

fn expect_passages_seen(passages: [Passage], is_from_windows: Bool) {
  expect_seen(passages.map(passage => passage.sketch()).join("\n\n") + "\n\nS", is_from_windows)
}

test "just the marks that a reader sees are found" (
  passages: List<Passage>,
  is_from_windows: Bool,
) {
  expect_passages_seen(passages, is_from_windows)
}

test "the same for every two blocks, and every two pieces of a paragraph" {
  is_from_windows = each(false, true)
  for one in Block.all {
    for two in Block.all {
      expect_passages_seen([:block(one), :block(two)], is_from_windows)
    }
  }

  for one in Inline.all {
    for two in Inline.all {
      expect_passages_seen([:paragraph([one, :seen, two])], is_from_windows)
    }
  }
}

test "code gets no notes, and the list comes before a fence that's never closed" with scenarios {
  page = """
    Write `«Home»` to mark a key.

    > Press «Ctrl» +
    > «B»⟦ (hold A, tap B)⟧.

    Paste with «Insert»⟦ (can't be typed)⟧.

    ⟦
    ## Shortcuts that this keyboard can't type

    - Insert (line 6): no key types Insert
    ⟧```
    «End»

    """
  expect_rewritten(page, layout: four_keys)
}

test "no note lands inside a tag in Markdown" with scenarios {
  expect_rewritten(
    each(
      "# Keys\n\nSee <img alt=\"«F5»\" src=\"a.png\"> and press «F5»⟦ (hold Space, tap F)⟧.\n",
      "If a <b, press «J»⟦ (tap J)⟧ until a > b.\n",
    ),
    layout: one_row,
  )
}
