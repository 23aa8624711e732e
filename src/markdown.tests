fn found_in(page: Str) -> Text {
  targets(page).map(span => page.bytes[span.start..span.end].utf8_lossy()).join("|")
}

test "inline links and images are found" {
  expect found_in(`[a](a.md#x), ![](b.png "B (2)") [c]( c 'C' ) [d](d (D))`) == "a.md#x|b.png|c|d"
  expect found_in(`[![a](a.png)](b.md) [c [d] \]](e)`) == "a.png|b.md|e"
  expect found_in(`([a](a(1).md)) [b](b\).md) [c](<c (d.md> "\"")`) == `a(1).md|b\).md|c (d.md`
  expect found_in("> [long\n> text](a) [b](\r\n  b\r\n  'B')") == "a|b"
  expect found_in(`[a](a "[b](b)") [c](c`) == "a"
}

test "definitions are found" {
  expect found_in("[a]: a.md\r\n  [b c]:<b c> 'B'\r\n[d]:\r\n  d\r\n  'D'") == "a.md|b c|d"
  expect found_in("\u{feff}[a]: a\ntext\n[b]: b\n- [c]: c\n> [d]: d\n> [e]: e") == "a|b|c|d|e"
  expect found_in("[^1]: [a](a)\n[^2]: b") == "a"
}

test "tags are found among the links" {
  expect found_in("[<img src='a' alt='`'>](b) <a\nhref=\"c\">`") == "a|b|c"
  expect found_in("if x <y then [a](a)") == "a"
}

test "what only looks like a link isn't one" {
  page = each(
    "a](a)",
    `\[a](a) [b\](b) [c]\(c) \<a href="d">`,
    "[a] (a) [b]() [c][c]",
    "[a](a b) [b](b(c ) [c](c 'C)",
    "[a\n\nb](a)",
    "[a](<a\nb>)",
    "See [a]: a",
    "[a]: a is good",
    "[a]:",
  )
  expect found_in(page) == ""
}

test "code is skipped" {
  expect found_in("`[a](a)` ``[b](b) ` <a href='c'>`` [`d]`](d)") == "d"
  expect found_in("`a\n[b]: b\n` `\\` [c](c)") == "c"
  expect found_in("```\n[a](a)\n<a href='b'>\n[c]: c\n```\n[d](d)") == "d"
}

test "a stray backtick hides nothing" {
  expect found_in("\\` [a](a) ` [b](b) ``") == "a|b"
  expect found_in("| ` |\n| [a](a) ` |") == "a"
  expect found_in("a `{each("\n\n", "\n- ", "\n# ", "\n> ")}[b](b) `") == "b"
}

test "nothing that CommonMark reads otherwise hides the link after it" {
  page = each(
    "x <y z=[a](a)",
    "x <y z='[a](a)' w",
    "x <!-- ` --> [a](a) `[b](b)`",
    "x <?`?> <![CDATA[`]]> <!X`> [a](a) ```",
    "<xy:`> <`@y.z> [a](a) `[b](b)`",
    "[`]: <>\n'`'\n[a](a) `",
    "x\n[b]: [a](a)",
    "[b]: <c\n[a](a)>",
    "[b](<c>'[a](a)')",
    "[b [c]() d](e '[a](a)')",
    "[b [c](<>)](`[d](d)`) [a](a)",
  )
  expect found_in(page) == "a"
}

test "a paragraph of unclosed marks takes no longer than any other" {
  marks = each("\\``a", "[a](", "<a b='<c ' ", "<a b=x' c='", "<!--", "<!a", "<a:", "[[]()")
  expect found_in("a {marks.repeat(50_000)} [b](b)") == "b"
}

table Token | text: Str {
  bracket   | "["
  inline    | "]("
  label     | "]:"
  open      | "("
  close     | ")"
  tag       | "<a href="
  less      | "<"
  greater   | ">"
  quote     | "\""
  tick      | "`"
  fence     | "```"
  backslash | "\\"
  bullet    | "- "
  space     | " "
  lf        | "\n"
  cr        | "\r"
  word      | "a"
  link      | "[a](a)"
}

test "whatever the page, its targets are in order, and each is within a line" (
  tokens: List<Token>,
) {
  page = tokens.map(token => "{token.text}").join("")
  for spans in [targets(page), tags.targets(page)] {
    var done = 0
    for span in spans {
      expect done < span.start < span.end and not page[span.start..span.end].has('\n')
      done = span.end
    }
  }
}

// Pages are drawn as blocks inside quotes and list items, so it's known what CommonMark shows.
// Each % is a target that it shows, and "code" is one that it doesn't.
table Block        | text: Str {
  plain            | "[a](%)"
  ordinal          | "[a\n3. b](%)"
  empty_bullet     | "[a\n*\nb](%)"
  deep_bullet      | "[a\n    - b](%)"
  deep_fence       | "a\n    ~~~\n    [b](%)"
  deep_quote       | "[a\n    > b](%)"
  hashes           | "[a\n####### b](%)"
  wrapped_tag      | "a <img alt='b'\nsrc='%'>"
  wrapped_target   | "[a](\n%\n'b')"
  wrapped_label    | "[a\nb]:\n%"
  bar              | "[a\n| b](%)"
  lone_tag         | "[a\n<b>\nc](%)"
  underlined       | "`a\n===\n[b](%) `"
  rule             | "`a\n***\n[b](%) `"
  first_item       | "[a\n1. b](code)\n\n<hr>"
  fenced           | "```\n[a](code)\n\n<a href='code'>\n```"
  unclosed_in_item | "1) a\n   ```\n   [b](code)\n2) [c](%)\n\n<hr>"
  comment          | "<!--\n```\n-->\n[a](%)"
  pre              | "<PRE>\n~~~\n\n<a\n\nhref='%'>\n</pre>"
  div              | "<div>\n```\n`<a href='%'>`"
  html_after_text  | "`a\n<table><img src='%'>`"
  instruction      | "<?a\n\n```\n?>\n[b](%)"
}

table Container  | first: Str | rest: Str {
  quote          | "> "       | "> "
  indented_quote | "  > "     | " > "
  bullet         | "- "       | "  "
  wide_bullet    | "+   "     | "    "
  number         | "10. "     | "    "
}

table LineEnd | text: Str {
  lf          | "\n"
  crlf        | "\r\n"
  cr          | "\r"
}

type Containers = List<Container> where it.size <= 3
type BlockList = List<Block> where 1 <= it.size <= 3

// The first line of a list item is text, so that its bullet can't be read as anything else.
fn Container.around(self, text: Str) -> Text {
  "{@first}a\n" + "\n{text}".split('\n').map(line => "{@rest}{line}").join("\n")
}

test "whatever the blocks and however they're nested, the links are those that CommonMark shows" (
  sections: List<(Containers, BlockList)>,
  line_end: LineEnd,
) {
  var drawn = ""
  for (containers, blocks) in sections {
    var section = blocks.map(block => "{block.text}").join("\n\n")
    for container in containers { section = container.around(section) }
    drawn.add("{section}\n\n# Next\n")
  }

  expect_shown(drawn.replace("\n", line_end.text))
}

fn expect_shown(drawn: Str) {
  var page = "", shown = List<Text>()
  for i, piece in drawn.split('%').list() {
    if i > 0 {
      shown.push("{i}.md")
      page.add("{i}.md")
    }

    page.add(piece)
  }

  expect found_in(page) == shown.join("|")
}

// None of these changes how CommonMark reads the next.
table Inline      | text: Str {
  link            | "[a](% '`')"
  image           | "![a [b](%)](%)"
  linked_image    | "[![a](%)](%)"
  nested_link     | "[a [b](%)](code '[c](%)')"
  close_title     | "[a](<code>'[b](%)')"
  broken_target   | "[a](<,\n[b](%)>)"
  code            | "`[a](code)`"
  escape          | "\\`"
  tag             | "<a b='`[c](code)' href='%'>"
  bare_value      | "<a b=[c](%) ,"
  quoted_value    | "<a b='[c](%)' ,"
  comment         | "<!-- ` > -->"
  instruction     | "<?` > ?>"
  cdata           | "<![CDATA[` > ]]>"
  declaration     | "<!A `>"
  url             | "<ab:`>"
  email           | "<`@a.b>"
  late_definition | "\n[a]: [b](%)"
}

test "whatever is in a paragraph, its links are those that CommonMark shows" (
  has_definition: Bool,
  inlines: List<Inline>,
) {
  definition = if has_definition { "[`]: %\n'`'\n" } else { "" }
  expect_shown("{definition}a " + inlines.map(piece => "{piece.text}").join(" "))
}
