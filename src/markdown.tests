fn found_in(page: Str) -> Text {
  targets(page).map(span => page.bytes[span.start..span.end].utf8_lossy()).join("|")
}

test "inline links and images are found" {
  expect found_in(`[a](a.md#x), ![](b.png "B (2)") [c]( c 'C' ) [d](d (D))`) == "a.md#x|b.png|c|d"
  expect found_in(`[![a](a.png)](b.md) [c [d] \]](e)`) == "a.png|b.md|e"
  expect found_in(`([a](a(1).md)) [b](b\).md) [c](<c (d.md> "\"")`) == `a(1).md|b\).md|c (d.md`
  expect found_in("> [long\n> text](a) [b](\r\n  b\r\n  'B')") == "a|b"
  expect found_in(`[a](a "[b](b)") [c](c`) == "a"
}

test "definitions are found" {
  expect found_in("[a]: a.md\r\n  [b c]:<b c> 'B'\r\n[d]:\r\n  d\r\n  'D'") == "a.md|b c|d"
  expect found_in("\u{feff}[a]: a\ntext\n[b]: b\n- [c]: c\n> [d]: d\n> [e]: e") == "a|b|c|d|e"
  expect found_in("[^1]: [a](a)\n[^2]: b") == "a"
}

test "tags are found among the links" {
  expect found_in("[<img src='a' alt='`'>](b) <a\nhref=\"c\">`") == "a|b|c"
  expect found_in("if x <y then [a](a)") == "a"
}

test "what only looks like a link isn't one" {
  page = each(
    "a](a)",
    `\[a](a) [b\](b) [c]\(c) \<a href="d">`,
    "[a] (a) [b]() [c][c]",
    "[a](a b) [b](b(c ) [c](c 'C)",
    "[a\n\nb](a)",
    "[a](<a\nb>)",
    "See [a]: a",
    "[a]: a is good",
    "[a]:",
  )
  expect found_in(page) == ""
}

test "code is skipped" {
  expect found_in("`[a](a)` ``[b](b) ` <a href='c'>`` [`d]`](d)") == "d"
  expect found_in("`a\n[b]: b\n` `\\` [c](c)") == "c"
  expect found_in("```\n[a](a)\n<a href='b'>\n[c]: c\n```\n[d](d)") == "d"
}

test "a stray backtick hides nothing" {
  expect found_in("\\` [a](a) ` [b](b) ``") == "a|b"
  expect found_in("a `{each("\n\n", "\n- ", "\n# ", "\n> ")}[b](b) `") == "b"
}

test "a paragraph of unclosed marks takes no longer than any other" {
  expect found_in(each("\\``a", "[a](", "<a b='<c ' ").repeat(50_000) + " [b](b)") == "b"
}

table Token | text: Str {
  bracket   | "["
  inline    | "]("
  label     | "]:"
  open      | "("
  close     | ")"
  tag       | "<a href="
  less      | "<"
  greater   | ">"
  quote     | "\""
  tick      | "`"
  fence     | "```"
  backslash | "\\"
  bullet    | "- "
  space     | " "
  lf        | "\n"
  cr        | "\r"
  word      | "a"
  link      | "[a](a)"
}

test "whatever the page, its targets are in order, and each is within a line" (
  tokens: List<Token>,
) {
  page = tokens.map(token => "{token.text}").join("")
  for spans in [targets(page), tags.targets(page)] {
    var done = 0
    for span in spans {
      expect done < span.start < span.end and not page[span.start..span.end].has('\n')
      done = span.end
    }
  }
}
