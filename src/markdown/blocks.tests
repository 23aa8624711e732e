fn found_in(page: Str) -> Text {
  Blocks(page).texts.map(span => page.bytes[span.start..span.end].utf8_lossy()).join(";")
}

test found_in {
  "a\nb\n \nc"                     => "a\nb;c"
  "\u{feff}a\r\nb\r\n\r\nc\r\r"    => "a\r\nb;c"
  "a\n# b\nc\n#d"                  => "a;# b;c\n#d"
  "- a\n  b\n12. c\n*d*"           => "a\n  b;c\n*d*"
  "a\n> b\n> c\nd\n>\n> e"         => "a;b\n> c\nd;e"
  "a\n2. b\n1. c\n2. d"            => "a\n2. b;c;d"
  "a\n-\nb\n* * *\nc"              => "a;b;c"
  "-\ta\n\n\tb\n>\t- c\n>\t  d"    => "a;b;c\n>\t  d"
  "<!--\n\n-->a\nb\n<p>\n```\n\nc" => "<!--\n\n-->a;b;<p>\n```;c"
  "a\n\n    b"                     => "a;b"
}

test "a fenced block is left out, whatever the line endings" {
  block = each(
    "```md\nx\n\nx\n```",
    "~~~ `x`\n```\nx\n~~~~  ",
    "````\n```\nx\n```\n````",
    "```\n``` x\n    ```\n> ```\n- ```\nx\n```",
    "  ```\nx\n```",
    "1. ```\n   x\n\n   ```",
    "\n    ```\n    x\n    ```",
    "\n\t```\n\tx\n\t```",
    "> ```\n> x\n>\n>```",
  )
  expect found_in("a\n{block}\nb".replace("\n", each("\n", "\r\n", "\r"))) == "a;b"
}

test "a block that isn't closed ends with its page, quote or item" {
  expect found_in("a\n```\nx\n\nx") == "a"
  expect found_in("{each("> ```\n> x", "- ```\n  x", "    ```\n    x")}\nb") == "b"
}

test "a fence that's too deep to interrupt a paragraph still ends where it seems to" {
  expect found_in("!!! a\n    ```\n    b\n\n    x\n    ```\n    c") == "!!! a\n    ```\n    b;c"
}

test "deep nesting takes no longer than any other" {
  (items, lines) = ("> " + "- ".repeat(50_000), each("\n>", "\na").repeat(50_000))
  expect Blocks("{items}a -{lines}").texts.size == 1
}

test "a fence has three marks, and isn't a code span" {
  line = each("``", "~~a~~", "```a```")
  expect found_in("{line}\nb") == "{line}\nb"
}
