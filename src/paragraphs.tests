fn found_in(page: Str) -> Text {
  of(page).map(span => page.bytes[span.start..span.end].utf8_lossy()).join(";")
}

test found_in {
  "a\nb\n \nc"                  => "a\nb;c"
  "\u{feff}a\r\nb\r\n\r\nc\r\r" => "a\r\nb;c"
  "a\n# b\nc\n#d"               => "a;# b;c\n#d"
  "- a\n  b\n12. c\n*d*"        => "a\n  b;c\n*d*"
  "a\n> b\n> c\nd\n>\n> e"      => "a;b\n> c\nd;e"
  "| a |\n| b |"                => "| a |;| b |"
  "a\n\n    b"                  => "a;b"
}

test "a fenced block is left out, whatever the line endings" {
  block = each(
    "```md\nx\n\nx\n```",
    "~~~ `x`\n```\nx\n~~~~  ",
    "````\n```\nx\n```\n````",
    "```\n``` x\n    ```\n> ```\n- ```\nx\n```",
    "  ```\nx\n```",
    "1. ```\n   x\n\n   ```",
    "    ```\n    x\n    ```",
    "\t```\n\tx\n\t```",
    "> ```\n> x\n>\n>```",
  )
  expect found_in("a\n{block}\nb".replace("\n", each("\n", "\r\n", "\r"))) == "a;b"
}

test "a block that isn't closed ends with its page, quote or item" {
  expect found_in("a\n```\nx\n\nx") == "a"
  expect found_in("{each("> ```\n> x", "- ```\n  x", "    ```\n    x")}\nb") == "b"
}

test "a fence has three marks, and isn't a code span" {
  line = each("``", "~~a~~", "```a```")
  expect found_in("{line}\nb") == "{line}\nb"
}
