// Shows the path, and then what's kept as it is.
fn parts(written: Str, is_markdown: Bool) -> Text? {
  target = try read(written, is_markdown)
  "{target.steps.join("/")}|{written[target.size..]}"
}

test parts {
  "../key%20map.md?v=2#k", true          => "../key map.md|?v=2#k"
  "a%23%3f+%C3%B1#b?c", true             => "a#?+ñ|#b?c"
  "100%.md", true                        => "100%.md|"
  "./a:b", true                          => "./a:b|"
  "a%3Ab", true                          => "a:b|"
  `a\_\(b\c`, true                       => `a_(b\c|`
  `a\_b`, false                          => `a\_b|`
  "Q&amp;A&#241;&copy.md?a&amp;b", false => "Q&Añ&copy.md|?a&amp;b"
}

test "only a relative path is read" {
  written = each("https://a/b", "mailto:a", "x-y+1:a", "//a/b", "/a", "%2Fa", "#a", "?a", "")
  expect read(written, is_markdown: true) is none
}

expect Target { steps: ["a"], size: 1 }.respell(["..", "a-._~ (ñ):%#"])
  == "../a-._~%20%28%C3%B1%29%3A%25%23"

expect Target { steps: ["..", ""], size: 3 }.respell(["..", ".."]) == "../../"

test "any name reads back as it was spelled" (name: List<u8>, is_markdown: Bool) {
  steps = system.decode_file_name(concat(["a", name])).split('/').map(step => "{step}")
  written = Target { steps: ["a"], size: 1 }.respell(steps)
  expect read("{written}#b", is_markdown) == Target { steps, size: written.size }
}
