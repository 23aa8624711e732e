// Shows the path, and then what's kept as it is.
fn parts(written: Str, format: Format) -> Text? {
  target = try read(written, format)
  "{target.steps.join("/")}|{written[target.size..]}"
}

test parts {
  "../key%20map.md?v=2#k", :markdown     => "../key map.md|?v=2#k"
  "a%23%3f+%C3%B1#b?c", :markdown        => "a#?+ñ|#b?c"
  "100%.md", :markdown                   => "100%.md|"
  "./a:b", :markdown                     => "./a:b|"
  "a%3Ab", :markdown                     => "a:b|"
  `a\_\(b\c`, :markdown                  => `a_(b\c|`
  `a\_b`, :html                          => `a\_b|`
  "Q&amp;A&#241;&copy.md?a&amp;b", :html => "Q&Añ&copy.md|?a&amp;b"
}

test "only a relative path is read" {
  written = each("https://a/b", "mailto:a", "x-y+1:a", "//a/b", "/a", "%2Fa", "#a", "?a", "")
  expect read(written, :markdown) is none
}

expect Target { steps: ["a"], size: 1 }.respell(["..", "a-._~ (ñ):%#"])
  == "../a-._~%20%28%C3%B1%29%3A%25%23"

expect Target { steps: ["..", ""], size: 3 }.respell(["..", ".."]) == "../../"

test "any name reads back as it was spelled" (name: List<u8>, format: Format) {
  steps = system.decode_file_name(concat(["a", name])).split('/').map(step => "{step}")
  written = Target { steps: ["a"], size: 1 }.respell(steps)
  expect read("{written}#b", format) == Target { steps, size: written.size }
}
