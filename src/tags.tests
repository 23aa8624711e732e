fn found_in(page: Str) -> Text {
  targets(page).map(span => page.bytes[span.start..span.end].utf8_lossy()).join("|")
}

test found_in {
  `<a href="a.md">A</a> <img alt="b" src='b c.png'/>`  => "a.md|b c.png"
  "<A\n  class=x hidden HREF = \"a\"title='t'Src='b'>" => "a|b"
  `<a title="1 > 0" href=" it's ">`                    => "it's"
  `<a {% if x %}class="on"{% endif %} href="a">`       => "a"
  `<!-- <img src="a"> --> 1 <b <a href="b">`           => "a|b"
}

test "only a quoted value of href or src, inside a tag, is a target" {
  page = each(
    `<a href=a.md>`,
    `<a href="">`,
    `<a href="a.md`,
    "<a href=\"a\nb\">",
    `<img data-src="a" srcset="b" xlink:href="c">`,
    `<a title="href='a'">`,
    `<p>Write href="a", or &lt;a href="a"&gt;</p>`,
    `if (i < n) { image.src = "a" }`,
    `[a](a.md) <`,
  )
  expect found_in(page) == ""
}

test "a page needn't be UTF-8" {
  page = concat([[0xf1, 0], "<a href='", [0xe9], "'>"])
  expect targets(page) == [Span { start: 11, end: 12 }]
}
