test of {
  "a.md", "text\n## Part\n#tag\n # indented\n# The  title \n# Another" => "The title"
  "a.md", "\u{feff}# Title\r\ntext"                         => "Title"
  "a.md", "Title\n=====\n<title>Title</title>"              => none
  "a.md", "# \n# Later"                                     => none
  "a.html", "<TITLE lang=en>\n Q &amp; <A>\n</TITLE><title>B</title>" => "Q & <A>"
  "a.html", "<!-- <title>Old</title> --><title>New</title>" => "New"
  "a.html", "<title></title>text\n# Title"                  => none
  "a.txt", "# Title\n<title>Title</title>"                  => none
}

test "titles in another encoding are told apart" {
  expect of("a.md", concat(["# ", [0xe1]])) != of("a.md", concat(["# ", [0xe9]]))
}
