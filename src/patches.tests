fn replacing(start: Size, end: Size, replacement: Str) -> Edit {
  Edit { span: Span { start, end }, replacement }
}

expect write("a.md", "one\n", []).is_empty()

test "each changed line has its own hunk" {
  edits = [replacing(0, 1, "x/a"), replacing(2, 3, "y"), replacing(4, 5, "z")]
  expect write("d/p.md", "a b\nc\nd\n", edits).utf8() == """
    --- a/d/p.md
    +++ b/d/p.md
    @@ -1 +1 @@
    -a b
    +x/a y
    @@ -2 +2 @@
    -c
    +z

    """
}

test "a line keeps its encoding and its ending, or its lack of one" {
  header = "--- a/p\n+++ b/p\n"
  expect write("p", concat(["a", [0xf1], "\r\n"]), [replacing(0, 1, "b")])
    == concat([header, "@@ -1 +1 @@\n-a", [0xf1], "\r\n+b", [0xf1], "\r\n"])

  remark = "\\ No newline at end of file\n"
  expect write("p", "\nx\ra", [replacing(3, 4, "b")]).utf8()
    == "{header}@@ -2 +2 @@\n-x\ra\n{remark}+x\rb\n{remark}"
}

test file_name {
  "a/gaiña(1).md"                 => "a/gaiña(1).md"
  "a/key map.md"                  => `"a/key map.md"`
  "a/ñ\t\n\"\\"                   => `"a/\303\261\011\012\042\134"`
  system.decode_file_name([0xf1]) => `"\361"`
}
