expect parent("a/b/c.md") == "a/b"
expect parent("c.md") == ""
expect ancestors("a/b/c.md") == ["a/b", "a"]
expect ancestors("c.md").is_empty()
expect folders_of(["a/b/c", "a/d", "e"]).keys() == ["a/b", "a"]

expect rebase("a/b/c.md", "a", "x/y") == "x/y/b/c.md"
expect rebase("a/b/c.md", "a/b", "") == "c.md"
expect rebase("c.md", "", "x") == "x/c.md"

expect depth("a/b/c") == 3
expect ending("a/b/c", 0) == ""
expect ending("a/b/c", 2) == "b/c"
expect ending("a/b/c", 4) == "a/b/c"

expect is_within("a/b", "a") and is_within("a", "a") and is_within("a", "")
expect not is_within("ab/c", "a")
expect nearest_folder("a/b/c/d", folder => folder.size < 4) == "a/b"
expect nearest_folder("a/b", _ => false) == ""

expect tidy(each("a/b", "./a/b", "a//b", "a/./b")) == "a/b"
expect tidy(".a/..b/...") == ".a/..b/..."
expect tidy(each("", ".", "..", "/a", "../a", "a/../b", "a/..", "a/", "a/.")) is none
