// Each word is a trail, such as "old>new", "old>part,part" or, for a dropped file, "old>".
fn learned(trails: Str) -> FolderMoves {
  learn(trails.words().map(word => {
    (from, some(to)) = word.cut('>') else panic("a trail has a >")
    Trail { from, to: to.split(',').filter(path => not path.is_empty()).map(path => "{path}") }
  }))
}

fn rules(trails: Str) -> Text {
  learned(trails).rules.map((from, to) => "{from}>{to}").join(" ")
}

test "a tree that didn't change needs no rules" {
  expect rules("") == ""
  expect rules("1>1 a/2>a/2 a/b/3>a/b/3") == ""
}

test "one rule covers a folder and all that's below it" {
  expect rules("a/1>x/1 a/b/2>x/b/2 a/b/c/3>x/b/c/3") == "a>x"
  expect rules("a/b/c/1>x/y/b/c/1") == "a>x/y"
}

test "a subfolder that went its own way gets its own rule, however large it is" {
  expect rules("a/1>x/1 a/b/2>x/b/2 a/c/3>c/3 a/c/4>c/4 a/c/5>c/5") == "a>x a/c>c"
  expect rules("a/1>x/1 a/2>x/2 a/b/3>a/b/3") == "a>x a/b>a/b"
}

test "renamed files and subfolders still show where their folder went" {
  expect rules("a/1>x/one a/2>x/two") == "a>x"
  expect learned("a/b/1>x/c/1").predict("a/g") == "x/g"
}

test "folders can swap, merge, or be emptied into their parent" {
  expect rules("a/1>b/1 b/2>a/2") == "a>b b>a"
  expect rules("a/1>x/1 b/2>x/2") == "a>x b>x"
  expect rules("a/b/1>a/1") == "a/b>a"
  expect rules("a/b/1>x/1 a/c/2>x/2") == "a/b>x a/c>x"
  expect learned("a/b/1>x/1 a/c/2>x/2").predict("a/g") == "x/g"
}

test "a move that no file took isn't a rule" {
  expect rules("a/b/1>x/c/1") == "a/b>x/c"
  expect rules("a/b/c/1>x/1") == "a/b/c>x"
  expect rules("a/b/1>x/d/1 a/c/2>x/e/2 a/f/3>a/f/3") == "a/b>x/d a/c>x/e"
}

test "the whole tree can move down or up" {
  expect rules("1>x/1 a/2>x/a/2") == ">x"
  expect rules("x/1>1 x/a/2>a/2") == "x>"
  expect rules("1>1 a/2>x/a/2 b/3>x/b/3") == "a>x/a b>x/b"
}

test "a folder that scattered has no rule" {
  expect rules("a/1>x/1 a/2>y/2") == ""
  expect rules("a/1>x/1 a/2>x/2,y/2") == ""
}

test "a dropped file has no vote, and a page that was split within one folder has one" {
  expect rules("a/1>x/1 a/2> a/3>") == "a>x"
  expect rules("a/1>x/1,x/2") == "a>x"
}

test "the nearest rule predicts a path" {
  moves = learned("a/1>x/1 a/2>x/2 a/b/3>y/3")
  expect moves.predict("a/new/4") == "x/new/4"
  expect moves.predict("a/b/4") == "y/4"
  expect moves.predict("ab/4") == "ab/4"
}

test "the neighbors are a folder's files, or else its subfolders" {
  expect learned("a/1>a/1 a/b/2>x/b/2 a/c/3>x/c/3").neighbors_in("a")?.votes == [:folder("a")]
  expect learned("a/1> a/b/2>x/b/2").neighbors_in("a")?.votes == [:folder("x")]
  expect learned("a/b/1>x/1 a/b/2>y/2").neighbors_in("a")?.votes == [:several]
  expect learned("a/1>").neighbors_in("a") is none
  expect learned("a/1>x/a/1 b/2>y/b/2").neighbors_in("")?.votes == [:folder("")]
}
