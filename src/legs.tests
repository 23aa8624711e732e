fn existing(modes: [(Str, Mode)]) -> Map<Text, Access> {
  Map.of(modes, ((path, mode)) => ("{path}", Access { mode, user: 1, group: 1 }))
}

fn moved(from: Str, to: Str) -> Placement { Placement { from, outcome: :carried(to) } }

fn Leg.summary(self) -> Text {
  made = @new_folders.map(folder => "+{folder.path}:{folder.access.mode.to_radix(8, 3)}")
  renamed = @renames.map(move => "{move.from}>{move.to}")
  (made + renamed + @vacated_folders.map(folder => "-{folder}")).join(" ")
}

test "there's nothing to do if nothing moves" {
  expect route([moved("a", "a")], existing([("", 0o755)]), "r").is_empty()
}

test "files wait under their old paths, and folders that are still needed stay" {
  folders = existing([("", 0o755), ("a", 0o755), ("a/b", 0o750)])
  legs = route([moved("a/b/1", "x/1"), moved("a/2", "a/2")], folders, "r")
  expect legs.map(leg => leg.summary()) == [
    "+r:755 +r/moving:755 +r/moving/a:755 +r/moving/a/b:750 a/b/1>r/moving/a/b/1 -a/b",
    "+x:750 r/moving/a/b/1>x/1 -r/moving/a/b -r/moving/a -r/moving -r",
  ]
}

test "a merged folder is no more open than any of its sources" {
  folders = existing([("", 0o755), ("a", 0o775), ("b", 0o750)])
  legs = route([moved("a/1", "x/1"), moved("b/2", "x/2")], folders, "r")
  expect legs[1].summary().starts_with("+x:750 ")
}

test "an empty folder is made anew" {
  legs = route([moved("a/", "x/")], existing([("", 0o755), ("a", 0o700)]), "r")
  expect legs[0].vacated_folders == ["a"] and legs[0].renames.is_empty()
  expect legs[1].summary() == "+x:700 -r/moving/a -r/moving -r"
}

expect final_path(Placement { from: "a/1", outcome: :held(:dropped) }, "r") == "r/dropped/a/1"
