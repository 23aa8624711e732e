const top: List<Text> = ["site", "eu"]

fn lead(folder: Str, path: Str) -> Text {
  place = follow(top, split(folder), path.split('/').map(step => "{step}"))
  "../".repeat(place.climbs) + place.names.join("/")
}

test lead {
  "a/b", "c"             => "a/b/c"
  "a/b", "./x/..//../c"  => "a/c"
  "a", "../../logo"      => "../logo"
  "", "../../../../eu/c" => "../../../../eu/c"
  "a", "../../eu/c"      => "c"
  "", "../../site/eu/c"  => "c"
  "", "../../site/es/c"  => "../es/c"
  "", "../es/eu/c"       => "../es/eu/c"
  "", "eu/c"             => "eu/c"
}

fn way(folder: Str, climbs: Size, path: Str) -> Text {
  route(split(folder), Place { climbs, names: split(path) }).join("/")
}

test way {
  "a/b", 0, "a/b/c" => "c"
  "a/b", 0, "a/x/c" => "../x/c"
  "", 0, "a/c"      => "a/c"
  "a/b", 0, "a"     => "../../a"
  "a", 1, "a/c"     => "../../a/c"
  "a", 1, ""        => "../.."
}

table Step | text: Str {
  up       | ".."
  here     | "."
  a        | "a"
  eu       | "eu"
  site     | "site"
}

type Name = a | eu

test "a route leads to its place, and no path there is shorter" (
  start: List<Name>,
  path: List<Step>,
) {
  (folder, steps) = (start.map(name => "{name}"), path.map(step => "{step.text}") + ["file"])
  place = follow(top, folder, steps)
  expect follow(top, folder, route(folder, place)) == place
  expect route(folder, place).size <= steps.size
}
