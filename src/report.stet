// Explains a plan to a person. A page whose move a folder's rule already explains isn't listed,
// unless it was matched by its name alone.
import printf
import ./links { Mending }
import ./planning { Placement, Reason }
import ./tracing { Reorganization }

pub fn describe(
  change: Reorganization,
  placements: [Placement],
  review: Str,
  mending: Mending,
) -> Text {
  moves = change.folder_moves
  var exceptions = List<Text>(), extras = List<Text>(), held = List<Text>(), staying = 0
  for placement in placements {
    from = placement.from
    if placement.destination() == from {
      staying += 1
      if moves.by_rules(from) != from { exceptions.push("{from} stays") }
      continue
    }

    match placement.outcome {
      :kept => {}
      :traced(to) => if moves.by_rules(from) != to { exceptions.push("{from} -> {to}") }
      :carried(to) => extras.push("{from} -> {or_top(to)}")
      :held(reason) => held.push("{from}: {explain(reason)}")
    }
  }

  guesses = placements.filter_map(placement => {
    from = placement.from
    to = try placement.destination()
    if not change.rewritten.has(from) { return none }
    if to == from { "{from} stays" } else { "{from} -> {to}" }
  })

  rules = moves.rules.map((from, to) => "{folder_name(from)} -> {folder_name(to)}")
  doubts = mending.doubts.map(link => "{link.page}:{link.line}: {link.target}")
  moving = placements.size - staying - held.size
  section("Folder moves", rules)
    + section("Exceptions", exceptions)
    + section("Matched by name only", guesses)
    + section("Local extras carried along", extras)
    + section("For review, in {review}/", held)
    + section("Links that need a person", doubts)
    + "{moving} following, {held.size} for review, {staying} staying.\n"
    + if mending.count > 0 { "Links to mend: {mending.count}.\n" } else { "" }
}

fn explain(reason: Reason) -> Text {
  match reason {
    :split([part]) => "part of it went to {part}"
    :split(parts) => "split into {parts.join(", ")}"
    :merged(into) => "merged into {into.join(", ")}"
    :ambiguous(examples) => "no single match, but see {examples.join(", ")}"
    :dropped => "dropped from the original"
    :scattered => "its neighbors scattered"
    :orphaned => "its neighbors were all dropped"
    :blocked(wanted) => "something else needs its place, {wanted}"
  }
}

fn folder_name(folder: Str) -> Text {
  if folder.is_empty() { "./" } else { "{folder}/" }
}

fn or_top(path: Str) -> Str {
  if path.is_empty() { "./" } else { path }
}

// A file's name may hold a newline or a terminal's escape code.
fn section(heading: Str, lines: [Text]) -> Text {
  if lines.is_empty() { return "" }
  "{heading}:\n" + lines.map(line => "  {printf.replace_control_chars(line)}\n").join("") + "\n"
}
