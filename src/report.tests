import ./samples { listing, manual, paragraph }
import ./stories { Plot, Story, folder_of, folders_above }
import ./tracing

fn report_of(story: Story) -> Text {
  change = tracing.learn(manual(story.before), manual(story.after))
  describe(change, planning.plan(change, story.entries()), "_review/1", Mending {})
}

fn lines_under(heading: Str, report: Str) -> List<Text> {
  section = report.split_text("\n\n").first_where(part => part.starts_with(heading)) else return []
  section.lines()[1..].map(line => "{line.trim()}")
}

// Reads the lines "old -> new" and "old stays".
fn moves_under(heading: Str, report: Str) -> Map<Text, Text> {
  Map.of(lines_under(heading, report), line => {
    (from, to) = line.trim_suffix(" stays").cut_text(" -> ")
    ("{from.trim_prefix("./")}", "{(to else from).trim_prefix("./")}")
  })
}

// A reader applies the nearest folder move above a path.
fn by_folder_moves(moves: Map<Text, Text>, path: Str) -> Text {
  folder = folders_above(path).last_where(above => moves.has(above)) else return path
  "{moves[folder]}{path[folder.size..]}"
}

test "a reader can tell from the report where every entry goes" (plot: Plot) {
  story = stories.tell(plot)
  report = report_of(story)
  (moves, exceptions) = (moves_under("Folder moves", report), moves_under("Exceptions", report))
  (carried, held) = (moves_under("Local extras", report), lines_under("For review", report))
  for (from, to) in story.endings {
    is_held = to.starts_with("_review/")
    expect held.count(line => line.starts_with("{from}: ")) == Int(is_held)
    if is_held { continue }
    expect (copy exceptions.get(from) else copy carried.get(from) else by_folder_moves(moves, from))
      == to
  }

  for from, to in exceptions { expect by_folder_moves(moves, from) != to }
  expect lines_under("Matched by name only", report).is_empty()
  staying = story.endings.count(((from, to)) => from == to)
  following = story.endings.size - staying - held.size
  expect report.ends_with("{following} following, {held.size} for review, {staying} staying.\n")
}

test "each printed folder move is needed to say which folder some page went to" (plot: Plot) {
  story = stories.tell(plot)
  moves = moves_under("Folder moves", report_of(story))
  for folder, _ in moves {
    var others = copy moves
    _ = others.swap_remove(folder)
    expect story.trails.any(((page, heirs)) => {
      predicted = folder_of(by_folder_moves(moves, page))
      heirs.all(heir => folder_of(heir) == predicted)
        and folder_of(by_folder_moves(others, page)) != predicted
    })
  }
}

type Name = a | b | c
type Folder = List<Name> where it.size <= 3

fn prefix(folder: [Name]) -> Text { folder.map(name => "{name.name}/").join("") }

test "if the authors moved one folder, one move says it all" (
  folders: List<Folder>,
  moved: Folder,
  target: Folder,
) {
  var story = Story { before: "", after: "", endings: [] }
  for i, folder in ([moved] + folders).first_items(26) {
    from = "{prefix(folder)}{i}"
    to = if from.strip_prefix(prefix(moved)) is some(rest) { prefix(target) + rest } else { from }
    text = paragraph(i)
    story.before.add(" {from}={text}")
    story.after.add(" {to}={text}")
    story.endings.push((from, to))
  }

  report = report_of(story)
  (moves, exceptions) = (lines_under("Folder moves", report), lines_under("Exceptions", report))
  expect moves.size + exceptions.size == Int(moved != target)

  // The only file of a whole tree is said to move by itself.
  expect exceptions.is_empty() or folders.is_empty()
}

test "a page that was matched by name only may be an exception too" {
  story = Story {
    before: "a/1=A a/2=B a/3=C a/4=D a/.keep=",
    after: "x/1=A x/2=B a/3=Y x/4=Z x/.keep=",
    endings: [("a/.keep", "x/.keep"), ("a/3", "a/3"), ("a/g", "x/g")],
  }

  expect report_of(story) == """
    Folder moves:
      a/ -> x/

    Exceptions:
      a/3 stays

    Matched by name only:
      a/3 stays

    Local extras carried along:
      a/g -> x/g

    2 following, 0 for review, 1 staying.

    """
}

// With so few names and paragraphs, pages are often empty, identical, merged or replaced.
type Paragraphs = List<Name> where it.size <= 2
type Files = List<(Name?, Name, Paragraphs)> where 2 <= it.size <= 8

fn tree_of(files: Files) -> Map<Text, Text> {
  Map.of(files, ((folder, name, paragraphs)) => {
    path = if folder is some(above) { "{above}/{name}.md" } else { "{name}.md" }
    (path, paragraphs.map(letter => letter.name).join(""))
  })
}

test "a page that follows with none of its text is always listed" (older: Files, newer: Files) {
  (before, after) = (tree_of(older), tree_of(newer))
  change = tracing.learn(manual(listing(before)), manual(listing(after)))
  placements = planning.plan(change, before.keys())
  listed =
    moves_under("Matched by name only", describe(change, placements, "_review/1", Mending {}))
  for placement in placements {
    from = placement.from
    some(to) = placement.destination() else {
      expect not listed.has(from)
      continue
    }

    if before[from] == after[to] {
      expect not listed.has(from)
    } else if not before[from].bytes.any(letter => after[to].bytes.has(letter)) {
      expect listed.get(from) == to
    }
  }
}
