// Settles what became of each file of the original. Contents come first, except where a page has a
// right to its own path. Places then choose among equals, and match what contents couldn't.
import ./folder_moves { FolderMoves, Trail }
import ./kinship { Family, Kinship }
import ./manuals { Manual }
import ./names
import ./tenures { Tenures }

const most_shared_leads = 10

pub type Fate =
  | traced(to: Text)
  | split(parts: List<Text>)
  | merged(into: List<Text>)
  | ambiguous(examples: List<Text>)
  | dropped

// Returns the new files in which a person should look for the old one.
pub fn Fate.leads(self) -> List<Text> {
  match self {
    :traced(to) => [to]
    :split(paths) | :merged(paths) | :ambiguous(paths) => paths
    :dropped => []
  }
}

// All that was learned from the original. Every old file has a fate. `rewritten` has those that
// were traced by their names alone. `shares_contents` says that some old file, other than an empty
// one, was found by its contents.
pub type Reorganization {
  pub readonly fates: Map<Text, Fate>,
  pub readonly rewritten: Set<Text>,
  pub readonly shares_contents: Bool,
  pub readonly folder_moves: FolderMoves,
  pub readonly old_folders: Set<Text>,
  pub readonly new_files: Set<Text>,
  pub readonly new_folders: Set<Text>,
}
  // No two old files are traced to one new file.
  claim every path, fate in @fates {
    every other_path, other in @fates {
      if fate is :traced(to) and other is :traced(other_to) and to == other_to {
        path == other_path
      }
    }
  }
  claim every folder: Text {
    @old_folders.has(folder) == any path, _ in @fates { names.is_below(path, folder) }
  }
  claim every folder: Text {
    @new_folders.has(folder) == any path in @new_files { names.is_below(path, folder) }
  }

pub fn learn(before: Manual, after: Manual) -> Reorganization {
  claim every folder: Text {
    votes = folder_moves.votes_of_files(trails_of(result.fates), folder)
    votes.is_empty()
      or (result.folder_moves.neighbors_in(folder) is some(poll) and poll.votes == votes)
  }

  // A page with a right to its path is never replaced by another that has to respect it.
  claim every from, fate in result.fates {
    if fate is :traced(to) and from != to {
      rights = kinship.study(before, after).tenures
      not rights.titled.has(from)
        and not rights.titled.has(to)
        and not (rights.protected.has(to) and rights.recognized.has(from))
    }
  }

  Kinship { families, tenures } = kinship.study(before, after)
  new_paths = after.paths()

  // A match is never undone, and the passes that go by places learn the folders' moves from the
  // matches so far. So the surest evidence comes first.
  var pairs = Pairs { tenures }
  pairs.match_plain_cases(families)  // There's one answer, or the page has a right to its path.
  pairs.match_among_equals(families)  // The text is found, and a place chooses among its holders.
  pairs.match_remains(families)  // Some text is found, and only a place says that it's the page.
  rewritten = pairs.match_rewrites(families, new_paths)  // There's nothing but a place.
  pairs.match_protected(families)  // These only get a path that no other page has taken.

  fates = pairs.fates(families)
  Reorganization {
    folder_moves: folder_moves.learn(trails_of(fates)),
    old_folders: names.folders_of(fates.keys()),
    fates,
    rewritten,
    shares_contents: families.any(family => family.is_found()),
    new_files: Set.of(new_paths),
    new_folders: names.folders_of(new_paths),
  }
}

fn trails_of(fates: Map<Text, Fate>) -> List<Trail> {
  fates.map((from, fate) => Trail { from, to: fate.leads() })
}

// The old and new files that have been matched so far, one to one.
type Pairs { tenures: Tenures, new_paths: Map<Text, Text> = Map(), taken: Set<Text> = Set() }
  claim every from, to in @new_paths { @tenures.allows(from, to) }
  claim every _, to in @new_paths { @taken.has(to) }
  claim every from, to in @new_paths {
    every other_from, other_to in @new_paths { to != other_to or from == other_from }
  }

// Matches two files, unless either is matched already or a page's right to its path forbids it.
fn Pairs.propose(edit self, from: Str, to: Str) {
  if @new_paths.has(from) or @taken.has(to) or not @tenures.allows(from, to) { return }
  @new_paths[from] = to
  @taken.add(to)
}

fn Pairs.has_matched(self, family: Family) -> Bool {
  family.members.all(path => @new_paths.has(path))
}

fn Pairs.trails(self) -> List<Trail> { @new_paths.map((from, to) => Trail { from, to: [to] }) }

fn Pairs.folder_moves(self) -> FolderMoves { folder_moves.learn(@trails()) }

// A file that's unchanged in its place hasn't moved, however many copies were made of it.
fn Pairs.match_plain_cases(edit self, families: [Family]) {
  for path in families.flat_map(family => family.stayers) { @propose(path, path) }
  for family in families {
    [from] = family.members else continue
    if family.is_blank { continue }
    if family.is_intact { @propose(from, from) }
    if family.successors is [to] { @propose(from, to) }
  }
}

// Where contents can't tell files apart, goes by their folders' moves, and then by how their paths
// end, down to pairing the last two that are left.
fn Pairs.match_among_equals(edit self, families: [Family]) {
  // Pages that seem to have been edited in place have a say too. Otherwise, one page that only
  // lives on in an archive would take its whole folder there.
  edited_in_place = families.filter_map(family => {
    [from] = family.members else return none
    if family.is_blank or @new_paths.has(from) or not family.successors.has(from) { return none }
    Trail { from, to: [from] }
  })

  moves = folder_moves.learn(@trails() + edited_in_place)
  for family in families {
    if @has_matched(family) { continue }
    @match_by(family.members, family.successors, path => moves.predict(path), path => path)

    // Empty files are all alike, so they need the same name in a folder of the same name.
    shortest = if family.is_blank { 2 } else { 0 }
    deepest = family.members.map(path => names.depth(path)).max() else panic("a family has members")
    whole_path = deepest + 1  // This tells "a" from "x/a".
    for count in reverse shortest..=whole_path {
      @match_by(
        family.members,
        family.successors,
        path => names.ending(path, count),
        path => names.ending(path, count),
      )
    }
  }
}

// A page that stands where it would be is the one that the others were merged into, or the one
// that lost much of its text to an edit.
fn Pairs.match_remains(edit self, families: [Family]) {
  // The pages that went into a merger have a say, since they may be all that's in their folder.
  mergers = Set.of(families.flat_map(family => family.mergers))
  moves = folder_moves.learn(trails_of(@fates(families)).filter(trail => {
    @new_paths.has(trail.from) or trail.to.any(path => mergers.has(path))
  }))

  // No page goes with its folder to a merger that stands in its largest source's place.
  homes = Set.of(families.flat_map(family => {
    places = Set.of(family.members + family.members.map(path => moves.predict(path)))
    family.mergers.filter(path => places.has(path))
  }))

  var moved = List<Text>(), unmoved = List<Text>(), targets = Set<Text>()
  for family in families {
    places = match (@leftover_fate(family), family.remains) {
      (:merged(into), _) =>
        Set.of(into.filter(path => not homes.has(path) or family.members.has(path)))
      (:split(_), :split(:eroded(main, _))) => Set.of(main)
      else => continue
    }

    moved.append(family.members.filter(path => places.has(moves.predict(path))))
    unmoved.append(family.members.filter(path => places.has(path)))
    targets.add_all(places)
  }

  @match_by(moved, targets.keys(), path => moves.predict(path), path => path)
  @match_by(unmoved, targets.keys(), path => path, path => path)
}

// A rewritten page or a retaken screenshot is known by standing where the old one would be.
// Returns the old files that this matches, apart from those that were empty and still are.
fn Pairs.match_rewrites(edit self, families: [Family], new_paths: [Text]) -> Set<Text> {
  moves = @folder_moves()
  lost = families.filter(family => not @has_matched(family) and @leftover_fate(family) is :dropped)
  vanished = lost.flat_map(family => family.members).filter(path => not @new_paths.has(path))
  unexplained = @unexplained(families, new_paths)

  // A file that nothing explains may be any page's rewrite. A merger is explained by the smaller
  // pages in it, so it's only open to the family that gave it the most, which tries it first.
  for family in lost { @match_by_place(family.members, family.mergers, moves) }
  @match_by_place(vanished, unexplained, moves)

  blanks = families.filter(family => family.is_blank)
  old_blanks = Set.of(blanks.flat_map(family => family.members))
  new_blanks = Set.of(blanks.flat_map(family => family.successors))
  Set.of(vanished.filter(from => {
    @new_paths.get(from) is some(to) and not (old_blanks.has(from) and new_blanks.has(to))
  }))
}

// Returns the new files in which no old one's text was found.
fn Pairs.unexplained(self, families: [Family], new_paths: [Text]) -> List<Text> {
  var explained = Set<Text>()
  for family in families {
    explained.extend(@leftover_fate(family).leads())
    if not family.is_blank { explained.extend(family.successors) }
  }

  new_paths.filter(path => not explained.has(path))
}

// A protected page that's left over stays, if nothing else took its path and it wasn't split.
fn Pairs.match_protected(edit self, families: [Family]) {
  for family in families {
    if family.remains is :split(_) { continue }
    for path in family.members {
      if @tenures.protected.has(path) { @propose(path, path) }
    }
  }
}

// Pairs each old file with a new one that stands where its folder went, or else at its old path.
fn Pairs.match_by_place(edit self, olds: [Text], news: [Text], moves: FolderMoves) {
  @match_by(olds, news, path => moves.predict(path), path => path)
  @match_by(olds, news, path => path, path => path)
}

// Pairs each unmatched old and new file that are alone in having the same key.
fn Pairs.match_by(
  edit self,
  olds: [Text],
  news: [Text],
  old_key: fn(Str) -> Text,
  new_key: fn(Str) -> Text,
) {
  seekers = olds.filter(path => not @new_paths.has(path)).group_by(path => old_key(path))
  offers = news.filter(path => not @taken.has(path)).group_by(path => new_key(path))
  for key, group in seekers {
    if group is [from] and offers.get(key) is some([to]) { @propose(from, to) }
  }
}

fn Pairs.fates(self, families: [Family]) -> Map<Text, Fate> {
  claim every path, fate in result {
    if fate is :traced(to) { @new_paths.get(path) == to }
  }

  var fates = Map<Text, Fate>()
  for family in families {
    whole = @leftover_fate(family)
    leftover = if family.members.size > 1 { whole.abridged() } else { whole }
    for path in family.members {
      fates[path] = if @new_paths.get(path) is some(to) { :traced(to) } else { leftover }
    }
  }

  fates
}

// Returns the fate of a family's unmatched members.
fn Pairs.leftover_fate(self, family: Family) -> Fate {
  claim result is not :traced(_)

  if family.is_blank { return :dropped }
  own = Set.of(family.members.filter_map(path => copy @new_paths.get(path)))
  others = family.successors.filter(path => not own.has(path)).sorted()
  if not others.is_empty() {
    are_all_taken = others.all(path => @taken.has(path))
    return if are_all_taken { :merged(a_few(others, 2)) } else { :ambiguous(a_few(others, 2)) }
  }

  match family.remains {
    :gone => :dropped
    :merged(into) => :merged(into)
    :split(:clear(parts)) => :split(parts)
    :split(:eroded(_, parts)) => if own.is_empty() { :split(parts) } else { :dropped }
  }
}

// Thousands of identical pages may share a fate that names thousands of files.
fn Fate.abridged(self) -> Fate {
  claim (result is :traced(_)) == (self is :traced(_))

  match self {
    :split(parts) => :split(a_few(parts, most_shared_leads))
    :merged(into) => :merged(a_few(into, most_shared_leads))
    else => self
  }
}

// Picks `most` of what may be thousands of paths. They only share a folder if all of those do.
fn a_few(paths: [Text], most: Size) -> List<Text> {
  require most >= 2
  claim result.size == min(paths.size, most)
  claim every path in result { paths.has(path) }
  claim every folder: Text {
    (every path in result { names.parent(path) == folder })
      == every path in paths { names.parent(path) == folder }
  }

  if paths.size <= most { return paths }
  rest = paths[most - 1..]
  outlier = rest.find_last_where(path => names.parent(path) != names.parent(paths[0]))
  paths[..most - 1] + [rest[outlier else rest.size - 1]]
}
