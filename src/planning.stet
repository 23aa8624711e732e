// Decides where each entry of the translation goes. An extra is one that the old original lacks.
import ./names { clash, is_below }
import ./spaces { Space }
import ./tracing { Fate, Reorganization }
import ./votes { has_majority }

part planning_rules, proofs/planning

pub data Placement { from: Text, outcome: Outcome }

// The path that a person gave for each of some extras, by the extra's present path.
pub type Puts = Map<Text, Text>

pub type Outcome =
  | traced(to: Text)   // It goes where its original went.
  | carried(to: Text)  // It's an extra, and goes with its neighbors or where it was put.
  | kept               // It's an extra that belongs where it is.
  | held(Reason)

pub type Reason =
  | split(parts: List<Text>)
  | merged(into: List<Text>)
  | ambiguous(examples: List<Text>)
  | dropped
  | scattered
  | orphaned
  | blocked(wanted: Text)

// Returns none for an entry that's held for review.
pub fn Placement.destination(self) -> Text? {
  match @outcome {
    :traced(to) | :carried(to) => to
    :kept => @from
    :held(_) => none
  }
}

pub fn plan(change: Reorganization, entries: [Text], puts: Puts = Map()) -> List<Placement> {
  claim result.size == entries.size
  claim every i in 0..entries.size { result[i].from == entries[i] }
  claim every placement in result { obeys_fate(change, placement) }
  claim every placement in result { obeys_put(change, puts, placement) }
  claim every placement in result { obeys_neighbors(change, entries, puts, placement) }
  claim every i in 0..result.size { is_rightly_blocked(change, entries, result, i) }
  claim every placement in result { is_harmless(change, placement) }
  claim every one in result {
    every other in result { are_apart(one, other) }
  }

  // An extra that has given way to a page is no longer in the way of other extras.
  settle_rivals(contenders(change, entries, puts))
}

// Returns where each entry would go if only pages could be in its way.
fn contenders(change: Reorganization, entries: [Text], puts: Puts) -> List<Placement> {
  claim result.size == entries.size
  claim every i in 0..entries.size { result[i].from == entries[i] }
  claim every placement in result { obeys_fate(change, placement) }
  claim every placement in result { obeys_put(change, puts, placement) }
  claim every placement in result { obeys_neighbors(change, entries, puts, placement) }
  claim every placement in result { respects_pages(change, entries, placement) }

  pages = Space(entries.filter_map(path => traced_path(change, path)))
  prove every path: Text {
    pages.has_clash(path) == is_in_a_pages_way(change, entries, path)
  }

  original = Space(change.new_files.keys())
  head_start = HeadStart(change, entries, pages)
  entries.map(path => {
    placement = Placement { from: path, outcome: wish(change, entries, puts, head_start, path) }
    placement.hold_if(to => yields_to_page(path, to, pages, original))
  })
}

fn settle_rivals(placements: [Placement]) -> List<Placement> {
  claim result.size == placements.size
  claim every i in 0..result.size { is_settled(placements, i, result[i]) }

  everyone = Space(placements.filter_map(placement => placement.destination()))
  List.filled_by(placements.size, i => settle(placements, i, everyone))
}

fn settle(placements: [Placement], at: Size, everyone: Space) -> Placement {
  proved require at < placements.size
  proved require everyone.paths == placements.filter_map(placement => placement.destination())
  claim is_settled(placements, at, result)

  proof if placements[at].outcome is :carried(to) {
    rivals_are_counted(placements, everyone.paths, at, to)
  }

  placements[at].hold_if(to => yields_to_extra(placements[at].from, to, everyone))
}

fn traced_path(change: Reorganization, path: Str) -> Text? {
  if change.fates.get(path) is some(:traced(to)) { to } else { none }
}

// Returns where an entry would go if no other were in its way.
fn wish(
  change: Reorganization,
  entries: [Text],
  puts: Puts,
  head_start: HeadStart,
  path: Str,
) -> Outcome {
  proved require head_start.is_for(change, entries)
  claim result is not :held(:blocked(_))
  claim obeys_fate(change, Placement { from: path, outcome: result })
  claim obeys_put(change, puts, Placement { from: path, outcome: result })
  claim obeys_neighbors(change, entries, puts, Placement { from: path, outcome: result })

  if change.fates.get(path) is some(fate) { return follow(fate) }
  if puts.get(path) is some(to) { return :carried(to) }

  home = home_folder(change, path)
  is_project_setting = home.is_empty() and path.starts_with(".")
  if is_project_setting or head_start.has(path) { return :kept }

  poll = change.folder_moves.neighbors_in(home) else return place_orphan(change, path, home)
  folder = poll.winner else return :held(:scattered)
  :carried(names.rebase(path, home, folder))
}

fn follow(fate: Fate) -> Outcome {
  match fate {
    :traced(to) => :traced(to)
    :split(parts) => :held(:split(parts))
    :merged(into) => :held(:merged(into))
    :ambiguous(examples) => :held(:ambiguous(examples))
    :dropped => :held(:dropped)
  }
}

// An extra's neighbors are in the nearest folder above it that the old original has.
fn home_folder(change: Reorganization, path: Str) -> Text {
  claim result.is_empty() or (names.is_below(path, result) and change.old_folders.has(result))
  claim every folder in change.old_folders {
    if names.is_below(path, folder) { folder.size <= result.size }
  }

  names.nearest_folder(path, folder => change.old_folders.has(folder))
}

// All of this extra's neighbors were dropped, but their folder may live on with new files.
fn place_orphan(change: Reorganization, path: Str, home: Str) -> Outcome {
  folder = change.folder_moves.predict(home)
  if change.new_folders.has(folder) {
    :carried(names.rebase(path, home, folder))
  } else {
    :held(:orphaned)
  }
}

// The files that the translators have already put at a new path, and the new folders around them.
type HeadStart { files: Set<Text>, folders: Set<Text> }

fn HeadStart.new(change: Reorganization, entries: [Text], pages: Space) -> HeadStart {
  proved require every path: Text {
    pages.has_clash(path) == is_in_a_pages_way(change, entries, path)
  }

  claim result.is_for(change, entries)

  files = entries.filter(
    path => change.new_files.has(path) and not change.fates.has(path) and not pages.is_taken(path)
  )
  HeadStart {
    files: Set.of(files),
    folders: names.folders_of(files).difference(change.old_folders),
  }
}

fn HeadStart.has(self, path: Str) -> Bool {
  claim result == (@files.has(path) or any folder in @folders { is_below(path, folder) })

  @files.has(path) or names.ancestors(path).any(folder => @folders.has(folder))
}

// An extra that moves mustn't even pose as the translation of a page that nobody has translated.
fn yields_to_page(from: Str, to: Str, translated: Space, original: Space) -> Bool {
  if to == from { translated.is_taken(to) } else { original.is_taken(to) }
}

// Of extras that want the same place, only one that's already there gets it.
fn yields_to_extra(from: Str, to: Str, everyone: Space) -> Bool {
  to != from and (names.is_reserved(to) or everyone.is_taken(to, own_claims: 1))
}

// Traced pages never clash with each other, since they all have a place in the new original.
fn Placement.hold_if(self, is_blocked: fn(Str) -> Bool) -> Placement {
  if @outcome is not :traced(_) and @destination() is some(to) and is_blocked(to) {
    return Placement { from: @from, outcome: :held(:blocked(to)) }
  }

  self
}
