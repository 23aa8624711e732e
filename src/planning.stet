// Decides where each entry of the translation goes. An extra is one that the old original lacks.
import ./names
import ./tracing { Fate, Reorganization }
import ./votes { has_majority }

pub data Placement { from: Text, outcome: Outcome }

pub type Outcome =
  | traced(to: Text)   // It goes where its original went.
  | carried(to: Text)  // It's an extra, and goes with its neighbors.
  | kept               // It's an extra that belongs where it is.
  | held(Reason)

pub type Reason =
  | split(parts: List<Text>)
  | merged(into: List<Text>)
  | ambiguous(examples: List<Text>)
  | dropped
  | scattered
  | orphaned
  | blocked(wanted: Text)

// Returns none for an entry that's held for review.
pub fn Placement.destination(self) -> Text? {
  match @outcome {
    :traced(to) | :carried(to) => to
    :kept => @from
    :held(_) => none
  }
}

// A page goes where its original was traced to, and is held if that wasn't traced.
spec fn obeys_fate(change: Reorganization, placement: Placement) -> Bool {
  match change.fates.get(placement.from) {
    some(:traced(to)) => placement.outcome is :traced(destination) and destination == to
    some(_) => placement.outcome is :held(_)
    none => placement.outcome is not :traced(_)
  }
}

// An extra that has neighbors is only ever carried to where most of them went, and only counts as
// scattered if there's no such folder.
spec fn obeys_neighbors(change: Reorganization, placement: Placement) -> Bool {
  home = home_folder(change, placement.from)
  poll = change.folder_moves.neighbors_in(home) else return true
  match placement.outcome {
    :carried(to) => poll.winner is some(folder)
      and has_majority(poll.votes, :folder(folder))
      and to == names.rebase(placement.from, home, folder)
    :held(:scattered) => every folder: Text { not has_majority(poll.votes, :folder(folder)) }
    else => true
  }
}

pub fn plan(change: Reorganization, entries: [Text]) -> List<Placement> {
  claim result.size == entries.size
  claim every i in 0..entries.size { result[i].from == entries[i] }
  claim every placement in result { obeys_fate(change, placement) }
  claim every placement in result { obeys_neighbors(change, placement) }

  pages = Space(entries.filter_map(path => traced_path(change, path)))
  head_start = HeadStart(change, entries, pages)
  wishes = entries.map(path => Placement { from: path, outcome: wish(change, head_start, path) })

  // An extra that has given way to a page is no longer in the way of other extras.
  original = Space(change.new_files.keys())
  contenders = wishes.map(
    placement => placement.hold_if(to => yields_to_page(placement.from, to, pages, original))
  )
  everyone = Space(contenders.filter_map(placement => placement.destination()))
  contenders.map(
    placement => placement.hold_if(to => yields_to_extra(placement.from, to, everyone))
  )
}

fn traced_path(change: Reorganization, path: Str) -> Text? {
  if change.fates.get(path) is some(:traced(to)) { to } else { none }
}

// Returns where an entry would go if no other were in its way.
fn wish(change: Reorganization, head_start: HeadStart, path: Str) -> Outcome {
  if change.fates.get(path) is some(fate) { return follow(fate) }

  home = home_folder(change, path)
  is_project_setting = home.is_empty() and path.starts_with(".")
  if is_project_setting or head_start.has(path) { return :kept }

  poll = change.folder_moves.neighbors_in(home) else return place_orphan(change, path, home)
  folder = poll.winner else return :held(:scattered)
  :carried(names.rebase(path, home, folder))
}

fn follow(fate: Fate) -> Outcome {
  match fate {
    :traced(to) => :traced(to)
    :split(parts) => :held(:split(parts))
    :merged(into) => :held(:merged(into))
    :ambiguous(examples) => :held(:ambiguous(examples))
    :dropped => :held(:dropped)
  }
}

// An extra's neighbors are in the nearest folder above it that the old original has.
fn home_folder(change: Reorganization, path: Str) -> Text {
  claim result.is_empty() or (names.is_below(path, result) and change.old_folders.has(result))
  claim every folder in change.old_folders {
    if names.is_below(path, folder) { folder.size <= result.size }
  }

  names.nearest_folder(path, folder => change.old_folders.has(folder))
}

// All of this extra's neighbors were dropped, but their folder may live on with new files.
fn place_orphan(change: Reorganization, path: Str, home: Str) -> Outcome {
  folder = change.folder_moves.predict(home)
  if change.new_folders.has(folder) {
    :carried(names.rebase(path, home, folder))
  } else {
    :held(:orphaned)
  }
}

// The files that the translators have already put at a new path, and the new folders around them.
type HeadStart { files: Set<Text>, folders: Set<Text> }

fn HeadStart.new(change: Reorganization, entries: [Text], pages: Space) -> HeadStart {
  files = entries.filter(
    path => change.new_files.has(path) and not change.fates.has(path) and not pages.is_taken(path)
  )
  HeadStart {
    files: Set.of(files),
    folders: names.folders_of(files).difference(change.old_folders),
  }
}

fn HeadStart.has(self, path: Str) -> Bool {
  @files.has(path) or names.ancestors(path).any(folder => @folders.has(folder))
}

// The names that some entries take up, and how many of them want each file's name.
type Space { files: Map<Text, Int>, folders: Set<Text> }

fn Space.new(paths: [Text]) -> Space {
  var files = Map<Text, Int>()
  for path in paths {
    if not names.is_empty_folder(path) { files.increment(path) }
  }

  Space { files, folders: names.folders_of(paths) }
}

// `own_claims` is how many of the entries are the one that's asking.
fn Space.is_taken(self, path: Str, own_claims: Int = 0) -> Bool {
  (@files.get(path) else 0) > own_claims
    or @folders.has(path)
    or names.ancestors(path).any(folder => @files.has(folder))
}

// An extra that moves mustn't even pose as the translation of a page that nobody has translated.
fn yields_to_page(from: Str, to: Str, translated: Space, original: Space) -> Bool {
  if to == from { translated.is_taken(to) } else { original.is_taken(to) }
}

// Of extras that want the same place, only one that's already there gets it.
fn yields_to_extra(from: Str, to: Str, everyone: Space) -> Bool {
  to != from and (names.is_reserved(to) or everyone.is_taken(to, own_claims: 1))
}

// Traced pages never clash with each other, since they all have a place in the new original.
fn Placement.hold_if(self, is_blocked: fn(Str) -> Bool) -> Placement {
  if @outcome is not :traced(_) and @destination() is some(to) and is_blocked(to) {
    return Placement { from: @from, outcome: :held(:blocked(to)) }
  }

  self
}
