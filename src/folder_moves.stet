// Generalizes from where single files went to where their folders went.
import ./names { Move }
import ./votes { Poll, Vote, majority }

// A file of the old tree, and every file of the new tree that it lives on in.
pub data Trail { from: Text, to: List<Text> }

pub type FolderMoves {
  // The moves that a reader needs, parents first. Some file took each of them, and none follows
  // from the move of a folder further up.
  pub readonly rules: Map<Text, Text>,
  destinations: Map<Text, Text>,
  neighbors: Map<Text, Poll>,
}

// Where the things that were directly in one folder went.
type Children {
  file_votes: List<Vote> = [],
  moved_folders: List<Move> = [],
  scattered_folders: Size = 0,
}

// A folder's move that the move of its parent doesn't explain.
type Candidate { to: Text, was_taken: Bool = false }

// One vote for each file that was directly in a folder, and lives on.
pub spec fn votes_of_files(trails: [Trail], folder: Str) -> [Vote] {
  trails.filter_map(trail => if names.parent(trail.from) == folder { trail.vote() } else { none })
}

pub fn learn(trails: [Trail]) -> FolderMoves {
  claim every folder: Text {
    votes = votes_of_files(trails, folder)
    votes.is_empty() or (result.neighbors_in(folder) is some(poll) and poll.votes == votes)
  }

  tree = children_by_folder(trails)
  var moves = FolderMoves { rules: Map(), destinations: Map(), neighbors: Map() }
  var candidates = Map<Text, Candidate>()
  folders = tree.keys().sorted()
  for at, folder in folders {
    invariant every done in folders[..at] {
      tree.get(done) is some(found)
        and moves.neighbors.get(done) is some(poll)
        and (found.file_votes.is_empty() or poll.votes == found.file_votes)
    }

    children = tree[folder]
    var votes = children.votes(folder)

    // A rule for the whole tree has to explain more than the rules that it would replace.
    if folder.is_empty() { votes.push(:folder("")) }

    inherited: Text = if folder.is_empty() { "" } else { moves.predict(folder) }
    destination = majority(votes) else inherited
    if destination != inherited { candidates[folder] = Candidate { to: destination } }
    if children.file_votes.has(:folder(destination)) {
      nearest = names.nearest_folder("{folder}/", above => candidates.has(above))
      if edit candidates.get(nearest) is some(candidate) { candidate.was_taken = true }
    }

    moves.destinations[folder] = destination
    moves.neighbors[folder] = if not children.file_votes.is_empty() {
      Poll(children.file_votes)
    } else if folder.is_empty() {
      Poll([:folder(destination)])  // The top is still there, however its subfolders scatter.
    } else {
      Poll(votes)
    }
  }

  for folder, candidate in candidates {
    inherited: Text = if folder.is_empty() { "" } else { moves.by_rules(folder) }
    if candidate.was_taken and candidate.to != inherited { moves.rules[folder] = candidate.to }
  }

  moves
}

// Returns where the rules alone would put a path.
pub fn FolderMoves.by_rules(self, path: Str) -> Text {
  folder = names.nearest_folder(path, above => @rules.has(above))
  names.rebase(path, folder, @rules.get(folder) else return path)
}

// Returns where a path would go with its folder. Unlike the rules, this also knows of the folders
// that only seem to have moved because their subfolders did.
pub fn FolderMoves.predict(self, path: Str) -> Text {
  folder = names.nearest_folder(path, above => @destinations.has(above))
  names.rebase(path, folder, @destinations[folder])
}

// Returns where the neighbors in an old folder went. They are its files, or its subfolders if none
// of its files lives on. Returns none if everything in it was dropped.
pub fn FolderMoves.neighbors_in(self, folder: Str) -> read Poll? { @neighbors.get(folder) }

fn children_by_folder(trails: [Trail]) -> Map<Text, Children> {
  claim has_file_votes(result, trails)

  var tree = Map<Text, Children>()
  tree[""] = Children {}
  for at, trail in trails {
    invariant has_file_votes(tree, trails[..at])

    vote = trail.vote() else continue
    for folder in names.ancestors(trail.from) {
      invariant has_file_votes(tree, trails[..at])

      _ = tree.get_or_insert(folder, Children {})
    }

    tree[names.parent(trail.from)].file_votes.push(vote)
  }

  // In this order, a folder comes after all that's in it.
  for folder in tree.keys().sorted().reversed() {
    invariant has_file_votes(tree, trails)

    if folder.is_empty() { continue }
    destination = majority(tree[folder].votes(folder))
    edit siblings = tree[names.parent(folder)]
    match destination {
      some(to) => siblings.moved_folders.push(Move { from: folder, to })
      none => siblings.scattered_folders += 1
    }
  }

  tree
}

spec fn has_file_votes(tree: Map<Text, Children>, trails: [Trail]) -> Bool {
  every folder: Text {
    votes = votes_of_files(trails, folder)
    if tree.get(folder) is some(children) { children.file_votes == votes } else { votes.is_empty() }
  }
}

// A file that was dropped went nowhere, and has no vote.
fn Trail.vote(self) -> Vote? {
  claim (result is none) == @to.is_empty()
  claim every folder: Text {
    (result == :folder(folder))
      == (not @to.is_empty() and every path in @to { names.parent(path) == folder })
  }

  folder = names.parent(try @to.first())
  if @to.all(path => names.parent(path) == folder) { :folder(folder) } else { :several }
}

// Each child has one vote however much it holds, since one more rule would explain it.
fn Children.votes(self, folder: Str) -> List<Vote> {
  var arrivals = Map<Vote, Int>()
  for vote in @file_votes { arrivals.increment(vote) }
  for move in @moved_folders { arrivals.increment(:folder(move.to)) }

  var votes = copy @file_votes
  for move in @moved_folders {
    votes.push(
      :folder(implied_parent(folder, move, has_joined_sibling: arrivals[:folder(move.to)] > 1))
    )
  }

  votes.grow_by(@scattered_folders, :several)
  votes
}

// Returns where `folder` seems to have gone, to judge by the move of one of its subfolders.
fn implied_parent(folder: Str, move: Move, has_joined_sibling: Bool) -> Text {
  if names.ending(move.from, 1) == names.ending(move.to, 1) { return names.parent(move.to) }

  // The subfolder lost its name, so it was either renamed or emptied into another folder.
  if names.is_within(move.to, folder) { return folder }
  if has_joined_sibling { move.to } else { names.parent(move.to) }
}
