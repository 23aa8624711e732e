// Turns a plan into changes on the disk.
//
// Files travel in two legs: all of them go to a waiting folder, and then all go on to their places.
// So swaps, chains and a file that takes a folder's name need no special order, and within a leg,
// a file has moved exactly if its old name is free.
import ./names { Move }
import ./planning { Placement, Reason }

part legs_rules

pub type Mode = Int where 0 <= it <= 0o7777
pub type OwnerId = Int where 0 <= it < 0xffff_ffff
pub data Access { mode: Mode, user: OwnerId, group: OwnerId }
pub data NewFolder { path: Text, access: Access }

// Folders are made parents first. They're removed children first, and only if they're empty.
pub data Leg { new_folders: List<NewFolder>, renames: List<Move>, vacated_folders: List<Text> }

// `existing` has the translation's folders, including its top. Returns no legs if nothing moves.
pub fn route(placements: [Placement], existing: Map<Text, Access>, review: Str) -> List<Leg> {
  claim result.size == if placements.any(placement => is_moving(placement, review)) { 2 } else { 0 }
  claim if result is [gathering, placing] {
    gathers(gathering, placements, review) and places(placing, placements, review)
  }

  claim every leg in result { spares_needed_folders(leg, placements, review) }

  journeys =
    placements.map(placement => Move { from: placement.from, to: final_path(placement, review) })
  moves = journeys.filter(move => move.from != move.to)
  if moves.is_empty() { return [] }

  // Waiting files keep their old paths, in plain sight, in case the job is never finished.
  gathering = moves.map(move => Move { from: move.from, to: "{review}/moving/{move.from}" })
  placing = List.filled_by(moves.size, i => Move { from: gathering[i].to, to: moves[i].to })
  needed = names.folders_of(journeys.map(move => move.to))
  [
    Leg(gathering, folders_to_make(gathering, existing), needed),
    Leg(placing, folders_to_make(moves, existing), needed),
  ]
}

pub fn final_path(placement: Placement, review: Str) -> Text {
  claim result == last_path(placement, review)

  match placement.outcome {
    :traced(to) | :carried(to) => to
    :kept => placement.from
    :held(reason) => "{review}/{pile(reason)}/{placement.from}"
  }
}

fn pile(reason: Reason) -> Text {
  match reason {
    :split(_) => "split"
    :merged(_) => "merged"
    :dropped => "dropped"
    :ambiguous(_) | :scattered | :orphaned | :blocked(_) => "unplaced"
  }
}

// An empty folder needs no rename: it's made in one place and removed in the other.
fn Leg.new(moves: [Move], take new_folders: List<NewFolder>, needed: Set<Text>) -> Leg {
  claim result.renames == moves.filter(move => not names.is_empty_folder(move.from))
  claim every folder in result.vacated_folders { not needed.has(folder) }

  sources = names.folders_of(moves.map(move => move.from))
  Leg {
    new_folders,
    renames: moves.filter(move => not names.is_empty_folder(move.from)),
    vacated_folders: sources.difference(needed).keys().sorted().reversed(),
  }
}

// A new folder takes after the old folder that it stands for. If there are several, it gets the
// owner of the first, and only the permissions that they all give.
fn folders_to_make(moves: [Move], existing: Map<Text, Access>) -> List<NewFolder> {
  var folders = Map<Text, Access>()
  for move in moves {
    var model = names.parent(move.from)
    for folder in names.ancestors(move.to) {
      if existing.has(folder) { break }
      edit access = folders.get_or_insert(folder, existing[model])
      access.mode = (access.mode & existing[model].mode) | 0o700
      model = names.parent(model)
    }
  }

  folders.keys().sorted().map(path => NewFolder { path, access: folders[path] })
}
