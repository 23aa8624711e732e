// The rules that a plan is proved to obey.
part of planning

// A page goes where its original was traced to, or else is held for its original's reason.
spec fn obeys_fate(change: Reorganization, placement: Placement) -> Bool {
  match change.fates.get(placement.from) {
    some(:traced(to)) => placement.outcome is :traced(destination) and destination == to
    some(:split(parts)) => placement.outcome is :held(:split(named)) and named == parts
    some(:merged(into)) => placement.outcome is :held(:merged(named)) and named == into
    some(:ambiguous(examples)) =>
      placement.outcome is :held(:ambiguous(named)) and named == examples
    some(:dropped) => placement.outcome is :held(:dropped)
    none => placement.outcome is not :traced(_)
  }
}

// An extra that was put somewhere goes there and nowhere else. It's held only if that very path is
// blocked, which `is_rightly_blocked` limits.
spec fn obeys_put(change: Reorganization, puts: Puts, placement: Placement) -> Bool {
  if change.fates.has(placement.from) { return true }
  given = puts.get(placement.from) else return true
  match placement.outcome {
    :carried(to) | :held(:blocked(to)) => to == given
    else => false
  }
}

// Any other extra is kept if it belongs where it is, and otherwise goes with its neighbors. It's
// held only if they give it nowhere to go, or if it's blocked.
spec fn obeys_neighbors(
  change: Reorganization,
  entries: [Text],
  puts: Puts,
  placement: Placement,
) -> Bool {
  path = placement.from
  if change.fates.has(path) or puts.has(path) { return true }
  if belongs_here(change, entries, path) {
    return placement.outcome is :kept or (placement.outcome is :held(:blocked(to)) and to == path)
  }

  home = home_folder(change, path)
  match change.folder_moves.neighbors_in(home) {
    some(poll) => match placement.outcome {
      :carried(to) | :held(:blocked(to)) => poll.winner is some(folder)
        and has_majority(poll.votes, :folder(folder))
        and to == names.rebase(path, home, folder)
      :held(:scattered) => every folder: Text { not has_majority(poll.votes, :folder(folder)) }
      else => false
    }
    none => {
      folder = change.folder_moves.predict(home)
      match placement.outcome {
        :carried(to) | :held(:blocked(to)) =>
          change.new_folders.has(folder) and to == names.rebase(path, home, folder)
        :held(:orphaned) => not change.new_folders.has(folder)
        else => false
      }
    }
  }
}

// It's hidden at the top, or it's early, or it's in a new folder with a file that is.
spec fn belongs_here(change: Reorganization, entries: [Text], path: Str) -> Bool {
  opaque

  (path.starts_with(".") and home_folder(change, path).is_empty())
    or is_early(change, entries, path)
    or any folder: Text {
      is_below(path, folder)
        and not change.old_folders.has(folder)
        and any file in entries { is_below(file, folder) and is_early(change, entries, file) }
    }
}

// The translators have already put it at a path of the new original.
spec fn is_early(change: Reorganization, entries: [Text], path: Str) -> Bool {
  entries.has(path)
    and change.new_files.has(path)
    and not change.fates.has(path)
    and not is_in_a_pages_way(change, entries, path)
}

spec fn is_in_a_pages_way(change: Reorganization, entries: [Text], path: Str) -> Bool {
  any page in entries {
    change.fates.get(page) is some(:traced(to)) and clash(path, to)
  }
}

// An extra is only blocked by a page, by the program's own folders, or by another entry's wish.
spec fn is_rightly_blocked(
  change: Reorganization,
  entries: [Text],
  placements: [Placement],
  at: Int,
) -> Bool {
  placement = placements.get(at) else return false
  :held(:blocked(to)) = placement.outcome else return true
  if to == placement.from { return is_in_a_pages_way(change, entries, to) }
  names.is_reserved(to)
    or (any page in change.new_files { clash(to, page) })
    or any i, rival in placements { i != at and wants_place(rival, to) }
}

spec fn wants_place(placement: Placement, path: Str) -> Bool {
  match placement.outcome {
    :traced(to) | :carried(to) | :held(:blocked(to)) => clash(path, to)
    :kept => clash(path, placement.from)
    :held(_) => false
  }
}

// An extra that stays is in no translated page's way. One that moves is in the way of no page of
// the new original, translated or not.
spec fn meets_page(change: Reorganization, entries: [Text], from: Str, to: Str) -> Bool {
  if to == from { return is_in_a_pages_way(change, entries, to) }
  any page in change.new_files { clash(to, page) }
}

// An extra that moves never poses as a page, and never lands in the program's own folders.
spec fn is_harmless(change: Reorganization, placement: Placement) -> Bool {
  :carried(to) = placement.outcome else return true
  to == placement.from
    or (not names.is_reserved(to) and every page in change.new_files { not clash(to, page) })
}

// Two entries that could both be on the disk before still can. Of two pages, this only says that
// their paths differ. Neither is below the other because both paths were found in the new original.
pub spec fn are_apart(one: Placement, other: Placement) -> Bool {
  if one.from == other.from or clash(one.from, other.from) { return true }
  to = one.destination() else return true
  other_to = other.destination() else return true
  if one.outcome is :traced(_) and other.outcome is :traced(_) {
    to != other_to
  } else {
    not clash(to, other_to)
  }
}
