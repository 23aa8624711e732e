// The rules that a route is proved to obey.
part of legs

spec fn last_path(placement: Placement, review: [u8]) -> [u8] {
  match placement.outcome {
    :traced(to) | :carried(to) => to.bytes
    :kept => placement.from.bytes
    :held(:split(_)) => review + "/split/".bytes + placement.from.bytes
    :held(:merged(_)) => review + "/merged/".bytes + placement.from.bytes
    :held(:dropped) => review + "/dropped/".bytes + placement.from.bytes
    :held(_) => review + "/unplaced/".bytes + placement.from.bytes
  }
}

spec fn waiting_path(placement: Placement, review: [u8]) -> [u8] {
  review + "/moving/".bytes + placement.from.bytes
}

spec fn is_moving(placement: Placement, review: [u8]) -> Bool {
  last_path(placement, review) != placement.from
}

spec fn is_renamed(placement: Placement, review: [u8]) -> Bool {
  is_moving(placement, review) and not names.is_empty_folder(placement.from)
}

// The first leg takes each file that has to move to its waiting path, and renames nothing else.
spec fn gathers(leg: Leg, placements: [Placement], review: [u8]) -> Bool {
  (every placement in placements {
    if is_renamed(placement, review) {
      any move in leg.renames {
        move.from == placement.from and move.to == waiting_path(placement, review)
      }
    }
  })
    and every move in leg.renames {
      any placement in placements {
        is_renamed(placement, review)
          and move.from == placement.from
          and move.to == waiting_path(placement, review)
      }
    }
}

// The second takes each of them on to its last path, and renames nothing else.
spec fn places(leg: Leg, placements: [Placement], review: [u8]) -> Bool {
  (every placement in placements {
    if is_renamed(placement, review) {
      any move in leg.renames {
        move.from == waiting_path(placement, review) and move.to == last_path(placement, review)
      }
    }
  })
    and every move in leg.renames {
      any placement in placements {
        is_renamed(placement, review)
          and move.from == waiting_path(placement, review)
          and move.to == last_path(placement, review)
      }
    }
}

spec fn spares_needed_folders(leg: Leg, placements: [Placement], review: [u8]) -> Bool {
  every folder in leg.vacated_folders {
    every placement in placements { not names.is_below(last_path(placement, review), folder) }
  }
}

// No two entries ever want one name, before, between or after the legs. So within a leg, a file has
// moved exactly if its old name is free.
pub proof fn paths_are_distinct(one: Placement, other: Placement, review: Str) {
  require one.from != other.from and not names.clash(one.from, other.from)
  require planning.are_apart(one, other)
  require is_outside(one, review) and is_outside(other, review)
  claim last_path(one, review) != last_path(other, review)
    or (one.destination() is some(to) and names.is_empty_folder(to))
  claim waiting_path(one, review) != waiting_path(other, review)
  claim waiting_path(one, review) != other.from and waiting_path(one, review) != one.from
  claim waiting_path(one, review) != last_path(other, review)
    and waiting_path(one, review) != last_path(one, review)
}

spec fn is_outside(placement: Placement, review: Str) -> Bool {
  not review.is_empty()
    and not names.is_below(placement.from, review)
    and if placement.destination() is some(to) { not names.is_below(to, review) } else { true }
}
