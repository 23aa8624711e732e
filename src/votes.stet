// What counts as a clear majority.

// The folder that one neighbor went to. A neighbor that went to several counts against them all.
pub type Vote = folder(Text) | several

pub spec fn has_majority(votes: [Vote], choice: Vote) -> Bool {
  2 * votes.count(vote => vote == choice) > votes.size
}

// Votes that have been counted once, for the many extras that may ask about them.
pub type Poll { pub readonly votes: List<Vote>, pub readonly winner: Text? }
  claim if @winner is some(folder) { has_majority(@votes, :folder(folder)) }
  claim if @winner is none {
    every folder: Text { not has_majority(@votes, :folder(folder)) }
  }

pub fn Poll.new(take votes: List<Vote>) -> Poll { Poll { winner: majority(votes), votes } }

// Returns the folder that has more than half of the votes, if there is one.
pub fn majority(votes: [Vote]) -> Text? {
  claim if result is some(winner) { has_majority(votes, :folder(winner)) }
  claim if result is none {
    every folder: Text { not has_majority(votes, :folder(folder)) }
  }

  leader = only_contender(votes)
  :folder(winner) = leader else return none
  if 2 * votes.count(vote => vote == leader) > votes.size { winner } else { none }
}

// Boyer and Moore's vote: differing votes cancel in pairs, which a majority always outlasts.
fn only_contender(votes: [Vote]) -> Vote {
  claim every other: Vote { other == result or not has_majority(votes, other) }

  var leader = Vote.several, lead = 0
  for at, vote in votes {
    invariant 0 <= lead <= at
    invariant every choice: Vote {
      2 * votes[..at].count(cast => cast == choice)
        <= if choice == leader { at + lead } else { at - lead }
    }

    if lead == 0 { leader = vote }
    if vote == leader { lead += 1 } else { lead -= 1 }
  }

  leader
}
