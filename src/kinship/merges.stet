// Settles which old content keeps an heir that has the text of several. A source is an old content.
import parallel
import ../manuals { Manual }
import ./evidence { Evidence }
import ./legacies { Heirs, Legacy }
import ./passages { Passage }

// `losses` has each source and heir of it that took more text from another source, with that other.
// `owners` has the source that each heir goes to, or none if there's a tie.
// `mergers` has, by source, the heirs that smaller ones lost to it and that nobody else seeks.
pub type Awards {
  losses: Map<(Size, Size), Size>,
  owners: Map<Size, Size?>,
  mergers: Map<Size, Set<Size>>,
}

// Any source can make a smaller one lose an heir, but only one that `is_seeking` can own it.
pub fn Awards.new(
  evidence: Evidence,
  before: Manual,
  legacies: [Legacy],
  is_seeking: [Bool],
) -> Awards {
  losses = find_losses(evidence, before, legacies)
  owners =
    find_owners(legacies, (source, heir) => is_seeking[source] and not losses.has((source, heir)))

  var mergers = Map<Size, Set<Size>>()
  for (_, heir), largest in losses {
    if not owners.has(heir) { mergers.get_or_insert(largest, Set()).add(heir) }
  }

  Awards { losses, owners, mergers }
}

pub fn Awards.owner_of(self, heir: Size) -> Size? { try @owners.get(heir) }

// A source keeps the heirs that it owns, and those that nobody seeks, unless it lost them.
pub fn Awards.kept_by(self, source: Size, heirs: Heirs) -> List<Size> {
  heirs.shares.keys().filter(heir => {
    not @losses.has((source, heir)) and (not @owners.has(heir) or @owners[heir] == source)
  })
}

pub fn Awards.mergers_of(self, source: Size) -> List<Size> { @mergers.get(source)?.keys() else [] }

// What one source gave to an heir. `was_in_place` says that it had that heir's path.
data Gift { source: Size, share: Int, was_in_place: Bool = false }

// A source never loses the heir that's at its own path.
fn find_losses(evidence: Evidence, before: Manual, legacies: [Legacy]) -> Map<(Size, Size), Size> {
  var gifts = Map<Size, List<Gift>>()
  for source, legacy in legacies {
    :whole(heirs) = legacy else continue
    for heir, share in heirs.shares { gifts.get_or_insert(heir, []).push(Gift { source, share }) }
  }

  found = parallel.map(gifts.keys(), heir => {
    paths = evidence.after.contents[heir].paths
    in_place = Set.of(paths.filter_map(path => before.position_at(path)))
    from_elsewhere = gifts[heir].filter(gift => not in_place.has(gift.source))
    if from_elsewhere.is_empty() { return [] }

    largest = largest_gift(evidence, heir, in_place) else return []
    from_elsewhere
      .filter(gift => is_outweighed(evidence, heir, gift, largest))
      .map(gift => ((gift.source, heir), largest.source))
  })

  Map.of_pairs(found.flatten())
}

// Any source counts, even one that was split or copied. But an edition has all that its pages gave,
// so one that wasn't in the heir's place only counts if most of its share is in no shorter file.
fn largest_gift(evidence: Evidence, heir: Size, in_place: Set<Size>) -> Gift? {
  text = Passage(evidence.after.contents[heir].fingerprint.phrases, evidence.before)
  unrepeated = text.unrepeated_in(evidence.before)
  text.shares_in(evidence.before)
    .map((source, share) => Gift { source, share, was_in_place: in_place.has(source) })
    .filter(gift => gift.was_in_place or 2 * (unrepeated.get(gift.source) else 0) > gift.share)
    .max_by(gift => (gift.share, gift.was_in_place))
}

// A tie goes to a source that was in place.
fn is_outweighed(evidence: Evidence, heir: Size, gift: Gift, largest: Gift) -> Bool {
  if (largest.share, largest.was_in_place) <= (gift.share, gift.was_in_place) { return false }

  common = evidence.before.contents[gift.source].fingerprint.phrases
    .filter(phrase => evidence.before.contents[largest.source].fingerprint.has(phrase))
    .filter(phrase => evidence.after.contents[heir].fingerprint.has(phrase))
  not are_lookalikes(Passage(common, evidence.before).weight, largest.share)
}

// Two sources that gave nearly the same text weren't merged. For a merge, a fifth of the larger
// gift has to be text that the smaller source never had.
fn are_lookalikes(common: Int, larger: Int) -> Bool { 5 * (larger - common) < larger }

// An heir goes to the competitor that gave it the most text. Between equals, the one that had less
// else to say is the closer relative.
fn find_owners(legacies: [Legacy], competes: fn(Size, Size) -> Bool) -> Map<Size, Size?> {
  var best_ranks = Map<Size, (Int, Int)>(), owners = Map<Size, Size?>()
  for source, legacy in legacies {
    :whole(heirs) = legacy else continue
    for heir, share in heirs.shares {
      if not competes(source, heir) { continue }
      rank = (share, -heirs.total)
      edit best = best_ranks.get_or_insert(heir, (0, 0))
      if rank < best { continue }
      owners[heir] = if rank == best { none } else { source }
      best = rank
    }
  }

  owners
}
