// Finds where one old content's text went. It either lives on whole, in one or more heirs, or was
// split into parts.
import ./evidence { Evidence }
import ./passages { Passage, Shares, full_weight, least_evidence }

pub type Legacy = whole(Heirs) | split(Split)

// An heir is a fresh content with at least half of the text, which weighs `total`. There are none
// if the text is gone.
pub data Heirs { shares: Shares = Map(), total: Int = 0 }

// `parts` are the new files that have some of the text. An eroded page has lost much of it, and
// `main` has the most of what's left. It was only edited if `main` stands in its place, which
// contents can't tell.
pub type Split = clear(parts: List<Text>) | eroded(main: List<Text>, parts: List<Text>)

// A page was split if a fifth of it left.
fn is_enough_for_a_split(departed: Int, text: Passage) -> Bool { 5 * departed >= text.weight }

pub fn of(evidence: Evidence, text: Passage) -> Legacy {
  var shares = evidence.takers_of(text)
  main = shares.keys().max_by(content => shares[content]) else return :whole(Heirs {})
  others = other_parts(evidence, text, main)
  parts = others.keys() + [main]
  if is_enough_for_a_split(others.values().sum(), text) {
    return :split(:clear(evidence.after.paths_of(parts)))
  }

  shares.retain((_, share) => 2 * share >= text.weight)
  if shares.is_empty() and is_enough_for_a_split(own_text_in(evidence, text, Set.of(parts)), text) {
    return :split(:eroded(evidence.after.paths_of([main]), evidence.after.paths_of(parts)))
  }

  :whole(Heirs { shares, total: text.weight })
}

// Weighs the text that the main part lacks, by the other fresh contents that got it.
fn other_parts(evidence: Evidence, text: Passage, main: Size) -> Shares {
  evidence.takers_of(text.reweighed(clue => {
    holders = evidence.after.find(clue.phrase)
    if holders.any(holder => holder.content == main) { return 0 }

    // If fewer pages have it now, it was deleted here, and the others had it all along. If more
    // have it, it has still only left once.
    old_pages = evidence.before.find(clue.phrase).size
    if holders.size < old_pages { 0 } else { clue.weight * old_pages / holders.size }
  }))
}

// Weighs the text that these new contents got from one old one, and can't have from any other.
fn own_text_in(evidence: Evidence, text: Passage, parts: Set<Size>) -> Int {
  own = text.only(clue => {
    clue.weight == full_weight
      and evidence.after.find(clue.phrase).any(holder => parts.has(holder.content))
  })

  own.weight
}

// An heir that was awarded to another page may have had this text all along. So this looks for a
// split again with only the heirs that the old content has `kept`.
pub fn split_behind_lost_heirs(
  evidence: Evidence,
  source: Size,
  heirs: Heirs,
  kept: [Size],
) -> Split? {
  if kept.size == heirs.shares.size { return none }
  main = try kept.max_by(heir => heirs.shares[heir])
  text = evidence.text_of(source)
  var others = other_parts(evidence, text, main)
  others.retain((part, _) => not heirs.shares.has(part) or kept.has(part))
  if not is_enough_for_a_split(others.values().sum(), text) { return none }
  :clear(evidence.after.paths_of(others.keys() + [main]))
}

// Looks for a split in a page whose `own` file has become a copy of another old page. Its other
// parts may well be copies too, so here they needn't be fresh.
pub fn split_among_copies(evidence: Evidence, source: Size, own: Size) -> Split? {
  text = evidence.text_of(source)

  // A file with half of the text is another version of the page, or an edition.
  var takers = text.shares_in(evidence.after)
  takers.retain((_, share) => share >= least_evidence and 2 * share < text.weight)

  // If fewer files have a phrase now, it was deleted here, and the others had it all along.
  departed = text.only(clue => {
    not evidence.after.contents[own].fingerprint.has(clue.phrase)
      and evidence.after.files_with(clue.phrase) >= evidence.before.files_with(clue.phrase)
      and evidence.after.find(clue.phrase).any(holder => takers.has(holder.content))
  })

  if not is_enough_for_a_split(departed.weight, text) { return none }
  others = departed.shares_in(evidence.after).keys().filter(part => takers.has(part))
  :clear(evidence.after.paths_of(others + [own]))
}
