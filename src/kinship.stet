// Finds where each old content lives on in the new version. That goes by contents alone, except
// where a page has a right to its own path.
import parallel
import ./fingerprints { Phrase }
import ./kinship/evidence { Evidence }
import ./kinship/passages { Passage, Shares, full_weight, least_evidence, phrase_weight }
import ./kinship/phrase_index { PhraseIndex }
import ./manuals { Content, Manual }
import ./tenures { Tenures }

pub data Kinship { families: List<Family>, tenures: Tenures }

// Old files that were identical, and the new files that may be one of them. `is_intact` says that
// they're all still there, unchanged. `stayers` are the members that keep their paths in any case.
// `remains` says where the text went, for a member that's left without a successor. `mergers` are
// the new files that would be smaller pages' successors, had they not taken more from this family.
pub data Family {
  members: List<Text>,
  is_blank: Bool,
  is_intact: Bool,
  stayers: List<Text>,
  successors: List<Text>,
  remains: Remains,
  mergers: List<Text>,
}

pub fn Family.is_found(self) -> Bool {
  not @is_blank and not (@stayers.is_empty() and @successors.is_empty() and @remains is :gone)
}

// An eroded page has lost much of its text, and `main` has the most of what's left. It was edited
// if `main` stands in its place, and otherwise split into `parts`.
pub type Remains =
  | gone
  | split(parts: List<Text>)
  | merged(into: List<Text>)
  | eroded(main: List<Text>, parts: List<Text>)

// A page was split if at least one part in this many went to other pages than its main heir.
const split_fraction = 5

// Where one old content's text went. `heirs` has the weight that went to each new content that got
// at least half of the `total`. `parts` is empty unless the text was split or eroded, and then it
// has no heir. `remnant` is the main part of an eroded text.
type Legacy {
  total: Int = 0,
  heirs: Map<Size, Int> = Map(),
  parts: List<Size> = [],
  remnant: Size? = none,
}

fn legacy_of(evidence: Evidence, text: Passage) -> Legacy {
  total = text.weight
  var shares = evidence.takers_of(text)
  main_heir = shares.keys().max_by(heir => shares[heir]) else return Legacy {}
  offshoots = offshoots_of(evidence, text, main_heir)
  parts = offshoots.keys() + [main_heir]
  if offshoots.values().sum() * split_fraction >= total { return Legacy { total, parts } }
  if 2 * shares[main_heir] < total
      and own_text_in(evidence, text, Set.of(parts)) * split_fraction >= total {
    return Legacy { total, parts, remnant: main_heir }
  }

  shares.retain((_, share) => 2 * share >= total)
  Legacy { total, heirs: shares }
}

// A giant has more than half of its version's phrases, as a one-page edition does.
type Giants { before: Set<Size>, after: Set<Size> }

fn Giants.new(evidence: Evidence) -> Giants {
  Giants { before: giants_in(evidence.before), after: giants_in(evidence.after) }
}

fn giants_in(version: PhraseIndex) -> Set<Size> {
  distinct = version.distinct_phrases()
  var giants = Set<Size>()
  for content in 0..version.contents.size {
    if 2 * version.length(content) > distinct { giants.add(content) }
  }

  giants
}

// Returns where an old content went if the one-page editions are left out of both versions, as long
// as there are any, and it was then split or eroded.
fn split_behind_editions(evidence: Evidence, giants: Giants, source: Size) -> Legacy? {
  if giants.before.is_empty() and giants.after.is_empty() { return none }
  if giants.before.has(source) and is_compilation(evidence.before, source) { return none }

  text = evidence.text_of(source)
  old_editions = editions(evidence, evidence.before, giants.before, text)
  new_editions = editions(evidence, evidence.after, giants.after, text)
  if old_editions.is_empty() and new_editions.is_empty() { return none }

  phrases = text.telling_phrases()
  plain = Evidence {
    before: evidence.before.without(old_editions, phrases),
    after: evidence.after.without(new_editions, phrases),
    is_fresh: evidence.is_fresh,
  }

  legacy = legacy_of(plain, Passage(phrases, plain.before))
  if legacy.parts.is_empty() { none } else { legacy }
}

// Whether a content has hardly any text but that of shorter files.
fn is_compilation(version: PhraseIndex, content: Size) -> Bool {
  own = version.contents[content].fingerprint.phrases.count(phrase => {
    version.find(phrase).all(holder => version.length(holder.content) >= version.length(content))
  })

  own * split_fraction < version.length(content)
}

// An edition is a giant that has most of what its version has of this text, though shorter files
// have nearly all of that too. Unlike an edited page that's quoted, it also has other pages' text.
fn editions(
  evidence: Evidence,
  version: PhraseIndex,
  giants: Set<Size>,
  text: Passage,
) -> List<Size> {
  if giants.is_empty() { return [] }
  (shares, unrepeated) = (text.shares_in(version), text.unrepeated_in(version))
  present = unrepeated.values().sum()
  shares.keys().filter(content => {
    giants.has(content)
      and 2 * shares[content] > present
      and (unrepeated.get(content) else 0) * split_fraction < shares[content]
      and has_other_text(evidence, version.contents[content], Set.of(text.telling_phrases()))
  })
}

// Whether a content has text besides these phrases that a few other files have, in either version.
fn has_other_text(evidence: Evidence, content: Content, phrases: Set<Phrase>) -> Bool {
  var shared = 0
  for phrase in content.fingerprint.phrases {
    holders = evidence.before.find(phrase).size + evidence.after.find(phrase).size
    if holders > 1 and phrase_weight(holders) > 0 and not phrases.has(phrase) {
      shared += full_weight
    }

    if shared >= least_evidence { return true }
  }

  false
}

// An heir that belongs to another page may have had this text all along, even if it's no edition.
// So this looks for a split again without those, and returns its parts.
fn hidden_parts(evidence: Evidence, source: Size, legacy: Legacy, own_heirs: [Size]) -> List<Size> {
  if own_heirs.size == legacy.heirs.size { return [] }
  main_heir = own_heirs.max_by(heir => legacy.heirs[heir]) else return []
  var offshoots = offshoots_of(evidence, evidence.text_of(source), main_heir)
  offshoots.retain((heir, _) => not legacy.heirs.has(heir) or own_heirs.has(heir))
  if offshoots.values().sum() * split_fraction < legacy.total { return [] }
  offshoots.keys() + [main_heir]
}

// Weighs the text that these new contents got from one old one, and can't have from any other.
fn own_text_in(evidence: Evidence, text: Passage, parts: Set<Size>) -> Int {
  own = text.only(clue => {
    clue.weight == full_weight
      and evidence.after.find(clue.phrase).any(holder => parts.has(holder.content))
  })

  own.weight
}

// Weighs the text that the main heir lacks, by the other new contents that got it.
fn offshoots_of(evidence: Evidence, text: Passage, main_heir: Size) -> Shares {
  evidence.takers_of(text.reweighed(clue => {
    holders = evidence.after.find(clue.phrase)
    if holders.any(holder => holder.content == main_heir) { return 0 }

    // If fewer pages have it now, it was deleted here, and the others had it all along. If more
    // have it, it has still only left once.
    old_pages = evidence.before.find(clue.phrase).size
    if holders.size < old_pages { 0 } else { clue.weight * old_pages / holders.size }
  }))
}

// Looks for a split in a page whose `own` file has become a copy of another old page. Its other
// parts may well be copies too, so here they needn't be fresh.
fn parts_beside(evidence: Evidence, text: Passage, own: Size) -> List<Size> {
  // A file with half of the text is another version of the page, or an edition.
  var takers = text.shares_in(evidence.after)
  takers.retain((_, share) => share >= least_evidence and 2 * share < text.weight)

  // If fewer files have a phrase now, it was deleted here, and the others had it all along.
  departed = text.only(clue => {
    not evidence.after.contents[own].fingerprint.has(clue.phrase)
      and evidence.after.files_with(clue.phrase) >= evidence.before.files_with(clue.phrase)
      and evidence.after.find(clue.phrase).any(holder => takers.has(holder.content))
  })

  if departed.weight * split_fraction < text.weight { return [] }
  departed.shares_in(evidence.after).keys().filter(part => takers.has(part)) + [own]
}

// Returns each old content and heir of it that took more text from another, with that other one.
// A content never loses the heir that's at its own path.
fn losses_of(evidence: Evidence, before: Manual, legacies: [Legacy]) -> Map<(Size, Size), Size> {
  var claimants = Map<Size, List<Size>>()
  for source, legacy in legacies {
    for heir, _ in legacy.heirs { claimants.get_or_insert(heir, []).push(source) }
  }

  found = parallel.map(claimants.keys(), heir => {
    paths = evidence.after.contents[heir].paths
    predecessors = Set.of(paths.filter_map(path => before.position_at(path)))
    movers = claimants[heir].filter(source => not predecessors.has(source))
    if movers.is_empty() { return [] }

    giver = main_giver(evidence, heir, predecessors) else return []
    movers
      .filter(source => is_outweighed(evidence, source, heir, legacies[source].heirs[heir], giver))
      .map(source => ((source, heir), giver.content))
  })

  Map.of_pairs(found.flatten())
}

// `was_in_place` says that the old content had the path of the new one that it gave to.
data Giver { content: Size, share: Int, was_in_place: Bool }

// Any old content counts, even one that was split or copied. But an edition has all that its pages
// gave, so one that wasn't in that place only counts if most of its share is in no shorter file.
fn main_giver(evidence: Evidence, heir: Size, predecessors: Set<Size>) -> Giver? {
  text = Passage(evidence.after.contents[heir].fingerprint.phrases, evidence.before)
  unrepeated = text.unrepeated_in(evidence.before)
  text.shares_in(evidence.before)
    .map((content, share) => Giver { content, share, was_in_place: predecessors.has(content) })
    .filter(giver => giver.was_in_place or 2 * (unrepeated.get(giver.content) else 0) > giver.share)
    .max_by(giver => (giver.share, giver.was_in_place))
}

// A tie goes to a giver that was in place. Lookalikes gave nearly the same text, which is no merge.
fn is_outweighed(evidence: Evidence, source: Size, heir: Size, share: Int, giver: Giver) -> Bool {
  if giver.share < share or (giver.share == share and not giver.was_in_place) { return false }

  common = evidence.before.contents[source].fingerprint.phrases
    .filter(phrase => evidence.before.contents[giver.content].fingerprint.has(phrase))
    .filter(phrase => evidence.after.contents[heir].fingerprint.has(phrase))
  (giver.share - Passage(common, evidence.before).weight) * split_fraction >= giver.share
}

// For each heir, returns the old content that gave it the most text, or none if there's a tie.
// Between equal givers, the one that had less else to say is the closer relative.
fn main_sources(legacies: [Legacy], competes: fn(Size, Size) -> Bool) -> Map<Size, Size?> {
  var best_ranks = Map<Size, (Int, Int)>(), sources = Map<Size, Size?>()
  for source, legacy in legacies {
    for heir, share in legacy.heirs {
      if not competes(source, heir) { continue }
      rank = (share, -legacy.total)
      edit best = best_ranks.get_or_insert(heir, (0, 0))
      if rank < best { continue }
      sources[heir] = if rank == best { none } else { source }
      best = rank
    }
  }

  sources
}

// All that's known of each old content. `copies` has the exact copies that its pages may follow,
// and `is_settled` says that they're all recognized at their own paths. Its `mergers` are the heirs
// that others lost to it, and that nothing else has a claim to.
type Study {
  before: read Manual,
  after: read Manual,
  evidence: read Evidence,
  giants: Giants,
  tenures: read Tenures,
  copies: [List<Text>],
  is_settled: [Bool],
  legacies: [Legacy],
  losses: Map<(Size, Size), Size>,
  sources: Map<Size, Size?> = Map(),
  mergers: Map<Size, Set<Size>> = Map(),
}

pub fn study(before: Manual, after: Manual) -> Kinship {
  is_fresh = after.contents.map(content => before.copies_of(content).is_empty())
  evidence = Evidence { before: PhraseIndex(before), after: PhraseIndex(after), is_fresh }
  recognized = parallel.map(before.contents, content => content.paths.filter(path => {
    after.position_at(path) is some(own)
      and evidence.is_recognized(content.fingerprint, after.contents[own].fingerprint)
  }))

  tenures = Tenures(before, after, Set.of(recognized.flatten()))
  copies = before.contents.map(content => tenures.open_to(content.paths, after.copies_of(content)))
  is_settled = before.contents.map(content => tenures.recognized.has_all(Set.of(content.paths)))

  legacies = parallel.map(before.contents, content => {
    is_untouched = after.copies_of(content) == content.paths
    if is_untouched {
      Legacy {}
    } else {
      legacy_of(evidence, Passage(content.fingerprint.phrases, evidence.before))
    }
  })

  losses = losses_of(evidence, before, legacies)
  var found = Study {
    before,
    after,
    evidence,
    giants: Giants(evidence),
    tenures,
    copies,
    is_settled,
    legacies,
    losses,
  }

  found.award_heirs()
  families = parallel.filled_by(legacies.size, source => found.family_of(source))
  Kinship { families, tenures }
}

// A content only gets the heirs that no other has a claim to if it survives as it was, or if its
// pages are already known to stay.
fn Study.award_heirs(edit self) {
  is_seeking = List.filled_by(@legacies.size, source => {
    @copies[source].is_empty()
      and not @before.contents[source].paths.all(path => @is_contested(source, path))
  })

  sources = main_sources(
    @legacies,
    (source, heir) => is_seeking[source] and not @losses.has((source, heir)),
  )
  for (_, heir), giver in @losses {
    if not sources.has(heir) { @mergers.get_or_insert(giver, Set()).add(heir) }
  }

  @sources = sources
}

fn Study.family_of(self, source: Size) -> Family {
  content = @before.contents[source]
  contested = content.paths.filter(path => @is_contested(source, path))

  // A page that has caught up with another has a main heir that its legacy doesn't know of.
  owns = contested.filter_map(path => @after.position_at(path))
  if owns.first_where(own => not @evidence.is_fresh[own]) is some(own) {
    parts = parts_beside(@evidence, @evidence.text_of(source), own)
    if not parts.is_empty() { return @family(source, Legacy { parts }, [], []) }
    if contested.size == content.paths.size { return @family(source, Legacy {}, [], contested) }
  }

  if @copies[source].size < content.paths.size
      and split_behind_editions(@evidence, @giants, source) is some(split) {
    return @family(source, split, [], [])
  }

  legacy = @legacies[source]
  own_heirs = legacy.heirs.keys().filter(heir => {
    not @losses.has((source, heir)) and (not @sources.has(heir) or @sources[heir] == source)
  })

  parts = hidden_parts(@evidence, source, legacy, own_heirs)
  if not parts.is_empty() {
    return @family(source, Legacy { total: legacy.total, parts }, [], [])
  }

  if not legacy.parts.is_empty() { return @family(source, legacy, [], []) }
  titled = content.paths.filter(path => @tenures.titled.has(path))
  @family(source, legacy, own_heirs, contested + titled)
}

// Whether a page is protected, and the new file at its path is closest to another old content,
// whose pages can't take it.
fn Study.is_contested(self, source: Size, path: Str) -> Bool {
  if not @tenures.protected.has(path) { return false }
  own = @after.position_at(path) else panic("a protected page is still there")
  closest = @before.position_of(@after.contents[own]) else (@sources.get(own) else return false)
  closest is some(rival) and rival != source and @is_settled[rival]
}

fn Study.family(
  self,
  source: Size,
  legacy: Legacy,
  own_heirs: [Size],
  take stayers: List<Text>,
) -> Family {
  content = @before.contents[source]
  (members, copies) = (content.paths, @copies[source])

  // Where exact copies account for every member, a similar page is a new one. But if it's at a
  // member's own path, that member was edited, and the copy is an archive of it.
  similar =
    paths_of(own_heirs, @after).filter(path => copies.size < members.size or members.has(path))
  edited = @tenures.open_to(members, similar)

  remains: Remains = if legacy.remnant is some(main) {
    :eroded(paths_of([main], @after), paths_of(legacy.parts, @after))
  } else if not legacy.parts.is_empty() {
    :split(paths_of(legacy.parts, @after))
  } else if own_heirs.size < legacy.heirs.size or edited.size < similar.size {
    :merged(paths_of(legacy.heirs.keys(), @after))
  } else {
    :gone
  }

  is_blank = content.fingerprint.digest == fingerprints.empty_digest
  is_intact = Set.of(copies).has_all(Set.of(members))
  mergers = if @mergers.get(source) is some(heirs) { paths_of(heirs.keys(), @after) } else { [] }
  Family { members, is_blank, is_intact, stayers, successors: copies + edited, remains, mergers }
}

fn paths_of(contents: [Size], manual: Manual) -> List<Text> {
  contents.flat_map(content => manual.contents[content].paths).sorted()
}
