// Finds where each old content lives on in the new version. That goes by contents alone, except
// where a page has a right to its own path.
import parallel
import ./fingerprints { Fingerprint, Phrase }
import ./manuals { Content, Manual }
import ./tenures { Tenures }

pub data Kinship { families: List<Family>, tenures: Tenures }

// Old files that were identical, and the new files that may be one of them. `is_intact` says that
// they're all still there, unchanged. `stayers` are the members that keep their paths in any case.
// `remains` says where the text went, for a member that's left without a successor. `mergers` are
// the new files that would be smaller pages' successors, had they not taken more from this family.
pub data Family {
  members: List<Text>,
  is_blank: Bool,
  is_intact: Bool,
  stayers: List<Text>,
  successors: List<Text>,
  remains: Remains,
  mergers: List<Text>,
}

pub fn Family.is_found(self) -> Bool {
  not @is_blank and not (@stayers.is_empty() and @successors.is_empty() and @remains is :gone)
}

// An eroded page has lost much of its text, and `main` has the most of what's left. It was edited
// if `main` stands in its place, and otherwise split into `parts`.
pub type Remains =
  | gone
  | split(parts: List<Text>)
  | merged(into: List<Text>)
  | eroded(main: List<Text>, parts: List<Text>)

// A phrase that only one old page had weighs this much.
const full_weight = 256

// Less text in common than this may be a coincidence.
const least_evidence = 3 * full_weight

// A page was split if at least one part in this many went to other pages than its main heir.
const split_fraction = 5

// A phrase says less about a page the more pages had it, and a common footer says nothing.
fn weight(old_pages: Size) -> Int { full_weight / old_pages / old_pages }

// Here and below, a content is named by its position in its Manual.
type Occurrence { phrase: Phrase, content: Size }

// The occurrences are sorted. Phrases are spread evenly, so each bucket of `width` consecutive ones
// has only a few, and `starts` says where each bucket begins. A giant has more than half of all the
// phrases, as a one-page edition does.
type PhraseIndex {
  contents: [Content],
  occurrences: List<Occurrence>,
  width: Int,
  starts: List<Size>,
  giants: Set<Size> = Set(),
}

const occurrences_per_bucket = 4

fn PhraseIndex.new(manual: Manual) -> PhraseIndex {
  var occurrences = List<Occurrence>()
  occurrences.reserve(manual.contents.sum(content => content.fingerprint.phrases.size))
  for position, content in manual.contents {
    for phrase in content.fingerprint.phrases {
      occurrences.push(Occurrence { phrase, content: position })
    }
  }

  parallel.sort_by_int(edit occurrences, occurrence => occurrence.phrase)
  var distinct = 0
  for at, occurrence in occurrences {
    if at == 0 or occurrence.phrase != occurrences[at - 1].phrase { distinct += 1 }
  }

  var index = PhraseIndex.of_sorted(manual.contents, occurrences)
  for content in 0..manual.contents.size {
    if 2 * index.length(content) > distinct { index.giants.add(content) }
  }

  index
}

fn PhraseIndex.of_sorted(contents: [Content], take occurrences: List<Occurrence>) -> PhraseIndex {
  width = Int.max_value() / (occurrences.size / occurrences_per_bucket + 1)
  var starts = List<Size>()
  for at, occurrence in occurrences { starts.grow_to(occurrence.phrase / width + 1, at) }
  starts.grow_to(Int.max_value() / width + 2, occurrences.size)
  PhraseIndex { contents, occurrences, width, starts }
}

fn PhraseIndex.find(self, phrase: Phrase) -> [Occurrence] {
  bucket = @occurrences[@starts[phrase / @width]..@starts[phrase / @width + 1]]
  rest = bucket[bucket.partition_point(other => other.phrase < phrase)..]
  rest[..rest.partition_point(other => other.phrase == phrase)]
}

// Returns an index of just these phrases, which are sorted, as if some contents didn't exist.
fn PhraseIndex.without(self, left_out: [Size], phrases: [Phrase]) -> PhraseIndex {
  var occurrences = List<Occurrence>()
  for phrase in phrases { occurrences.extend(@find(phrase)) }
  occurrences.retain(occurrence => not left_out.has(occurrence.content))
  PhraseIndex.of_sorted(@contents, occurrences)
}

fn PhraseIndex.length(self, content: Size) -> Size { @contents[content].fingerprint.phrases.size }

fn PhraseIndex.files_with(self, phrase: Phrase) -> Int {
  @find(phrase).sum(holder => @contents[holder.content].paths.size)
}

// Whether a content is a giant that has hardly any text but that of shorter files.
fn PhraseIndex.is_compilation(self, content: Size) -> Bool {
  if not @giants.has(content) { return false }
  own = @contents[content].fingerprint.phrases.count(phrase => {
    @find(phrase).all(holder => @length(holder.content) >= @length(content))
  })

  own * split_fraction < @length(content)
}

// A new content is fresh if no old file had it. Only those can have inherited edited text.
type Evidence { before: PhraseIndex, after: PhraseIndex, is_fresh: [Bool] }

// Where one old content's text went. `heirs` has the weight that went to each new content that got
// at least half of the `total`. `parts` is empty unless the text was split or eroded, and then it
// has no heir. `remnant` is the main part of an eroded text.
type Legacy {
  total: Int = 0,
  heirs: Map<Size, Int> = Map(),
  parts: List<Size> = [],
  remnant: Size? = none,
}

fn Evidence.legacy(self, phrases: [Phrase]) -> Legacy {
  var total = 0, shares = Map<Size, Int>()
  for phrase in phrases {
    worth = weight(@before.find(phrase).size)
    total += worth
    @credit(edit shares, @after.find(phrase), worth)
  }

  shares.retain((_, share) => share >= least_evidence)
  main_heir = shares.keys().max_by(heir => shares[heir]) else return Legacy {}
  offshoots = @offshoots(phrases, main_heir)
  parts = offshoots.keys() + [main_heir]
  if offshoots.values().sum() * split_fraction >= total { return Legacy { total, parts } }
  if 2 * shares[main_heir] < total
      and @own_text_in(phrases, Set.of(parts)) * split_fraction >= total {
    return Legacy { total, parts, remnant: main_heir }
  }

  shares.retain((_, share) => 2 * share >= total)
  Legacy { total, heirs: shares }
}

// Returns where an old content went if the one-page editions are left out of both versions, as long
// as there are any, and it was then split or eroded.
fn Evidence.split_behind_editions(self, source: Size) -> Legacy? {
  if @before.giants.is_empty() and @after.giants.is_empty() { return none }
  if @before.is_compilation(source) { return none }

  phrases = @before.contents[source].fingerprint.phrases.filter(
    phrase => weight(@before.find(phrase).size) > 0
  )
  (old_editions, new_editions) = (@editions(@before, phrases), @editions(@after, phrases))
  if old_editions.is_empty() and new_editions.is_empty() { return none }

  plain = Evidence {
    before: @before.without(old_editions, phrases),
    after: @after.without(new_editions, phrases),
    is_fresh: @is_fresh,
  }

  legacy = plain.legacy(phrases)
  if legacy.parts.is_empty() { none } else { legacy }
}

// An edition is a giant that has most of what its version has of this text, though shorter files
// have nearly all of that too. Unlike an edited page that's quoted, it also has other pages' text.
fn Evidence.editions(self, version: PhraseIndex, phrases: [Phrase]) -> List<Size> {
  holdings = @holdings(version, phrases)
  holdings.shares.keys().filter(content => {
    version.giants.has(content)
      and 2 * holdings.shares[content] > holdings.present
      and holdings.unrepeated_in(content) * split_fraction < holdings.shares[content]
      and @has_other_text(version.contents[content], Set.of(phrases))
  })
}

// How much of some text is `present` in a version, how much each content has, and how much of that
// no shorter one has.
type Holdings {
  present: Int = 0,
  shares: Map<Size, Int> = Map(),
  unrepeated: Map<Size, Int> = Map(),
}

fn Holdings.unrepeated_in(self, content: Size) -> Int { @unrepeated.get(content) else 0 }

fn Evidence.holdings(self, version: PhraseIndex, phrases: [Phrase]) -> Holdings {
  var found = Holdings {}
  for phrase in phrases {
    holders = version.find(phrase)
    if holders.is_empty() { continue }
    worth = weight(@before.find(phrase).size)
    if worth == 0 { continue }

    shortest = holders.min_by(holder => version.length(holder.content)) else panic("there's one")
    found.present += worth
    found.unrepeated.get_or_insert(shortest.content, 0) += worth
    for holder in holders { found.shares.get_or_insert(holder.content, 0) += worth }
  }

  found
}

// Whether a content has text besides these phrases that a few other files have, in either version.
fn Evidence.has_other_text(self, content: Content, phrases: Set<Phrase>) -> Bool {
  var shared = 0
  for phrase in content.fingerprint.phrases {
    holders = @before.find(phrase).size + @after.find(phrase).size
    if holders > 1 and weight(holders) > 0 and not phrases.has(phrase) { shared += full_weight }
    if shared >= least_evidence { return true }
  }

  false
}

// An heir that belongs to another page may have had this text all along, even if it's no edition.
// So this looks for a split again without those, and returns its parts.
fn Evidence.hidden_parts(self, phrases: [Phrase], legacy: Legacy, own_heirs: [Size]) -> List<Size> {
  if own_heirs.size == legacy.heirs.size { return [] }
  main_heir = own_heirs.max_by(heir => legacy.heirs[heir]) else return []
  var offshoots = @offshoots(phrases, main_heir)
  offshoots.retain((heir, _) => not legacy.heirs.has(heir) or own_heirs.has(heir))
  if offshoots.values().sum() * split_fraction < legacy.total { return [] }
  offshoots.keys() + [main_heir]
}

// Weighs the text that these new contents got from one old one, and can't have from any other.
fn Evidence.own_text_in(self, phrases: [Phrase], parts: Set<Size>) -> Int {
  full_weight * phrases.count(phrase => {
    @before.find(phrase).size == 1 and @after.find(phrase).any(holder => parts.has(holder.content))
  })
}

// Weighs the text that the main heir lacks, by the other new contents that got it.
fn Evidence.offshoots(self, phrases: [Phrase], main_heir: Size) -> Map<Size, Int> {
  var shares = Map<Size, Int>()
  for phrase in phrases {
    old_pages = @before.find(phrase).size
    holders = @after.find(phrase)

    // If fewer pages have it now, it was deleted here, and the others had it all along.
    if weight(old_pages) == 0 or holders.size < old_pages { continue }
    if holders.all(holder => holder.content != main_heir) {
      // Text that went to many pages has still only left once.
      @credit(edit shares, holders, weight(old_pages) * old_pages / holders.size)
    }
  }

  shares.retain((_, share) => share >= least_evidence)
  shares
}

fn Evidence.credit(self, edit shares: Map<Size, Int>, holders: [Occurrence], worth: Int) {
  if worth == 0 { return }  // Visiting every page for each footer would take quadratic time.
  for holder in holders {
    if @is_fresh[holder.content] { shares.get_or_insert(holder.content, 0) += worth }
  }
}

// Whether a new file has half of an old one's text. It needn't be fresh.
fn Evidence.is_recognized(self, older: Fingerprint, newer: Fingerprint) -> Bool {
  if older.digest == newer.digest { return true }

  var total = 0, share = 0
  for phrase in older.phrases {
    worth = weight(@before.find(phrase).size)
    total += worth
    if newer.has(phrase) { share += worth }
  }

  total > 0 and 2 * share >= total
}

// Looks for a split in a page whose `own` file has become a copy of another old page. Its other
// parts may well be copies too, so here they needn't be fresh.
fn Evidence.parts_beside(self, phrases: [Phrase], own: Size) -> List<Size> {
  var total = 0, shares = Map<Size, Int>(), departed = List<Phrase>()
  for phrase in phrases {
    worth = weight(@before.find(phrase).size)
    if worth == 0 { continue }
    total += worth
    for holder in @after.find(phrase) { shares.get_or_insert(holder.content, 0) += worth }

    // If fewer files have it now, it was deleted here, and the others had it all along.
    if not @after.contents[own].fingerprint.has(phrase)
        and @after.files_with(phrase) >= @before.files_with(phrase) {
      departed.push(phrase)
    }
  }

  // A file with half of the text is another version of the page, or an edition.
  shares.retain((_, share) => share >= least_evidence and 2 * share < total)
  var left = 0, parts = Set<Size>()
  for phrase in departed {
    takers = @after.find(phrase).map(holder => holder.content).filter(taker => shares.has(taker))
    if not takers.is_empty() { left += weight(@before.find(phrase).size) }
    parts.extend(takers)
  }

  if left * split_fraction >= total { parts.keys() + [own] } else { [] }
}

// Returns each old content and heir of it that took more text from another, with that other one.
// A content never loses the heir that's at its own path.
fn Evidence.losses(self, before: Manual, legacies: [Legacy]) -> Map<(Size, Size), Size> {
  var claimants = Map<Size, List<Size>>()
  for source, legacy in legacies {
    for heir, _ in legacy.heirs { claimants.get_or_insert(heir, []).push(source) }
  }

  found = parallel.map(claimants.keys(), heir => {
    paths = @after.contents[heir].paths
    predecessors = Set.of(paths.filter_map(path => before.position_at(path)))
    movers = claimants[heir].filter(source => not predecessors.has(source))
    if movers.is_empty() { return [] }

    giver = @main_giver(heir, predecessors) else return []
    movers
      .filter(source => @is_outweighed(source, heir, legacies[source].heirs[heir], giver))
      .map(source => ((source, heir), giver.content))
  })

  Map.of_pairs(found.flatten())
}

// `was_in_place` says that the old content had the path of the new one that it gave to.
data Giver { content: Size, share: Int, was_in_place: Bool }

// Any old content counts, even one that was split or copied. But an edition has all that its pages
// gave, so one that wasn't in that place only counts if most of its share is in no shorter file.
fn Evidence.main_giver(self, heir: Size, predecessors: Set<Size>) -> Giver? {
  holdings = @holdings(@before, @after.contents[heir].fingerprint.phrases)
  holdings.shares
    .map((content, share) => Giver { content, share, was_in_place: predecessors.has(content) })
    .filter(giver => giver.was_in_place or 2 * holdings.unrepeated_in(giver.content) > giver.share)
    .max_by(giver => (giver.share, giver.was_in_place))
}

// A tie goes to a giver that was in place. Lookalikes gave nearly the same text, which is no merge.
fn Evidence.is_outweighed(self, source: Size, heir: Size, share: Int, giver: Giver) -> Bool {
  if giver.share < share or (giver.share == share and not giver.was_in_place) { return false }

  common = @before.contents[source].fingerprint.phrases
    .filter(phrase => @before.contents[giver.content].fingerprint.has(phrase))
    .filter(phrase => @after.contents[heir].fingerprint.has(phrase))
    .sum(phrase => weight(@before.find(phrase).size))
  (giver.share - common) * split_fraction >= giver.share
}

// For each heir, returns the old content that gave it the most text, or none if there's a tie.
// Between equal givers, the one that had less else to say is the closer relative.
fn main_sources(legacies: [Legacy], competes: fn(Size, Size) -> Bool) -> Map<Size, Size?> {
  var best_ranks = Map<Size, (Int, Int)>(), sources = Map<Size, Size?>()
  for source, legacy in legacies {
    for heir, share in legacy.heirs {
      if not competes(source, heir) { continue }
      rank = (share, -legacy.total)
      edit best = best_ranks.get_or_insert(heir, (0, 0))
      if rank < best { continue }
      sources[heir] = if rank == best { none } else { source }
      best = rank
    }
  }

  sources
}

// All that's known of each old content. `copies` has the exact copies that its pages may follow,
// and `is_settled` says that they're all recognized at their own paths. Its `mergers` are the heirs
// that others lost to it, and that nothing else has a claim to.
type Study {
  before: read Manual,
  after: read Manual,
  evidence: read Evidence,
  tenures: read Tenures,
  copies: [List<Text>],
  is_settled: [Bool],
  legacies: [Legacy],
  losses: Map<(Size, Size), Size>,
  sources: Map<Size, Size?> = Map(),
  mergers: Map<Size, Set<Size>> = Map(),
}

pub fn study(before: Manual, after: Manual) -> Kinship {
  is_fresh = after.contents.map(content => before.copies_of(content).is_empty())
  evidence = Evidence { before: PhraseIndex(before), after: PhraseIndex(after), is_fresh }
  recognized = parallel.map(before.contents, content => content.paths.filter(path => {
    after.position_at(path) is some(own)
      and evidence.is_recognized(content.fingerprint, after.contents[own].fingerprint)
  }))

  tenures = Tenures(before, after, Set.of(recognized.flatten()))
  copies = before.contents.map(content => tenures.open_to(content.paths, after.copies_of(content)))
  is_settled = before.contents.map(content => tenures.recognized.has_all(Set.of(content.paths)))

  legacies = parallel.map(before.contents, content => {
    is_untouched = after.copies_of(content) == content.paths
    if is_untouched { Legacy {} } else { evidence.legacy(content.fingerprint.phrases) }
  })

  losses = evidence.losses(before, legacies)
  var found = Study { before, after, evidence, tenures, copies, is_settled, legacies, losses }
  found.award_heirs()
  families = parallel.filled_by(legacies.size, source => found.family_of(source))
  Kinship { families, tenures }
}

// A content only gets the heirs that no other has a claim to if it survives as it was, or if its
// pages are already known to stay.
fn Study.award_heirs(edit self) {
  is_seeking = List.filled_by(@legacies.size, source => {
    @copies[source].is_empty()
      and not @before.contents[source].paths.all(path => @is_contested(source, path))
  })

  sources = main_sources(
    @legacies,
    (source, heir) => is_seeking[source] and not @losses.has((source, heir)),
  )
  for (_, heir), giver in @losses {
    if not sources.has(heir) { @mergers.get_or_insert(giver, Set()).add(heir) }
  }

  @sources = sources
}

fn Study.family_of(self, source: Size) -> Family {
  content = @before.contents[source]
  phrases = content.fingerprint.phrases
  contested = content.paths.filter(path => @is_contested(source, path))

  // A page that has caught up with another has a main heir that its legacy doesn't know of.
  owns = contested.filter_map(path => @after.position_at(path))
  if owns.first_where(own => not @evidence.is_fresh[own]) is some(own) {
    parts = @evidence.parts_beside(phrases, own)
    if not parts.is_empty() { return @family(source, Legacy { parts }, [], []) }
    if contested.size == content.paths.size { return @family(source, Legacy {}, [], contested) }
  }

  if @copies[source].size < content.paths.size
      and @evidence.split_behind_editions(source) is some(split) {
    return @family(source, split, [], [])
  }

  legacy = @legacies[source]
  own_heirs = legacy.heirs.keys().filter(heir => {
    not @losses.has((source, heir)) and (not @sources.has(heir) or @sources[heir] == source)
  })

  parts = @evidence.hidden_parts(phrases, legacy, own_heirs)
  if not parts.is_empty() {
    return @family(source, Legacy { total: legacy.total, parts }, [], [])
  }

  if not legacy.parts.is_empty() { return @family(source, legacy, [], []) }
  titled = content.paths.filter(path => @tenures.titled.has(path))
  @family(source, legacy, own_heirs, contested + titled)
}

// Whether a page is protected, and the new file at its path is closest to another old content,
// whose pages can't take it.
fn Study.is_contested(self, source: Size, path: Str) -> Bool {
  if not @tenures.protected.has(path) { return false }
  own = @after.position_at(path) else panic("a protected page is still there")
  closest = @before.position_of(@after.contents[own]) else (@sources.get(own) else return false)
  closest is some(rival) and rival != source and @is_settled[rival]
}

fn Study.family(
  self,
  source: Size,
  legacy: Legacy,
  own_heirs: [Size],
  take stayers: List<Text>,
) -> Family {
  content = @before.contents[source]
  (members, copies) = (content.paths, @copies[source])

  // Where exact copies account for every member, a similar page is a new one. But if it's at a
  // member's own path, that member was edited, and the copy is an archive of it.
  similar =
    paths_of(own_heirs, @after).filter(path => copies.size < members.size or members.has(path))
  edited = @tenures.open_to(members, similar)

  remains: Remains = if legacy.remnant is some(main) {
    :eroded(paths_of([main], @after), paths_of(legacy.parts, @after))
  } else if not legacy.parts.is_empty() {
    :split(paths_of(legacy.parts, @after))
  } else if own_heirs.size < legacy.heirs.size or edited.size < similar.size {
    :merged(paths_of(legacy.heirs.keys(), @after))
  } else {
    :gone
  }

  is_blank = content.fingerprint.digest == fingerprints.empty_digest
  is_intact = Set.of(copies).has_all(Set.of(members))
  mergers = if @mergers.get(source) is some(heirs) { paths_of(heirs.keys(), @after) } else { [] }
  Family { members, is_blank, is_intact, stayers, successors: copies + edited, remains, mergers }
}

fn paths_of(contents: [Size], manual: Manual) -> List<Text> {
  contents.flat_map(content => manual.contents[content].paths).sorted()
}
