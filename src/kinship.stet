// Finds where each old content lives on in the new version. That goes by contents alone, except
// where a page has a right to its own path.
//
// A content is what one file holds, or several identical ones, and is named by its position in its
// Manual. Here and in kinship/, an old content is a source, and a new one may be its:
// - heir, if it has half of the source's text, and the source wasn't split;
// - part, if it has some of the text of a source that was split;
// - merger, if it would be a smaller page's heir, but took more text from this source.
import parallel
import ./fingerprints
import ./kinship/editions { Giants }
import ./kinship/evidence { Evidence }
import ./kinship/legacies { Heirs, Legacy, Split }
import ./kinship/merges { Awards }
import ./kinship/phrase_index { PhraseIndex }
import ./manuals { Manual }
import ./tenures { Tenures }

pub data Kinship { families: List<Family>, tenures: Tenures }

// The old files that held one source, and the new files that may be one of them.
pub data Family {
  members: List<Text>,
  is_blank: Bool,
  is_intact: Bool,         // They're all still there, unchanged.
  stayers: List<Text>,     // These members keep their paths in any case.
  successors: List<Text>,  // These are the exact copies and the heirs that a member may follow.
  remains: Remains,
  mergers: List<Text>,
}

// Where the text went, for a member that's left without a successor.
pub type Remains = gone | split(Split) | merged(into: List<Text>)

pub fn Family.is_found(self) -> Bool {
  not @is_blank and not (@stayers.is_empty() and @successors.is_empty() and @remains is :gone)
}

pub fn study(before: Manual, after: Manual) -> Kinship {
  is_fresh = after.contents.map(content => before.copies_of(content).is_empty())
  evidence = Evidence { before: PhraseIndex(before), after: PhraseIndex(after), is_fresh }
  recognized = parallel.map(before.contents, content => content.paths.filter(path => {
    after.position_at(path) is some(own)
      and evidence.is_recognized(content.fingerprint, after.contents[own].fingerprint)
  }))

  tenures = Tenures(before, after, Set.of(recognized.flatten()))
  found = Study(before, after, evidence, tenures)
  is_seeking = List.filled_by(before.contents.size, source => found.is_seeking(source))
  awards = Awards(evidence, before, found.first_looks, is_seeking)
  families = parallel.filled_by(before.contents.size, source => found.family_of(source, awards))
  Kinship { families, tenures }
}

// What's known before the heirs are awarded. Each list has an item for each source.
type Study {
  before: read Manual,
  after: read Manual,
  evidence: read Evidence,
  tenures: read Tenures,
  giants: Giants,
  copies: List<List<Text>>,   // These are the exact copies that its pages may follow.
  is_settled: List<Bool>,     // Its pages are all recognized at their own paths.
  first_looks: List<Legacy>,  // `legacy_of` may yet overrule this.
}

fn Study.new(before: Manual, after: Manual, evidence: Evidence, tenures: Tenures) -> Study {
  copies = before.contents.map(content => tenures.open_to(content.paths, after.copies_of(content)))
  is_settled = before.contents.map(content => tenures.recognized.has_all(Set.of(content.paths)))
  first_looks = parallel.filled_by(before.contents.size, source => {
    content = before.contents[source]
    is_untouched = after.copies_of(content) == content.paths
    if is_untouched {
      Legacy.whole(Heirs {})
    } else {
      legacies.of(evidence, evidence.text_of(source))
    }
  })

  giants = Giants(evidence)
  Study { before, after, evidence, tenures, giants, copies, is_settled, first_looks }
}

// A source needs no heir if it survives as it was, or if its pages are already known to stay.
fn Study.is_seeking(self, source: Size) -> Bool {
  @copies[source].is_empty()
    and not @before.contents[source].paths.all(path => @has_caught_up(source, path))
}

// Whether a protected page's file has become a copy of another source, whose pages can't take it.
// That's what happens to stable/ when it catches up with dev/.
fn Study.has_caught_up(self, source: Size, path: Str) -> Bool {
  own = @protected_content(path) else return false
  @is_settled_rival(@before.position_of(@after.contents[own]), source)
}

// Whether a protected page's file is closest to another source, whose pages can't take it.
fn Study.is_contested(self, source: Size, path: Str, awards: Awards) -> Bool {
  own = @protected_content(path) else return false
  @has_caught_up(source, path) or @is_settled_rival(awards.owner_of(own), source)
}

fn Study.is_settled_rival(self, closest: Size?, source: Size) -> Bool {
  closest is some(rival) and rival != source and @is_settled[rival]
}

// Returns the new content at a page's path, if that page is protected.
fn Study.protected_content(self, path: Str) -> Size? {
  if @tenures.protected.has(path) { @after.position_at(path) } else { none }
}

// The first look takes the fresh content with the most of a text for its main part. Three things
// can make that the wrong one, and hide a split. Those that set more of that look aside come first.
fn Study.legacy_of(self, source: Size, awards: Awards) -> Legacy {
  members = @before.contents[source].paths

  // The main part of a page that has caught up is at its own path. That file isn't fresh, so none
  // of the looks below sees it, and they have nothing to say unless some other member needs them.
  caught_up = members.filter(path => @has_caught_up(source, path))
  if caught_up.first() is some(path) and @after.position_at(path) is some(own) {
    if legacies.split_among_copies(@evidence, source, own) is some(split) { return :split(split) }
    if caught_up.size == members.size { return :whole(Heirs {}) }
  }

  // An edition passes for the main part, and also makes all the text weigh less. So what shows
  // without it outranks even a split that the first look found.
  if @copies[source].size < members.size
      and editions.split_behind(@evidence, @giants, source) is some(split) {
    return :split(split)
  }

  // Otherwise the first look stands, unless it took another page's heir for the main part.
  :whole(heirs) = @first_looks[source] else return @first_looks[source]
  match legacies.split_behind_lost_heirs(@evidence, source, heirs, awards.kept_by(source, heirs)) {
    some(split) => :split(split)
    none => :whole(heirs)
  }
}

fn Study.family_of(self, source: Size, awards: Awards) -> Family {
  content = @before.contents[source]
  (members, copies) = (content.paths, @copies[source])
  family = Family {
    members,
    is_blank: content.fingerprint.digest == fingerprints.empty_digest,
    is_intact: Set.of(copies).has_all(Set.of(members)),
    stayers: [],
    successors: copies,
    remains: :gone,
    mergers: @evidence.after.paths_of(awards.mergers_of(source)),
  }

  heirs = match @legacy_of(source, awards) {
    :split(split) => return Family { ..family, remains: :split(split) }
    :whole(heirs) => heirs
  }

  // Where exact copies account for every member, a similar page is a new one. But if it's at a
  // member's own path, that member was edited, and the copy is an archive of it.
  kept = awards.kept_by(source, heirs)
  similar =
    @evidence.after.paths_of(kept).filter(path => copies.size < members.size or members.has(path))
  edited = @tenures.open_to(members, similar)
  has_lost_an_heir = kept.size < heirs.shares.size or edited.size < similar.size
  Family {
    ..family,
    stayers: members.filter(
      path => @tenures.titled.has(path) or @is_contested(source, path, awards)
    ),
    successors: copies + edited,
    remains: if has_lost_an_heir {
      :merged(@evidence.after.paths_of(heirs.shares.keys()))
    } else {
      :gone
    },
  }
}
