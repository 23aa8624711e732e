// Recognizes a BEFORE that the translation has already left behind, even if files have since been
// added to it, removed from it or edited.
import system
import ./fingerprints { Digest }
import ./manuals { Manual }
import ./tracing { Reorganization }

// A page of the original that lives on elsewhere, or was dropped. `before` is what it held when it
// left, and `after` is what its path holds in the version that was last followed.
pub data Departure { path: Text, leads: List<Text>, before: Digest, after: Digest? }

pub fn Departure.is_drop(self) -> Bool { @leads.is_empty() }

pub fn departures(change: Reorganization, before: Manual, after: Manual) -> List<Departure> {
  claim every path, digest in before.digests() {
    if change.fates.get(path) is some(fate) and fate.leads() != [path] {
      any page in result { page.path == path and page.before == digest }
    }
  }

  new_digests = after.digests()
  before.digests().filter_map((path, digest) => {
    leads = change.fates[path].leads()
    if leads == [path] { return none }
    Departure { path, leads, before: digest, after: copy new_digests.get(path) }
  })
}

// Brings the departures of earlier jobs up to date. A page that has come back is forgotten.
pub fn still_away(earlier: [Departure], after: Manual) -> List<Departure> {
  claim every page in result { page.after == after.digests().get(page.path) }
  claim every page in earlier {
    after.digests().get(page.path) == page.before
      or any kept in result { kept.path == page.path and kept.before == page.before }
  }

  digests = after.digests()
  earlier
    .map(page => Departure { ..page, after: copy digests.get(page.path) })
    .filter(page => page.after != page.before)
}

pub fn restores_a_drop(earlier: [Departure], after: Manual) -> Bool {
  digests = after.digests()
  earlier.any(page => page.is_drop() and digests.get(page.path) == page.before)
}

// Whether a page that has left is still at its old path in this BEFORE. A page that has been edited
// is known by going the same way again. But stray files, such as an editor's backups, are dropped
// time after time, so a second drop only counts where a new page has taken the path.
pub fn is_stale(last: [Departure], before: Manual, change: Reorganization) -> Bool {
  // A page that's still where it was is always noticed, and the last AFTER's own files never are.
  claim if any page in last {
    page.after != page.before and before.digests().get(page.path) == page.before
  } {
    result
  }

  claim if every page in last { before.digests().get(page.path) == page.after } { not result }

  digests = before.digests()
  last.any(departure => {
    digest = digests.get(departure.path) else return false
    goes_again = change.fates[departure.path].leads() == departure.leads
      and (not departure.is_drop() or departure.after is not none)
    digest != departure.after and (digest == departure.before or goes_again)
  })
}

// Returns the first of the translation's entries that's at a path that only BEFORE has.
pub fn left_behind(before: Manual, after: Manual, entries: [Text]) -> Text? {
  claim if result is some(path) {
    entries.has(path) and before.digests().has(path) and not after.digests().has(path)
  } else {
    every path in entries { after.digests().has(path) or not before.digests().has(path) }
  }

  (old_files, new_files) = (before.digests(), after.digests())
  left = entries.filter(path => old_files.has(path) and not new_files.has(path))
  copy left.min_by(path => system.raw_name_bytes(path))
}
