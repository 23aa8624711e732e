// Decides which old pages have a right to their own paths, where contents alone could mislead.
import ./fingerprints { Fingerprint }
import ./manuals { Manual }

// A page is `recognized` if the new file at its own path has half of its text. It's also
// `protected` if it has no exact copy elsewhere that it could have gone to. A `titled` page has
// kept a title of its own and most of its text, and is only ever matched with its own path.
pub data Tenures { recognized: Set<Text>, protected: Set<Text>, titled: Set<Text> }

pub fn Tenures.new(before: Manual, after: Manual, take recognized: Set<Text>) -> Tenures {
  protected = protected_among(recognized, before, after)
  Tenures { recognized, protected, titled: titled(before, after) }
}

// Whether an old page may be matched with a new file.
pub fn Tenures.allows(self, from: Str, to: Str) -> Bool {
  if from == to { return true }
  if @titled.has(from) or @titled.has(to) { return false }
  not (@protected.has(to) and @recognized.has(from))
}

// Returns those of the new files that at least one of some identical old pages may be matched with.
pub fn Tenures.open_to(self, members: [Text], paths: [Text]) -> List<Text> {
  own = Set.of(members)
  freest = members.min_by(path => (@titled.has(path), @recognized.has(path)))
    else panic("a family has members")
  paths.filter(to => own.has(to) or @allows(freest, to))
}

// A copy at a protected path is out of reach, so it doesn't count. That way a whole train of
// versions stays when each catches up with the next.
fn protected_among(recognized: Set<Text>, before: Manual, after: Manual) -> Set<Text> {
  var pending = before.contents.flat_map(content => {
    copies = after.copies_of(content)
    content.paths.filter(path => copies.all(other => other == path))
  })

  var protected = Set<Text>(), protected_copies = List.filled(after.contents.size, 0)
  while pending.pop() is some(path) {
    if not recognized.has(path) or not protected.add(path) { continue }
    now = after.position_at(path) else panic("a recognized page is still there")
    protected_copies[now] += 1
    if protected_copies[now] == after.contents[now].paths.size {
      pending.append(before.copies_of(after.contents[now]))
    }
  }

  protected
}

fn titled(before: Manual, after: Manual) -> Set<Text> {
  var bearers = Map<Text, Int>()
  for _, title in before.titles { bearers.increment(title) }
  for _, title in after.titles { bearers.increment(title) }
  Set.of(before.titles.keys().filter(path => {
    title = before.titles[path]
    if bearers[title] != 2 or after.titles.get(path) != title { return false }
    older = before.position_at(path) else panic("a title is a file's")
    newer = after.position_at(path) else panic("a title is a file's")
    share_three_quarters(before.contents[older].fingerprint, after.contents[newer].fingerprint)
  }))
}

// Here a template's phrases count in full.
fn share_three_quarters(older: Fingerprint, newer: Fingerprint) -> Bool {
  common = older.phrases.count(phrase => newer.has(phrase))
  common > 0 and 4 * common >= 3 * max(older.phrases.size, newer.phrases.size)
}
