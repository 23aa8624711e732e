// Decides which old pages have a right to their own paths, where contents alone could mislead.
import ./manuals { Manual }

// A page is `recognized` if the new file at its own path has half of its text. It's also
// `protected` if it has no exact copy elsewhere that it could have gone to.
pub data Tenures { recognized: Set<Text>, protected: Set<Text> }

pub fn Tenures.new(before: Manual, after: Manual, take recognized: Set<Text>) -> Tenures {
  Tenures { protected: protected_among(recognized, before, after), recognized }
}

// Whether an old page may be matched with a new file.
pub fn Tenures.allows(self, from: Str, to: Str) -> Bool {
  from == to or not (@protected.has(to) and @recognized.has(from))
}

// Returns those of the new files that at least one of some identical old pages may be matched with.
pub fn Tenures.open_to(self, members: [Text], paths: [Text]) -> List<Text> {
  own = Set.of(members)
  freest = members.min_by(path => @recognized.has(path)) else panic("a family has members")
  paths.filter(to => own.has(to) or @allows(freest, to))
}

// A copy at a protected path is out of reach, so it doesn't count. That way a whole train of
// versions stays when each catches up with the next.
fn protected_among(recognized: Set<Text>, before: Manual, after: Manual) -> Set<Text> {
  var pending = before.contents.flat_map(content => {
    copies = after.copies_of(content)
    content.paths.filter(path => copies.all(other => other == path))
  })

  var protected = Set<Text>(), protected_copies = List.filled(after.contents.size, 0)
  while pending.pop() is some(path) {
    if not recognized.has(path) or not protected.add(path) { continue }
    now = after.position_at(path) else panic("a recognized page is still there")
    protected_copies[now] += 1
    if protected_copies[now] == after.contents[now].paths.size {
      pending.append(before.copies_of(after.contents[now]))
    }
  }

  protected
}
