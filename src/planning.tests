import ./legs
import ./samples { manual, paragraph }
import ./stories { Plot, Story }

// Returns what happens to each entry: "old>new", "old" if it stays, or "old:reason" if it's held.
// Each of `puts` is written as "old>new" too.
fn planned(before: Str, after: Str, entries: Str, puts: Str = "") -> Text {
  change = tracing.learn(manual(before), manual(after))
  given = Map.of(puts.words().list(), word => {
    (from, some(to)) = word.cut('>') else panic("a put has a >")
    ("{from}", "{to}")
  })

  placements = plan(change, entries.words().map(word => "{word}"), given)
  placements.map(placement => placement.from + suffix(placement)).join(" ")
}

fn suffix(placement: Placement) -> Text {
  match placement.outcome {
    :traced(to) | :carried(to) => if to == placement.from { "" } else { ">{to}" }
    :kept => ""
    :held(:split(_)) => ":split"
    :held(:merged(_)) => ":merged"
    :held(:ambiguous(_)) => ":ambiguous"
    :held(:dropped) => ":dropped"
    :held(:scattered) => ":scattered"
    :held(:orphaned) => ":orphaned"
    :held(:blocked(_)) => ":blocked"
  }
}

test "a file's own move outranks its folder's" {
  before = "a/1=A a/2=B a/3=C"
  expect planned(before, "x/1=A x/2=B y/3=C", "a/1 a/3 a/g") == "a/1>x/1 a/3>y/3 a/g>x/g"
  expect planned(before, "x/1=A x/2=B a/3=C", "a/3 a/g") == "a/3 a/g>x/g"
}

test "pages without one successor are held" {
  expect planned("s=AB d=C m=D n=EF q=G", "1=A 2=B n=EFD 3=G 4=G", "s d m n q")
    == "s:split d:dropped m:merged n q:ambiguous"
}

test "a local folder goes with the folder around it, even if it's empty" {
  expect planned("a/1=A", "x/1=A", "a/shots/big/s a/todo/")
    == "a/shots/big/s>x/shots/big/s a/todo/>x/todo/"
  expect planned("a/1=A b/2=B", "x/1=A x/2=B", "a/ b/") == "a/>x/ b/>x/"
}

test "an extra whose neighbors scattered is held" {
  expect planned("a/1=A a/2=B", each("x/1=A y/2=B", "a/1=A y/2=B"), "a/g a/shots/s")
    == "a/g:scattered a/shots/s:scattered"
}

test "a neighbor whose copies are in several folders carries no extra" {
  expect planned("a/1=I", "x/a=I x/m/b=I x/z=I", "a/g") == "a/g:scattered"
}

test "a rule further up doesn't carry an extra whose neighbors scattered" {
  expect planned("a/1=A a/2=B a/b/3=C a/b/4=D", "x/1=A x/2=B x/b/3=C y/4=D", "a/b/g")
    == "a/b/g:scattered"
}

test "an extra whose neighbors were all dropped is held, unless their folder lives on" {
  expect planned("a/1=A a/b/2=B", "x/1=A", "a/b/g") == "a/b/g:orphaned"
  expect planned("a/1=A a/b/2=B", "x/1=A x/b/3=C", "a/b/g") == "a/b/g>x/b/g"
}

test "hidden extras at the top stay there" {
  expect planned("1=A", "x/1=A", ".git .tx/config g") == ".git .tx/config g>x/g"
}

test "what was already moved by hand stays" {
  expect planned("1=A 2=B", "x/1=A x/2=B", "x/1 x/g 2") == "x/1 x/g 2>x/2"
}

test "an extra at a path that a page is moving to still goes with its neighbors" {
  expect planned("a/1=A b/g=B", "b/1=A a/g=B", "a/g b/g") == "a/g>b/g b/g>a/g"
}

test "an extra gives way to a page, as a file or as a folder" {
  expect planned("a=A", "x=A", "a x") == "a>x x:blocked"
  expect planned("a=A", "x=A", "a x/g") == "a>x x/g:blocked"
  expect planned("a/1=A", "x/1=A", "a/1 x") == "a/1>x/1 x:blocked"
  expect planned("a/1=A", "x/1=A x/g=B", "a/g") == "a/g:blocked"
}

test "an extra that gave way doesn't block others" {
  expect planned("a/1=A", "x/1=A", "a/1 a/g x") == "a/1>x/1 a/g>x/g x:blocked"
}

test "when extras want the same place, only one that's already there gets it" {
  expect planned("a/1=A b/2=B", "x/1=A x/2=B", "a/g b/g") == "a/g:blocked b/g:blocked"
  expect planned("a/1=A b/2=B", "x/1=A x/2=B", "a/g b/g/h") == "a/g:blocked b/g/h:blocked"
  expect planned("a/1=A b/2=B", "b/1=A b/2=B", "a/g b/g") == "a/g:blocked b/g"
}

test "nothing is carried into the program's own folders" {
  expect planned("a/1=A", "1=A", "a/_review/g a/.follow") == "a/_review/g:blocked a/.follow:blocked"
}

test "an extra goes where it's put, whatever its neighbors did, and no other follows it" {
  (entries, put) = ("a/g a/h", "a/g>z/k")
  expect planned("a/1=A", "x/1=A", entries, put) == "a/g>z/k a/h>x/h"
  expect planned("a/1=A a/2=B", "x/1=A y/2=B", entries, put) == "a/g>z/k a/h:scattered"
  expect planned("a/1=A 2=B", "2=B", entries, put) == "a/g>z/k a/h:orphaned"
  expect planned("a/1=A", "x/1=A", entries, "a/g>a/g") == "a/g a/h>x/h"
}

test "an extra that would have stayed can be put elsewhere" {
  expect planned("1=A", "x/1=A", ".a .b", ".a>x/.a") == ".a>x/.a .b"
  expect planned("1=A 2=B", "x/1=A x/2=B", "x/1 x/g", "x/1>y") == "x/1>y x/g"
}

test "an extra can be put in a place that another entry leaves" {
  expect planned("a/1=A", "x/1=A", "a/1 a/g a/h", "a/g>a/h a/h>a/g") == "a/1>x/1 a/g>a/h a/h>a/g"
  to = each("a/1", "a", "a/g/g")
  expect planned("a/1=A", "x/1=A", "a/1 a/g", "a/g>{to}") == "a/1>x/1 a/g>{to}"
}

test "an extra that's put in a taken place is held, and doesn't go with its neighbors" {
  to = each("x/1", "x/2", "x", "x/1/g", ".a", ".a/g", "_review/g", ".follow/journal")
  expect planned("a/1=A", "x/1=A x/2=B", ".a a/1 a/g", "a/g>{to}") == ".a a/1>x/1 a/g:blocked"
}

test "an extra that's put somewhere has the same right to it as one that's carried there" {
  expect planned("a/1=A", "x/1=A", "a/g a/h", each("a/g>x/h", "a/g>z a/h>z"))
    == "a/g:blocked a/h:blocked"
  expect planned("a/1=A", "x/1=A", "a/g x/g", "x/g>x/g") == "a/g:blocked x/g"
  expect planned("a=A", "x=A", "a x", "x>x") == "a>x x:blocked"
}

table Folder | prefix: Str {
  top        | ""
  a          | "a/"
  a_b        | "a/b/"
  b          | "b/"
  b_b        | "b/b/"
}

// Every page has its own contents and name. A page with no new folder is dropped.
type Page { old_folder: Folder, new_folder: Folder?, is_edited: Bool, is_renamed: Bool }
type Pages = List<Page> where it.size <= 26

fn destinations(change: Reorganization, entries: [Text]) -> List<Text?> {
  plan(change, entries).map(placement => placement.destination())
}

test "pages and extras go where a plain reading of the spec puts them" (pages: Pages) {
  var before = "", after = "", entries = List<Text>(), expected = List<Text?>()
  for i, page in pages {
    old_path = "{page.old_folder.prefix}page{i}"
    text = paragraph(i)
    before.add(" {old_path}={text}")
    new_path = page.new_folder.map(
      folder => "{folder.prefix}{if page.is_renamed { "renamed" } else { "page" }}{i}"
    )
    if new_path is some(path) {
      after.add(" {path}={text}")
      if page.is_edited { after.add(text.lower_ascii()) }
    }

    entries.push(old_path)
    expected.push(new_path)
  }

  for home in Folder.all {
    went_to = pages.filter(page => page.old_folder == home).filter_map(page => page.new_folder)
    if went_to.is_empty() { continue }
    favorite = went_to.first_where(
      folder => went_to.count(other => other == folder) > went_to.count(other => other != folder)
    )
    entries.push("{home.prefix}local/{home.name}")
    expected.push(favorite.map(folder => "{folder.prefix}local/{home.name}"))
  }

  expect destinations(tracing.learn(manual(before), manual(after)), entries) == expected
}

fn expect_endings(story: Story) {
  change = tracing.learn(manual(story.before), manual(story.after))
  placements = plan(change, story.entries(), story.puts)
  expect placements.map(placement => (placement.from, legs.final_path(placement, "_review/1")))
    == story.endings
}

test "through splits, merges and clashes, each entry ends where the story says" (plot: Plot) {
  expect_endings(stories.tell(plot))
}

test "with some extras put by hand, each entry ends where the story says" (
  plot: Plot,
  puts: stories.Puts,
) {
  expect_endings(stories.tell(plot, puts))
}
