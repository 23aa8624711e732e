import ./samples { listing, manual, paragraph }

fn fates(before: Str, after: Str) -> Text { fates_between(manual(before), manual(after)) }

// Returns each old file's fate, as "old>new" if it was traced.
fn fates_between(before: Manual, after: Manual) -> Text {
  learn(before, after).fates
    .map((path, fate) => match fate {
      :traced(to) => "{path}>{to}"
      :split(parts) => "{path}:split({parts.join(" ")})"
      :merged(into) => "{path}:merged({into.join(" ")})"
      :ambiguous(examples) => "{path}:ambiguous({examples.join(" ")})"
      :dropped => "{path}:dropped"
    })
    .sorted()
    .join(" ")
}

test "contents outrank names" {
  expect fates("a=A b=B", "a=B b=A") == "a>b b>a"
  expect fates("a=AB b=CD", "a=CDY b=ABZ") == "a>b b>a"
  expect fates("a=A b=B", "a=B") == "a:dropped b>a"
}

test "a redirect that's left behind doesn't hide the move" {
  expect fates("a=AB", "a=R x=ABC") == "a>x"
}

test "identical files follow their own folders" {
  expect fates("a/1=A a/i=I b/2=B b/i=I", "b/1=A b/i=I c/2=B c/i=I")
    == "a/1>b/1 a/i>b/i b/2>c/2 b/i>c/i"
}

test "identical files are otherwise told apart by their paths" {
  expect fates("a/i=I b/i=I", "x/b/i=I y/a/i=I") == "a/i>y/a/i b/i>x/b/i"
  expect fates("a=I b=I", "a=I x=I") == "a>a b>x"
  expect fates("a=IJ b=IJ", "a=IJ x=IJK") == "a>a b>x"
  expect fates("a=I b=I", "b=I") == "a:dropped b>b"
  expect fates("a=I", "a=I x/a=I") == "a>a"
}

test "a page that's still in its place doesn't follow a dropped one into an archive" {
  expect fates("d/1=A d/2=B d/3=C", "d/1=A d/2=BZ v1/1=A v1/2=B v1/3=C")
    == "d/1>d/1 d/2>d/2 d/3>v1/3"
}

test "a match is never a toss-up" {
  expect fates("a=I", "x=I y=I z=I") == "a:ambiguous(x z)"
  expect fates("a/i=I b/i=I", "x/i=I") == "a/i:ambiguous(x/i) b/i:ambiguous(x/i)"
}

test "an empty file isn't traced to an unrelated one" {
  expect fates("a/.keep=", "x/.keep=") == "a/.keep:dropped"
  expect fates("a/.keep=", "x/a/.keep=") == "a/.keep>x/a/.keep"
  expect fates("a/.keep= a/1=A", "x/.keep= x/1=A") == "a/.keep>x/.keep a/1>x/1"
}

test "a rewritten file is known by its place" {
  expect fates("a=A", "a=Z") == "a>a"
  expect fates("a/1=A a/2=B", "x/1=A x/2=Z") == "a/1>x/1 a/2>x/2"
  expect fates("a/1=A a/2=B", "x/1=A y/2=Z") == "a/1>x/1 a/2:dropped"
}

test "a copy of another page is never taken for a rewrite" {
  expect fates("a=I x=P y=Q z=R", "a=I x=I y=I z=I") == "a>a x:dropped y:dropped z:dropped"
}

test "a split page stays split even if its path is still in use" {
  expect fates("a=AB", "a=Z x=A y=B") == "a:split(x y)"
  expect fates("a=AB x=C", "x=A y=B") == "a:split(x y) x:dropped"
}

test "a page is split if a fifth of it left, even if no page has half of it" {
  expect fates("a=ABC", "a=Z x=A") == "a:split(x)"
  expect fates("a=ABCDEF", "a=FZ x=AB") == "a:split(a x)"
  expect fates("a=ABCDEF", "a=Z x=A y=B") == "a:split(x y)"
}

test "a page is split even if the whole manual is also kept on one page" {
  expect fates("a=ABC b=D all=ABCD", "a=AB c=C b=D all=ABCDZ") == "a:split(a c) all>all b>b"
}

test "a page that's cut in thirds is split, whether the one-page edition is new or not" {
  before = each("g/a=ABC g/b=D", "g/a=ABC g/b=D all=DABC")
  expect fates(before, "g/x=A g/y=B g/z=C g/b=D all=ABCD").trim_prefix("all>all ")
    == "g/a:split(g/x g/y g/z) g/b>g/b"
}

test "a page is split even if the edition's other pages are new, or live on only there" {
  expect fates("a=ABC", "x=A y=B z=C n=N all=ABCN") == "a:split(x y z)"
  expect fates("a=ABC b=D", "x=A y=B z=C all=ABCD") == "a:split(x y z) b:merged(all)"
}

test "a merged or edited page isn't taken for an edition, even if it's quoted" {
  quotes = each("", "x=A", "x=A y=B")
  expect fates("a=ABC b=D", "m=ABCD {quotes}") == "a>m b:merged(m)"
  expect fates("a=ABC b=D", "m=ABCZ b=D {quotes} z=C") == "a>m b>b"
}

test "a page that kept less than half of its text is still known by its place" {
  expect fates("a=ABC", "a=AYZ") == "a>a"
  expect fates("a/1=ABC a/2=D", "x/1=AYZ x/2=D") == "a/1>x/1 a/2>x/2"
  expect fates("a=ABCDEFGH b=I", "a=ABCY b=HZ") == "a>a b>b"
}

test "in a merge of equals, only a page that kept its place is traced" {
  expect fates("a=A b=B", "x=AB") == "a:merged(x) b:merged(x)"
  expect fates("a=A b=B", "b=AB") == "a:merged(b) b>b"
}

test "pages whose successor turns out to be another's were merged, in any order" {
  before = each("a=AB b=AB c=A", "c=A a=AB b=AB")
  expect fates(before, "b= c=BA") == "a:merged(c) b:merged(c) c>c"
}

table Folder | prefix: Str {
  top        | ""
  a          | "a/"
  a_b        | "a/b/"
  b          | "b/"
}

type History = untouched | edited | moved(Folder) | dropped
data Page { folder: Folder, history: History, copies: Copies }
type Copies = List<Folder> where it.size <= 3
type Pages = List<Page> where 2 <= it.size <= 12

// A page that was edited needs its neighbors' word for it, since it may be a new one that's alike.
test "whatever was copied and moved around it, a page that's in its place stays" (pages: Pages) {
  var before = "", after = ""
  for i, page in pages {
    (path, text) = ("{page.folder.prefix}{i}", paragraph(i))
    before.add(" {path}={text}")
    match page.history {
      :untouched => after.add(" {path}={text}")
      :edited => after.add(" {path}={text}{text.lower_ascii()}")
      :moved(folder) => after.add(" new/{folder.prefix}{i}={text}")
      :dropped => {}
    }

    for folder in Set.of(page.copies) { after.add(" v1/{folder.prefix}{i}={text}") }
  }

  change = learn(manual(before), manual(after))
  for i, page in pages {
    around = pages.filter(other => other.folder.prefix.starts_with(page.folder.prefix))
    in_place =
      around.count(other => other.folder == page.folder and other.history is :untouched | :edited)
    if page.history is :untouched or (page.history is :edited and 2 * in_place > around.size) {
      path = "{page.folder.prefix}{i}"
      expect change.fates[path] == :traced(path)
    }
  }
}

test "a page goes with its folder if a new one in its place is only like it" {
  expect fates("a/1=A a/2=B a/i=IJ", "b/1=A b/2=B b/i=IJ a/i=IJZ") == "a/1>b/1 a/2>b/2 a/i>b/i"
}

// The page that a paragraph of "a" is in afterwards.
type Landing = a | x | y | deleted
type Landings = List<Landing> where 1 <= it.size <= 12

// Returns the text of a page with a paragraph for each landing, and the new files, which each begin
// with what `onto` gives them.
fn spread(landings: [Landing], onto: List<(Text, Text)>) -> (Text, Map<Text, Text>) {
  var whole = "", files = Map.of_pairs(onto)
  for i, landing in landings {
    whole.add(paragraph(i))
    if landing is not :deleted { files.get_or_insert(landing.name, "").add(paragraph(i)) }
  }

  (whole, files)
}

// A few phrases are lost at each cut, so this asks nothing between a sixth and a quarter.
test "wherever a page's paragraphs go, it's split if enough of them left" (
  landings: Landings,
  is_path_in_use: Bool,
) {
  (whole, after) = spread(landings, onto: if is_path_in_use { [("a", "z")] } else { [] })
  living = landings.filter(landing => landing is not :deleted)
  fate = learn(manual("a={whole}"), manual(listing(after))).fates["a"]
  match fate {
    :traced(to) => expect 4 * living.count(landing => landing.name != to) < landings.size
    :split(parts) => expect Set.of(parts) == Set.of(living.map(landing => "{landing.name}"))
    else => expect fate is :dropped and 4 * living.size < landings.size
  }

  (kept, left) =
    (living.count(landing => landing is :a), living.count(landing => landing is not :a))
  if after.has("a") and (left == 0 or (left < kept and 6 * left <= landings.size)) {
    expect fate == :traced("a")
  }
}

test "a one-page edition neither hides a split nor makes one" (drawn: Landings) {
  landings = drawn.filter(landing => landing is not :deleted)
  (whole, after) = spread(landings, onto: [("a", "z")])
  change =
    learn(manual("a={whole} b=bc all={whole}bc"), manual("{listing(after)} b=bc all={whole}bcz"))
  if change.fates["a"] is :traced(to) and not landings.is_empty() {
    expect 4 * landings.count(landing => landing.name != to) < landings.size
  }

  if 6 * landings.count(landing => landing is not :a) <= landings.size {
    expect change.fates["a"] == :traced("a")
  }
}

type Editions = Int where 0 <= it <= 2

// Adds `count` files that each hold all of a manual's text, under a title of their own.
fn with_editions(count: Editions, files: Str) -> Text {
  whole = files.words().map(file => "{file.cut('=').1 else panic("a file has an =")}").join("")
  files + List.filled_by(count, i => " all{i}={i}{whole}").join("")
}

test "whichever versions have one-page editions, a page is split just as it is without them" (
  landings: Landings,
  remains_of_a: Bool,
  old_editions: Editions,
  new_editions: Editions,
) {
  // x is an old page that may take some paragraphs in, and y is a new one.
  var others: List<(Text, Text)> = [("b", "b"), ("x", "mnopqrstuvwxy")]
  if remains_of_a { others.push(("a", "z")) }
  (whole, pages) = spread(landings, onto: others)
  (before, after) = ("a={whole} b=b x=mnopqrstuvwxy", listing(pages))
  plain = learn(manual(before), manual(after)).fates["a"]
  change =
    learn(manual(with_editions(old_editions, before)), manual(with_editions(new_editions, after)))
  if plain is :split(_) or change.fates["a"] is :split(_) { expect change.fates["a"] == plain }
  if old_editions == 1 and new_editions == 1 { expect change.fates["all0"] == :traced("all0") }
}

type Name = a | m | z
type Places = List<(Folder, Name)> where 2 <= it.size <= 8

test "every copy of a page counts, however many there are" (places: Places) {
  copies = Set.of(places.map(((folder, name)) => "{folder.prefix}{name.name}.md")).keys()
  others = List.filled_by(copies.size, i => " {copies[i]}={paragraph(i).lower_ascii()}")
  change =
    learn(manual("old/page=I" + others.join("")), manual(copies.map(path => "{path}=I").join(" ")))
  for path in copies { expect change.fates[path] == :dropped }

  are_together = places.all(((folder, _)) => folder == places[0].0)
  expect (change.folder_moves.neighbors_in("old")?.winner is not none) == are_together
}

// Each # in a pattern such as "a/#=A" becomes a number.
fn numbered(count: Size, pattern: Str) -> Text {
  List.filled_by(count, i => pattern.replace("#", "{i}")).join(" ")
}

test "identical pages that were all split don't each name every part" {
  change = learn(manual(numbered(100, "a/#=AB")), manual(numbered(100, "a/#=A b/#=B")))
  expect change.fates["a/0"] is :split(parts) and parts.size == 10 and parts.has("b/99")
}

table Shape | letters: Str {
  whole     | "AB"
  first     | "A"
  second    | "B"
  longer    | "ABC"
  edited    | "ABZ"
  eroded    | "AYZ"
}

type Shapes = List<Shape> where 1 <= it.size <= 3

fn crowd(top: Str, shapes: [Shape]) -> Text {
  List.filled_by(shapes.size, i => numbered(20, "{top}{i}/#={shapes[i].letters}")).join(" ")
}

test "whatever becomes of many identical pages, each has only a few leads" (
  before: Shapes,
  after: Shapes,
) {
  change = learn(manual(crowd("old", before)), manual(crowd("new", after)))
  for _, fate in change.fates { expect fate.leads().size <= 10 }
}

// A manual's versions side by side. Each starts `lead` edits ahead of the last, and makes `edits`.
data Version { lead: Lead, edits: Edits }
type Lead = Int where 1 <= it <= 2
type Edits = Int where 0 <= it <= 3
type Versions = List<Version> where 2 <= it.size <= 4

fn after_edits(count: Int) -> Text { "ABCDEFGH" + "abcdefghijk"[..count] }

test "versions that only gain text in their places all stay, whichever they come to match" (
  versions: Versions,
) {
  var before = "", after = "", start = 0
  for i, version in versions {
    start += version.lead
    before.add(" v{i}/page={after_edits(start)}")
    after.add(" v{i}/page={after_edits(start + version.edits)}")
  }

  change = learn(manual(before), manual(after))
  for path, fate in change.fates { expect fate == :traced(path) }
  expect change.rewritten.is_empty()
}

test "a page that catches up with another is split only if its own text left" {
  expect fates("s=ABCD d=ABCDE", "s=ABCDE d=ABE d2=CD") == "d:split(d d2) s>s"
  expect fates("s=ABCD d=ABC d2=D", "s=ABC s2=D d=ABCZ d2=D") == "d2>d2 d>d s:split(d2 s s2)"
  expect fates("s=ABCD d=ABC d2=D", "s=ABC d=ABCZ d2=DY") == "d2>d2 d>d s>s"
  expect fates("s=ABCDEFGH d=ABCDEFG", "s=ABCDEFG d=ABCDEFGZ v1=ABCDEFGHY") == "d>d s>s"
}

test "a page that has caught up doesn't push the other into a snapshot of it" {
  text = each("ABC", "ABCDEFGHIJKLMNOPQRST")
  expect fates("s/a={text} d/a={text}x", "s/a={text}x v2/a={text}x d/a={text}xy")
    == "d/a>d/a s/a>s/a"
}

test "lookalikes that swapped and were edited stay, but one that's gone from its path follows" {
  expect fates("a=ABCDEFGHI b=ABCDEFGHJ", "a=ABCDEFGHJY b=ABCDEFGHIZ") == "a>a b>b"
  expect fates("s=ABC d=ABCD", "s=ABCD") == "d>s s:dropped"
  expect fates("s=ABC d=ABCD", "s=ABCDE v1=ABCZ") == "d>s s>v1"
}

// Both versions have up to one page at each of a few paths, and the pages are much alike.
table Wording | letters: Str {
  short       | "ABC"
  longer      | "ABCD"
  longest     | "ABCDE"
  forked      | "ABCF"
  other       | "XY"
  joined      | "ABCXY"
}

type Lookalikes = [Wording?; 5]

fn listing_of(pages: Lookalikes) -> Text {
  var files = ""
  for i, page in pages {
    if page is some(wording) { files.add(" {i}/page={wording.letters}") }
  }

  files
}

test "a page that's still whole in its place, and nowhere else, never gives way to another such" (
  before: Lookalikes,
  after: Lookalikes,
) {
  change = learn(manual(listing_of(before)), manual(listing_of(after)))
  whole = List.filled_by(before.size, i => i).filter(i => {
    before[i] is some(was) and after[i] is some(now) and now.letters.contains(was.letters)
  })

  for i in whole {
    if after.count(page => page == before[i]) > Int(after[i] == before[i]) { continue }
    path = "{i}/page"
    expect whole.all(other => other == i or change.fates["{other}/page"] != :traced(path))

    // Nor is it taken out of the translation, unless another page has its path.
    expect change.fates[path] is :traced(_) or change.fates.any((_, fate) => fate == :traced(path))
  }
}

// Each word is a page, its title and its paragraphs, as in "a.md:Add=ABC".
fn with_titles(files: Str) -> Manual {
  samples.manual_of(samples.pages(files).map(((name, text)) => {
    (path, some(title)) = name.cut(':') else panic("a page has a title")
    ("{path}", "# {title}\n{text}")
  }))
}

fn titled_fates(before: Str, after: Str) -> Text {
  fates_between(with_titles(before), with_titles(after))
}

// Beside these, the template counts for next to nothing.
const template_pages = "c.md:c=TUVWC d.md:d=TUVWD e.md:e=TUVWE"

// Returns the fates of a.md and b.md.
fn template_fates(before: Str, after: Str) -> Text {
  titled_fates("{before} {template_pages}", "{after} {template_pages}").cut_text(" c.md>").0
}

test "a title only keeps a page in place if it's the page's own, and the text is mostly the same" {
  before = "a.md:a=TUVWA b.md:b=TUVWB"
  expect template_fates(before, "b.md:b=TUVWA") == "a.md:merged(b.md) b.md>b.md"
  expect template_fates(before, "b.md:b=TUVWA x.md:x=TUVWB") == "a.md:merged(b.md) b.md>b.md"

  after = each("b.md:z=TUVWA", "b.md:b=TUVWA x.md:b=X", "b.md:b=TUVWAZ", "b.md:b=TUVA")
  expect template_fates(before, after) == "a.md>b.md b.md:dropped"
  expect template_fates("{before} x.md:b=X", "b.md:b=TUVWA") == "a.md>b.md b.md:dropped"
}

test "a page that keeps its title may still be split, and then no other takes its path" {
  expect titled_fates("a.md:a=ABCDEFGHI", "a.md:a=ABCDEFG x.md:x=HI") == "a.md:split(a.md x.md)"
  expect template_fates("a.md:a=TUVWA b.md:b=TUVWBF", "b.md:b=TUVWAF x.md:x=B")
    == "a.md:merged(b.md) b.md:split(b.md x.md)"
}

// All that may happen to a page besides taking in a smaller one. Its first two paragraphs stay.
type Host = plain | copied | twinned
type Remainder = List<Landing> where it.size <= 12
data Merger { host: Host, rest: Remainder, has_folder_moved: Bool, has_footer: Bool }

// Returns both versions. The host gains the paragraph "s", and `small` held `text` and is gone.
fn Merger.versions(self, small: Str, text: Str) -> (Manual, Manual) {
  (folder, footer) =
    (if @has_folder_moved { "h" } else { "g" }, if @has_footer { "fg" } else { "" })
  (rest, parts) = spread(@rest, onto: [("a", "ab")])
  whole = "ab{rest}"
  var before = "g/1=1{footer} g/2=2{footer} g/a={whole}{footer} {small}={text}{footer}"
  var after = "{folder}/1=1{footer} {folder}/2=2{footer}"
  for name, part in parts {
    gained = if name == "a" { "s" } else { "" }
    after.add(" {folder}/{name}={part}{gained}{footer}")
  }

  if @host is :twinned { before.add(" copy/a={whole}{footer}") }
  if @host is not :plain { after.add(" copy/a={whole}{footer}") }
  (manual(before), manual(after))
}

test "whatever else happens to a page, a small one that it absorbs is merged, and changes nothing" (
  merger: Merger,
  has_same_name: Bool,
) {
  small = if has_same_name { "misc/a" } else { "g/small" }
  (before, after) = merger.versions(small, "s")
  (plain_before, plain_after) = merger.versions(small, "t")
  (change, plain) = (learn(before, after), learn(plain_before, plain_after))
  expect change.fates[small] == :merged([if merger.has_folder_moved { "h/a" } else { "g/a" }])
  for path, fate in plain.fates { expect path == small or change.fates[path] == fate }
  expect change.rewritten == plain.rewritten
}

// Each old page has paragraphs of its own, and each of those goes to any of four new files.
type Pieces = List<Set<Spot>> where 1 <= it.size <= 5
type Spot = a | b | c | x

test "a page never leaves its place for a file that took more text from another" (
  pages: [Pieces; 3],
) {
  var before = "", after = Map<Text, Text>()
  for i, pieces in pages {
    before.add(" {Spot.all[i].name}=")
    for j, spots in pieces {
      text = paragraph(5 * i + j)
      before.add(text)
      for spot in spots { after.get_or_insert(spot.name, "").add(text) }
    }
  }

  change = learn(manual(before), manual(listing(after)))
  for i, pieces in pages {
    :traced(to) = change.fates[Spot.all[i].name] else continue
    spot = Spot.from_name(to) else panic("a new file is a spot")
    gifts = pages.map(giver => giver.count(spots => spots.has(spot)))
    expect spot == Spot.all[i] or gifts[i] == gifts.max()
  }
}

test "a small page that keeps its place follows, though it takes in more of a split one" {
  expect fates("a=ABCDE b=F", "a=ABC b=FDE") == "a:split(a b) b>b"
  expect fates("g/a=ABCDE g/b=F", "h/a=ABC h/b=FDE") == "g/a:split(h/a h/b) g/b>h/b"
  expect fates("g/a=ABCDE g/b=F", "g/a=ABC g/c=FDE") == "g/a:split(g/a g/c) g/b:merged(g/c)"
}

test "in a merge of equals, the page that kept its place stays even if it was copied" {
  expect fates("a=A b=B", "a=AB old=A") == "a>a b:merged(a)"
}

test "a page that's dropped doesn't become a new edition of pages that stayed" {
  expect fates("a=ABC b=D", "a=ABC all=ABCD") == "a>a b:merged(all)"
}

test "neither an edition nor a lookalike counts as giving more to a merged or edited page" {
  expect fates("a=AB b=C c=D d=E all=ABCDEFG", "m=ABCDE all=ABCDEFG")
    == "a>m all>all b:merged(m) c:merged(m) d:merged(m)"

  shared = "ABCDEFGHIJKLMNOPQRST"
  expect fates("s={shared}s d={shared}d", "v1={shared}s s={shared}sz") == "d>s s>v1"
}
