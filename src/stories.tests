// Drawn reorganizations, with what should become of the translation. That's worked out from what
// the authors did and from the rules in NOTES.md, and uses none of the program's code.
import ./samples { listing, paragraph }

table Folder | prefix: Str {
  top        | ""
  a          | "a/"
  a_b        | "a/b/"
  b          | "b/"
  b_a        | "b/a/"
  c          | "c/"
}

// There are few names, and some are folders' names too, so that paths clash.
type Name = index | intro | a | b | link
data Place { folder: Folder, name: Name }

fn Place.path(self) -> Text { "{@folder.prefix}{@name.name}" }

type History = with_folder | edited_with_folder | moved(Place) | split(Place) | merged | dropped
data Page { place: Place, history: History, is_untranslated: Bool }

table Local | path: Str {
  glossary  | "glossary"
  index     | "index"
  a         | "a"
  added     | "added"
  hidden    | ".hidden"
  link      | "link"
  shot      | "intro/shot"
  empty     | "index/"
}

type Pages = List<Page> where 4 <= it.size <= 14
type Extras = List<(Folder, Local)> where 3 <= it.size <= 10
type Additions = List<Folder> where it.size <= 3

// `folder_moves` says where each Folder's pages go, if they go with it.
pub data Plot { pages: Pages, folder_moves: [Folder; 6], additions: Additions, extras: Extras }

// A person picks one of the extras that are files, and says where it goes, or else that it stays.
data Put { pick: u8, to: Spot? }
data Spot { folder: Folder, name: SpotName }
type SpotName = glossary | index | a | added | fresh
pub type Puts = List<Put> where it.size <= 4

// The originals are written as for `samples.pages`. `endings` has each entry of the translation, in
// order, with the path that it should end at.
// `trails` has each old page that lives on, with the new files that have its text.
pub data Story {
  before: Text,
  after: Text,
  endings: List<(Text, Text)>,
  trails: List<(Text, List<Text>)> = [],
  puts: Map<Text, Text> = Map(),
}

pub fn Story.entries(self) -> List<Text> { @endings.map(((from, _)) => from) }

// Returns why the command should be refused, if it should.
pub fn Story.refusal(self) -> Text? {
  (before, after) = (files_in(@before), files_in(@after))
  is_found =
    before.any((_, text) => after.any((_, other) => text.chars.any(c => other.contains("{c}"))))
  if not is_found { return "AFTER has none of BEFORE's contents" }

  known = (before.keys() + after.keys()).flat_map(path => paths_to(path))
  visible = @entries().filter(path => not path.starts_with(".") and not is_in(path, "_review/"))
  if visible.is_empty() or visible.any(path => paths_to(path).any(step => known.has(step))) {
    return none
  }

  "TRANSLATION doesn't mirror BEFORE"
}

// Returns the paths of an entry and of the folders above it, with no slashes at their ends.
fn paths_to(path: Str) -> List<Text> {
  (folders_above(path)[1..] + [path]).map(step => "{step.trim_suffix("/")}")
}

fn files_in(original: Str) -> Map<Text, Text> {
  Map.of(original.words().list(), word => {
    (path, some(text)) = word.cut('=') else panic("a file has an =")
    ("{path}", "{text}")
  })
}

// `heirs` are the new files that have its text.
data OldPage { path: Text, heirs: List<Text>, ending: Text, is_translated: Bool }
data Original { old_pages: List<OldPage>, before: Map<Text, Text>, after: Map<Text, Text> }

pub fn tell(plot: Plot, drawn_puts: Puts = []) -> Story {
  original = reorganize(plot)
  pages = original.old_pages.filter(page => page.is_translated)
  var entries = pages.map(page => page.path), extras = List<Text>()
  for (folder, local) in plot.extras {
    path = "{folder.prefix}{local.path}"
    is_in_use = entries.any(other => clash(path, other) or is_in(other, path) or is_in(path, other))

    // Going by subfolders, where no file beside it survives, is left to the fixed examples.
    if is_in_use or original.before.has(path) or original.neighbors(path).is_empty() { continue }
    entries.push(path)
    extras.push(path)
  }

  puts = choose_puts(drawn_puts, extras.filter(path => not path.ends_with("/")))
  page_endings = pages.map(page => (page.path, page.ending))
  Story {
    before: listing(original.before),
    after: listing(original.after),
    endings: (page_endings + original.place(extras, puts, pages.map(page => page.ending))).sorted(),
    trails: original.old_pages
      .filter(page => not page.heirs.is_empty())
      .map(page => (page.path, page.heirs)),
    puts,
  }
}

fn choose_puts(drawn: Puts, files: [Text]) -> Map<Text, Text> {
  var puts = Map<Text, Text>()
  if files.is_empty() { return puts }
  for put in drawn {
    from = files[Int(put.pick) % files.size]
    puts[from] = put.to.map(spot => "{spot.folder.prefix}{spot.name.name}") else copy from
  }

  puts
}

// A page whose new path is taken is dropped, and one whose old path is taken never existed.
fn reorganize(plot: Plot) -> Original {
  var before = Map<Text, Text>(), after = Map<Text, Text>()
  var old_pages = List<OldPage>(), hosts = List<Text>()
  for i, page in plot.pages {
    path = page.place.path()
    if not fits(path, before) { continue }
    (first, second, third) = (paragraph(3 * i), paragraph(3 * i + 1), paragraph(3 * i + 2))
    usual = Place { ..page.place, folder: plot.folder_moves[Int(page.place.folder)] }.path()
    to = if page.history is :moved(place) { place.path() } else { usual }
    before[path] = first + second
    var heirs = List<Text>(), ending = held("dropped", path)
    match page.history {
      :with_folder | :edited_with_folder | :moved(_) => if fits(to, after) {
        after[to] = first + second + if page.history is :edited_with_folder { third } else { "" }
        hosts.push(to)
        (heirs, ending) = ([to], to)
      }
      :split(place) => {
        other = place.path()
        if fits(to, after) and fits(other, after) and not clash(to, other) {
          (after[to], after[other]) = (first, second)
          (heirs, ending) = ([to, other], held("split", path))
        }
      }
      :merged => if hosts.last() is some(host) {
        before[path] = first  // It's shorter than the page that takes it in.
        after[host] += first
        (heirs, ending) = ([host], held("merged", path))
      }
      :dropped => {}
    }

    old_pages.push(OldPage { path, heirs, ending, is_translated: not page.is_untranslated })
  }

  for i, folder in plot.additions {
    path = "{folder.prefix}added"
    if fits(path, after) { after[path] = paragraph(50 + i) }
  }

  Original { old_pages, before, after }
}

// `taken` has the paths that the translated pages end at.
fn Original.place(
  self,
  extras: [Text],
  puts: Map<Text, Text>,
  taken: [Text],
) -> List<(Text, Text)> {
  early = extras.filter(path => @after.has(path) and not taken.any(page => clash(path, page)))
  wishes = extras.filter_map(path => {
    to = try (copy puts.get(path) else @wish(path, early))
    rivals = if to == path { copy taken } else { @after.keys() }
    if rivals.any(page => clash(to, page)) { none } else { (path, to) }
  })

  extras.map(path => {
    granted = wishes.first_where(((from, to)) => {
      is_alone = wishes.all(((other, wanted)) => other == from or not clash(to, wanted))
      from == path and (to == from or is_alone)
    })

    (path, if granted is some((_, to)) { to } else { held("unplaced", path) })
  })
}

// `early` has the extras that are already at a path of the new original.
fn Original.wish(self, path: Str, early: [Text]) -> Text? {
  home = @home(path)
  is_beside_early = folders_above(path)
    .any(folder => folder.size > home.size and early.any(file => is_in(file, folder)))
  if early.has(path) or is_beside_early or path.starts_with(".") { return path }

  neighbors = @neighbors(path)
  for folder in Folder.all {
    went_there = neighbors.count(page => page.heirs.all(heir => folder_of(heir) == folder.prefix))
    if went_there > neighbors.size - went_there { return "{folder.prefix}{path[home.size..]}" }
  }

  none
}

fn Original.home(self, path: Str) -> Text {
  folders_above(path).last_where(folder => @before.any((page, _) => is_in(page, folder))) else ""
}

fn Original.neighbors(self, path: Str) -> List<OldPage> {
  @old_pages.filter(page => folder_of(page.path) == @home(path) and not page.heirs.is_empty())
}

// Here a folder is written with its slash, and the top comes first.
pub fn folders_above(path: Str) -> List<Text> {
  var folders: List<Text> = [""]
  for at, byte in path.bytes {
    if byte == '/' { folders.push(path[..at + 1]) }
  }

  folders
}

pub fn folder_of(path: Str) -> Text { folders_above(path).last() else panic("there's the top") }

fn is_in(path: Str, folder: Str) -> Bool { folders_above(path).has(folder) }

// Whether two entries can't both exist. An empty folder, such as "a/", can be shared.
fn clash(one: Str, other: Str) -> Bool {
  (one == other and not one.ends_with("/")) or is_in(one, "{other}/") or is_in(other, "{one}/")
}

fn fits(path: Str, tree: Map<Text, Text>) -> Bool { not tree.any((other, _) => clash(path, other)) }

fn held(pile: Str, path: Str) -> Text { "_review/1/{pile}/{path}" }
