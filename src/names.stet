// Paths inside a tree, as text such as "guide/intro.md". The top of the tree is "".

pub data Move { from: Text, to: Text }

// The program's own folders, at the top of the translation.
pub const journal_folder = ".follow"
pub const review_folder = "_review"

pub fn is_reserved(path: Str) -> Bool {
  is_within(path, journal_folder) or is_within(path, review_folder)
}

// An empty folder is listed among the files as "a/b/". That reads as a nameless file inside it, so
// it goes wherever a file there would.
pub fn is_empty_folder(path: Str) -> Bool { path.is_empty() or path.ends_with("/") }

pub fn parent(path: Str) -> Str {
  (folder, name) = path.cut_last('/')
  if name is none { "" } else { folder }
}

pub fn join(folder: Str, rest: Str) -> Text {
  if folder.is_empty() { rest } else { "{folder}/{rest}" }
}

// Returns the folders above a path, nearest first, and without the top.
pub fn ancestors(path: Str) -> List<Text> {
  var folders = List<Text>(), folder = parent(path)
  while not folder.is_empty() {
    folders.push(folder)
    folder = parent(folder)
  }

  folders
}

// Returns every folder that holds one of these paths, apart from the top.
pub fn folders_of(paths: [Text]) -> Set<Text> {
  var folders = Set<Text>()
  for path in paths { folders.extend(ancestors(path)) }
  folders
}

// Returns where a path ends up when the folder `from`, which is above it, becomes `to`.
pub fn rebase(path: Str, from: Str, to: Str) -> Text {
  if from.is_empty() { return join(to, path) }
  join(to, path.strip_prefix("{from}/") else panic("the path is below the folder"))
}

pub fn depth(path: Str) -> Int { path.count("/") + 1 }

// Returns the last `count` names of a path, or all of it if it has fewer.
pub fn ending(path: Str, count: Size) -> Text { path.split('/').list().last_items(count).join("/") }

// Whether a path is this folder, or lies below it.
pub fn is_within(path: Str, folder: Str) -> Bool {
  folder.is_empty() or path == folder or path.starts_with("{folder}/")
}

// Returns the nearest folder above a path that passes the test, or else the top.
pub fn nearest_folder(path: Str, is_wanted: fn(Str) -> Bool) -> Str {
  var folder = parent(path)
  while not folder.is_empty() and not is_wanted(folder) { folder = parent(folder) }
  folder
}
