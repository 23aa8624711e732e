// Paths inside a tree, as text such as "guide/intro.md". The top of the tree is "".

pub data Move { from: Text, to: Text }

// The program's own folders, at the top of the translation.
pub const journal_folder = ".follow"
pub const review_folder = "_review"

pub fn is_reserved(path: Str) -> Bool {
  is_within(path, journal_folder) or is_within(path, review_folder)
}

// An empty folder is listed among the files as "a/b/". That reads as a nameless file inside it, so
// it goes wherever a file there would.
pub fn is_empty_folder(path: Str) -> Bool { path.is_empty() or path.ends_with("/") }

// Whether a path lies below a folder other than the top.
pub spec fn is_below(path: [u8], folder: [u8]) -> Bool {
  0 < folder.size < path.size and path[..folder.size] == folder and path[folder.size] == '/'
}

// Whether two entries can't both be on the disk: they're one file, or one needs the other to be a
// folder.
pub spec fn clash(one: Str, other: Str) -> Bool {
  (one == other and not is_empty_folder(one)) or is_below(one, other) or is_below(other, one)
}

pub fn parent(path: Str) -> Str {
  claim result.is_empty() or is_below(path, result)
  claim every folder: Text {
    is_below(path, folder)
      == (not folder.is_empty() and (folder == result or is_below(result, folder)))
  }

  (folder, name) = path.cut_last('/')
  if name is none { "" } else { folder }
}

pub fn join(folder: Str, rest: Str) -> Text {
  if folder.is_empty() { rest } else { "{folder}/{rest}" }
}

// Returns the folders above a path, nearest first, and without the top.
pub fn ancestors(path: Str) -> List<Text> {
  claim every folder: Text { result.has(folder) == is_below(path, folder) }

  var folders = List<Text>(), folder = parent(path)
  while not folder.is_empty() {
    invariant every above: Text {
      is_below(path, above)
        == (folders.has(above)
          or (not above.is_empty() and above == folder)
          or is_below(folder, above))
    }

    folders.push(folder)
    folder = parent(folder)
  }

  folders
}

// Returns every folder that holds one of these paths, apart from the top.
pub fn folders_of(paths: [Text]) -> Set<Text> {
  claim every folder: Text {
    result.has(folder) == any path in paths { is_below(path, folder) }
  }

  var folders = Set<Text>()
  for path in paths { folders.extend(ancestors(path)) }
  folders
}

// Returns where a path ends up when the folder `from`, which is above it, becomes `to`.
pub fn rebase(path: Str, from: Str, to: Str) -> Text {
  claim if from.is_empty() or is_below(path, from) {
    rest = if from.is_empty() { path.bytes } else { path.bytes[from.size + 1..] }
    result.bytes == if to.is_empty() { rest } else { to.bytes + ['/'] + rest }
  }

  if from.is_empty() { return join(to, path) }
  join(to, path.strip_prefix("{from}/") else panic("the path is below the folder"))
}

// Spells a path that a person typed as a listing would. Returns none if it could lead out of the
// tree, or can only name a folder.
pub fn tidy(typed: Str) -> Text? {
  steps = typed.split('/').list()
  if typed.starts_with("/") or steps.has("..") or ending(typed, 1) is "" | "." { return none }
  steps.filter(step => step is not "" | ".").join("/")
}

pub fn depth(path: Str) -> Int { path.count("/") + 1 }

// Returns the last `count` names of a path, or all of it if it has fewer.
pub fn ending(path: Str, count: Size) -> Text { path.split('/').list().last_items(count).join("/") }

// Whether a path is this folder, or lies below it.
pub fn is_within(path: Str, folder: Str) -> Bool {
  folder.is_empty() or path == folder or path.starts_with("{folder}/")
}

// Returns the nearest folder above a path that passes the test, or else the top.
pub fn nearest_folder(path: Str, is_wanted: fn(Str) -> Bool) -> Str {
  var folder = parent(path)
  while not folder.is_empty() and not is_wanted(folder) {
    invariant folder.is_empty() or is_below(path, folder)

    folder = parent(folder)
  }

  folder
}
