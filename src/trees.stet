// Reads the three trees. No symbolic link inside them is followed.
import cores
import file_details
import io
import system { FileKind }
import ./fingerprints { Fingerprint, Fingerprinter }
import ./formats
import ./legs { Access }
import ./manuals { Manual }
import ./names
import ./titles

pub data Trees { before: Path, after: Path, translation: Path }

// A repository's own folder only makes sense whole, so it's never entered.
fn is_repository(path: Str) -> Bool { names.ending(path, 1) is ".git" | ".hg" | ".svn" }

fn walk(top: io.Folder) -> List<io.Entry> {
  entries = top.walk(enter: path => not names.is_reserved(path) and not is_repository(path))
  entries.filter(entry => not names.is_reserved(entry.name))
}

pub fn read_original(path: Path) -> Manual {
  top = io.Folder.open_to_read(path)
  files =
    walk(top).filter(entry => entry.stat.kind is not :folder and not is_repository(entry.name))
  found = cores.map(files, file => examine(top, file))
  var manual = Manual()
  for position, (print, title) in take found { manual.add(files[position].name, print, title) }
  manual
}

// Only a page has a title, and no other file has to fit in memory.
fn examine(top: io.Folder, entry: io.Entry) -> (Fingerprint, Text?) {
  if entry.stat.kind is not :file or formats.of(entry.name) is none {
    return (fingerprint(top, entry), none)
  }

  contents = top.read(entry.name)
  (fingerprints.of(contents), titles.of(entry.name, contents))
}

fn fingerprint(top: io.Folder, entry: io.Entry) -> Fingerprint {
  var fingerprinter = Fingerprinter()
  match entry.stat.kind {
    :file => top.open(entry.name).read_with(piece => fingerprinter.add(piece))
    :link =>
      fingerprinter.add(concat([[0], "link to ", file_details.link_target_in(top, entry.name)]))
    else => {}  // Reading a pipe or a device could hang, so it counts as empty.
  }

  fingerprinter.finish()
}

// `entries` are the things that move as a whole: files, links, repositories and empty folders.
// `review` is a folder that no earlier reorganization has left anything in.
pub data Translation {
  entries: List<Text>,
  kinds: Map<Text, FileKind>,
  folders: Map<Text, Access>,
  review: Text,
}

// This opens none of the translation's files.
pub fn read_translation(top: io.Folder) -> Translation {
  found = walk(top)
  parents = Set.of(found.map(entry => "{names.parent(entry.name)}"))
  var entries = List<Text>(), folders: List<Text> = [""]
  for entry in found {
    if entry.stat.kind is not :folder or is_repository(entry.name) {
      entries.push(entry.name)
    } else {
      folders.push(entry.name)
      if not parents.has(entry.name) { entries.push("{entry.name}/") }
    }
  }

  if top.exists(names.review_folder) { folders.push(names.review_folder) }
  Translation {
    entries,
    kinds: Map.of(found, entry => (entry.name, entry.stat.kind)),
    folders: Map.of(folders, folder => (folder, access_to(top, folder))),
    review: unused_review_folder(top),
  }
}

// Whether a translation is empty, or has a file or folder at a path that an original has, apart
// from hidden names and the review folder. Trees that share a path share its first name.
pub fn may_mirror(top: io.Folder, before: Path, after: Path) -> Bool {
  own = top.list_names().filter(name => not name.starts_with(".") and not names.is_reserved(name))
  theirs = Set.of(io.list_names(before) + io.list_names(after))
  own.is_empty() or own.any(name => theirs.has(name))
}

pub fn access_to(top: io.Folder, folder: Str) -> Access {
  details = if folder.is_empty() {
    file_details.metadata_of(top)
  } else {
    file_details.metadata_of(top.subfolder(folder))
  }

  Access { mode: details.mode, user: details.user, group: details.group }
}

fn unused_review_folder(top: io.Folder) -> Text {
  var number = 1
  while top.exists("{names.review_folder}/{number}") { number += 1 }
  "{names.review_folder}/{number}"
}
