// Finds what would stop a job halfway, before anything has moved.
import io
import unix { FileInfo }
import ./legs { Access, Leg }
import ./names

// Fails if the job has to change a folder that this user may not, or that's on another disk.
pub fn check(top: io.Folder, top_path: Path, existing: Map<Text, Access>, route: [Leg]) {
  device = top.stat()?.device
  for folder in changed_folders(route) {
    if not existing.has(folder) { continue }
    if top.stat(folder)?.device != device { fail top.error(folder, :cross_device) }

    path = if folder.is_empty() {
      top_path
    } else {
      top_path.inside(folder) else panic("it was listed")
    }

    if FileInfo.check_access(path, :write) is :failed(reason) { fail top.error(folder, reason) }
  }
}

// Fails if the disk can't hold one of a path's names. The path's folders may not be made yet, so
// each name is looked up at the top.
pub fn check_names(top: io.Folder, path: Str) {
  for name in path.split('/') {
    _ = top.stat(name) catch io.Error { reason: :invalid, .. } { fail top.error(path, :invalid) }
  }
}

// Returns the folders that gain or lose a name.
fn changed_folders(route: [Leg]) -> Set<Text> {
  var folders = Set<Text>()
  for leg in route {
    for folder in leg.new_folders { folders.add(names.parent(folder.path)) }
    for folder in leg.vacated_folders { folders.add(names.parent(folder)) }
    for move in leg.renames {
      folders.add(names.parent(move.from))
      folders.add(names.parent(move.to))
    }
  }

  folders
}
