// Carries out one leg. Every step can be repeated, so a leg that was interrupted is just run again.
import file_details
import io
import ./legs { Access, Leg, NewFolder }
import ./names { Move }

// Returns the moves whose file somebody else has removed. The rest are durable by then.
pub fn travel(top: io.Folder, leg: Leg) -> List<Move> {
  claim before rename(_, move) { leg.renames.has(move) }
  claim before io.Folder.remove_folder_if_empty(_, folder, _) { leg.vacated_folders.has(folder) }
  claim if succeeds {
    every move in leg.renames {
      rename(_, move) returned _ or io.Folder.exists(_, move.from) returned false
    }
  }

  targets = names.folders_of(
    leg.renames.map(move => move.to) + leg.new_folders.map(folder => "{folder.path}/")
  )
  sources = names.folders_of(leg.renames.map(move => move.from) + leg.vacated_folders)

  // A file's new name is always made durable first, so that no power cut leaves it with none.
  for folder in leg.new_folders { make_folder(top, folder) }
  sync_folders(top, targets)

  var vanished = List<Move>()
  for move in leg.renames {
    if top.exists(move.from) {
      rename(top, move)
    } else if not top.exists(move.to) {
      vanished.push(move)
    }
  }

  sync_folders(top, targets)
  sync_folders(top, sources)

  for folder in leg.vacated_folders { _ = top.remove_folder_if_empty(folder, durable: false) }
  sync_folders(top, sources)
  vanished
}

// A power cut, or a kill on NFS, can leave a file with both names. Then only the old one has to go.
fn rename(top: io.Folder, move: Move) {
  claim before io.Folder.rename_new(_, from, to, _, _) { from == move.from and to == move.to }
  claim before io.Folder.remove(_, removed, _) {
    removed == move.from and last are_one_file(_, move.from, move.to) returned true
  }

  claim if succeeds {
    io.Folder.rename_new returned _ or io.Folder.remove returned _
  }

  top.rename_new(move.from, move.to, durable: false) catch e {
    if e.reason is not :exists or not are_one_file(top, move.from, move.to) { fail e }
    top.sync(names.parent(move.to))
    top.remove(move.from, durable: false)
  }
}

fn are_one_file(top: io.Folder, path: Str, other_path: Str) -> Bool {
  claim if succeeds and result {
    path != other_path and any io.Folder.stat(_, first) returned some(file) {
      first == path and any io.Folder.stat(_, second) returned some(other) {
        second == other_path and file.device == other.device and file.inode == other.inode
      }
    }
  }

  path != other_path
    and top.stat(path) is some(file)
    and top.stat(other_path) is some(other)
    and file.is_same_file(other)
}

pub fn make_folder(top: io.Folder, folder: NewFolder) {
  top.make_folders(folder.path, mode: folder.access.mode & 0o777, durable: false)

  // Going by its name would change a file that someone had just put in the folder's place.
  set_access(top.subfolder(folder.path), folder.access)
}

// Only root may give a folder away, and some disks have no owners or modes at all. What can't be
// set is left as the system made it.
fn set_access(folder: io.Folder, access: Access) {
  claim never uses files except [file_details.set_metadata]

  if_permitted(() => file_details.set_metadata(folder, user: access.user))
  if_permitted(() => file_details.set_metadata(folder, group: access.group))
  if_permitted(() => file_details.set_metadata(folder, mode: access.mode))
}

fn if_permitted(change: fn() fails io.Error) {
  change() catch io.Error { reason: :denied | :unsupported, .. } {}
}

// Syncs those of the folders that still exist, and the top.
fn sync_folders(top: io.Folder, folders: Set<Text>) {
  top.sync_all(folders.keys().filter(folder => top.stat(folder)?.kind == :folder) + [""])
}
