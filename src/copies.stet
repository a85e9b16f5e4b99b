// Names, removes or moves fetched copies, whatever modes the fetcher gave them.
import file_details
import io

// A copy keeps its snapshot's name, from which a finder may take the format or the number.
pub fn name_for(snapshot: Str) -> Str {
  snapshot.split('/').filter(part => part is not "" | "." | "..").last() else "snapshot"
}

expect name_for("tape:run/snap_7.hdf5") == "snap_7.hdf5"
expect name_for("../snapdir_7/") == "snapdir_7"
expect name_for("..") == "snapshot"

pub fn remove(folder: Path) {
  claim if succeeds { io.remove_tree(path: folder) returned _ }

  // The command's own claim on files lets this function off, so it can't read a copy either.
  claim never uses files except [
    io.remove_tree,
    io.stat_no_follow,
    io.list_names,
    file_details.chmod,
  ]

  io.remove_tree(folder, durable: false) catch io.Error { reason: :denied, .. } {
    // A copy of a read-only folder is read-only too, so what's in it can't be removed as it is.
    if io.stat_no_follow(folder) is some(top) { make_folders_writable(folder, top.device) }
    io.remove_tree(folder, durable: false)
  }
}

// Moves a copy's folder to `parent/number`, in one step, and changes nothing that's in it.
pub fn move(folder: Path, parent: Path, number: Int) {
  claim if succeeds { io.rename(from: folder) returned _ }
  claim never uses files except [io.make_folders, io.rename, file_details.chmod]

  io.make_folders(parent, durable: false)
  destination: Path = "{parent}/{number}"
  io.rename(folder, destination, durable: false) catch io.Error { reason: :denied, .. } {
    // A read-only folder can't be given a new parent.
    file_details.chmod(folder, 0o700)
    io.rename(folder, destination, durable: false)
  }
}

// A folder that can't be listed may have something in it.
pub fn is_empty(folder: Path) -> Bool {
  claim never uses files except [io.list_names]

  io.list_names(folder).is_empty() catch e { e.reason is :missing }
}

// It leaves files, links and other disks alone, since any of those could be an original.
fn make_folders_writable(path: Path, device: Int) {
  stat = io.stat_no_follow(path) else return
  if stat.kind is not :folder or stat.device != device { return }

  file_details.chmod(path, 0o700)
  for name in io.list_names(path) { make_folders_writable("{path}/{name}", device) }
}
