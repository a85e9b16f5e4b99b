// Every reason for which a snapshot is refused before a run starts. A name that can't be followed
// isn't one: it's left to the fetcher or the finder, and is bridged if they fail on it.
import cli
import io
import system
import ./output { Output, scratch_name }
import ./routes

// A name may only mean something to the fetcher, so its spelling is checked as well as its route.
pub type SnapshotName = cli.File
  where it.text().get(0) is not some('-' | '+'), "can't begin with - or +",
    not it.text().split('/').has(scratch_name), "can't be in a scratch folder, which a run empties"

// Returns what to tell the user, if any snapshot's name leads somewhere that it mustn't.
pub fn reason_to_refuse(snapshots: [SnapshotName], output: Output) -> LogLine? {
  paths = snapshots.map(snapshot => snapshot.path())
  if find_standard_input(paths) is some(at) {
    return "{snapshots[at]} is standard input, so save it as a file first"
  }

  at_risk = find_removed_with(paths, output.scratch_folder)
    else find_replaced_by_trees(paths, output.trees)
    else find_removed_with(paths, output.kept_folder)
  "{snapshots[try at_risk]} is among the files that a run removes or replaces"
}

// Finds a path that leads to standard input, as opposed to the file behind it.
fn find_standard_input(paths: [Path]) -> Int? {
  folders = ["/dev/fd", "/proc/self/fd", "/proc/thread-self/fd"]
  inputs = folders.map(folder => "{routes.follow(folder).end}/0") + ["/dev/stdin"]
  paths.find_where(path => routes.follow(path.display()).stops.any(stop => inputs.has(stop)))
}

// Finds a path that leads into `folder`, even if a link there leads out again. The folder needn't
// exist yet, as the run itself may make it, and a link of that name would be replaced by it.
fn find_removed_with(paths: [Path], folder: Path) -> Int? {
  written = folder.display()
  (parent, some(name)) = written.cut_last('/') else panic("the folder is named from its parent")
  entrance = "{routes.follow("{parent}/").end}/{name}"
  exists = io.exists(folder) catch _ { false }
  paths.find_where(path => routes.follow(path.display()).stops.any(stop => {
    stop == entrance
      or (exists and (io.is_same_file(system.any_path(stop), folder) catch _ { false }))
  }))
}

// trees.txt needs a check of its own, because a save follows links and a removal doesn't. If it's a
// link, the file at the far end is replaced, so what counts is where both names end up, and not
// what they pass. If it's missing, nothing can be lost, since it's saved after the last read.
fn find_replaced_by_trees(paths: [Path], trees: Path) -> Int? {
  if not io.exists(trees) { return none }
  paths.find_where(path => io.is_within(path, trees) catch _ { false })
}
