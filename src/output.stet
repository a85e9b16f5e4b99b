// The --out folder: what a run keeps there, and how it takes that over from earlier runs.
import cli
import error
import io
import ./copies

pub data Output {
  folder: cli.File,
  trees: Path,
  scratch_folder: Path,  // for the copies that are in use
  kept_folder: Path,     // for the copies that --keep-unreadable keeps
}

pub fn Output.new(folder: cli.File) -> Output {
  top = folder.path()
  Output {
    folder,
    trees: "{top}/trees.txt",
    scratch_folder: scratch_folder_in(top),
    kept_folder: "{top}/galaxy-trees.kept",
  }
}

// The name is written inside a Path, so that it can be checked against the limits in package.stet.
fn scratch_folder_in(top: Path) -> Path { "{top}/.galaxy-trees.scratch" }

pub const scratch_name: Text = scratch_folder_in("out").display().trim_prefix("out/")

// Makes the folder, and keeps other runs out of it until the result is dropped.
pub fn Output.lock(self) -> io.Lock {
  top = @folder.path()
  io.make_folders(top)
  io.lock("{top}/.galaxy-trees.lock", 0s) catch io.Error { reason: :busy, .. } {
    fail error.other("another run is using {@folder}")
  }
}

// Copies that an earlier run kept or left behind would be on top of this run's limit.
pub fn Output.remove_earlier_copies(self) {
  copies.remove(@kept_folder)
  @remove_scratch_folder()
}

pub fn Output.remove_scratch_folder(self) { copies.remove(@scratch_folder) }

// Does the work that may keep copies. If their folder is left empty, as when its only copy had to
// give way, it's then removed, whether or not the work failed.
pub fn Output.leaving_no_empty_kept_folder<R, E>(self, work: fn() -> R fails E) -> R {
  _kept = RemovedIfEmpty { folder: @kept_folder }
  work()
}

unique type RemovedIfEmpty { folder: Path } cleanup remove_if_empty(folder)

// An empty folder is no reason for a run to fail.
fn remove_if_empty(folder: Path) {
  _ = as_cleanup(() => io.remove_folder_if_empty(folder, durable: false)) catch _ {}
}
