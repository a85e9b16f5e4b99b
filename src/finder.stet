// Runs the outside programs on one snapshot: the fetcher, if there is one, and then the finder.
import cli
import cores
import error
import exec { any_argument }
import io
import printf
import ./catalog { Catalog }
import ./copies
import ./messages

// Fetched snapshots go in `scratch`, each in a folder of its own. If the finder fails on one and
// `keeps_unreadable` is set, that folder is moved to `kept`.
pub data Finder {
  program: cli.Setting,
  fetcher: cli.Setting?,
  scratch: Path,
  kept: Path,
  keeps_unreadable: Bool,
  timeout: Duration,
}

// The snapshot gave no usable list. It's bridged, whereas any other failure ends the run.
pub data Unreadable { reason: Text, is_kept: Bool = false }

pub fn Finder.list_clumps(self, number: Int, snapshot: Str) -> Frozen<Catalog> {
  // A snapshot only counts as readable if neither program failed, and what was printed was parsed.
  claim if succeeds { output_of never failed }
  claim if succeeds { catalog.parse returned result.value }
  claim before catalog.parse(parsed) { last output_of("finder", _, _) returned parsed }

  // A fetched snapshot gives up its place only once its folder is gone, and nothing can refill it.
  claim if @fetcher is not none and (succeeds or fails Unreadable { is_kept: false, .. }) {
    copies.remove returned _
  }

  claim before output_of(_, _, _) { copies.remove never called and copies.move never called }

  // A copy is only kept on request, if it was fetched and then gave no list.
  claim before copies.move(_, _, _) {
    @keeps_unreadable and output_of(role: "fetcher") returned _ and catalog.parse never returned _
  }

  // It counts as kept just if it was moved, and then nothing is removed.
  claim fails Unreadable { is_kept: true, .. } == copies.move returned _
  claim before copies.remove(_) { copies.move never returned _ }

  match @fetcher {
    some(fetcher) => @run_on_copy(fetcher, snapshot, number, "{@scratch}/{number}")
    none => @run_on(snapshot)
  }
}

// A copy that isn't kept has to be gone before another snapshot takes its place, so a failure to
// remove it ends the run, even if the snapshot was merely unreadable.
fn Finder.run_on_copy(
  self,
  fetcher: cli.Setting,
  snapshot: Str,
  number: Int,
  folder: Path,
) -> Frozen<Catalog> {
  claim if succeeds or fails Unreadable { is_kept: false, .. } {
    io.remove_tree(path: folder) returned _
  }

  io.make_folders(folder, durable: false)
  fetched = "{exec.path_argument(folder)}/{name_of_copy(snapshot)}"
  fetch: Command = "{fetcher.setting()} {any_argument(snapshot)} {any_argument(fetched)}"
  var may_keep = false
  list = {
    _ = output_of("fetcher", fetch, @timeout)

    // A fetcher that wrote nothing is at fault, whatever its exit code.
    may_keep = @keeps_unreadable and not copies.is_empty(folder)
    @run_on(fetched)
  } catch e {
    if e is Unreadable(why) and may_keep and @keep(snapshot, number, folder) {
      fail Unreadable { ..why, is_kept: true }
    }

    as_cleanup(() => copies.remove(folder))
    fail e
  }

  as_cleanup(() => copies.remove(folder))
  list
}

// Returns false if nothing was moved. That mustn't change how the run ends.
fn Finder.keep(self, snapshot: Str, number: Int, folder: Path) -> Bool {
  if copies.is_empty(folder) { return false }
  as_cleanup(() => copies.move(folder, @kept, number)) catch e {
    messages.say("{snapshot}: can't keep its copy: {e}")
    return false
  }

  true
}

pub fn Finder.remove_kept(self, number: Int) {
  claim if succeeds { copies.remove returned _ }

  as_cleanup(() => copies.remove("{@kept}/{number}"))
}

// It names the copy's folder if the copy itself isn't there, as when the finder has unpacked it.
pub fn Finder.report_kept(self, number: Int, snapshot: Str) {
  folder: Path = "{@kept}/{number}"
  named: Path = "{folder}/{name_of_copy(snapshot)}"
  path = [named, folder].first_where(path => io.exists(path) catch _ { false }) else return
  messages.say("kept {printf.replace_control_chars(exec.path_argument(path))}")
}

// A copy keeps its snapshot's name, from which a finder may take the format or the number.
fn name_of_copy(snapshot: Str) -> Str {
  snapshot.split('/').filter(part => part is not "" | "." | "..").last() else "snapshot"
}

expect name_of_copy("tape:run/snap_7.hdf5") == "snap_7.hdf5"
expect name_of_copy("../snapdir_7/") == "snapdir_7"
expect name_of_copy("..") == "snapshot"

fn Finder.run_on(self, snapshot: Str) -> Frozen<Catalog> {
  listing = output_of("finder", "{@program.setting()} {any_argument(snapshot)}", @timeout)
  parsed = cores.compute(() => Frozen.of(catalog.parse(listing))) catch bad {
    fail Unreadable { reason: "line {bad.number} of the finder's output: {bad.problem.message}" }
  }

  parsed else fail error.other("interrupted")
}

fn output_of(role: Str, command: Command, timeout: Duration) -> List<u8> {
  // Output is only used if the program exited with 0, and nothing that it started was cut short.
  claim if succeeds {
    last exec.run(_, _, _, _, _, _) returned run
      and run.complete
      and run.status is :exited(0)
      and result == run.unchecked_output
  }

  // The program may be a script, and nothing that it starts may outlive its turn. Its helpers get
  // time to exit, or a race with them would decide whether the snapshot is readable.
  options = exec.Start { error: :inherit, group: :tree(10s) }
  run = exec.run(command, options, timeout) catch e {
    if e.reason is :timed_out { fail Unreadable { reason: "the {role} took over {timeout}" } }
    if e.reason is :output_incomplete {
      fail Unreadable { reason: "the {role} left a process running" }
    }

    fail error.other("can't run the {role}: {e}")
  }

  match run.status {
    :exited(0) => run.unchecked_output
    :exited(code) => fail Unreadable { reason: "the {role} exited with {code}" }
    :killed(signal) => fail Unreadable { reason: "the {role} was killed by signal {signal}" }
    else => panic("exec.run fails unless the program ended by itself")
  }
}
