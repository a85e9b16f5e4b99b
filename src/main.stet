// galaxy-trees --finder PROGRAM --out FOLDER SNAPSHOT...
import cli
import error
import exec
import file_details
import io
import sockets
import tasks
import ./copies
import ./encounters
import ./forest { Forest }
import ./kept_copies { KeptCopies }
import ./matching { MinShared }
import ./messages
import ./moved_links { Moves }
import ./order
import ./output { Output }
import ./pipeline { Pipeline }
import ./programs { Fetcher, Finder }
import ./reader { Reader }
import ./refusals { SnapshotName }
import ./report
import ./schedule { Limit, Limits }

// Links clumps across a simulation's snapshots, and writes their merger trees.
data Options {
  snapshots: Snapshots,       // the snapshots, earliest first
  finder: cli.Setting,        // prints a snapshot's clumps, as lines of "CLUMP: PARTICLE..."
  fetch: cli.Setting?,        // copies a snapshot to disk, given its name and a destination
  out: cli.File,              // where to write trees.txt and keep fetched snapshots
  on_disk: Limit = 3,         // how many snapshots to work on or keep at once
  comparisons: Limit = 2,     // how many comparisons to run at once
  look_ahead: Limit = 3,      // how many readable snapshots to search for a descendant
  min_shared: MinShared = 1,  // how many shared particles a link needs
  timeout: Timeout?,          // call a snapshot unreadable if a program takes longer on it
  flybys: Bool,               // follow a merger that comes out of its host again
  encounters: Bool,           // print a list of the mergers and flybys
  keep_unreadable: Bool,      // keep the copies that the finder fails on, within --on-disk
} where not @keep_unreadable or @fetch is not none, "--keep-unreadable needs --fetch"

Options is cli.Cli {
  snapshots as "SNAPSHOT"
  finder as "--finder PROGRAM"
  fetch as "--fetch PROGRAM"
  out as "--out FOLDER"
  timeout as "--timeout DURATION"
}

type Snapshots = List<SnapshotName> where it.size > 0

type Timeout = Duration where it > 0s, "has to be above 0"

fn Options.snapshot_names(self) -> List<Text> { @snapshots.map(snapshot => copy snapshot.text()) }

fn Options.pipeline(self, output: Output) -> Pipeline {
  timeout = @timeout else forever
  Pipeline {
    snapshots: @snapshot_names(),
    reader: Reader {
      fetcher: if @fetch is some(program) { Fetcher { program, timeout } } else { none },
      finder: Finder { program: @finder, timeout },
      scratch_folder: output.scratch_folder,
      kept_copies: KeptCopies { folder: output.kept_folder },
      keeps_unreadable: @keep_unreadable,
    },
    limits: Limits { on_disk: @on_disk, comparisons: @comparisons, look_ahead: @look_ahead },
    min_shared: @min_shared,
    follows_flybys: @flybys,
  }
}

fn build_trees(options: Options) -> u8 {
  // Only the trees of a whole run are written, and they're right for the options that were given.
  claim before report.write(written, moved, names, _) {
    any Pipeline.run(_) returned progress {
      progress.ends_in(written, moved)
        and progress.follows_flybys == options.flybys
        and progress.schedule.limits.look_ahead == options.look_ahead
        and progress.min_shared == options.min_shared
        and names == options.snapshot_names()
    }
  }

  // A run that finds no clump never replaces the trees.
  claim before io.save_with(_, _, _) {
    any Pipeline.run(_) returned progress {
      any listing in progress.listings { listing is :readable(list) and list.clumps.size > 0 }
    }
  }

  // The list waits until the trees are in place, and a run that can't print it fails.
  claim before io.write_stdout(_) { options.encounters and io.save_with returned _ }
  claim if options.encounters and succeeds {
    after io.save_with(_, _, _) returned _ { io.write_stdout returned _ }
  }

  claim before Pipeline.run(pipeline) {
    pipeline.snapshots == options.snapshot_names()
      and pipeline.limits.on_disk == options.on_disk
      and pipeline.limits.comparisons == options.comparisons
      and (pipeline.reader.fetcher is none) == (options.fetch is none)
      and pipeline.reader.keeps_unreadable == options.keep_unreadable
      and pipeline.reader.finder.timeout == (options.timeout else forever)
      and if pipeline.reader.fetcher is some(fetcher) {
        fetcher.timeout == (options.timeout else forever)
      }
  }

  // The output is only ever replaced whole, and a snapshot is only looked up.
  claim never uses files except [
    io.exists,
    io.is_within,
    io.is_same_file,
    io.real_path,
    file_details.link_target,
    io.make_folders,
    io.lock,
    copies.remove,
    copies.move,
    copies.is_empty,
    io.remove_folder_if_empty,
    io.save_with,
    exec.run,
  ]

  output = Output(options.out)
  if refusals.reason_to_refuse(options.snapshots, output) is some(reason) {
    return cli.report(cli.invalid("galaxy-trees", reason))
  }

  _lock = output.lock()
  snapshots = options.snapshot_names()
  if order.warning(snapshots) is some(warning) { io.print_error("galaxy-trees: {warning}") }

  (trees, moves) = link_clumps(options.pipeline(output), output)
  fail_unless_worth_saving(trees)
  io.save_with(output.trees, add => report.write(trees, moves, snapshots, add))
  if options.encounters { print_encounters(trees, moves) }
  report_unreadable(trees)
}

// Runs the pipeline, and clears the folders of copies before and after it.
fn link_clumps(pipeline: Pipeline, output: Output) -> (Forest, Moves) {
  output.remove_earlier_copies()
  progress = with messages.Unprinted = messages.new_queue() {
    output.leaving_no_empty_kept_folder(() => messages.print_during(() => pipeline.run()))
  }

  // allow(slow-guard): checking that the run is done takes one pass over its snapshots.
  finished = progress.finish()
  output.remove_scratch_folder()
  finished
}

fn fail_unless_worth_saving(trees: Forest) {
  if trees.count_unreadable() == trees.snapshots.size {
    fail error.other("no snapshot was readable")
  }

  if not trees.has_clumps() {
    fail error.other("the finder listed no clumps in any readable snapshot")
  }
}

fn print_encounters(trees: Forest, moves: Moves) {
  io.write_stdout(report.encounter_table(trees, encounters.list(trees, moves))) catch e {
    fail error.other("wrote the trees, but couldn't print the encounters: {e}")
  }
}

// The trees were written, but they bridge a snapshot that the user may want to look at.
const exit_some_unreadable: u8 = 3

// Says how many snapshots the saved trees lack, if any, and returns the exit code.
fn report_unreadable(trees: Forest) -> u8 {
  unreadable = trees.count_unreadable()
  if unreadable == 0 { return 0 }
  io.report(
    exit_some_unreadable,
    "galaxy-trees: wrote the trees without {unreadable} of the {trees.snapshots.size} snapshots",
  )
}

fn main() -> u8 {
  claim never uses files except [build_trees]

  options = cli.read<Options>("galaxy-trees") catch e { return cli.report(e) }

  // A signal cancels the work, which then stops its programs and removes their copies.
  (exit_code, received) = sockets.until_signal([:int, :term, :hup], 30s, () => {
    build_trees(options) catch e {
      if tasks.is_canceled() { return io.report(1, "galaxy-trees: stopped") }
      io.report(1, "galaxy-trees: {e}")
    }
  })

  if received is some(signal) { Signals.exit_with_signal(signal) }
  exit_code
}
