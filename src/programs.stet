// Runs the user's programs, the fetcher and the finder, on one snapshot.
import cli
import cores
import error
import exec { any_argument }
import ./catalog { Catalog }

pub data Fetcher { program: cli.Setting, timeout: Duration }
pub data Finder { program: cli.Setting, timeout: Duration }

// The snapshot gave no usable list. It's bridged, whereas any other failure ends the run.
pub data Unreadable { reason: Text }

pub fn Fetcher.fetch(self, snapshot: Str, destination: Str) {
  command: Command = "{@program.setting()} {any_argument(snapshot)} {any_argument(destination)}"
  _ = output_of("fetcher", command, @timeout)
}

pub fn Finder.list_clumps(self, snapshot: Str) -> Frozen<Catalog> {
  listing = output_of("finder", "{@program.setting()} {any_argument(snapshot)}", @timeout)
  parsed = cores.compute(() => Frozen.of(catalog.parse(listing))) catch bad {
    fail Unreadable { reason: "line {bad.number} of the finder's output: {bad.problem.message}" }
  }

  parsed else fail error.other("interrupted")
}

fn output_of(role: Str, command: Command, timeout: Duration) -> List<u8> {
  // Output is only used if the program exited with 0, and nothing that it started was cut short.
  claim if succeeds {
    last exec.run(_, _, _, _, _, _) returned run
      and run.complete
      and run.status is :exited(0)
      and result == run.unchecked_output
  }

  // The program may be a script, and nothing that it starts may outlive its turn. Its helpers get
  // time to exit, or a race with them would decide whether the snapshot is readable.
  options = exec.Start { error: :inherit, group: :tree(10s) }
  run = exec.run(command, options, timeout) catch e {
    if e.reason is :timed_out { fail Unreadable { reason: "the {role} took over {timeout}" } }
    if e.reason is :output_incomplete {
      fail Unreadable { reason: "the {role} left a process running" }
    }

    fail error.other("can't run the {role}: {e}")
  }

  match run.status {
    :exited(0) => run.unchecked_output
    :exited(code) => fail Unreadable { reason: "the {role} exited with {code}" }
    :killed(signal) => fail Unreadable { reason: "the {role} was killed by signal {signal}" }
    else => panic("exec.run fails unless the program ended by itself")
  }
}
