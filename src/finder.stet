// Runs the outside finder on one snapshot.
import cli
import cores
import error
import exec { any_argument }
import ./catalog { Catalog }

pub data Finder { program: cli.Setting, timeout: Duration }

// The snapshot gave no usable list. It's bridged, whereas any other failure ends the run.
pub data Unreadable { reason: Text }

pub fn Finder.list_clumps(self, snapshot: Str) -> Frozen<Catalog> {
  listing = output_of("finder", "{@program.setting()} {any_argument(snapshot)}", @timeout)
  parsed = cores.compute(() => Frozen.of(catalog.parse(listing))) catch bad {
    fail Unreadable { reason: "line {bad.number} of the finder's output: {bad.problem.message}" }
  }

  parsed else fail error.other("interrupted")
}

fn output_of(role: Str, command: Command, timeout: Duration) -> List<u8> {
  // The program may be a script, and nothing that it starts may outlive its turn.
  options = exec.Start { error: :inherit, group: :tree(0s) }
  run = exec.run(command, options, timeout) catch e {
    if e.reason is :timed_out { fail Unreadable { reason: "the {role} took over {timeout}" } }
    if e.reason is :output_incomplete {
      fail Unreadable { reason: "the {role} left a process running" }
    }

    fail error.other("can't run the {role}: {e}")
  }

  match run.status {
    :exited(0) => run.unchecked_output
    :exited(code) => fail Unreadable { reason: "the {role} exited with {code}" }
    :killed(signal) => fail Unreadable { reason: "the {role} was killed by signal {signal}" }
    else => panic("exec.run fails unless the program ended by itself")
  }
}
