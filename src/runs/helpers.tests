// What the tests of whole runs share. Their finder is called fof, and their fetcher is called get.
import exec { Script }
import io
import server/scenarios { CommandResult, read_file, run_command }
import ../model { Sky, Universe }

with scenarios

// A finder that lists one clump.
pub fn readable() -> Script { Script { steps: [:stdout("1: 1\n")] } }

pub fn readable_after(delay: Duration) -> Script {
  Script { steps: [:sleep(delay), :stdout("1: 1\n")] }
}

// A finder that takes as long as the sky says, and fails if it's unreadable.
pub fn script_for(sky: Sky) -> Script {
  Script {
    steps: [:sleep(1s * Int(sky.seconds)), :stdout(sky.listing())],
    code: if sky.members is none { 1 } else { 0 },
  }
}

// Has the finder print this listing for this snapshot.
pub fn lists(snapshot: Str, listing: Str, delay: Duration = 1s) {
  Exec.register("fof", Script { steps: [:sleep(delay), :stdout(listing)] }, [snapshot])
}

pub fn build(arguments: Str) -> CommandResult { run_command("--finder fof --out out {arguments}") }

// Runs the command on a snapshot for each listing. The snapshots are named s0, s1 and so on.
pub fn build_from(listings: [Str], options: Str = "") -> CommandResult {
  names = List.filled_by(listings.size, number => "s{number}")
  for number, listing in listings { lists(names[number], listing) }
  build("{options} {names.join(" ")}")
}

pub fn saved() -> Text { read_file("out/trees.txt") else panic("trees.txt is gone") }

pub fn rows() -> List<Text> {
  saved().lines().filter(line => not line.starts_with("#")).map(line => copy line)
}

// What --encounters prints.
pub fn table_of(encounters: [Text]) -> Text {
  heading = "# kind snapshot clump peak host_snapshot host_clump host_peak shared\n"
  heading + encounters.map(row => "{row}\n").join("")
}

pub fn printed_for(universe: Universe) -> Text {
  if universe.exit_code() == 1 { "" } else { table_of(universe.encounters()) }
}

pub fn folders_in(parent: Path) -> List<Text> {
  io.list_names(parent) catch io.Error { reason: :missing, .. } { [] }
}
