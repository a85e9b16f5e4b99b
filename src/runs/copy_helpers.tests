// Stands in for what a fetcher writes, and checks which copies were kept.
import exec { Script }
import file_details
import io
import server/scenarios { read_file, start_command, wait, write_file }
import ./helpers { folders_in }

with scenarios

pub type Mode = Int where 0 <= it <= 0o777

// Leaves what a fetcher might, with links to the archive in among it.
pub fn write_copy(modes: [Mode; 4]) {
  top: Path = "out/.galaxy-trees.scratch/0"
  write_file("{top}/a/parts/0", "particles")
  file_details.make_symlink("/here/archive", "{top}/a/parts/symbolic")
  file_details.make_hard_link("archive/a", "{top}/a/parts/hard")
  file_details.chmod("{top}/a/parts/0", modes[0])
  file_details.chmod("{top}/a/parts", modes[1])
  file_details.chmod("{top}/a", modes[2])
  file_details.chmod(top, modes[3])
}

pub fn scratch_copy(number: Int) -> Text { "out/.galaxy-trees.scratch/{number}/s{number}" }

// Starts a run on s0, s1 and so on, with a script for the finder on each. A fetch takes 10 s.
pub fn start_fetching(finders: [Script], options: Str) -> scenarios.HostProcess {
  Exec.register("get", Script { steps: [:sleep(10s)] })
  for number, script in finders { Exec.register("fof", script, [scratch_copy(number)]) }
  names = List.filled_by(finders.size, number => "s{number}")
  start_command("--finder fof --fetch get --out out {options} {names.join(" ")}")
}

// Scripts can't write files, so this writes each copy for the fetcher, and a log beside it. Returns
// the most snapshots that were on disk at once.
pub fn supply_copies(seconds: Int) -> Int {
  var most = 0
  for _ in 0..seconds {
    wait(1s)
    fetched = folders_in("out/.galaxy-trees.scratch")
    most = max(most, fetched.size + folders_in("out/galaxy-trees.kept").size)
    for number in fetched {
      write_file("out/.galaxy-trees.scratch/{number}/s{number}", "particles {number}")
      write_file("out/.galaxy-trees.scratch/{number}/log", "log {number}")
    }
  }

  most
}

// Just these snapshots' copies are kept, each with its log, and reported in this order.
pub fn expect_kept(numbers: [Int], stderr: Str) {
  expect stderr.lines().filter(line => line.starts_with("kept")).join("\n")
    == numbers.map(number => "kept out/galaxy-trees.kept/{number}/s{number}").join("\n")
  expect io.exists("out/galaxy-trees.kept") == not numbers.is_empty()
  expect folders_in("out/galaxy-trees.kept") == numbers.map(number => "{number}").sorted()
  for number in numbers {
    expect read_file("out/galaxy-trees.kept/{number}/s{number}") == "particles {number}"
    expect read_file("out/galaxy-trees.kept/{number}/log") == "log {number}"
  }
}
