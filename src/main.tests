// These tests run the real main on a simulated machine, with a scripted finder. Those of the
// command line are here, and runs/ has a file for each other subject.
import server/scenarios { CommandResult, read_file, run_command, start_command, wait, write_file }
import ./runs/helpers { build, lists, rows }

with scenarios

// Runs a scene on a machine whose out/trees.txt holds "old trees".
pub fn with_tool(scene: fn()) {
  scenarios.run(main, autostart: false, files: [("out/trees.txt", "old trees")], scene)
}

test "the defaults are the ones that README.md gives" {
  (option, value) =
    each(("--on-disk", 3), ("--comparisons", 2), ("--look-ahead", 3), ("--min-shared", 1))
  with_tool(() => {
    help = run_command("--help").stdout.lines()
    expect help.any(line => line.contains(option) and line.ends_with("({value} by default)"))
  })
}

test "a second run in the same folder is refused" {
  with_tool(() => {
    lists("a", "1: 1\n", 10s)
    first = start_command("--finder fof --out out a")
    wait(1s)
    write_file("out/galaxy-trees.kept/7/h", "particles")
    expect build("a")
      == CommandResult { exit_code: 1, stderr: "galaxy-trees: another run is using out\n" }
    expect read_file("out/galaxy-trees.kept/7/h") == "particles"
    expect first.wait_for_exit(1m) == 0 and rows() == ["0 0 1 1 -1 -1 0 -"]
  })
}

test "a bad command line runs nothing" {
  arguments = each(
    "",
    "--on-disk 0 a",
    "--comparisons 0 a",
    "--look-ahead 0 a",
    "--min-shared 0 a",
    "--timeout 0s a",
    "-- -a",
  )
  with_tool(() => {
    expect build(arguments).exit_code == 2 and Exec.calls.is_empty()
  })
}

test "the limits may be as large as an Int" {
  with_tool(() => {
    lists("a", "1: 1\n")
    most = Int.max_value()
    expect build("--on-disk {most} --comparisons {most} --look-ahead {most} a a").exit_code == 0
  })
}

test "the help shows --keep-unreadable, which needs --fetch" {
  with_tool(() => {
    expect run_command("--help").stdout.contains("--keep-unreadable")
    write_file("out/galaxy-trees.kept/7/h", "particles")
    result = build("--keep-unreadable a b")
    expect result.exit_code == 2
      and result.stderr.contains("needs --fetch")
      and Exec.calls.is_empty()
    expect read_file("out/galaxy-trees.kept/7/h") == "particles"
  })
}
