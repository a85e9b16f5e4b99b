// These tests run the real main on a simulated machine, with a scripted finder. Those of the
// command line are here, and runs/ has a file for each other subject.
import exec { Script }
import file_details
import io
import system
import server/scenarios {
  CommandResult, read_file, remove_file, run_command, start_command, wait, write_file,
}
import ./runs/helpers { build, folders_in, lists, readable, rows, saved }

with scenarios

// Runs a scene on a machine whose out/trees.txt holds "old trees".
pub fn with_tool(scene: fn()) {
  scenarios.run(main, autostart: false, files: [("out/trees.txt", "old trees")], scene)
}

test "the defaults are the ones that README.md gives" {
  (option, value) =
    each(("--on-disk", 3), ("--comparisons", 2), ("--look-ahead", 3), ("--min-shared", 1))
  with_tool(() => {
    help = run_command("--help").stdout.lines()
    expect help.any(line => line.contains(option) and line.ends_with("({value} by default)"))
  })
}

test "a second run in the same folder is refused" {
  with_tool(() => {
    lists("a", "1: 1\n", 10s)
    first = start_command("--finder fof --out out a")
    wait(1s)
    write_file("out/galaxy-trees.kept/7/h", "particles")
    expect build("a")
      == CommandResult { exit_code: 1, stderr: "galaxy-trees: another run is using out\n" }
    expect read_file("out/galaxy-trees.kept/7/h") == "particles"
    expect first.wait_for_exit(1m) == 0 and rows() == ["0 0 1 1 -1 -1 0 -"]
  })
}

test "a bad command line runs nothing" {
  arguments = each(
    "",
    "--on-disk 0 a",
    "--comparisons 0 a",
    "--look-ahead 0 a",
    "--min-shared 0 a",
    "--timeout 0s a",
    "-- -a",
  )
  with_tool(() => {
    expect build(arguments).exit_code == 2 and Exec.calls.is_empty()
  })
}

test "the limits may be as large as an Int" {
  with_tool(() => {
    lists("a", "1: 1\n")
    most = Int.max_value()
    expect build("--on-disk {most} --comparisons {most} --look-ahead {most} a a").exit_code == 0
  })
}

test "a snapshot in the scratch folder is refused, and not removed" {
  with_tool(() => {
    rescued = "out/.galaxy-trees.scratch/7/h"
    write_file(rescued, "particles")
    result = build("a {rescued}")
    expect result.exit_code == 2 and result.stderr.contains("can't be in a scratch folder")
    expect read_file(rescued) == "particles"
  })
}

test "a link to a snapshot in the scratch folder is refused too" {
  with_tool(() => {
    rescued = "out/.galaxy-trees.scratch/7/h"
    write_file(rescued, "particles")
    file_details.make_symlink("out/.galaxy-trees.scratch/7/h", "h")
    lists("h", "1: 1\n")
    result = build("h")
    expect read_file(rescued) == "particles"
    expect result.exit_code == 2 and result.stderr.contains("h is among the files that a run")
  })
}

test "a snapshot that's the output's trees.txt is refused, and not replaced" {
  with_tool(() => {
    lists("out/trees.txt", "1: 1\n")
    result = build("out/trees.txt")
    expect saved() == "old trees" and result.exit_code == 2
  })
}

// Returns a name that leads to the file, and makes any link that it needs.
fn name_for(folder: Str, file: Str) -> Text {
  match each(0..5) {
    0 => "{folder}/{file}"
    1 => "/here/{folder}/{file}"
    2 => "out/../{folder}/./{file}"
    3 => {
      file_details.make_symlink(system.any_path("{folder}/{file}"), "file-link")
      "file-link"
    }
    else => {
      file_details.make_symlink(system.any_path(folder), "folder-link")
      "folder-link/{file}"
    }
  }
}

test "wherever a snapshot is and however it's named, it's kept, and only refused if it has to be" {
  (folder, file, exit_code) = each(
    ("out/.galaxy-trees.scratch", "h", 2),
    ("out/.galaxy-trees.scratch/1", "h", 2),
    ("out/galaxy-trees.kept", "h", 2),
    ("out/galaxy-trees.kept/1", "h", 2),
    ("other/galaxy-trees.kept/1", "h", 0),
    ("out/galaxy-trees.kept-1", "h", 0),
    ("out", "trees.txt", 2),
    ("out", "trees.txt.1", 0),
    ("out/.galaxy-trees.scratch-1", "h", 0),
    ("archive", "trees.txt", 0),
  )
  options = each("--out out", "--out out-link --fetch get")
  with_tool(() => {
    write_file("out/.galaxy-trees.scratch/0/a", "a killed run's copy")
    write_file("{folder}/{file}", "particles")
    file_details.make_symlink("out", "out-link")
    Exec.register("get", Script {})
    Exec.register("fof", readable())
    result = run_command("--finder fof {options} a {name_for(folder, file)} b")
    expect read_file("{folder}/{file}") == "particles" and result.exit_code == exit_code
  })
}

test "a snapshot is refused if it's a kept link, or a copy that this run might keep" {
  name = each("0/link", "0/link/h", "1/b")
  with_tool(() => {
    write_file("archive/h", "particles")
    if name != "1/b" {
      io.make_folders("out/galaxy-trees.kept/0")
      file_details.make_symlink("/here/archive", "out/galaxy-trees.kept/0/link")
    }

    result = build("a b out/galaxy-trees.kept/{name}")
    expect result.exit_code == 2 and result.stderr.contains("is among the files that a run")
    expect io.exists("out/galaxy-trees.kept/0/link") == (name != "1/b")
  })
}

test "a snapshot is kept if trees.txt is a link to it" {
  with_tool(() => {
    write_file("archive/h", "particles")
    remove_file("out/trees.txt")
    file_details.make_symlink("../archive/h", "out/trees.txt")
    Exec.register("fof", readable())
    result = build(name_for("archive", "h"))
    expect read_file("archive/h") == "particles" and result.exit_code == 2
  })
}

test "a snapshot whose name can't be followed is still bridged" {
  name = each("circle", "closed/b", "a/b", "b".repeat(5000))
  with_tool(() => {
    write_file("a", "particles")
    write_file("closed/b", "particles")
    file_details.chmod("closed", 0)
    file_details.make_symlink("circle", "circle")
    lists("a", "1: 1\n")
    Exec.register("fof", Script { code: 1 }, [name])
    expect build("a {name} a").exit_code == 3
    expect rows() == ["0 2 1 1 -1 -1 0 -", "0 0 1 1 2 1 1 unreadable"]
  })
}

test "the help shows --keep-unreadable, which needs --fetch" {
  with_tool(() => {
    expect run_command("--help").stdout.contains("--keep-unreadable")
    write_file("out/galaxy-trees.kept/7/h", "particles")
    result = build("--keep-unreadable a b")
    expect result.exit_code == 2
      and result.stderr.contains("needs --fetch")
      and Exec.calls.is_empty()
    expect read_file("out/galaxy-trees.kept/7/h") == "particles"
  })
}

// A link to a file, or to the folder that it's in.
data Hop { is_absolute: Bool, is_to_folder: Bool }

// Makes a chain of links, and returns a name that leads through them all to folder/h.
fn name_through(hops: [Hop], folder: Str) -> Text {
  var parent = copy folder, file = "h"
  for number, hop in hops {
    start = if hop.is_absolute { "/here" } else { ".." }
    target = if hop.is_to_folder { "{start}/{parent}" } else { "{start}/{parent}/{file}" }
    io.make_folders("./hop{number}")
    file_details.make_symlink(system.any_path(target), "./hop{number}/link")
    parent = if hop.is_to_folder { "hop{number}/link" } else { "hop{number}" }
    if not hop.is_to_folder { file = "link" }
  }

  "{parent}/{file}"
}

type ChainEnd = no_output_yet | missing | file | link_out | broken_link

test "a chain of links is refused just if it enters a folder that the run removes" (
  hops: List<Hop>,
  end: ChainEnd,
  is_output_linked: Bool,
) {
  (folder, is_removed) = each(
    ("new/galaxy-trees.kept/0", true),
    ("new/.galaxy-trees.scratch/0", true),
    ("new/galaxy-trees.kept-1/0", false),
    ("other/galaxy-trees.kept/0", false),
  )
  with_tool(() => {
    write_file("a", "particles")
    last = system.any_path("{folder}/h")
    if end is not :no_output_yet { write_file("new/trees.txt", "old trees") }
    if end is :file { write_file("{folder}/h", "particles") }
    if end is :link_out | :broken_link {
      io.make_folders(system.any_path(folder))
      file_details.make_symlink(if end is :link_out { "/here/a" } else { "/here/nowhere" }, last)
    }

    file_details.make_symlink(".", "same")
    name = name_through(hops.first_items(5), folder)
    before = (io.stat_no_follow(last), folders_in("new"), read_file("new/trees.txt"))
    lists("a", "1: 1\n")
    Exec.register("fof", Script { code: 1 }, [name])
    out = if is_output_linked { "same/new" } else { "new" }
    result = run_command("--finder fof --out {out} a {name} a")
    expect result.exit_code == if is_removed { 2 } else { 3 }
    if is_removed {
      expect Exec.calls.is_empty()
      expect (io.stat_no_follow(last), folders_in("new"), read_file("new/trees.txt")) == before
    }
  })
}
