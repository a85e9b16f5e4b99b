// These tests run the real main on a simulated machine, with a scripted finder. Those of the
// command line are here, and runs/ has a file for each other subject.
import exec { Script }
import file_details
import io
import system
import server/scenarios {
  CommandResult, main_host, read_file, remove_file, run_command, start_command, wait, write_file,
}
import ./model { Few, Universe }
import ./runs/copy_helpers {
  Mode, expect_kept, scratch_copy, start_fetching, supply_copies, write_copy,
}
import ./runs/helpers {
  build, folders_in, lists, printed_for, readable, readable_after, rows, saved, script_for,
}

with scenarios

// Runs a scene on a machine whose out/trees.txt holds "old trees".
pub fn with_tool(scene: fn()) {
  scenarios.run(main, autostart: false, files: [("out/trees.txt", "old trees")], scene)
}

test "the defaults are the ones that README.md gives" {
  (option, value) =
    each(("--on-disk", 3), ("--comparisons", 2), ("--look-ahead", 3), ("--min-shared", 1))
  with_tool(() => {
    help = run_command("--help").stdout.lines()
    expect help.any(line => line.contains(option) and line.ends_with("({value} by default)"))
  })
}

test "a second run in the same folder is refused" {
  with_tool(() => {
    lists("a", "1: 1\n", 10s)
    first = start_command("--finder fof --out out a")
    wait(1s)
    write_file("out/galaxy-trees.kept/7/h", "particles")
    expect build("a")
      == CommandResult { exit_code: 1, stderr: "galaxy-trees: another run is using out\n" }
    expect read_file("out/galaxy-trees.kept/7/h") == "particles"
    expect first.wait_for_exit(1m) == 0 and rows() == ["0 0 1 1 -1 -1 0 -"]
  })
}

test "a bad command line runs nothing" {
  arguments = each(
    "",
    "--on-disk 0 a",
    "--comparisons 0 a",
    "--look-ahead 0 a",
    "--min-shared 0 a",
    "--timeout 0s a",
    "-- -a",
  )
  with_tool(() => {
    expect build(arguments).exit_code == 2 and Exec.calls.is_empty()
  })
}

test "the limits may be as large as an Int" {
  with_tool(() => {
    lists("a", "1: 1\n")
    most = Int.max_value()
    expect build("--on-disk {most} --comparisons {most} --look-ahead {most} a a").exit_code == 0
  })
}

test "a snapshot in the scratch folder is refused, and not removed" {
  with_tool(() => {
    rescued = "out/.galaxy-trees.scratch/7/h"
    write_file(rescued, "particles")
    result = build("a {rescued}")
    expect result.exit_code == 2 and result.stderr.contains("can't be in a scratch folder")
    expect read_file(rescued) == "particles"
  })
}

test "a link to a snapshot in the scratch folder is refused too" {
  with_tool(() => {
    rescued = "out/.galaxy-trees.scratch/7/h"
    write_file(rescued, "particles")
    file_details.make_symlink("out/.galaxy-trees.scratch/7/h", "h")
    lists("h", "1: 1\n")
    result = build("h")
    expect read_file(rescued) == "particles"
    expect result.exit_code == 2 and result.stderr.contains("h is among the files that a run")
  })
}

test "a snapshot that's the output's trees.txt is refused, and not replaced" {
  with_tool(() => {
    lists("out/trees.txt", "1: 1\n")
    result = build("out/trees.txt")
    expect saved() == "old trees" and result.exit_code == 2
  })
}

// Returns a name that leads to the file, and makes any link that it needs.
fn name_for(folder: Str, file: Str) -> Text {
  match each(0..5) {
    0 => "{folder}/{file}"
    1 => "/here/{folder}/{file}"
    2 => "out/../{folder}/./{file}"
    3 => {
      file_details.make_symlink(system.any_path("{folder}/{file}"), "file-link")
      "file-link"
    }
    else => {
      file_details.make_symlink(system.any_path(folder), "folder-link")
      "folder-link/{file}"
    }
  }
}

test "wherever a snapshot is and however it's named, it's kept, and only refused if it has to be" {
  (folder, file, exit_code) = each(
    ("out/.galaxy-trees.scratch", "h", 2),
    ("out/.galaxy-trees.scratch/1", "h", 2),
    ("out/galaxy-trees.kept", "h", 2),
    ("out/galaxy-trees.kept/1", "h", 2),
    ("other/galaxy-trees.kept/1", "h", 0),
    ("out/galaxy-trees.kept-1", "h", 0),
    ("out", "trees.txt", 2),
    ("out", "trees.txt.1", 0),
    ("out/.galaxy-trees.scratch-1", "h", 0),
    ("archive", "trees.txt", 0),
  )
  options = each("--out out", "--out out-link --fetch get")
  with_tool(() => {
    write_file("out/.galaxy-trees.scratch/0/a", "a killed run's copy")
    write_file("{folder}/{file}", "particles")
    file_details.make_symlink("out", "out-link")
    Exec.register("get", Script {})
    Exec.register("fof", readable())
    result = run_command("--finder fof {options} a {name_for(folder, file)} b")
    expect read_file("{folder}/{file}") == "particles" and result.exit_code == exit_code
  })
}

test "a snapshot is refused if it's a kept link, or a copy that this run might keep" {
  name = each("0/link", "0/link/h", "1/b")
  with_tool(() => {
    write_file("archive/h", "particles")
    if name != "1/b" {
      io.make_folders("out/galaxy-trees.kept/0")
      file_details.make_symlink("/here/archive", "out/galaxy-trees.kept/0/link")
    }

    result = build("a b out/galaxy-trees.kept/{name}")
    expect result.exit_code == 2 and result.stderr.contains("is among the files that a run")
    expect io.exists("out/galaxy-trees.kept/0/link") == (name != "1/b")
  })
}

test "an earlier run's kept copies are removed before anything is run, even if they're read-only" {
  option = each("", "--fetch get")
  with_tool(() => {
    write_file("out/galaxy-trees.kept/7/h/part.0", "particles")
    file_details.chmod("out/galaxy-trees.kept/7/h", 0o555)
    Exec.register("get", Script { steps: [:sleep(1m)] })
    Exec.register("fof", readable_after(1m))
    process = start_command("--finder fof {option} --out out a")
    wait(1s)
    expect not io.exists("out/galaxy-trees.kept")
    expect process.wait_for_exit(3m) == 0
  })
}

test "a snapshot is kept if trees.txt is a link to it" {
  with_tool(() => {
    write_file("archive/h", "particles")
    remove_file("out/trees.txt")
    file_details.make_symlink("../archive/h", "out/trees.txt")
    Exec.register("fof", readable())
    result = build(name_for("archive", "h"))
    expect read_file("archive/h") == "particles" and result.exit_code == 2
  })
}

test "a snapshot whose name can't be followed is still bridged" {
  name = each("circle", "closed/b", "a/b", "b".repeat(5000))
  with_tool(() => {
    write_file("a", "particles")
    write_file("closed/b", "particles")
    file_details.chmod("closed", 0)
    file_details.make_symlink("circle", "circle")
    lists("a", "1: 1\n")
    Exec.register("fof", Script { code: 1 }, [name])
    expect build("a {name} a").exit_code == 3
    expect rows() == ["0 2 1 1 -1 -1 0 -", "0 0 1 1 2 1 1 unreadable"]
  })
}

test "a copy is kept with its log, however the finder failed on it" {
  finder = each(
    Script { code: 1 },
    Script { steps: [:sleep(1h)] },
    Script { steps: [:stdout("junk\n")] },
    Script { steps: [:stdout("1: 1")] },
  )
  with_tool(() => {
    process = start_fetching([readable(), finder, readable()], "--keep-unreadable --timeout 20s")
    _ = supply_copies(5)
    expect process.wait_for_exit(1m) == 3
      and rows() == ["0 2 1 1 -1 -1 0 -", "0 0 1 1 2 1 1 unreadable"]
    expect_kept([1], process.stderr())
  })
}

test "nothing is kept of a snapshot that's readable, or that the fetcher failed on" {
  fetcher = each(Script { steps: [:sleep(10s)], code: 1 }, Script { steps: [:sleep(1h)] })
  with_tool(() => {
    Exec.register("get", fetcher, ["s1"])
    process = start_fetching([readable(), Script { code: 1 }], "--keep-unreadable --timeout 20s")
    _ = supply_copies(5)
    expect process.wait_for_exit(1m) == 3 and saved().contains("(s1): unreadable: the fetcher")
    expect_kept([], process.stderr())
  })
}

test "kept copies are reported in order once the last is in, even if none was readable" {
  with_tool(() => {
    finders =
      List.filled_by(12, number => Script { steps: [:sleep(1s * (24 - 2 * number))], code: 1 })
    process = start_fetching(finders, "--keep-unreadable --on-disk 12")
    _ = supply_copies(33)
    expect io.exists("out/galaxy-trees.kept/1/s1") and not process.stderr().contains("kept")
    expect process.wait_for_exit(1m) == 1 and saved() == "old trees"
    expect_kept(List.filled_by(12, number => number), process.stderr())
  })
}

test "a copy that gives way to the next snapshot is said to be removed, and isn't reported as kept" {
  with_tool(() => {
    process = start_fetching([Script { code: 1 }, readable()], "--keep-unreadable --on-disk 1")
    expect supply_copies(30) == 1 and process.wait_for_exit(1m) == 3
    expect process.stderr().contains("s0: removed its copy, to stay within --on-disk 1\n")
    expect_kept([], process.stderr())
  })
}

test "nothing is kept if the fetcher wrote nothing, or the finder left nothing" {
  was_fetched = each(false, true)
  with_tool(() => {
    process = start_fetching([Script { steps: [:sleep(10s)], code: 1 }], "--keep-unreadable")
    wait(5s)
    if was_fetched { write_file(scratch_copy(0), "particles") }
    wait(10s)
    if was_fetched { remove_file(scratch_copy(0)) } else { write_file("{scratch_copy(0)}.log", "") }
    expect process.wait_for_exit(1m) == 1
    expect_kept([], process.stderr())
  })
}

test "a copy that has another name is kept, and its folder is reported" {
  with_tool(() => {
    process = start_fetching([Script { code: 1 }], "--keep-unreadable")
    wait(5s)
    write_file("{scratch_copy(0)}.0", "particles")
    expect process.wait_for_exit(1m) == 1
    expect process.stderr().lines().has("kept out/galaxy-trees.kept/0")
    expect read_file("out/galaxy-trees.kept/0/s0.0") == "particles"
  })
}

test "a copy is kept whatever its modes, and they stay as they were" (modes: [Mode; 4]) {
  with_tool(() => {
    write_file("archive/a", "particles")
    Exec.register("get", Script { steps: [:sleep(10s)] })
    Exec.register("fof", Script { code: 1 })
    process = start_command("--finder fof --fetch get --out out --keep-unreadable archive/a")
    wait(1s)
    write_copy(modes)
    expect process.wait_for_exit(1m) == 1
    expect process.stderr().contains("\nkept out/galaxy-trees.kept/0")

    main_host().edit_disk(disk => disk.ignores_modes = true)
    top: Path = "out/galaxy-trees.kept/0"
    expect read_file("{top}/a/parts/0") == "particles"
    expect file_details.metadata("{top}/a/parts/0", follow: false)?.mode == modes[0]
    expect file_details.metadata("{top}/a/parts", follow: false)?.mode == modes[1]
    expect file_details.metadata("{top}/a", follow: false)?.mode == modes[2]
  })
}

test "a copy that can't be kept is removed, and the run ends as it would have" {
  denied = each("out/galaxy-trees.kept", "out/galaxy-trees.kept/0")
  with_tool(() => {
    process = start_fetching([Script { code: 1 }, readable()], "--keep-unreadable")
    _ = supply_copies(5)
    main_host().edit_disk(disk => disk.denied = [denied])
    expect process.wait_for_exit(1m) == 3 and rows() == ["0 1 1 1 -1 -1 0 -"]
    main_host().edit_disk(disk => disk.denied = [])
    expect process.stderr().contains("s0: can't keep its copy: ")
    expect not io.exists("out/.galaxy-trees.scratch")
    expect_kept([], process.stderr())
  })
}

test "a run that's stopped leaves what it has kept, but not the copies that were in use" {
  with_tool(() => {
    finders = [Script { code: 1 }, Script { steps: [:sleep(1h)] }]
    process = start_fetching(finders, "--keep-unreadable")
    _ = supply_copies(20)
    process.signal(:term)
    expect process.wait_for_exit(1m) == 143 and not process.stderr().contains("kept")
    expect folders_in("out/galaxy-trees.kept") == ["0"]
    expect read_file("out/galaxy-trees.kept/0/s0") == "particles 0"
    expect folders_in("out/.galaxy-trees.scratch").is_empty()
  })
}

test "the help shows --keep-unreadable, which needs --fetch" {
  with_tool(() => {
    expect run_command("--help").stdout.contains("--keep-unreadable")
    write_file("out/galaxy-trees.kept/7/h", "particles")
    result = build("--keep-unreadable a b")
    expect result.exit_code == 2
      and result.stderr.contains("needs --fetch")
      and Exec.calls.is_empty()
    expect read_file("out/galaxy-trees.kept/7/h") == "particles"
  })
}

test "keeping copies changes no trees, encounters or exit code, and doesn't overfill the disk" (
  seed: u64,
  on_disk: Few,
) {
  skies = model.random_skies(seed)
  universe = Universe { skies, look_ahead: 3, min_shared: 1, flybys: true }
  unreadable = List.filled_by(skies.size, i => i).filter(i => skies[i].members is none)
  with_tool(() => {
    finders = skies.map(sky => script_for(sky))
    process = start_fetching(finders, "--keep-unreadable --flybys --encounters --on-disk {on_disk}")
    expect supply_copies(skies.sum(sky => 11 + Int(sky.seconds))) <= on_disk
    expect process.wait_for_exit(1m) == universe.exit_code()
    expect rows() == universe.rows() and process.stdout() == printed_for(universe)
    expect_kept(
      unreadable.filter(i => i == skies.size - 1 or unreadable.first_items(on_disk - 1).has(i)),
      process.stderr(),
    )
  })
}

test "whichever change to the disk fails, a copy that's reported as kept is there" {
  failing = each(0..24)
  with_tool(() => {
    finders = [Script { code: 1 }, Script { code: 1 }, readable()]
    process = start_fetching(finders, "--keep-unreadable --on-disk 2")
    _ = supply_copies(5)
    main_host().edit_disk(disk => disk.failing_changes = [failing])
    exit_code = process.wait_for_exit(2m)
    reported = process.stderr().lines().filter_map(line => copy line.strip_prefix("kept "))
    for path in reported {
      expect read_file(path) == "particles {path[path.size - 1..]}"
    }

    // Unless the run fails, each of the two copies is either kept or said not to be.
    given_up = process.stderr().count("its copy")
    expect exit_code == 1 or (exit_code == 3 and reported.size + given_up == 2)
  })
}

// A link to a file, or to the folder that it's in.
data Hop { is_absolute: Bool, is_to_folder: Bool }

// Makes a chain of links, and returns a name that leads through them all to folder/h.
fn name_through(hops: [Hop], folder: Str) -> Text {
  var parent = copy folder, file = "h"
  for number, hop in hops {
    start = if hop.is_absolute { "/here" } else { ".." }
    target = if hop.is_to_folder { "{start}/{parent}" } else { "{start}/{parent}/{file}" }
    io.make_folders("./hop{number}")
    file_details.make_symlink(system.any_path(target), "./hop{number}/link")
    parent = if hop.is_to_folder { "hop{number}/link" } else { "hop{number}" }
    if not hop.is_to_folder { file = "link" }
  }

  "{parent}/{file}"
}

type ChainEnd = no_output_yet | missing | file | link_out | broken_link

test "a chain of links is refused just if it enters a folder that the run removes" (
  hops: List<Hop>,
  end: ChainEnd,
  is_output_linked: Bool,
) {
  (folder, is_removed) = each(
    ("new/galaxy-trees.kept/0", true),
    ("new/.galaxy-trees.scratch/0", true),
    ("new/galaxy-trees.kept-1/0", false),
    ("other/galaxy-trees.kept/0", false),
  )
  with_tool(() => {
    write_file("a", "particles")
    last = system.any_path("{folder}/h")
    if end is not :no_output_yet { write_file("new/trees.txt", "old trees") }
    if end is :file { write_file("{folder}/h", "particles") }
    if end is :link_out | :broken_link {
      io.make_folders(system.any_path(folder))
      file_details.make_symlink(if end is :link_out { "/here/a" } else { "/here/nowhere" }, last)
    }

    file_details.make_symlink(".", "same")
    name = name_through(hops.first_items(5), folder)
    before = (io.stat_no_follow(last), folders_in("new"), read_file("new/trees.txt"))
    lists("a", "1: 1\n")
    Exec.register("fof", Script { code: 1 }, [name])
    out = if is_output_linked { "same/new" } else { "new" }
    result = run_command("--finder fof --out {out} a {name} a")
    expect result.exit_code == if is_removed { 2 } else { 3 }
    if is_removed {
      expect Exec.calls.is_empty()
      expect (io.stat_no_follow(last), folders_in("new"), read_file("new/trees.txt")) == before
    }
  })
}
