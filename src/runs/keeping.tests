// Which copies --keep-unreadable keeps, and how they are reported.
import exec { Script }
import file_details
import io
import server/scenarios { main_host, read_file, remove_file, start_command, wait, write_file }
import ../main { with_tool }
import ../model { Few, Universe }
import ./copy_helpers { Mode, expect_kept, scratch_copy, start_fetching, supply_copies, write_copy }
import ./helpers { folders_in, printed_for, readable, readable_after, rows, saved, script_for }

with scenarios

test "a copy is kept with its log, however the finder failed on it" {
  finder = each(
    Script { code: 1 },
    Script { steps: [:sleep(1h)] },
    Script { steps: [:stdout("junk\n")] },
    Script { steps: [:stdout("1: 1")] },
  )
  with_tool(() => {
    process = start_fetching([readable(), finder, readable()], "--keep-unreadable --timeout 20s")
    _ = supply_copies(5)
    expect process.wait_for_exit(1m) == 3
      and rows() == ["0 2 1 1 -1 -1 0 -", "0 0 1 1 2 1 1 unreadable"]
    expect_kept([1], process.stderr())
  })
}

test "nothing is kept of a snapshot that's readable, or that the fetcher failed on" {
  fetcher = each(Script { steps: [:sleep(10s)], code: 1 }, Script { steps: [:sleep(1h)] })
  with_tool(() => {
    Exec.register("get", fetcher, ["s1"])
    process = start_fetching([readable(), Script { code: 1 }], "--keep-unreadable --timeout 20s")
    _ = supply_copies(5)
    expect process.wait_for_exit(1m) == 3 and saved().contains("(s1): unreadable: the fetcher")
    expect_kept([], process.stderr())
  })
}

test "nothing is kept if the fetcher wrote nothing, or the finder left nothing" {
  was_fetched = each(false, true)
  with_tool(() => {
    process = start_fetching([Script { steps: [:sleep(10s)], code: 1 }], "--keep-unreadable")
    wait(5s)
    if was_fetched { write_file(scratch_copy(0), "particles") }
    wait(10s)
    if was_fetched { remove_file(scratch_copy(0)) } else { write_file("{scratch_copy(0)}.log", "") }
    expect process.wait_for_exit(1m) == 1
    expect_kept([], process.stderr())
  })
}

test "a copy that has another name is kept, and its folder is reported" {
  with_tool(() => {
    process = start_fetching([Script { code: 1 }], "--keep-unreadable")
    wait(5s)
    write_file("{scratch_copy(0)}.0", "particles")
    expect process.wait_for_exit(1m) == 1
    expect process.stderr().lines().has("kept out/galaxy-trees.kept/0")
    expect read_file("out/galaxy-trees.kept/0/s0.0") == "particles"
  })
}

test "a copy is kept whatever its modes, and they stay as they were" (modes: [Mode; 4]) {
  with_tool(() => {
    write_file("archive/a", "particles")
    Exec.register("get", Script { steps: [:sleep(10s)] })
    Exec.register("fof", Script { code: 1 })
    process = start_command("--finder fof --fetch get --out out --keep-unreadable archive/a")
    wait(1s)
    write_copy(modes)
    expect process.wait_for_exit(1m) == 1
    expect process.stderr().contains("\nkept out/galaxy-trees.kept/0")

    main_host().edit_disk(disk => disk.ignores_modes = true)
    top: Path = "out/galaxy-trees.kept/0"
    expect read_file("{top}/a/parts/0") == "particles"
    expect file_details.metadata("{top}/a/parts/0", follow: false)?.mode == modes[0]
    expect file_details.metadata("{top}/a/parts", follow: false)?.mode == modes[1]
    expect file_details.metadata("{top}/a", follow: false)?.mode == modes[2]
  })
}

test "a copy that can't be kept is removed, and the run ends as it would have" {
  denied = each("out/galaxy-trees.kept", "out/galaxy-trees.kept/0")
  with_tool(() => {
    process = start_fetching([Script { code: 1 }, readable()], "--keep-unreadable")
    _ = supply_copies(5)
    main_host().edit_disk(disk => disk.denied = [denied])
    expect process.wait_for_exit(1m) == 3 and rows() == ["0 1 1 1 -1 -1 0 -"]
    main_host().edit_disk(disk => disk.denied = [])
    expect process.stderr().contains("s0: can't keep its copy: ")
    expect not io.exists("out/.galaxy-trees.scratch")
    expect_kept([], process.stderr())
  })
}

test "kept copies are reported in order once the last is in, even if none was readable" {
  with_tool(() => {
    finders =
      List.filled_by(12, number => Script { steps: [:sleep(1s * (24 - 2 * number))], code: 1 })
    process = start_fetching(finders, "--keep-unreadable --on-disk 12")
    _ = supply_copies(33)
    expect io.exists("out/galaxy-trees.kept/1/s1") and not process.stderr().contains("kept")
    expect process.wait_for_exit(1m) == 1 and saved() == "old trees"
    expect_kept(List.filled_by(12, number => number), process.stderr())
  })
}

test "a copy that gives way to the next snapshot is said to be removed, and isn't reported as kept" {
  with_tool(() => {
    process = start_fetching([Script { code: 1 }, readable()], "--keep-unreadable --on-disk 1")
    expect supply_copies(30) == 1 and process.wait_for_exit(1m) == 3
    expect process.stderr().contains("s0: removed its copy, to stay within --on-disk 1\n")
    expect_kept([], process.stderr())
  })
}

test "a run that's stopped leaves what it has kept, but not the copies that were in use" {
  with_tool(() => {
    finders = [Script { code: 1 }, Script { steps: [:sleep(1h)] }]
    process = start_fetching(finders, "--keep-unreadable")
    _ = supply_copies(20)
    process.signal(:term)
    expect process.wait_for_exit(1m) == 143 and not process.stderr().contains("kept")
    expect folders_in("out/galaxy-trees.kept") == ["0"]
    expect read_file("out/galaxy-trees.kept/0/s0") == "particles 0"
    expect folders_in("out/.galaxy-trees.scratch").is_empty()
  })
}

test "an earlier run's kept copies are removed before anything is run, even if they're read-only" {
  option = each("", "--fetch get")
  with_tool(() => {
    write_file("out/galaxy-trees.kept/7/h/part.0", "particles")
    file_details.chmod("out/galaxy-trees.kept/7/h", 0o555)
    Exec.register("get", Script { steps: [:sleep(1m)] })
    Exec.register("fof", readable_after(1m))
    process = start_command("--finder fof {option} --out out a")
    wait(1s)
    expect not io.exists("out/galaxy-trees.kept")
    expect process.wait_for_exit(3m) == 0
  })
}

test "keeping copies changes no trees, encounters or exit code, and doesn't overfill the disk" (
  seed: u64,
  on_disk: Few,
) {
  skies = model.random_skies(seed)
  universe = Universe { skies, look_ahead: 3, min_shared: 1, flybys: true }
  unreadable = List.filled_by(skies.size, i => i).filter(i => skies[i].members is none)
  with_tool(() => {
    finders = skies.map(sky => script_for(sky))
    process = start_fetching(finders, "--keep-unreadable --flybys --encounters --on-disk {on_disk}")
    expect supply_copies(skies.sum(sky => 11 + Int(sky.seconds))) <= on_disk
    expect process.wait_for_exit(1m) == universe.exit_code()
    expect rows() == universe.rows() and process.stdout() == printed_for(universe)
    expect_kept(
      unreadable.filter(i => i == skies.size - 1 or unreadable.first_items(on_disk - 1).has(i)),
      process.stderr(),
    )
  })
}

test "whichever change to the disk fails, a copy that's reported as kept is there" {
  failing = each(0..24)
  with_tool(() => {
    finders = [Script { code: 1 }, Script { code: 1 }, readable()]
    process = start_fetching(finders, "--keep-unreadable --on-disk 2")
    _ = supply_copies(5)
    main_host().edit_disk(disk => disk.failing_changes = [failing])
    exit_code = process.wait_for_exit(2m)
    reported = process.stderr().lines().filter_map(line => copy line.strip_prefix("kept "))
    for path in reported {
      expect read_file(path) == "particles {path[path.size - 1..]}"
    }

    // Unless the run fails, each of the two copies is either kept or said not to be.
    given_up = process.stderr().count("its copy")
    expect exit_code == 1 or (exit_code == 3 and reported.size + given_up == 2)
  })
}
