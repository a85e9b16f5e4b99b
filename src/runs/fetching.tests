// How many snapshots are on disk at once, and that their copies are removed.
import exec { Script }
import file_details
import io
import server/scenarios { main_host, read_file, start_command, wait, write_file }
import ../main { with_tool }
import ./copy_helpers { Mode, write_copy }
import ./helpers { build, lists, readable, readable_after, rows, saved }

with scenarios

test "the finder is given the fetched copy, and a snapshot that can't be fetched is bridged" {
  with_tool(() => {
    Exec.register("get", Script {})
    Exec.register("get", Script { code: 4 }, ["tape:run/b"])
    lists("out/.galaxy-trees.scratch/0/a", "1: 1\n")
    lists("out/.galaxy-trees.scratch/2/c", "2: 1\n")
    expect build("--fetch get tape:run/a tape:run/b tape:run/c").exit_code == 3
    expect Exec.calls.has(["get", "tape:run/a", "out/.galaxy-trees.scratch/0/a"])
    expect saved().contains("(tape:run/b): unreadable: the fetcher exited with 4\n")
    expect rows() == ["0 2 2 1 -1 -1 0 -", "0 0 1 1 2 2 1 unreadable"]
  })
}

test "as many snapshots are fetched at once as are allowed, which is three by default" {
  (option, allowed) = each(("", 3), ("--on-disk 1", 1), ("--on-disk 5", 5))
  with_tool(() => {
    Exec.register("get", Script { steps: [:sleep(10s)] })
    Exec.register("fof", readable_after(10s))
    process = start_command("--finder fof --fetch get --out out {option} s s s s s s s s s s")
    wait(5s)

    // A snapshot keeps its place until the finder is done with it too.
    for turns in [1, 1, 2] {
      expect Exec.calls.count(call => call[0] == "get") == turns * allowed
      wait(10s)
    }

    expect process.wait_for_exit(5m) == 0
  })
}

test "a slow snapshot takes up one place, and the others go on" {
  with_tool(() => {
    lists("slow", "1: 1\n", 100s)
    lists("s", "1: 1\n", 10s)
    process = start_command("--finder fof --out out --on-disk 3 slow s s s s s s")
    wait(5s)
    for started in [3, 5, 7] {
      expect Exec.calls.size == started
      wait(10s)
    }

    expect process.wait_for_exit(2m) == 0
  })
}

test "copies that a killed run left are removed before any more are fetched" {
  with_tool(() => {
    write_file("out/.galaxy-trees.scratch/7/h", "particles")
    Exec.register("get", Script { steps: [:sleep(1m)] })
    Exec.register("fof", readable())
    process = start_command("--finder fof --fetch get --out out a")
    wait(1s)
    expect read_file("out/.galaxy-trees.scratch/7/h") is none
    expect process.wait_for_exit(2m) == 0
  })
}

test "a copy that can't be removed ends the run before another is fetched" {
  finder_code = each(0, 1)
  with_tool(() => {
    Exec.register("get", Script { steps: [:sleep(10s)] })
    Exec.register("fof", Script { ..readable(), code: finder_code })
    process = start_command("--finder fof --fetch get --out out --on-disk 1 a b")
    wait(1s)
    write_file("out/.galaxy-trees.scratch/0/a", "particles")
    main_host().edit_disk(disk => disk.denied = ["out/.galaxy-trees.scratch/0/a"])
    expect process.wait_for_exit(1m) == 1 and saved() == "old trees"
    expect Exec.calls.count(call => call[0] == "get") == 1
  })
}

test "a copy of a read-only folder is removed, and the run goes on" {
  with_tool(() => {
    Exec.register("get", Script { steps: [:sleep(10s)] })
    Exec.register("fof", readable())
    process = start_command("--finder fof --fetch get --out out --on-disk 1 snapdir_0 snapdir_1")
    wait(1s)

    // This is what `cp -r` leaves.
    write_file("out/.galaxy-trees.scratch/0/snapdir_0/part.0", "particles")
    file_details.chmod("out/.galaxy-trees.scratch/0/snapdir_0", 0o555)
    expect process.wait_for_exit(1m) == 0
    expect read_file("out/.galaxy-trees.scratch/0/snapdir_0/part.0") is none
  })
}

test "a copy is removed whatever its modes, and the archive keeps its own" (modes: [Mode; 4]) {
  (is_from_killed_run, finder_code) = each((true, 0), (false, 0), (false, 1))
  with_tool(() => {
    write_file("archive/a", "particles")
    file_details.chmod("archive/a", 0o444)
    file_details.chmod("archive", 0o555)
    Exec.register("get", Script { steps: [:sleep(10s)] })
    Exec.register("fof", readable())
    Exec.register("fof", Script { code: finder_code }, ["out/.galaxy-trees.scratch/0/a"])
    if is_from_killed_run { write_copy(modes) }
    process = start_command("--finder fof --fetch get --out out --on-disk 1 archive/a archive/b")
    wait(1s)
    if not is_from_killed_run { write_copy(modes) }

    wait(14s)
    expect io.list_names("out/.galaxy-trees.scratch") == ["1"]
    expect process.wait_for_exit(1m) == 3 * finder_code
    expect file_details.metadata("archive", follow: false)?.mode == 0o555
    expect file_details.metadata("archive/a", follow: false)?.mode == 0o444
  })
}
