// The runs that have to leave the earlier trees.txt as it was.
import exec { Script }
import server/scenarios { start_command, wait }
import ../main { with_tool }
import ../model { Sky, Universe }
import ./copy_helpers { expect_kept, start_fetching, supply_copies }
import ./helpers { build, lists, rows, saved, table_of }

with scenarios

test "a finder that's missing or always fails leaves the old trees" {
  with_tool(() => {
    Exec.only_scripts = true
    missing = build("a b")
    expect missing.exit_code == 1
      and missing.stderr.starts_with("galaxy-trees: can't run the finder")

    Exec.register("fof", Script { code: 1 })
    failing = build("a b")
    expect failing.exit_code == 1 and failing.stderr.ends_with("no snapshot was readable\n")
    expect saved() == "old trees"
  })
}

test "a finder that prints nothing leaves the old trees" {
  with_tool(() => {
    Exec.register("fof", Script {})
    result = build("a c")
    expect saved() == "old trees"
    expect result.exit_code == 1 and result.stderr.contains("no clumps")
  })
}

test "a run writes trees just if it found a clump, and leaves its kept copies either way" {
  listings = List.filled_by(3, _ => each("", "# none\n\n", "1: 1\njunk\n", "1: 1\n"))
  with_tool(() => {
    finders = listings.map(listing => Script { steps: [:stdout(listing)] })
    process = start_fetching(finders, "--keep-unreadable --flybys --encounters")
    _ = supply_copies(5)
    exit_code = process.wait_for_exit(1m)
    unreadable = [0, 1, 2].filter(number => listings[number].contains("junk"))
    expect_kept(unreadable, process.stderr())
    if listings.has("1: 1\n") {
      expect exit_code == if unreadable.is_empty() { 0 } else { 3 }
      expect rows().size == listings.count(listing => listing == "1: 1\n")
      expect saved() != "old trees" and process.stdout() == table_of([])
    } else {
      expect exit_code == 1 and saved() == "old trees" and process.stdout() == ""
      expect process.stderr().contains("no clumps") == (unreadable.size < 3)
    }
  })
}

test "a run that's stopped leaves the old trees, and blames no snapshot" {
  with_tool(() => {
    lists("a", "1: 1\n")
    lists("b", "1: 1\n", 1h)
    process = start_command("--finder fof --out out a b a")
    wait(1m)
    process.signal(:term)
    expect process.wait_for_exit(1m) == 143
    expect saved() == "old trees" and Exec.signals.has(:term)
    expect process.stderr() == "a: 1 clump\na: 1 clump\ngalaxy-trees: stopped\n"
  })
}

test "whatever fails, trees.txt is the old file or a whole new one" {
  with_tool(() => {
    Exec.register("get", Script {})
    Exec.register("fof", Script { steps: [:stdout("1: 1 2\n"), :stdout("2: 3\n")] })
    result = simulate(() => build("--fetch get --on-disk 2 a b c"))
    if saved() == "old trees" {
      expect result.exit_code is not 0 | 3
      return
    }

    // A fault in the fetcher or the finder makes a snapshot unreadable, and the file says which.
    members: List<(model.ClumpNumber, model.Particle)> = [(1, 1), (1, 2), (2, 3)]
    skies = ["a", "b", "c"].map(name => {
      Sky {
        members: if saved().contains("({name}): unreadable") { none } else { members },
        seconds: 0,
      }
    })

    expect rows() == Universe { skies, look_ahead: 3, min_shared: 1 }.rows()
    if result.exit_code == 0 { expect rows().size == 6 }
  })
}
