// The warning about snapshots that may be out of order.
import server/scenarios { start_command, wait }
import ../main { with_tool }
import ../model { Few }
import ./helpers { build, lists, readable, readable_after, saved, table_of }

with scenarios

fn order_warnings(stderr: Str) -> List<Str> {
  stderr.lines().filter(line => line.contains("order"))
}

// Few names can be made from these, so neighbors often have the same words or the same numbers.
data NameParts { is_dump: Bool, run: Few, step: Few, is_padded: Bool }

// The steps are 9, 10 and one that fits no integer type, which sort the other way as text.
fn NameParts.name(self) -> Text {
  word = if @is_dump { "dump" } else { "snap" }
  step = ["9", "10", "01{"0".repeat(40)}"][@step - 1]
  "run{@run}/{word}_{if @is_padded { "00" } else { "" }}{step}.hdf5"
}

test "a shell's order of unpadded names gets a warning, and falling redshifts don't" {
  (names, encounter, warnings) = each(
    ("snap_1 snap_10 snap_2", "flyby 0 2 2 1 1 3 2", 1),
    ("z10 z5 z0", "merger 1 2 2 2 1 3 2", 0),
  )
  with_tool(() => {
    for name in ["snap_1", "snap_2", "z10", "z5"] { lists(name, "1: 1 2 3\n2: 11 12\n") }
    for name in ["snap_10", "z0"] { lists(name, "1: 1 2 3 11 12\n") }
    result = build("--flybys --encounters {names}")
    expect result.exit_code == 0 and result.stdout == table_of([encounter])
    expect order_warnings(result.stderr).size == warnings
  })
}

test "names that both rise and fall get one warning, ahead of the finders, and others get none" (
  first: NameParts,
  rest: List<NameParts>,
) {
  given = [first] + rest.first_items(6)
  var has_rise = false, falls = List<Text>()
  for at in 1..given.size {
    (a, b) = (given[at - 1], given[at])
    if a.is_dump != b.is_dump { continue }
    if (a.run, a.step) < (b.run, b.step) { has_rise = true }
    if (a.run, a.step) > (b.run, b.step) { falls.push("from {a.name()} to {b.name()}") }
  }

  with_tool(() => {
    Exec.register("fof", readable_after(10s))
    process = start_command("--finder fof --out out {given.map(parts => parts.name()).join(" ")}")
    wait(1s)
    early = process.stderr()
    if has_rise and falls.first() is some(fall) {
      expect order_warnings(early) is [warning] and warning.contains(fall)
    } else {
      expect early == ""
    }

    expect process.wait_for_exit(1m) == 0
    expect order_warnings(process.stderr()) == order_warnings(early)
    for number, parts in given {
      expect saved().contains("# snapshot {number} ({parts.name()})")
    }
  })
}

test "every shuffle of a numbered series gets a warning, unless it's in order or reversed" {
  var left: List<Text> = ["s0", "s2", "s10", "s11"], names = List<Text>()
  while not left.is_empty() { names.push(left.remove(each(0..left.size))) }
  given = names.join(" ")
  with_tool(() => {
    Exec.register("fof", readable())
    is_series = given == "s0 s2 s10 s11" or given == "s11 s10 s2 s0"
    expect order_warnings(build(given).stderr).is_empty() == is_series
  })
}
