// Which clumps a run links, and how it marks their gaps.
import exec { Script }
import server/scenarios
import ../main { with_tool }
import ../model { Few, Sky, Universe }
import ./helpers { build, build_from, lists, printed_for, rows, saved, script_for }

with scenarios

fn expect_model_trees(universe: Universe, on_disk: Few, comparisons: Few, is_listed: Bool) {
  with_tool(() => {
    var arguments = "--on-disk {on_disk} --comparisons {comparisons}"
    arguments.add(" --look-ahead {universe.look_ahead} --min-shared {universe.min_shared}")
    if universe.flybys { arguments.add(" --flybys") }
    if is_listed { arguments.add(" --encounters") }
    for number, sky in universe.skies {
      Exec.register("fof", script_for(sky), ["s{number}"])
      arguments.add(" s{number}")
    }

    result = build(arguments)
    expect result.exit_code == universe.exit_code()
    expect result.stdout == if is_listed { printed_for(universe) } else { "" }
    expect rows() == universe.rows()
  })
}

test "a merger is followed across an unreadable snapshot and a vanished clump" {
  with_tool(() => {
    lists("a", "1: 1 2 3\n2: 4 5\n")
    lists("b", "1: 1 2 3\n")
    Exec.register("fof", Script { code: 7 }, ["c"])
    lists("d", "9: 1 2 3 4 5\n")
    expect build("a b c d").exit_code == 3
    expect saved().contains("\n# snapshot 2 (c): unreadable: the finder exited with 7\n")
    expect rows() == [
      "0 3 9 5 -1 -1 0 -",
      "0 1 1 3 3 9 3 unreadable",
      "0 0 1 3 1 1 3 -",
      "0 0 2 2 3 9 2 unreadable+vanished",
    ]
  })
}

test "by default, a clump may vanish from two readable snapshots but not from three" {
  with_tool(() => {
    lists("seen", "1: 1\n")
    lists("empty", "")
    expect build("seen empty empty seen").exit_code == 0
    expect rows() == ["0 3 1 1 -1 -1 0 -", "0 0 1 1 3 1 1 vanished"]
    expect build("seen empty empty empty seen").exit_code == 0
    expect rows() == ["0 4 1 1 -1 -1 0 -", "1 0 1 1 -1 -1 0 -"]
  })
}

test "a subclump that's listed in its host too leads to itself" {
  with_tool(() => {
    result = build_from(["1: 1 2 3 4 5\n2: 4 5\n", "1: 1 2 3 4 5\n2: 4 5\n"])
    expect result.exit_code == 0 and result.stdout == ""
    expect rows()
      == ["0 1 1 5 -1 -1 0 -", "0 0 1 5 1 1 3 -", "1 1 2 2 -1 -1 0 -", "1 0 2 2 1 2 2 -"]
  })
}

test "a subclump with one of its own may lose a particle to its host, and not merge" {
  with_tool(() => {
    result = build_from([
      "1: 1 2 3 4 5 6 7 8\n2: 4 5 6 7 8\n3: 7 8\n",
      "1: 1 2 3 4 5 6 7 8\n2: 5 6 7 8\n3: 7 8\n",
    ])
    expect result.exit_code == 0 and result.stdout == ""
    expect rows() == [
      "0 1 1 8 -1 -1 0 -",
      "0 0 1 8 1 1 3 -",
      "1 1 2 4 -1 -1 0 -",
      "1 0 2 5 1 2 2 -",
      "2 1 3 2 -1 -1 0 -",
      "2 0 3 2 1 3 2 -",
    ]
  })
}

test "of two clumps with the same particles, the higher number is a tree by itself" {
  with_tool(() => {
    result = build_from(["5: 1 2\n4: 2 1 1 1\n", "9: 1 2\n"])
    expect result.exit_code == 0 and result.stdout == ""
    expect rows() == ["0 1 9 2 -1 -1 0 -", "0 0 4 2 1 9 2 -", "1 0 5 2 -1 -1 0 -"]
  })
}

test "a subclump that dissolves merges into its host" {
  with_tool(() => {
    result = build_from(["1: 1 2 3 4 5 6\n2: 5 6\n", "1: 1 2 3 4 5 6\n"])
    expect result.exit_code == 0 and result.stdout == ""
    expect rows() == ["0 1 1 6 -1 -1 0 -", "0 0 1 6 1 1 4 -", "0 0 2 2 1 1 2 -"]
  })
}

test "identical snapshots never show a merger, however their clumps overlap" (
  members: List<(model.ClumpNumber, model.Particle)>,
  min_shared: Few,
) {
  with_tool(() => {
    sky = Sky { members, seconds: 0 }
    lists("s", sky.listing())
    result = build("--min-shared {min_shared} s s s")
    if members.is_empty() {
      expect result.exit_code == 1 and saved() == "old trees"
      return
    }

    expect result.exit_code == 0
    expect rows().size == 3 * sky.clumps().size
    for row in rows() {
      columns = row.words().list()
      expect columns[5] == columns[2] or columns[5] == "-1"
    }
  })
}

test "the trees and encounters match a plain model, whichever snapshot finishes first" (
  seed: u64,
  look_ahead: Few,
  min_shared: Few,
  on_disk: Few,
  comparisons: Few,
  flybys: Bool,
  is_listed: Bool,
) {
  expect_model_trees(
    Universe { skies: model.random_skies(seed), look_ahead, min_shared, flybys },
    on_disk,
    comparisons,
    is_listed,
  )
}
