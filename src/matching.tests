// Shows each match as "FROM>TO:SHARED".
fn matches(earlier: Str, later: Str, min_shared: MinShared = 1) -> Text {
  source = catalog.parse(earlier)
  sought = Set.of(source.clumps.map(clump => clump.id))
  found = best_matches(source, catalog.parse(later), sought, min_shared)
  found.map((from, best) => "{from}>{best.clump}:{best.shared}").sorted().join(" ")
}

test "a clump that splits follows most of its particles" {
  expect matches("1: 1 2 3 4 5\n", "1: 1 2\n2: 3 4 5 6\n") == "1>2:3"
}

test "two clumps can merge into one" {
  expect matches("1: 1 2\n2: 3\n", "7: 1 2 3\n") == "1>7:2 2>7:1"
}

test "a tie goes to the lowest clump number" {
  expect matches("1: 1 2 3 4\n", each("10: 1 2\n9: 3 4\n", "9: 1 2 5 6\n10: 3 4\n")) == "1>9:2"
}

test "a match needs enough shared particles" {
  expect matches("1: 1 2\n", each("", "1: 3 4\n")) == ""
  expect matches("1: 1 2\n2: 3 4 5\n", "1: 1 2 3 4 5\n", min_shared: 3) == "2>1:3"
}

test "a particle counts only for its smallest clump, in both snapshots" {
  expect matches("1: 1 2 3 4\n2: 3 4\n", "5: 3 4\n6: 1 2 3 4\n") == "1>6:2 2>5:2"
  expect matches("1: 1 2 3 4\n2: 3 4\n", "6: 1 2 3 4\n", min_shared: 3) == ""
  expect matches("1: 1 2 3 4\n", "5: 2 3 4\n6: 1 2 3 4\n") == "1>5:3"
}

test "only the sought clumps are matched" {
  both = catalog.parse("1: 1\n2: 2\n")
  expect best_matches(both, both, Set.of([u64(2)]), 1).keys() == [2]
}
