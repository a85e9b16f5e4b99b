import ./catalog
import ./matching { Match }

// An "x" stands for an unreadable snapshot.
fn forest_of(listings: [Str]) -> Forest {
  var trees = Forest.new(listings.size)
  for number, listing in listings {
    if listing == "x" {
      trees.add_unreadable(number, "damaged")
    } else {
      trees.add_clumps(number, catalog.parse(listing).clumps)
    }
  }

  trees
}

fn join(edit trees: Forest, from: (Int, u64), to: (Int, u64), shared: Int) {
  trees.link(from.0, to.0, Map.of_pairs([(from.1, Match { clump: to.1, shared })]))
}

fn text_of(trees: Forest, name: Text = "s") -> Text {
  var text = ""
  write(trees, Map(), List.filled(trees.snapshots.size, name), line => text.add(line.utf8_lossy()))
  text
}

test "trees are written depth first, with the main branch first" {
  var trees = forest_of(["1: 1\n2: 2 3\n3: 9\n", "4: 1\n5: 2 3\n", "6: 1 2 3\n"])
  join(edit trees, (0, 1), (1, 4), 1)
  join(edit trees, (0, 2), (1, 5), 2)
  join(edit trees, (1, 4), (2, 6), 1)
  join(edit trees, (1, 5), (2, 6), 2)
  expect trees.lost(0).keys() == [3]
  expect text_of(trees) == """
    # tree snapshot clump particles descendant_snapshot descendant_clump shared gap
    # snapshot 0 (s): 3 clumps
    # snapshot 1 (s): 2 clumps
    # snapshot 2 (s): 1 clump
    0 2 6 3 -1 -1 0 -
    0 1 5 2 2 6 2 -
    0 0 2 2 1 5 2 -
    0 1 4 1 2 6 1 -
    0 0 1 1 1 4 1 -
    1 0 3 1 -1 -1 0 -

    """
}

test "of progenitors that share equally, the latest comes first, and then the lowest number" {
  var trees = forest_of(["1: 1\n2: 2\n3: 5 6\n", "8: 3\n9: 4\n", "7: 1 2 3 4 5 6\n"])
  for from in [(0, u64(1)), (0, 2), (1, 8), (1, 9)] { join(edit trees, from, (2, 7), 1) }
  join(edit trees, (0, 3), (2, 7), 2)
  expect text_of(trees).ends_with("""
    0 2 7 6 -1 -1 0 -
    0 0 3 2 2 7 2 vanished
    0 1 8 1 2 7 1 -
    0 1 9 1 2 7 1 -
    0 0 1 1 2 7 1 vanished
    0 0 2 1 2 7 1 vanished

    """)
}

test "each kind of gap has its own mark" {
  (first, second, expected) =
    each(("x", "x", "unreadable"), ("", "", "vanished"), ("", "x", "unreadable+vanished"))
  var trees = forest_of(["1: 1\n", first, second, "2: 1\n"])
  join(edit trees, (0, 1), (3, 2), 1)
  expect text_of(trees).ends_with("\n0 0 1 1 3 2 1 {expected}\n")
}

test "a clump keeps its first descendant" {
  var trees = forest_of(["1: 1 2\n", "2: 1\n", "3: 1 2\n"])
  join(edit trees, (0, 1), (1, 2), 1)
  join(edit trees, (0, 1), (2, 3), 2)
  expect text_of(trees).ends_with("\n1 0 1 2 1 2 1 -\n")
}

test "a snapshot's name can't add a row" {
  expect text_of(forest_of(["x"]), "a\n0 0 1\r").lines().size == 2
}
