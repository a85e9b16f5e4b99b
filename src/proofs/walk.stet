// Why a walk from each root reaches every clump once.
part of walk

// A walk stacks its root once, and any other clump each time that it visits that one's descendant.
spec fn times_reached(trees: Forest, place: Place, root: Place, visited: [Place]) -> Int {
  if descendant_of(trees, place) is some(later) {
    visited.count_of(later)
  } else {
    Int(place == root)
  }
}

proof fn walk_is_whole(trees: Forest, root: Place, visited: [Place], place: Place) {
  require is_root(trees, root)
  require every each: Place {
    visited.count_of(each) == times_reached(trees, each, root, visited)
  }

  claim visited.count_of(place) == Int(root_of(trees, place) == root)
  decreases max(trees.snapshots.size - place.snapshot, 0)

  if descendant_of(trees, place) is some(later) { walk_is_whole(trees, root, visited, later) }
}
