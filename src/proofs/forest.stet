// Why a walk from each root reaches every clump once.
part of forest

// A walk stacks its root once, and any other clump each time that it visits that one's descendant.
spec fn Forest.times_reached(self, place: Place, root: Place, visited: [Place]) -> Int {
  if @descendant_of(place) is some(later) { visited.count_of(later) } else { Int(place == root) }
}

proof fn walk_is_whole(trees: Forest, root: Place, visited: [Place], place: Place) {
  require trees.is_root(root)
  require every each: Place {
    visited.count_of(each) == trees.times_reached(each, root, visited)
  }

  claim visited.count_of(place) == Int(trees.root_of(place) == root)
  decreases max(trees.snapshots.size - place.snapshot, 0)

  if trees.descendant_of(place) is some(later) { walk_is_whole(trees, root, visited, later) }
}
