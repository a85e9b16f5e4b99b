// Walks the trees that a forest's links form, in the order that they're written.
part proofs/walk

import ./ancestry { Ancestry }
import ./forest { Forest, Place, is_passed }

spec fn is_root(trees: Forest, place: Place) -> Bool {
  trees.node_at(place) is some(node) and node.descendant is none
}

spec fn descendant_of(trees: Forest, place: Place) -> Place? {
  claim if result is some(later) {
    place.snapshot < later.snapshot and trees.node_at(later) is not none
  }

  claim (result is not none) == (trees.node_at(place)?.descendant is not none)

  link = try trees.node_at(place)?.descendant
  some(:readable(nodes)) = trees.snapshots.get(link.snapshot) else return none
  Place {
    snapshot: link.snapshot,
    index: try nodes.find_where(node => node.clump.id == link.clump),
  }
}

// Where a clump's line of descendants ends. It's none if there's no clump at that place.
spec fn root_of(trees: Forest, place: Place) -> Place? {
  claim (result is not none) == (trees.node_at(place) is not none)
  claim if result is some(root) { is_root(trees, root) }
  decreases max(trees.snapshots.size - place.snapshot, 0)

  if descendant_of(trees, place) is some(later) { return root_of(trees, later) }
  if is_root(trees, place) { place } else { none }
}

// Lists each tree's clumps. Trees come in order of their last clumps, latest snapshot first.
pub fn places_by_tree(trees: Forest) -> List<List<Place>> {
  // Every clump is in exactly one tree, once, and the trees hold nothing else.
  claim every place: Place {
    result.sum(tree => tree.count_of(place)) == Int(trees.node_at(place) is not none)
  }

  // A tree begins with a clump that has no descendant, and holds just the clumps that lead to it.
  claim every tree in result {
    tree.first() is some(root)
      and is_root(trees, root)
      and every place: Place { tree.has(place) == (root_of(trees, place) == root) }
  }

  ancestry = Ancestry(trees)
  roots = roots_of(trees)
  var walked = List<List<Place>>()
  for done, root in roots {
    invariant every place: Place {
      walked.sum(tree => tree.count_of(place))
        == if root_of(trees, place) is some(last) { roots[..done].count_of(last) } else { 0 }
    }

    walked.push(tree_of(ancestry, root))
  }

  walked
}

// A tree is walked depth first, so it begins with its main branch.
fn tree_of(ancestry: Ancestry, root: Place) -> List<Place> {
  proved require is_root(ancestry.trees, root)
  claim result.first() == root
  claim every place: Place {
    result.count_of(place) == Int(root_of(ancestry.trees, place) == root)
  }

  trees = ancestry.trees
  var tree = List<Place>(), stack: List<Place> = [root]
  while stack.pop() is some(place) {
    invariant (tree + stack).first() == root and (not tree.is_empty() or stack.size == 1)
    invariant every place: Place {
      tree.count_of(place) + stack.count_of(place) == times_reached(trees, place, root, tree)
    }

    tree.push(place)
    clump = trees.nodes(place.snapshot)[place.index].clump.id
    arrivals = ancestry.progenitors_of(place.snapshot, clump)

    // A clump's number names just one place, so these are the clumps whose links lead here.
    prove every other: Place {
      trees.leads_to(other, place.snapshot, clump) == (descendant_of(trees, other) == place)
    }

    spec rest = stack
    for at, arrival in reverse arrivals {
      invariant every other: Place {
        stack.count_of(other)
          == rest.count_of(other) + arrivals[at..].count(each => each.place == other)
      }

      stack.push(arrival.place)
    }
  }

  prove every place: Place { tree.count_of(place) == Int(root_of(trees, place) == root) } by {
    walk_is_whole(trees, root, tree, place)
  }

  tree
}

fn roots_of(trees: Forest) -> List<Place> {
  claim every place: Place { result.count_of(place) == Int(is_root(trees, place)) }

  var roots = List<Place>()
  for snapshot in reverse 0..trees.snapshots.size {
    for index, node in trees.nodes(snapshot) {
      invariant every place: Place {
        roots.count_of(place) == Int(is_root(trees, place) and is_passed(place, snapshot, index))
      }

      if node.descendant is none { roots.push(Place { snapshot, index }) }
    }
  }

  roots
}
