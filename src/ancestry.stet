// Looks at a forest's links backwards: finds each clump's progenitors, and ranks them.
part proofs/ancestry

import ./catalog { ClumpId }
import ./forest { Forest, Place, is_passed }

pub data Progenitor { descendant: ClumpId, shared: Int, place: Place }

pub type Ancestry {
  pub readonly trees: read Forest,
  // The links into each snapshot, by descendant and then with the most shared particles first. Ties
  // go to the later progenitor, and then to the lower clump number.
  progenitors: List<List<Progenitor>>,
}
  claim are_progenitors(@trees, @progenitors)

pub fn Ancestry.new(trees: Forest) -> Ancestry {
  claim identical(result.trees, trees)

  var progenitors = List.filled(trees.snapshots.size, List<Progenitor>())
  for snapshot in reverse 0..trees.snapshots.size {
    invariant progenitors.size == trees.snapshots.size
    invariant every target, arrivals in progenitors {
      are_links_into(trees, target, arrivals, snapshot - 1, 0) and are_by_place(arrivals)
    }

    for index, node in trees.nodes(snapshot) {
      invariant progenitors.size == trees.snapshots.size
      invariant every target, arrivals in progenitors {
        are_links_into(trees, target, arrivals, snapshot, index) and are_by_place(arrivals)
      }

      link = node.descendant else continue
      place = Place { snapshot, index }
      progenitors[link.snapshot].push(Progenitor {
        descendant: link.clump,
        shared: link.shared,
        place,
      })
    }
  }

  for done, edit arrivals in progenitors {
    invariant every target, each in progenitors { are_links_into(trees, target, each, -1, 0) }
    invariant every target in 0..done { are_by_rank(progenitors[target]) }
    invariant every target in done..progenitors.size { are_by_place(progenitors[target]) }

    arrivals.sort_by(each => (each.descendant, -each.shared))
  }

  Ancestry { trees, progenitors }
}

// Returns all of a clump's progenitors, in the order that its tree takes them.
pub fn Ancestry.progenitors_of(self, snapshot: Int, clump: ClumpId) -> [Progenitor] {
  require 0 <= snapshot < @trees.snapshots.size
  claim every place: Place {
    result.count(arrival => arrival.place == place) == Int(@trees.leads_to(place, snapshot, clump))
  }

  arrivals = @progenitors[snapshot]
  start = start_of(arrivals, clump)
  var end = start
  while end < arrivals.size and arrivals[end].descendant == clump { end += 1 }

  // The links are in order of descendant, so this run has all of the clump's and no others.
  prove every at, arrival in arrivals { (start <= at < end) == (arrival.descendant == clump) }
  arrivals[start..end]
}

// Returns the progenitor that a clump's tree takes first. Each of its others is a merger. This is
// asked once for each of those, so it doesn't go through them all as `progenitors_of` does.
pub fn Ancestry.first_progenitor(self, snapshot: Int, clump: ClumpId) -> Place? {
  require 0 <= snapshot < @trees.snapshots.size
  claim (result is not none) == @trees.has_progenitor(snapshot, clump)
  claim if result is some(first) { @trees.leads_to(first, snapshot, clump) }
  claim every place: Place {
    if @trees.leads_to(place, snapshot, clump) { @trees.is_merger(place) == (result != place) }
  }

  arrivals = @progenitors[snapshot]
  first = try arrivals.get(start_of(arrivals, clump))
  if first.descendant == clump { first.place } else { none }
}

// Returns where a clump's progenitors begin, if it has any, among the links into its snapshot.
fn start_of(arrivals: [Progenitor], clump: ClumpId) -> Int {
  arrivals.partition_point(arrival => arrival.descendant < clump)
}
