// Why a walk from each root reaches every clump once.
part of forest

// The loops go through the latest snapshot first, and this place comes before the given one.
spec fn is_passed(place: Place, snapshot: Int, index: Int) -> Bool {
  place.snapshot > snapshot or (place.snapshot == snapshot and place.index < index)
}

// `arrivals` has one entry for each link into `target`, from the places that have been passed.
spec fn Forest.are_links_into(
  self,
  target: Int,
  arrivals: [Progenitor],
  snapshot: Int,
  index: Int,
) -> Bool {
  (every arrival in arrivals {
    @node_at(arrival.place)?.descendant is some(link)
      and link.snapshot == target
      and link.clump == arrival.descendant
      and link.shared == arrival.shared
      and is_passed(arrival.place, snapshot, index)
  })
    and every place: Place {
      arrivals.count(arrival => arrival.place == place) == Int(
        is_passed(place, snapshot, index)
          and @node_at(place)?.descendant is some(link)
          and link.snapshot == target
      )
    }
}

spec fn are_by_place(arrivals: [Progenitor]) -> Bool {
  every j in 0..arrivals.size {
    every i in 0..j {
      is_passed(arrivals[i].place, arrivals[j].place.snapshot, arrivals[j].place.index)
    }
  }
}

spec fn are_by_rank(arrivals: [Progenitor]) -> Bool {
  every j in 0..arrivals.size {
    every i in 0..j { comes_before(arrivals[i], arrivals[j]) }
  }
}

spec fn comes_before(a: Progenitor, b: Progenitor) -> Bool {
  a.descendant < b.descendant
    or (a.descendant == b.descendant
      and (a.shared > b.shared
        or (a.shared == b.shared and is_passed(a.place, b.place.snapshot, b.place.index))))
}

pub spec fn Forest.are_progenitors(self, progenitors: [List<Progenitor>]) -> Bool {
  progenitors.size == @snapshots.size and every target, arrivals in progenitors {
    @are_links_into(target, arrivals, -1, 0) and are_by_rank(arrivals)
  }
}

// A walk stacks its root once, and any other clump each time that it visits that one's descendant.
spec fn Forest.times_reached(self, place: Place, root: Place, visited: [Place]) -> Int {
  if @descendant_of(place) is some(later) { visited.count_of(later) } else { Int(place == root) }
}

proof fn walk_is_whole(trees: Forest, root: Place, visited: [Place], place: Place) {
  require trees.is_root(root)
  require every each: Place {
    visited.count_of(each) == trees.times_reached(each, root, visited)
  }

  claim visited.count_of(place) == Int(trees.root_of(place) == root)
  decreases max(trees.snapshots.size - place.snapshot, 0)

  if trees.descendant_of(place) is some(later) { walk_is_whole(trees, root, visited, later) }
}
