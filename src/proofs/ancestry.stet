// What the table of progenitors holds, as it's built and once it's whole.
part of ancestry

// `arrivals` has one entry for each link into `target`, from the places that have been passed.
spec fn are_links_into(
  trees: Forest,
  target: Int,
  arrivals: [Progenitor],
  snapshot: Int,
  index: Int,
) -> Bool {
  (every arrival in arrivals {
    trees.node_at(arrival.place)?.descendant is some(link)
      and link.snapshot == target
      and link.clump == arrival.descendant
      and link.shared == arrival.shared
      and is_passed(arrival.place, snapshot, index)
  })
    and every place: Place {
      arrivals.count(arrival => arrival.place == place) == Int(
        is_passed(place, snapshot, index)
          and trees.node_at(place)?.descendant is some(link)
          and link.snapshot == target
      )
    }
}

spec fn are_by_place(arrivals: [Progenitor]) -> Bool {
  every j in 0..arrivals.size {
    every i in 0..j {
      is_passed(arrivals[i].place, arrivals[j].place.snapshot, arrivals[j].place.index)
    }
  }
}

spec fn are_by_rank(arrivals: [Progenitor]) -> Bool {
  every j in 0..arrivals.size {
    every i in 0..j { comes_before(arrivals[i], arrivals[j]) }
  }
}

spec fn comes_before(a: Progenitor, b: Progenitor) -> Bool {
  a.descendant < b.descendant
    or (a.descendant == b.descendant
      and (a.shared > b.shared
        or (a.shared == b.shared and is_passed(a.place, b.place.snapshot, b.place.index))))
}

spec fn are_progenitors(trees: Forest, progenitors: [List<Progenitor>]) -> Bool {
  progenitors.size == trees.snapshots.size and every target, arrivals in progenitors {
    are_links_into(trees, target, arrivals, -1, 0) and are_by_rank(arrivals)
  }
}
