// The rule for a clump's descendant, for claims to use. It's stated on the finder's lists alone, so
// it knows nothing of jobs or of the order in which they finish.
import ./catalog { Catalog, ClumpId }
import ./forest { Forest, Link, Node, Place, Snapshot }
import ./matching { has_no_match, is_best_match }
import ./moved_links { Move, Moves }

pub type Listing = pending | unreadable | readable(Frozen<Catalog>)

pub spec data Inputs { listings: List<Listing>, look_ahead: Int, min_shared: Int }

// The trees have exactly the clumps that were listed, and each has the right descendant.
pub spec fn are_right_trees(inputs: Inputs, trees: Forest) -> Bool {
  trees.snapshots.size == inputs.listings.size and every source, snapshot in trees.snapshots {
    snapshot is not :pending
      and is_saved_as(inputs.listings[source], snapshot)
      and if snapshot is :readable(nodes) {
        every node in nodes { has_right_descendant(inputs, source, node) }
      }
  }
}

pub spec fn is_saved_as(listing: Listing, snapshot: Snapshot) -> Bool {
  match listing {
    :pending => snapshot is :pending
    :unreadable => snapshot is :unreadable(_)
    :readable(list) => snapshot is :readable(nodes)
      and nodes.size == list.clumps.size
      and every index, node in nodes { node.clump == list.clumps[index] }
  }
}

// The clump's descendant is the best match in the first readable snapshot that has one. It has none
// only if no snapshot within the look-ahead has a match.
pub spec fn has_right_descendant(inputs: Inputs, source: Int, node: Node) -> Bool {
  match node.descendant {
    some(link) => is_right_link(inputs, source, node.clump.id, link)
    none => every target in source + 1..inputs.listings.size {
      if is_in_reach(inputs, source, target) {
        is_missing_from(inputs, source, node.clump.id, target)
      }
    }
  }
}

pub spec fn is_right_link(inputs: Inputs, source: Int, clump: ClumpId, link: Link) -> Bool {
  is_match(inputs, source, clump, link) and is_missing_before(inputs, source, clump, link.snapshot)
}

// The link leads to the clump's best match in some snapshot within the look-ahead.
pub spec fn is_match(inputs: Inputs, source: Int, clump: ClumpId, link: Link) -> Bool {
  inputs.listings.get(source) is some(:readable(earlier))
    and inputs.listings.get(link.snapshot) is some(:readable(later))
    and is_in_reach(inputs, source, link.snapshot)
    and is_best_match(earlier.value, later.value, clump, link.clump, link.shared, inputs.min_shared)
}

// Unreadable snapshots don't count toward the look-ahead.
pub spec fn is_in_reach(inputs: Inputs, source: Int, target: Int) -> Bool {
  0 <= source < target <= inputs.listings.size
    and inputs.listings[source + 1..target].count(listing => listing is :readable(_))
      < inputs.look_ahead
}

pub spec fn is_missing_before(inputs: Inputs, source: Int, clump: ClumpId, end: Int) -> Bool {
  every target in source + 1..end { is_missing_from(inputs, source, clump, target) }
}

// This is false of a snapshot that isn't in yet, so nothing that arrives later can undo it.
pub spec fn is_missing_from(inputs: Inputs, source: Int, clump: ClumpId, target: Int) -> Bool {
  inputs.listings.get(target) is some(:unreadable)
    or (inputs.listings.get(source) is some(:readable(earlier))
      and inputs.listings.get(target) is some(:readable(later))
      and has_no_match(earlier.value, later.value, clump, inputs.min_shared))
}

// Under --flybys, just the mergers that come out again are moved, each to its earliest exit.
pub spec fn are_right_moves(inputs: Inputs, plain: Forest, moves: Moves) -> Bool {
  every place: Place { is_right_move(inputs, plain, place, moves.get(place)) }
}

pub spec fn is_right_move(inputs: Inputs, plain: Forest, place: Place, made: Move?) -> Bool {
  match made {
    some(move) => plain.is_merger(place)
      and plain.node_at(place) is some(node)
      and node.descendant == move.host
      and is_exit(inputs, plain, place, move.exit)
      and (every other: Link {
        if is_exit(inputs, plain, place, other) { move.exit.snapshot <= other.snapshot }
      })
      and every at in place.snapshot + 1..move.exit.snapshot {
        move.passed_over.has(at) == not is_missing_from(inputs, place.snapshot, node.clump.id, at)
      }
    none => not plain.is_merger(place)
      or every link: Link { not is_exit(inputs, plain, place, link) }
  }
}

// The link leads to a best match that's later than the plain descendant, and has no progenitor.
pub spec fn is_exit(inputs: Inputs, plain: Forest, place: Place, link: Link) -> Bool {
  plain.node_at(place) is some(node)
    and node.descendant is some(host)
    and host.snapshot < link.snapshot
    and is_match(inputs, place.snapshot, node.clump.id, link)
    and not plain.has_progenitor(link.snapshot, link.clump)
}

// Moves make no clump a merger, so they never raise the number of mergers. And a first progenitor
// keeps its link, so it stays the first.
pub proof fn moves_do_no_harm(
  inputs: Inputs,
  plain: Forest,
  moves: Moves,
  trees: Forest,
  place: Place,
) {
  require are_right_moves(inputs, plain, moves), moved_links.is_moved(plain, moves, trees)
  claim plain.is_merger(place)
    or (not trees.is_merger(place) and trees.node_at(place) == plain.node_at(place))
}

// Identical snapshots never show a merger: a link between them leads from a clump to itself.
pub proof fn identical_lists_never_merge(inputs: Inputs, source: Int, clump: ClumpId, link: Link) {
  require inputs.min_shared >= 1, is_match(inputs, source, clump, link)
  require inputs.listings[source] == inputs.listings[link.snapshot]
  claim link.clump == clump

  // A link needs a shared particle, and the clump shares none with any other.
  if inputs.listings[source] is :readable(list) {
    matching.only_overlaps_itself(list.value, clump, link.clump)
  }
}

// They differ at most in the words that say why a snapshot is unreadable.
pub spec fn are_same_trees(a: Forest, b: Forest) -> Bool {
  a.snapshots.size == b.snapshots.size and every at, snapshot in a.snapshots {
    snapshot == b.snapshots[at]
      or (snapshot is :unreadable(_) and b.snapshots[at] is :unreadable(_))
  }
}

// The lists leave no choice of trees.
pub proof fn allows_one_forest(inputs: Inputs, a: Forest, b: Forest) {
  require are_right_trees(inputs, a), are_right_trees(inputs, b)
  claim are_same_trees(a, b)

  prove every source, snapshot in a.snapshots {
    if snapshot is :readable(_) { snapshot == b.snapshots[source] }
  } by {
    if snapshot is :readable(nodes) and b.snapshots[source] is :readable(others) {
      prove every index, node in nodes { node == others[index] } by {
        allows_one_descendant(inputs, source, node, others[index])
      }
    }
  }
}

proof fn allows_one_descendant(inputs: Inputs, source: Int, a: Node, b: Node) {
  require a.clump == b.clump
  require has_right_descendant(inputs, source, a), has_right_descendant(inputs, source, b)
  claim a == b
}

// Nor do the lists and the plain links leave any choice of moves.
pub proof fn allows_one_move(
  inputs: Inputs,
  a: Forest,
  b: Forest,
  place: Place,
  ours: Move?,
  theirs: Move?,
) {
  require are_same_trees(a, b)
  require is_right_move(inputs, a, place, ours), is_right_move(inputs, b, place, theirs)
  claim ours?.host == theirs?.host and ours?.exit == theirs?.exit

  prove every each: Place { a.node_at(each) == b.node_at(each) }
}

// The only change is that the snapshot `arrived` has come in.
pub spec fn is_arrival(before: Inputs, after: Inputs, arrived: Int) -> Bool {
  before.listings.get(arrived) is some(:pending)
    and after.listings.size == before.listings.size
    and after.listings == before.listings.with_item_at(arrived, after.listings[arrived])
    and after.look_ahead == before.look_ahead
    and after.min_shared == before.min_shared
}

// What has been decided stays right, whatever a slower snapshot turns out to hold.
pub proof fn arrival_undoes_nothing(
  before: Inputs,
  after: Inputs,
  arrived: Int,
  source: Int,
  node: Node,
) {
  require is_arrival(before, after, arrived)
  claim if has_right_descendant(before, source, node) { has_right_descendant(after, source, node) }
  claim every target: Int {
    if is_missing_from(before, source, node.clump.id, target) {
      is_missing_from(after, source, node.clump.id, target)
    }
  }
}
