// Every clump with the link to its descendant.
import ./catalog { Clump, ClumpId }
import ./matching { Match }

pub data Link { snapshot: Int, clump: ClumpId, shared: Int }
pub data Node { clump: Clump, descendant: Link? = none }
pub type Snapshot = pending | unreadable(reason: Text) | readable(nodes: List<Node>)

// Where a node is kept.
pub data Place { snapshot: Int, index: Int }

// A loop that begins at the latest snapshot gets to `place` before the given snapshot and index.
pub spec fn is_passed(place: Place, snapshot: Int, index: Int) -> Bool {
  place.snapshot > snapshot or (place.snapshot == snapshot and place.index < index)
}

pub type Forest { pub readonly snapshots: List<Snapshot> }
  // A clump's number names just one clump of its snapshot.
  claim every snapshot in @snapshots {
    if snapshot is :readable(nodes) {
      every j in 0..nodes.size {
        every i in 0..j { nodes[i].clump.id < nodes[j].clump.id }
      }
    }
  }
  // Every link leads to a clump of a later snapshot.
  claim every source, snapshot in @snapshots {
    if snapshot is :readable(nodes) {
      every node in nodes {
        if node.descendant is some(link) {
          source < link.snapshot and has_node(@snapshots, link.snapshot, link.clump)
        }
      }
    }
  }

pub spec fn has_node(snapshots: [Snapshot], snapshot: Int, id: ClumpId) -> Bool {
  snapshots.get(snapshot) is some(:readable(nodes)) and any node in nodes { node.clump.id == id }
}

pub spec fn changes_only(before: Forest, after: Forest, snapshot: Int) -> Bool {
  after.snapshots.size == before.snapshots.size
    and every other, was in before.snapshots { other == snapshot or after.snapshots[other] == was }
}

pub fn Forest.new(snapshots: Size) -> Forest {
  Forest { snapshots: List<Snapshot>.filled(snapshots, :pending) }
}

pub fn Forest.add_clumps(edit self, snapshot: Int, clumps: [Clump]) {
  require @snapshots[snapshot] is :pending
  proved require every i in 1..clumps.size { clumps[i - 1].id < clumps[i].id }
  claim changes_only(old self, self, snapshot)
  claim @snapshots[snapshot] is :readable(nodes)
    and nodes.size == clumps.size
    and every index, node in nodes { node.clump == clumps[index] and node.descendant is none }

  @snapshots[snapshot] = :readable(clumps.map(clump => Node { clump }))
}

pub fn Forest.add_unreadable(edit self, snapshot: Int, reason: Str) {
  require @snapshots[snapshot] is :pending
  claim changes_only(old self, self, snapshot) and @snapshots[snapshot] is :unreadable(_)

  @snapshots[snapshot] = :unreadable(reason)
}

pub fn Forest.nodes(self, snapshot: Int) -> [Node] {
  if @snapshots[snapshot] is :readable(nodes) { nodes } else { [] }
}

pub fn Forest.has_clumps(self) -> Bool {
  @snapshots.any(snapshot => snapshot is :readable(nodes) and nodes.size > 0)
}

pub fn Forest.count_unreadable(self) -> Int {
  @snapshots.count(snapshot => snapshot is :unreadable(_))
}

pub fn Forest.clump(self, snapshot: Int, id: ClumpId) -> Clump {
  proved require has_node(@snapshots, snapshot, id)

  nodes = @nodes(snapshot)
  nodes[nodes.partition_point(node => node.clump.id < id)].clump
}

// Returns the clumps that have no descendant yet.
pub fn Forest.lost(self, snapshot: Int) -> Set<ClumpId> {
  claim every id: ClumpId {
    result.has(id)
      == (@snapshots[snapshot] is :readable(nodes)
        and any node in nodes { node.clump.id == id and node.descendant is none })
  }

  Set.of(@nodes(snapshot).filter(node => node.descendant is none).map(node => node.clump.id))
}

// Gives each matched clump of `source` its descendant in `target`, unless it already has one.
pub fn Forest.link(edit self, source: Int, target: Int, matches: Map<ClumpId, Match>) {
  require 0 <= source < target < @snapshots.size
  proved require every _, best in matches { has_node(@snapshots, target, best.clump) }

  claim changes_only(old self, self, source)
  claim (old @snapshots)[source] is :readable(before)
    and @snapshots[source] is :readable(after)
    and after.size == before.size
    and every index, node in before { is_linked_as_matched(node, after[index], target, matches) }

  :readable(nodes) = edit @snapshots[source] else panic("only a readable snapshot is compared")
  spec before = nodes
  for done, edit node in nodes {
    invariant every i in done..nodes.size { nodes[i] == before[i] }

    if node.descendant is none and matches.get(node.clump.id) is some(best) {
      node.descendant = Link { snapshot: target, clump: best.clump, shared: best.shared }
    }
  }
}

// A lost clump gets exactly its match, and a descendant is never replaced.
pub spec fn is_linked_as_matched(
  before: Node,
  after: Node,
  target: Int,
  matches: Map<ClumpId, Match>,
) -> Bool {
  if before.descendant is none and matches.get(before.clump.id) is some(best) {
    after.clump == before.clump
      and after.descendant is some(link)
      and link.snapshot == target
      and link.clump == best.clump
      and link.shared == best.shared
  } else {
    after == before
  }
}

// Gives a clump another descendant.
pub fn Forest.relink(edit self, place: Place, link: Link) {
  proved require @node_at(place) is not none
  proved require place.snapshot < link.snapshot and has_node(@snapshots, link.snapshot, link.clump)

  :readable(nodes) = edit @snapshots[place.snapshot] else panic("only a clump has a link")
  nodes[place.index].descendant = link
}

pub spec fn Forest.node_at(self, place: Place) -> Node? {
  if @snapshots.get(place.snapshot) is some(:readable(nodes)) {
    nodes.get(place.index)
  } else {
    none
  }
}

pub spec fn Forest.leads_to(self, place: Place, snapshot: Int, clump: ClumpId) -> Bool {
  @node_at(place)?.descendant is some(link) and link.snapshot == snapshot and link.clump == clump
}

pub spec fn Forest.has_progenitor(self, snapshot: Int, clump: ClumpId) -> Bool {
  any place: Place { @leads_to(place, snapshot, clump) }
}

// Both have one descendant, and `a` shares more with it, or else is later, or else has the lower
// number.
pub spec fn Forest.outranks(self, a: Place, b: Place) -> Bool {
  @node_at(a)?.descendant is some(ours)
    and @node_at(b)?.descendant is some(theirs)
    and ours.snapshot == theirs.snapshot
    and ours.clump == theirs.clump
    and (ours.shared > theirs.shared
      or (ours.shared == theirs.shared
        and (a.snapshot > b.snapshot or (a.snapshot == b.snapshot and a.index < b.index))))
}

// The clump has a descendant, and isn't its first progenitor.
pub spec fn Forest.is_merger(self, place: Place) -> Bool {
  any rival: Place { @outranks(rival, place) }
}
