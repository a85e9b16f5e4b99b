// The links that --flybys moves, and the trees that result.
import ./forest { Forest, Link, Place, has_node }

// A link that led to `host` now leads to `exit`. The snapshots in `passed_over` had a match too.
pub data Move { host: Link, exit: Link, passed_over: List<Int> }
pub type Moves = Map<Place, Move>

pub fn move_links(edit trees: Forest, moves: Moves) {
  proved require every place, move in moves {
    trees.node_at(place) is not none
      and place.snapshot < move.exit.snapshot
      and has_node(trees.snapshots, move.exit.snapshot, move.exit.clump)
  }

  claim is_moved(old trees, moves, trees)

  for place, move in moves { trees.relink(place, move.exit) }
}

// The only change is that each moved link leads to its exit.
pub spec fn is_moved(before: Forest, moves: Moves, after: Forest) -> Bool {
  after.snapshots.size == before.snapshots.size
    and (every at, was in before.snapshots {
      if was is :readable(nodes) {
        after.snapshots[at] is :readable(now) and now.size == nodes.size
      } else {
        after.snapshots[at] == was
      }
    })
    and every place: Place {
      if before.node_at(place) is some(was) {
        after.node_at(place) is some(now)
          and now.clump == was.clump
          and now.descendant
            == if moves.get(place) is some(move) { move.exit } else { was.descendant }
      }
    }
}
