// Follows a clump that seems to merge, in case it comes out again.
import ./catalog { ClumpId }
import ./forest { Forest }
import ./matching { Match, MinShared }

// For each pair of snapshots that was compared, the best match of each clump that was followed.
pub type Sightings = Map<(Int, Int), Map<ClumpId, Match?>>

// Returns the linked clumps of `source` that may turn out to be mergers.
//
// Which ones are depends on other searches, which may be slower, so this only rules out a clump
// that no rival could match. A rival can share the rest of the host's particles, and fewer than
// `min_shared` of this clump's, or the earlier of the two would have been linked before the host.
pub fn possible_mergers(trees: Forest, source: Int, min_shared: MinShared) -> List<ClumpId> {
  trees.nodes(source).filter_map(node => {
    link = try node.descendant
    rest = trees.clump(link.snapshot, link.clump).particles - link.shared
    if link.shared - min_shared < rest { node.clump.id } else { none }
  })
}
