// Compares two catalogs, to find where each clump's particles went.
import ./catalog { Catalog, ClumpId }

// A clump of the later catalog, and how many particles it shares with a clump of the earlier one.
pub data Match { clump: ClumpId, shared: Int }

pub type MinShared = Int where it >= 1, "has to be at least 1"

// The most shared particles win, and a tie goes to the lowest clump number.
fn Match.beats(self, other: Match) -> Bool {
  @shared > other.shared or (@shared == other.shared and @clump < other.clump)
}

// Returns the best match for each of the `sought` clumps of `earlier` that has one.
pub fn best_matches(
  earlier: Catalog,
  later: Catalog,
  sought: Set<ClumpId>,
  min_shared: MinShared,
) -> Map<ClumpId, Match> {
  var best = Map<ClumpId, Match>()
  for (from, to), shared in count_shared(earlier, later, sought) {
    candidate = Match { clump: to, shared }
    if shared < min_shared { continue }
    if best.get(from) is some(leader) and leader.beats(candidate) { continue }
    best[from] = candidate
  }

  best
}

// Counts the particles that each pair of clumps shares, and leaves out the pairs that share none.
fn count_shared(
  earlier: Catalog,
  later: Catalog,
  sought: Set<ClumpId>,
) -> Map<(ClumpId, ClumpId), Int> {
  others = later.members
  var counts = Map<(ClumpId, ClumpId), Int>(), start = 0
  for member in earlier.members {
    if not sought.has(member.clump) { continue }
    while start < others.size and others[start].particle < member.particle { start += 1 }

    // The next member may have the same particle, so `start` stays where it is.
    var at = start
    while at < others.size and others[at].particle == member.particle {
      counts.get_or_insert((member.clump, others[at].clump), 0) += 1
      at += 1
    }
  }

  counts
}
