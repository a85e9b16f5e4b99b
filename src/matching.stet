// Compares two catalogs, to find where each clump's particles went.
import ./catalog { Catalog, ClumpId, Member, has_clump }

// A clump of the later catalog, and how many particles it shares with a clump of the earlier one.
pub data Match { clump: ClumpId, shared: Int }

pub type MinShared = Int where it >= 1, "has to be at least 1"

// How many particles of the clump `from` in `earlier` are also in the clump `to` in `later`.
spec fn overlap(earlier: [Member], later: [Member], from: ClumpId, to: ClumpId) -> Int {
  earlier.count(
    member => member.clump == from and later.has(Member { particle: member.particle, clump: to })
  )
}

// A match has the exact count. No clump shares more, and none with a lower number shares as many.
pub spec fn is_best_match(
  earlier: Catalog,
  later: Catalog,
  from: ClumpId,
  to: ClumpId,
  shared: Int,
  min_shared: Int,
) -> Bool {
  has_clump(later.clumps, to)
    and shared >= min_shared
    and shared == overlap(earlier.members, later.members, from, to)
    and every rival: ClumpId {
      overlap(earlier.members, later.members, from, rival) < shared
        or (overlap(earlier.members, later.members, from, rival) == shared and to <= rival)
    }
}

// A clump is never called lost if enough of its particles are together in a later one.
pub spec fn has_no_match(earlier: Catalog, later: Catalog, from: ClumpId, min_shared: Int) -> Bool {
  every to: ClumpId {
    overlap(earlier.members, later.members, from, to) < min_shared
  }
}

pub spec fn are_best_matches(
  earlier: Catalog,
  later: Catalog,
  sought: Set<ClumpId>,
  min_shared: Int,
  matches: Map<ClumpId, Match>,
) -> Bool {
  (every from, found in matches {
    sought.has(from) and is_best_match(earlier, later, from, found.clump, found.shared, min_shared)
  })
    and every from in sought {
      matches.has(from) or has_no_match(earlier, later, from, min_shared)
    }
}

// A list that's compared with itself has no particle that moves to another clump.
pub proof fn only_overlaps_itself(list: Catalog, from: ClumpId, to: ClumpId) {
  claim overlap(list.members, list.members, from, to)
    == if from == to { list.members.count(member => member.clump == from) } else { 0 }
}

// The most shared particles win, and a tie goes to the lowest clump number.
fn Match.beats(self, other: Match) -> Bool {
  @shared > other.shared or (@shared == other.shared and @clump < other.clump)
}

// Returns the best match for each of the `sought` clumps of `earlier` that has one.
pub fn best_matches(
  earlier: Catalog,
  later: Catalog,
  sought: Set<ClumpId>,
  min_shared: MinShared,
) -> Map<ClumpId, Match> {
  claim are_best_matches(earlier, later, sought, min_shared, result)

  best = pick_best(count_shared(earlier, later, sought), min_shared)

  // This step keeps the proof quick.
  prove every from, found in best {
    sought.has(from) and found.shared == overlap(earlier.members, later.members, from, found.clump)
  }

  best
}

fn pick_best(counts: Map<(ClumpId, ClumpId), Int>, min_shared: MinShared) -> Map<ClumpId, Match> {
  claim every from, found in result {
    found.shared >= min_shared and counts.get((from, found.clump)) == found.shared
  }

  claim every pair, count in counts {
    count < min_shared
      or (result.get(pair.0) is some(found)
        and (count < found.shared or (count == found.shared and found.clump <= pair.1)))
  }

  var best = Map<ClumpId, Match>()
  for (from, to), shared in counts {
    candidate = Match { clump: to, shared }
    if shared < min_shared { continue }
    if best.get(from) is some(leader) and leader.beats(candidate) { continue }
    best[from] = candidate
  }

  best
}

// Counts the particles that each pair of clumps shares, and leaves out the pairs that share none.
fn count_shared(
  earlier: Catalog,
  later: Catalog,
  sought: Set<ClumpId>,
) -> Map<(ClumpId, ClumpId), Int> {
  claim every from: ClumpId {
    every to: ClumpId {
      (result.get((from, to)) else 0)
        == if sought.has(from) { overlap(earlier.members, later.members, from, to) } else { 0 }
    }
  }

  others = later.members
  var counts = Map<(ClumpId, ClumpId), Int>(), start = 0
  for done, member in earlier.members {
    invariant every from: ClumpId {
      every to: ClumpId {
        (counts.get((from, to)) else 0)
          == if sought.has(from) { overlap(earlier.members[..done], others, from, to) } else { 0 }
      }
    }

    invariant 0 <= start <= others.size
    invariant every i in 0..start {
      every j in done..earlier.members.size { others[i].particle < earlier.members[j].particle }
    }

    if not sought.has(member.clump) { continue }
    while start < others.size and others[start].particle < member.particle { start += 1 }
    if others.get(start) is some(other) and other.particle == member.particle {
      counts.get_or_insert((member.clump, other.clump), 0) += 1
    }
  }

  counts
}
