// Follows a clump that seems to merge, in case it comes out again.
import ./ancestry { Ancestry }
import ./catalog { ClumpId }
import ./descent { Inputs, Listing, is_exit, is_missing_from }
import ./forest { Forest, Link, Place }
import ./matching { Match, MinShared, has_no_match, is_best_match }
import ./moved_links { Move, Moves }

// For each pair of snapshots that was compared, the best match of each clump that was followed.
pub type Sightings = Map<(Int, Int), Map<ClumpId, Match?>>

pub spec fn are_right_sightings(
  listings: [Listing],
  min_shared: Int,
  sightings: Sightings,
) -> Bool {
  every pair, seen in sightings {
    listings.get(pair.0) is some(:readable(earlier))
      and listings.get(pair.1) is some(:readable(later))
      and every id, sighting in seen {
        match sighting {
          some(best) =>
            is_best_match(earlier.value, later.value, id, best.clump, best.shared, min_shared)
          none => has_no_match(earlier.value, later.value, id, min_shared)
        }
      }
  }
}

// These are what a finished run has.
spec fn are_from(inputs: Inputs, plain: Forest, sightings: Sightings, look_ahead: Int) -> Bool {
  descent.are_right_trees(inputs, plain)
    and are_right_sightings(inputs.listings, inputs.min_shared, sightings)
    and look_ahead == inputs.look_ahead
}

// Returns the linked clumps of `source` that may turn out to be mergers.
//
// Which ones are depends on other searches, which may be slower, so this only rules out a clump
// that no rival could match. A rival can share the rest of the host's particles, and fewer than
// `min_shared` of this clump's, or the earlier of the two would have been linked before the host.
pub fn possible_mergers(trees: Forest, source: Int, min_shared: MinShared) -> List<ClumpId> {
  trees.nodes(source).filter_map(node => {
    link = try node.descendant
    rest = trees.clump(link.snapshot, link.clump).particles - link.shared
    if link.shared - min_shared < rest { node.clump.id } else { none }
  })
}

// Returns a move for each merger in the plain links that comes out again. Each is decided on the
// plain links alone, so no move affects another.
pub fn find_moves(
  plain: Forest,
  sightings: Sightings,
  look_ahead: Int,
  inputs: ProofOnly<Inputs>,
) -> Moves {
  proved require are_from(inputs, plain, sightings, look_ahead)
  claim descent.are_right_moves(inputs, plain, result)

  ancestry = Ancestry(plain)
  var moves = Map<Place, Move>()
  for snapshot in 0..plain.snapshots.size {
    for index in 0..plain.nodes(snapshot).size {
      invariant are_moved_before(inputs, plain, moves, snapshot, index)

      place = Place { snapshot, index }
      if find_move(ancestry, sightings, look_ahead, place, inputs) is some(move) {
        moves[place] = move
      }
    }
  }

  moves
}

spec fn are_moved_before(
  inputs: Inputs,
  plain: Forest,
  moves: Moves,
  snapshot: Int,
  index: Int,
) -> Bool {
  every place: Place {
    if place.snapshot < snapshot or (place.snapshot == snapshot and place.index < index) {
      descent.is_right_move(inputs, plain, place, moves.get(place))
    } else {
      not moves.has(place)
    }
  }
}

fn find_move(
  ancestry: Ancestry,
  sightings: Sightings,
  look_ahead: Int,
  place: Place,
  inputs: ProofOnly<Inputs>,
) -> Move? {
  proved require are_from(inputs, ancestry.trees, sightings, look_ahead)
  claim descent.is_right_move(inputs, ancestry.trees, place, result)

  plain = ancestry.trees
  node = plain.nodes(place.snapshot)[place.index]
  host = try node.descendant
  if ancestry.first_progenitor(host.snapshot, host.clump) == place { return none }

  var passed_over: List<Int> = [host.snapshot]
  var tries =
    plain.snapshots[place.snapshot + 1..host.snapshot + 1].count(each => each is :readable(_))
  for target in host.snapshot + 1..plain.snapshots.size {
    invariant tries
      == inputs.listings[place.snapshot + 1..target].count(each => each is :readable(_))
    invariant every link: Link {
      if is_exit(inputs, plain, place, link) { link.snapshot >= target }
    }

    invariant every at: Int {
      passed_over.has(at)
        == (place.snapshot < at < target
          and not is_missing_from(inputs, place.snapshot, node.clump.id, at))
    }

    if tries >= look_ahead { break }
    if plain.snapshots[target] is not :readable(_) { continue }

    tries += 1
    sighting = sightings.get((place.snapshot, target))?.get(node.clump.id)
      else panic("every merger is followed to the end of its look-ahead")
    best = sighting else continue
    if ancestry.first_progenitor(target, best.clump) is none {
      exit = Link { snapshot: target, clump: best.clump, shared: best.shared }
      return Move { host, exit, passed_over }
    }

    passed_over.push(target)
  }

  none
}
