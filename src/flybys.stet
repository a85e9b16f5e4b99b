// Follows a clump that seems to merge, in case it comes out again.
import ./catalog { ClumpId }
import ./forest { Forest, Link, Move, Moves, Place, Progenitor }
import ./matching { Match, MinShared }

// For each pair of snapshots that was compared, the best match of each clump that was followed.
pub type Sightings = Map<(Int, Int), Map<ClumpId, Match?>>

// Returns the linked clumps of `source` that may turn out to be mergers.
//
// Which ones are depends on other searches, which may be slower, so this only rules out a clump
// that no rival could match. A rival can share the rest of the host's particles, and fewer than
// `min_shared` of this clump's, or the earlier of the two would have been linked before the host.
pub fn possible_mergers(trees: Forest, source: Int, min_shared: MinShared) -> List<ClumpId> {
  trees.nodes(source).filter_map(node => {
    link = try node.descendant
    rest = trees.clump(link.snapshot, link.clump).particles - link.shared
    if link.shared - min_shared < rest { node.clump.id } else { none }
  })
}

// Returns a move for each merger in the plain links that comes out again. Each is decided on the
// plain links alone, so no move affects another.
pub fn find_moves(plain: Forest, sightings: Sightings, look_ahead: Int) -> Moves {
  progenitors = plain.progenitors_by_snapshot()
  var moves = Map<Place, Move>()
  for snapshot in 0..plain.snapshots.size {
    for index in 0..plain.nodes(snapshot).size {
      place = Place { snapshot, index }
      if find_move(plain, progenitors, sightings, look_ahead, place) is some(move) {
        moves[place] = move
      }
    }
  }

  moves
}

fn find_move(
  plain: Forest,
  progenitors: [List<Progenitor>],
  sightings: Sightings,
  look_ahead: Int,
  place: Place,
) -> Move? {
  proved require plain.are_progenitors(progenitors)

  node = plain.nodes(place.snapshot)[place.index]
  host = try node.descendant
  if plain.first_progenitor(host.snapshot, host.clump, progenitors) == place { return none }

  var passed_over: List<Int> = [host.snapshot]
  var tries =
    plain.snapshots[place.snapshot + 1..host.snapshot + 1].count(each => each is :readable(_))
  for target in host.snapshot + 1..plain.snapshots.size {
    if tries >= look_ahead { break }
    if plain.snapshots[target] is not :readable(_) { continue }

    tries += 1
    sighting = sightings.get((place.snapshot, target))?.get(node.clump.id)
      else panic("every merger is followed to the end of its look-ahead")
    best = sighting else continue
    if plain.first_progenitor(target, best.clump, progenitors) is none {
      exit = Link { snapshot: target, clump: best.clump, shared: best.shared }
      return Move { host, exit, passed_over }
    }

    passed_over.push(target)
  }

  none
}
