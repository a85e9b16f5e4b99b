// What merged into what or flew by it, and how large each of the two had ever been.
import ./forest { Forest, Link, Move, Moves, Place, Progenitor }

pub type Kind = merger | flyby

// The clump at `place` met the one that `host` leads to.
pub data Encounter { kind: Kind, place: Place, peak: Int, host: Link, host_peak: Int }

// Returns the encounters in order of their hosts, and then of their clumps.
pub fn list(trees: Forest, moves: Moves) -> List<Encounter> {
  progenitors = trees.progenitors_by_snapshot()
  peaks = peaks_by_snapshot(trees, progenitors)
  var found = List<Encounter>()
  for snapshot in 0..trees.snapshots.size {
    for index, node in trees.nodes(snapshot) {
      place = Place { snapshot, index }
      link = node.descendant else continue
      if trees.first_progenitor(link.snapshot, link.clump, progenitors) != place {
        found.push(encounter(:merger, place, link, trees, progenitors, peaks))
      }

      if moves.get(place) is some(move) and is_flyby(move) {
        found.push(encounter(:flyby, place, move.host, trees, progenitors, peaks))
      }
    }
  }

  found.sort_by(
    each => (each.host.snapshot, each.host.clump, each.place.snapshot, each.place.index)
  )
  found
}

// A host that shared under half as many particles as the moved link only caught some strays.
fn is_flyby(move: Move) -> Bool { 2 * move.host.shared >= move.exit.shared }

fn encounter(
  kind: Kind,
  place: Place,
  host: Link,
  trees: Forest,
  progenitors: [List<Progenitor>],
  peaks: [List<Int>],
) -> Encounter {
  first = trees.first_progenitor(host.snapshot, host.clump, progenitors)
    else panic("a host keeps its first progenitor")
  Encounter {
    kind,
    place,
    peak: peaks[place.snapshot][place.index],
    host,
    host_peak: peaks[first.snapshot][first.index],
  }
}

// A clump's peak is the most particles that it or any clump on its main branch has.
fn peaks_by_snapshot(trees: Forest, progenitors: [List<Progenitor>]) -> List<List<Int>> {
  var peaks = List<List<Int>>()
  for snapshot in 0..trees.snapshots.size {
    peaks.push(trees.nodes(snapshot).map(node => {
      match trees.first_progenitor(snapshot, node.clump.id, progenitors) {
        some(first) => max(node.clump.particles, peaks[first.snapshot][first.index])
        none => node.clump.particles
      }
    }))
  }

  peaks
}
