// What merged into what or flew by it, and how large each of the two had ever been.
import ./ancestry { Ancestry }
import ./forest { Forest, Link, Place }
import ./moved_links { Move, Moves }

pub type Kind = merger | flyby

// The clump at `place` met the one that `host` leads to.
pub data Encounter { kind: Kind, place: Place, peak: Int, host: Link, host_peak: Int }

// Returns the encounters in order of their hosts, and then of their clumps.
pub fn list(trees: Forest, moves: Moves) -> List<Encounter> {
  // Each merger is listed exactly once, and so is each moved link whose host had more than strays.
  claim every place: Place {
    result.count(each => each.kind is :merger and each.place == place)
      == Int(trees.is_merger(place))
  }

  claim every place: Place {
    result.count(each => each.kind is :flyby and each.place == place)
      == Int(is_listed_as_flyby(trees, moves, place))
  }

  claim every each in result { has_right_host(trees, moves, each) }

  ancestry = Ancestry(trees)
  peaks = peaks_by_snapshot(ancestry)
  var found = List<Encounter>()
  for snapshot in 0..trees.snapshots.size {
    invariant are_listed_before(trees, moves, found, snapshot, 0)

    for index, node in trees.nodes(snapshot) {
      invariant are_listed_before(trees, moves, found, snapshot, index)

      place = Place { snapshot, index }
      link = node.descendant else continue
      if ancestry.first_progenitor(link.snapshot, link.clump) != place {
        found.push(encounter(:merger, place, link, ancestry, peaks))
      }

      if moves.get(place) is some(move) and is_flyby(move) {
        found.push(encounter(:flyby, place, move.host, ancestry, peaks))
      }
    }
  }

  found.sort_by(
    each => (each.host.snapshot, each.host.clump, each.place.snapshot, each.place.index)
  )
  found
}

spec fn is_listed_as_flyby(trees: Forest, moves: Moves, place: Place) -> Bool {
  trees.node_at(place)?.descendant is not none
    and moves.get(place) is some(move)
    and move.host.shared >= move.exit.shared - move.host.shared
}

spec fn has_right_host(trees: Forest, moves: Moves, met: Encounter) -> Bool {
  match met.kind {
    :merger => trees.node_at(met.place)?.descendant == met.host
    :flyby => moves.get(met.place)?.host == met.host
  }
}

// `found` has the encounters of just the clumps that come before the given one.
spec fn are_listed_before(
  trees: Forest,
  moves: Moves,
  found: [Encounter],
  snapshot: Int,
  index: Int,
) -> Bool {
  (every each in found { has_right_host(trees, moves, each) }) and every place: Place {
    is_done = place.snapshot < snapshot or (place.snapshot == snapshot and place.index < index)
    found.count(each => each.kind is :merger and each.place == place)
        == Int(is_done and trees.is_merger(place))
      and found.count(each => each.kind is :flyby and each.place == place)
        == Int(is_done and is_listed_as_flyby(trees, moves, place))
  }
}

// A host that shared under half as many particles as the moved link only caught some strays.
fn is_flyby(move: Move) -> Bool { 2 * move.host.shared >= move.exit.shared }

fn encounter(
  kind: Kind,
  place: Place,
  host: Link,
  ancestry: Ancestry,
  peaks: [List<Int>],
) -> Encounter {
  first = ancestry.first_progenitor(host.snapshot, host.clump)
    else panic("a host keeps its first progenitor")
  Encounter {
    kind,
    place,
    peak: peaks[place.snapshot][place.index],
    host,
    host_peak: peaks[first.snapshot][first.index],
  }
}

// A clump's peak is the most particles that it or any clump on its main branch has.
fn peaks_by_snapshot(ancestry: Ancestry) -> List<List<Int>> {
  var peaks = List<List<Int>>()
  for snapshot in 0..ancestry.trees.snapshots.size {
    peaks.push(ancestry.trees.nodes(snapshot).map(node => {
      match ancestry.first_progenitor(snapshot, node.clump.id) {
        some(first) => max(node.clump.particles, peaks[first.snapshot][first.index])
        none => node.clump.particles
      }
    }))
  }

  peaks
}
