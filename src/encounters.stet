// What merged into what, and how large each of the two had ever been.
import ./forest { Forest, Link, Place, Progenitor }

pub type Kind = merger

// The clump at `place` met the one that `host` leads to.
pub data Encounter { kind: Kind, place: Place, peak: Int, host: Link, host_peak: Int }

// Returns the encounters in order of their hosts, and then of their clumps.
pub fn list(trees: Forest) -> List<Encounter> {
  progenitors = trees.progenitors_by_snapshot()
  peaks = peaks_by_snapshot(trees, progenitors)
  var found = List<Encounter>()
  for snapshot in 0..trees.snapshots.size {
    for index, node in trees.nodes(snapshot) {
      place = Place { snapshot, index }
      host = node.descendant else continue
      first = trees.first_progenitor(host.snapshot, host.clump, progenitors)
        else panic("a host has a progenitor")
      if first == place { continue }

      host_peak = peaks[first.snapshot][first.index]
      found.push(Encounter { kind: :merger, place, peak: peaks[snapshot][index], host, host_peak })
    }
  }

  found.sort_by(
    each => (each.host.snapshot, each.host.clump, each.place.snapshot, each.place.index)
  )
  found
}

// A clump's peak is the most particles that it or any clump on its main branch has.
fn peaks_by_snapshot(trees: Forest, progenitors: [List<Progenitor>]) -> List<List<Int>> {
  var peaks = List<List<Int>>()
  for snapshot in 0..trees.snapshots.size {
    peaks.push(trees.nodes(snapshot).map(node => {
      match trees.first_progenitor(snapshot, node.clump.id, progenitors) {
        some(first) => max(node.clump.particles, peaks[first.snapshot][first.index])
        none => node.clump.particles
      }
    }))
  }

  peaks
}
