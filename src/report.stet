// The formats of trees.txt and of the list of encounters.
import printf
import ./encounters { Encounter }
import ./forest { Forest, Place }
import ./gaps { Gap }
import ./moved_links { Moves }
import ./walk

const columns = "tree snapshot clump particles descendant_snapshot descendant_clump shared gap"

// Passes the file to `add`, a line at a time. `names` has each snapshot's name.
pub fn write<E>(trees: Forest, moves: Moves, names: [Text], add: fn([u8]) fails E) {
  require names.size == trees.snapshots.size

  add("# {columns}\n")
  for number, snapshot in trees.snapshots {
    status = match snapshot {
      :readable(nodes) => nodes.size.with_noun("clump", "clumps")
      :unreadable(reason) => "unreadable: {reason}"
      :pending => panic("trees are only written once every snapshot is in")
    }

    add("# snapshot {number} ({printf.replace_control_chars(names[number])}): {status}\n")
  }

  for tree, places in walk.places_by_tree(trees) {
    for place in places { add(row(trees, moves, tree, place)) }
  }
}

fn row(trees: Forest, moves: Moves, tree: Int, place: Place) -> Text {
  node = trees.nodes(place.snapshot)[place.index]
  start = "{tree} {place.snapshot} {node.clump.id} {node.clump.particles}"
  link = node.descendant else return "{start} -1 -1 0 -\n"
  passed_over: [Int] = if moves.get(place) is some(move) { move.passed_over } else { [] }
  Gap { is_unreadable, is_vanished, is_hidden } =
    gaps.between(trees, place.snapshot, link.snapshot, passed_over)
  "{start} {link.snapshot} {link.clump} {link.shared} {mark(is_unreadable, is_vanished, is_hidden)}\n"
}

table mark(is_unreadable: Bool, is_vanished: Bool, is_hidden: Bool) -> Str {
  false | false | false => "-"
  true  | false | false => "unreadable"
  false | true  | false => "vanished"
  true  | true  | false => "unreadable+vanished"
  false | false | true  => "hidden"
  true  | false | true  => "unreadable+hidden"
  false | true  | true  => "vanished+hidden"
  true  | true  | true  => "unreadable+vanished+hidden"
}

pub fn encounter_table(trees: Forest, met: [Encounter]) -> Text {
  var text = "# kind snapshot clump peak host_snapshot host_clump host_peak shared\n"
  for Encounter { kind, place, peak, host, host_peak } in met {
    clump = trees.nodes(place.snapshot)[place.index].clump.id
    text.add("{kind.name} {place.snapshot} {clump} {peak} ")
    text.add("{host.snapshot} {host.clump} {host_peak} {host.shared}\n")
  }

  text
}
