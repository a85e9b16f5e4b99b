// Why a link skips snapshots.
import ./forest { Forest }

pub data Gap {
  is_unreadable: Bool,
  is_vanished: Bool,  // A readable one had no match for the clump.
  is_hidden: Bool,    // One had a match, which was passed over.
}

pub fn between(trees: Forest, source: Int, target: Int, passed_over: [Int]) -> Gap {
  require 0 <= source < target < trees.snapshots.size

  // Every link that skips a snapshot is marked, with each reason that applies.
  claim (result.is_unreadable or result.is_vanished or result.is_hidden) == (target > source + 1)
  claim result.is_unreadable
    == any at in source + 1..target { trees.snapshots[at] is :unreadable(_) }
  claim result.is_vanished == any at in source + 1..target {
    trees.snapshots[at] is not :unreadable(_) and not passed_over.has(at)
  }

  claim result.is_hidden == any at in source + 1..target {
    trees.snapshots[at] is not :unreadable(_) and passed_over.has(at)
  }

  var gap = Gap { is_unreadable: false, is_vanished: false, is_hidden: false }
  for at in source + 1..target {
    if trees.snapshots[at] is :unreadable(_) {
      gap.is_unreadable = true
    } else if passed_over.has(at) {
      gap.is_hidden = true
    } else {
      gap.is_vanished = true
    }
  }

  gap
}
