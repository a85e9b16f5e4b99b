// Why each kind of outcome keeps every clump's descendant right.
part of progress

// A list that arrives can't undo what's known, and its own search has passed nothing yet.
proof fn listing_keeps_right(
  before: Progress,
  arrived: Int,
  listings: [Listing],
  stages: [Stage],
  trees: Forest,
) {
  spec inputs = Inputs { ..before.inputs(), listings }

  require descent.is_arrival(before.inputs(), inputs, arrived)
  require forest.changes_only(before.trees, trees, arrived)
  require if trees.snapshots[arrived] is :readable(nodes) {
    listings[arrived] is :readable(_) and every node in nodes { node.descendant is none }
  }

  spec stage = if listings[arrived] is :unreadable {
    Stage.unreadable
  } else {
    :searching(arrived + 1)
  }

  spec unsettled = before.schedule.stages.with_item_at(arrived, stage)

  require schedule.has_settled(unsettled, stages)

  claim are_right_so_far(inputs, stages, trees.snapshots)

  prove every source, saved in before.trees.snapshots {
    if saved is :readable(nodes) {
      every node in nodes { is_right_so_far(inputs, source, unsettled[source], node) }
    }
  } by {
    if saved is :readable(nodes) {
      prove every node in nodes { is_right_so_far(inputs, source, unsettled[source], node) } by {
        descent.arrival_undoes_nothing(before.inputs(), inputs, arrived, source, node)
      }
    }
  }

  // An unreadable snapshot may have been the last that an earlier search was waiting for.
  settling_keeps_right(inputs, unsettled, stages, trees.snapshots)
}

// A search that the schedule ends has only unreadable snapshots ahead of it.
proof fn settling_keeps_right(
  inputs: Inputs,
  before: [Stage],
  after: [Stage],
  snapshots: [Snapshot],
) {
  require are_right_so_far(inputs, before, snapshots), schedule.has_settled(before, after)
  require before.size == inputs.listings.size
  require every at, stage in before {
    if stage is :unreadable { inputs.listings[at] is :unreadable }
  }

  claim are_right_so_far(inputs, after, snapshots)
}

// A comparison gives a clump its right descendant, or shows it to be missing from one more
// snapshot.
proof fn answer_keeps_node_right(inputs: Inputs, answer: Answer, before: Node, after: Node) {
  spec source = answer.question.comparison.source
  spec target = answer.question.comparison.target

  require is_asked_of(inputs, answer.question)
  require is_right_so_far(inputs, source, :comparing(target), before)
  require before.descendant is not none or answer.question.sought.has(before.clump.id)
  require forest.is_linked_as_matched(before, after, target, answer.matches)

  claim if after.descendant is none {
    is_missing_before(inputs, source, after.clump.id, target + 1)
  } else {
    has_right_descendant(inputs, source, after)
  }
}

spec fn is_asked_of(inputs: Inputs, question: Question) -> Bool {
  Comparison { source, target, earlier, later } = question.comparison
  inputs.listings.get(source) == Listing.readable(earlier)
    and inputs.listings.get(target) == Listing.readable(later)
    and is_in_reach(inputs, source, target)
    and question.min_shared == inputs.min_shared
}

// The schedule counts the same readable snapshots as the rule does.
proof fn reach_is_counted_alike(progress: Progress, source: Int, target: Int) {
  require 0 <= source < target <= progress.listings.size
  claim is_in_reach(progress.inputs(), source, target)
    == (schedule.tries_before(progress.schedule.stages, source, target)
      < progress.schedule.limits.look_ahead)
}

// A search only ends early if no clump is sought, or no later snapshot is in reach.
proof fn answer_keeps_right(
  before: Progress,
  answer: Answer,
  is_seeking: Bool,
  stages: [Stage],
  trees: Forest,
) {
  spec inputs = before.inputs()
  spec source = answer.question.comparison.source
  spec target = answer.question.comparison.target

  require 0 <= source < target < before.listings.size
  require before.schedule.stages[source] == Stage.comparing(target)
  require before.schedule.lists[source] == answer.question.comparison.earlier
  require before.schedule.lists[target] == answer.question.comparison.later
  require answer.question.min_shared == before.min_shared
  require forest.changes_only(before.trees, trees, source)
  require before.trees.snapshots[source] is :readable(was)
    and trees.snapshots[source] is :readable(now)
    and now.size == was.size
    and (is_seeking or every node in now { node.descendant is not none })
    and every index, node in was {
      (node.descendant is not none or answer.question.sought.has(node.clump.id))
        and forest.is_linked_as_matched(node, now[index], target, answer.matches)
    }

  spec tries = schedule.tries_before(before.schedule.stages, source, target + 1)
  spec stage = if is_seeking and tries < inputs.look_ahead {
    Stage.searching(target + 1)
  } else {
    :linked
  }

  spec unsettled = before.schedule.stages.with_item_at(source, stage)

  require schedule.has_settled(unsettled, stages)

  claim are_right_so_far(inputs, stages, trees.snapshots)

  reach_is_counted_alike(before, source, target + 1)

  if before.trees.snapshots[source] is :readable(was)
      and trees.snapshots[source] is :readable(now) {
    prove every index, node in now { is_right_so_far(inputs, source, stage, node) } by {
      answer_keeps_node_right(inputs, answer, was[index], node)
    }
  }

  settling_keeps_right(inputs, unsettled, stages, trees.snapshots)
}
