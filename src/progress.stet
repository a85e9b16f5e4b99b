// What a run has found so far. It hands out jobs, and records their outcomes in whatever order they
// come.
part proofs/progress

import ./catalog { Catalog, ClumpId }
import ./descent {
  Inputs, Listing, has_right_descendant, is_in_reach, is_missing_before, is_saved_as,
}
import ./flybys { Sightings }
import ./forest { Forest, Node, Place, Snapshot }
import ./matching { Match, MinShared, are_best_matches }
import ./moved_links { Moves }
import ./schedule { Comparison, Limits, Schedule, Stage, Turn, has_job_under_way, steps_left }

pub data Question { comparison: Comparison, sought: Set<ClumpId>, min_shared: MinShared }

// A worker sends the question back with its matches, since a proof can't follow it through a queue.
pub type Answer { question: Question, matches: Map<ClumpId, Match> }
  claim are_best_matches(
    @question.comparison.earlier.value, @question.comparison.later.value, @question.sought,
    @question.min_shared, @matches,
  )

pub fn Question.answer(self) -> Answer {
  Comparison { earlier, later, .. } = @comparison
  matches = matching.best_matches(earlier.value, later.value, @sought, @min_shared)
  Answer { question: self, matches }
}

pub type Job = find(Turn) | compare(Question)

pub type Outcome =
  | found(snapshot: Int, list: Frozen<Catalog>)
  | unreadable(snapshot: Int, reason: Text, is_kept: Bool)
  | compared(Answer)

pub type Progress {
  pub readonly schedule: Schedule,
  pub readonly trees: Forest,
  pub readonly min_shared: MinShared,
  pub readonly follows_flybys: Bool,
  pub readonly sightings: Sightings,
  // Every list that has come in, including those that the schedule has dropped.
  pub readonly listings: ProofOnly<List<Listing>>,
}
  claim @schedule.stages.size == @listings.size and @trees.snapshots.size == @listings.size
  claim every at, listing in @listings {
    is_at_stage(listing, @schedule.stages[at], @schedule.lists[at])
  }
  claim every at, listing in @listings { is_saved_as(listing, @trees.snapshots[at]) }
  claim are_right_so_far(
    Inputs {
      listings: @listings,
      look_ahead: @schedule.limits.look_ahead,
      min_shared: @min_shared,
    },
    @schedule.stages,
    @trees.snapshots,
  )
  claim flybys.are_right_sightings(@listings, @min_shared, @sightings)

pub spec fn Progress.inputs(self) -> Inputs {
  Inputs { listings: @listings, look_ahead: @schedule.limits.look_ahead, min_shared: @min_shared }
}

spec fn is_at_stage(listing: Listing, stage: Stage, held: Frozen<Catalog>?) -> Bool {
  match listing {
    :pending => stage is :waiting | :finding
    :unreadable => stage is :unreadable
    :readable(list) =>
      stage is :searching(_) | :comparing(_) | :linked and (held is none or held == list)
  }
}

spec fn are_right_so_far(inputs: Inputs, stages: [Stage], snapshots: [Snapshot]) -> Bool {
  stages.size == snapshots.size and every source, snapshot in snapshots {
    if snapshot is :readable(nodes) {
      every node in nodes { is_right_so_far(inputs, source, stages[source], node) }
    }
  }
}

// A clump that's still sought is missing from every snapshot that its search has passed.
spec fn is_right_so_far(inputs: Inputs, source: Int, stage: Stage, node: Node) -> Bool {
  if node.descendant is none and stage is :searching(next) | :comparing(next) {
    is_missing_before(inputs, source, node.clump.id, next)
  } else {
    has_right_descendant(inputs, source, node)
  }
}

pub fn Progress.new(
  snapshots: Size,
  limits: Limits,
  min_shared: MinShared,
  follows_flybys: Bool = false,
) -> Progress {
  Progress {
    schedule: Schedule.new(snapshots, limits),
    trees: Forest.new(snapshots),
    min_shared,
    follows_flybys,
    sightings: Map(),
    listings: proof_only(range_list(0, snapshots).map(_ => Listing.pending)),
  }
}

// Two finished runs that got the same lists have the same clumps and links, whatever the order of
// their jobs, and however many ran at once.
pub proof fn order_makes_no_difference(a: Progress, b: Progress) {
  require a.schedule.is_done(), b.schedule.is_done(), a.inputs() == b.inputs()
  claim descent.are_same_trees(a.trees, b.trees)

  // Each run has the right trees, and only one forest is right.
  ends_with_right_trees(a)
  ends_with_right_trees(b)
  descent.allows_one_forest(a.inputs(), a.trees, b.trees)
}

// The same goes for the links that are moved, and so for the final trees.
pub proof fn order_moves_no_link(
  a: Progress,
  b: Progress,
  ours: (Forest, Moves),
  theirs: (Forest, Moves),
  place: Place,
) {
  require a.inputs() == b.inputs(), a.follows_flybys == b.follows_flybys
  require a.ends_in(ours.0, ours.1), b.ends_in(theirs.0, theirs.1)
  claim ours.0.node_at(place) == theirs.0.node_at(place)
  claim ours.1.get(place)?.host == theirs.1.get(place)?.host

  descent.allows_one_forest(a.inputs(), a.trees, b.trees)
  if a.follows_flybys {
    descent.allows_one_move(
      a.inputs(),
      a.trees,
      b.trees,
      place,
      ours.1.get(place),
      theirs.1.get(place),
    )
  }
}

pub proof fn ends_with_right_trees(progress: Progress) {
  require progress.schedule.is_done()
  claim descent.are_right_trees(progress.inputs(), progress.trees)
}

pub fn Progress.next_job(edit self) -> Job? {
  // A run never waits for an outcome unless a job is under way.
  claim result is not none or @schedule.is_done() or has_job_under_way(@schedule.stages)
  claim result is none or steps_left(@schedule.stages) < steps_left(old @schedule.stages)

  proof schedule.is_never_stuck(@schedule)
  if @schedule.start_comparison() is some(comparison) {
    sought = @sought(comparison.source)
    return :compare(Question { comparison, sought, min_shared: @min_shared })
  }

  :find(try @schedule.start_finder())
}

pub fn Progress.record(edit self, outcome: Outcome) {
  require @is_waiting_for(outcome)
  claim steps_left(@schedule.stages) < steps_left(old @schedule.stages)
  claim @listings == match outcome {
    :found(snapshot, list) => (old @listings).with_item_at(snapshot, :readable(list))
    :unreadable(snapshot, _, _) => (old @listings).with_item_at(snapshot, :unreadable)
    :compared(_) => old @listings
  }

  claim if outcome is :unreadable(snapshot, _, true) { @schedule.kept_snapshots.has(snapshot) }

  match outcome {
    :found(snapshot, list) => {
      @trees.add_clumps(snapshot, list.clumps)
      @schedule.finish_finder(snapshot, :readable(list))
      @listings = proof_only(@listings.with_item_at(snapshot, :readable(list)))
      proof listing_keeps_right(old self, snapshot, @listings, @schedule.stages, @trees)
    }
    :unreadable(snapshot, reason, is_kept) => {
      @trees.add_unreadable(snapshot, reason)
      @schedule.finish_finder(snapshot, :unreadable(is_kept))
      @listings = proof_only(@listings.with_item_at(snapshot, :unreadable))
      proof listing_keeps_right(old self, snapshot, @listings, @schedule.stages, @trees)
    }
    :compared(answer) => {
      Comparison { source, target, .. } = answer.question.comparison
      followed = @followed(source)
      if not followed.is_empty() {
        @sightings[(source, target)] = Map.of(followed, id => (id, answer.matches.get(id)))
      }

      @trees.link(source, target, answer.matches)
      is_seeking = not @sought(source).is_empty()
      @schedule.finish_comparison(source, is_seeking)
      proof answer_keeps_right(old self, answer, is_seeking, @schedule.stages, @trees)
    }
  }
}

// The plain links are right, and the final trees differ from them by just the right moves.
pub spec fn Progress.ends_in(self, trees: Forest, moves: Moves) -> Bool {
  descent.are_right_trees(@inputs(), @trees)
    and if @follows_flybys {
      descent.are_right_moves(@inputs(), @trees, moves)
        and moved_links.is_moved(@trees, moves, trees)
    } else {
      moves.is_empty() and trees == @trees
    }
}

// Returns the final trees, and the links that were moved in them.
pub fn Progress.finish(take self) -> (Forest, Moves) {
  require @schedule.is_done()
  claim (old self).ends_in(result.0, result.1)

  proof ends_with_right_trees(self)
  if not @follows_flybys { return (@trees, Map()) }
  moves = flybys.find_moves(@trees, @sightings, @schedule.limits.look_ahead, proof_only(@inputs()))
  var trees = @trees
  moved_links.move_links(edit trees, moves)
  (trees, moves)
}

// Returns the clumps that a search looks for in its next snapshot.
fn Progress.sought(self, source: Int) -> Set<ClumpId> {
  var sought = @trees.lost(source)
  sought.extend(@followed(source))
  sought
}

// Returns the clumps that are still looked for, though they have a descendant.
fn Progress.followed(self, source: Int) -> List<ClumpId> {
  if @follows_flybys { flybys.possible_mergers(@trees, source, @min_shared) } else { [] }
}

fn Progress.is_waiting_for(self, outcome: Outcome) -> Bool {
  match outcome {
    :found(snapshot, _) | :unreadable(snapshot, _, _) =>
      @schedule.stages.get(snapshot) is some(:finding)
    :compared(Answer { question, .. }) => @schedule.is_running(question.comparison)
      and question.sought == @sought(question.comparison.source)
      and question.min_shared == @min_shared
  }
}
