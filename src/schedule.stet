// Decides what may run next, and holds each particle list for as long as it could be needed.
//
// Each readable snapshot has a search for its clumps' descendants. A search compares it with the
// later readable snapshots one at a time and in order, and waits at any that isn't in yet. That's
// why the order in which jobs finish can't change a link.
import ./catalog { Catalog }

pub type Limit = Int where it >= 1, "has to be at least 1"

pub data Limits {
  on_disk: Limit,      // how many snapshots may be with the fetcher or the finder, or kept, at once
  comparisons: Limit,  // how many comparisons may run at once
  look_ahead: Limit,   // how many readable snapshots one search may try
}

// A search has dealt with every snapshot before `next`.
pub type Stage =
  | waiting
  | finding
  | unreadable
  | searching(next: Int)
  | comparing(next: Int)
  | linked

pub data Comparison { source: Int, target: Int, earlier: Frozen<Catalog>, later: Frozen<Catalog> }

// A snapshot to give to the finder. It may take the place of a kept copy, which has to go first.
pub data Turn { snapshot: Int, displaced: Int? }

// How a snapshot's turn ended. A copy that's kept goes on taking up its place.
pub type TurnEnd = readable(list: Frozen<Catalog>) | unreadable(is_kept: Bool)

pub type Schedule {
  pub readonly limits: Limits,
  pub readonly stages: List<Stage>,
  pub readonly lists: List<Frozen<Catalog>?>,
  // The unreadable snapshots whose copies are still on disk, in rising order.
  pub readonly kept_snapshots: List<Int> = [],
}
  claim @lists.size == @stages.size
  claim @stages.count(stage => stage is :finding) + @kept_snapshots.size <= @limits.on_disk
  claim @stages.count(stage => stage is :comparing(_)) <= @limits.comparisons
  claim searches_are_sound(@stages, @limits.look_ahead)
  claim no_search_is_exhausted(@stages)
  // A list is held exactly while an unfinished comparison could need it.
  claim every snapshot in 0..@stages.size {
    (@lists[snapshot] is not none) == could_need(@stages, snapshot, @limits.look_ahead)
  }

// The snapshot has been read, and either its own search isn't over or an earlier one may reach it.
spec fn could_need(stages: [Stage], snapshot: Int, look_ahead: Int) -> Bool {
  require 0 <= snapshot < stages.size

  stages[snapshot] is :searching(_) | :comparing(_)
    or (stages[snapshot] is :linked and any source in 0..snapshot {
      is_short_of(stages[source], snapshot) and tries_before(stages, source, snapshot) < look_ahead
    })
}

// These specs don't call the code's own tests of a Stage, so that a slip in one can't hide.
spec fn is_short_of(stage: Stage, snapshot: Int) -> Bool {
  stage is :waiting | :finding
    or (stage is :searching(next) | :comparing(next) and next <= snapshot)
}

// How many comparisons a search from `source` is known to make before it gets to `target`.
pub spec fn tries_before(stages: [Stage], source: Int, target: Int) -> Int {
  require 0 <= source < target <= stages.size

  stages[source + 1..target].count(stage => stage is not :waiting | :finding | :unreadable)
}

// No search has passed a snapshot that isn't in yet, or gone beyond the look-ahead.
spec fn searches_are_sound(stages: [Stage], look_ahead: Int) -> Bool {
  every source in 0..stages.size {
    if stages[source] is :searching(next) | :comparing(next) {
      source < next <= stages.size
        and (stages[source] is :searching(_)
          or (next < stages.size and stages[next] is :searching(_) | :comparing(_) | :linked))
        and tries_before(stages, source, next) < look_ahead
        and every passed in source + 1..next { stages[passed] is not :waiting | :finding }
    }
  }
}

// A search that had only unreadable snapshots ahead of it would wait forever.
spec fn no_search_is_exhausted(stages: [Stage]) -> Bool {
  every stage in stages {
    if stage is :searching(next) { not are_unreadable(stages, next, stages.size) }
  }
}

pub spec fn are_unreadable(stages: [Stage], start: Int, end: Int) -> Bool {
  every at, stage in stages {
    if start <= at < end { stage is :unreadable }
  }
}

// The search from `source` has only unreadable snapshots between it and `target`, which is in.
pub spec fn can_compare(stages: [Stage], source: Int, target: Int) -> Bool {
  stages.get(source) is some(:searching(next))
    and next <= target
    and are_unreadable(stages, next, target)
    and stages.get(target) is some(:searching(_) | :comparing(_) | :linked)
}

pub spec fn has_ready_comparison(stages: [Stage]) -> Bool {
  any source in 0..stages.size {
    any target in 0..stages.size { can_compare(stages, source, target) }
  }
}

pub spec fn has_job_under_way(stages: [Stage]) -> Bool {
  any stage in stages { stage is :finding | :comparing(_) }
}

// The most times that a job can yet start or finish. Each lowers it, so they can't go on forever.
pub spec fn steps_left(stages: [Stage]) -> Int {
  claim result >= 0

  stages.sum(stage => steps_left_for(stage, stages.size))
}

spec fn steps_left_for(stage: Stage, snapshots: Int) -> Int {
  match stage {
    :waiting => 2 * snapshots + 4
    :finding => 2 * snapshots + 3
    :searching(next) => 2 * max(snapshots - next, 0) + 2
    :comparing(next) => 2 * max(snapshots - next, 0) + 1
    :unreadable | :linked => 0
  }
}

pub fn Schedule.new(snapshots: Size, limits: Limits) -> Schedule {
  Schedule {
    limits,
    stages: List<Stage>.filled(snapshots, :waiting),
    lists: List<Frozen<Catalog>?>.filled(snapshots, none),
  }
}

pub fn Schedule.is_done(self) -> Bool {
  claim result == every stage in @stages { stage is :linked | :unreadable }

  @stages.all(stage => stage is :linked | :unreadable)
}

pub fn Schedule.has_every_snapshot(self) -> Bool {
  @stages.all(stage => stage is not :waiting | :finding)
}

// Until the schedule is done, there's a job to wait for or one to start.
pub proof fn is_never_stuck(schedule: Schedule) {
  claim schedule.is_done()
    or has_job_under_way(schedule.stages)
    or has_ready_comparison(schedule.stages)
    or schedule.stages.has(:waiting)

  // A search has a next snapshot, which is either still to come or ready to be compared.
  stages = schedule.stages
  if stages.find_where(stage => stage is :searching(_)) is some(source)
      and stages[source] is :searching(next)
      and stages[next..].find_where(stage => stage is not :unreadable) is some(skipped) {
    prove stages[next + skipped] is :waiting | :finding
      or can_compare(stages, source, next + skipped)
  }
}

// Returns a snapshot to give to the finder. None starts while a comparison is ready, since lists
// would pile up in memory if the finder were faster than the comparisons.
pub fn Schedule.start_finder(edit self) -> Turn? {
  // A finder starts whenever there's room for it, unless it gives way to a comparison.
  claim (result is not none)
    == ((old @stages).has(:waiting)
      and ((old @stages).count(stage => stage is :finding) + (old @kept_snapshots).size
          < @limits.on_disk
        or (old @kept_snapshots).size == @limits.on_disk)
      and not has_ready_comparison(old @stages))
  claim match result {
    some(Turn { snapshot, .. }) => (old @stages).find(:waiting) == snapshot
      and @stages == (old @stages).with_item_at(snapshot, :finding)
    none => @stages == old @stages
  }

  // A copy only gives way if kept copies have every place, and a snapshot needs one.
  claim if result is some(Turn { displaced: some(displaced), .. }) {
    (old @kept_snapshots).size == @limits.on_disk
      and old @kept_snapshots == @kept_snapshots + [displaced]
  } else {
    @kept_snapshots == old @kept_snapshots
  }

  claim result is none or steps_left(@stages) < steps_left(old @stages)

  // The run would never end if kept copies had every place, so the latest gives up its own.
  is_blocked = @kept_snapshots.size == @limits.on_disk
  taken = @stages.count(stage => stage is :finding) + @kept_snapshots.size
  if taken >= @limits.on_disk and not is_blocked { return none }
  if ready_comparison(@stages) is not none { return none }

  snapshot = try @stages.find(:waiting)
  @stages[snapshot] = :finding
  Turn { snapshot, displaced: if is_blocked { @kept_snapshots.pop() } else { none } }
}

pub fn Schedule.finish_finder(edit self, snapshot: Int, end: TurnEnd) {
  require @stages.get(snapshot) is some(:finding)
  claim steps_left(@stages) < steps_left(old @stages)
  claim @limits == old @limits
  claim match end {
    :readable(list) => has_settled(
      (old @stages).with_item_at(snapshot, :searching(snapshot + 1)),
      @stages,
    ) and has_only_dropped((old @lists).with_item_at(snapshot, list), @lists)
    :unreadable(_) => has_settled((old @stages).with_item_at(snapshot, :unreadable), @stages)
      and has_only_dropped((old @lists).with_item_at(snapshot, none), @lists)
  }

  claim @kept_snapshots
    == if end is :unreadable(true) {
      (old @kept_snapshots + [snapshot]).sorted()
    } else {
      old @kept_snapshots
    }

  match end {
    :readable(list) => {
      @stages[snapshot] = :searching(snapshot + 1)
      @lists[snapshot] = list
    }
    :unreadable(is_kept) => {
      @stages[snapshot] = :unreadable
      if is_kept { @kept_snapshots = (@kept_snapshots + [snapshot]).sorted() }
    }
  }

  settle(edit @stages, edit @lists, @limits.look_ahead)
}

pub fn Schedule.start_comparison(edit self) -> Comparison? {
  // No comparison finds that one of its lists has been dropped.
  claim never panics

  // A comparison starts whenever one is ready and there's room for it.
  claim (result is not none)
    == (has_ready_comparison(old @stages)
      and (old @stages).count(stage => stage is :comparing(_)) < @limits.comparisons)

  // A search skips only unreadable snapshots, and never one that's merely slow.
  claim match result {
    some(Comparison { source, target, .. }) => can_compare(old @stages, source, target)
      and @stages == (old @stages).with_item_at(source, :comparing(target))
    none => @stages == old @stages
  }

  claim result is none or steps_left(@stages) < steps_left(old @stages)
  claim @kept_snapshots == old @kept_snapshots

  if @stages.count(stage => stage is :comparing(_)) >= @limits.comparisons { return none }

  (source, target) = try ready_comparison(@stages)
  earlier = @lists[source] else panic("a list is kept until its own search ends")
  later = @lists[target] else panic("a list is kept while a search could reach it")
  @stages[source] = :comparing(target)
  proof needs_only_shrink(old @stages, @stages, @limits.look_ahead)
  Comparison { source, target, earlier, later }
}

// This is quick, since two Frozen values that share one list are equal without a look inside.
pub fn Schedule.is_running(self, comparison: Comparison) -> Bool {
  Comparison { source, target, earlier, later } = comparison
  @stages.get(source) == Stage.comparing(target)
    and @lists[source] == earlier
    and @lists[target] == later
}

// `is_seeking` says whether some of the source's clumps are still lost, or being followed.
pub fn Schedule.finish_comparison(edit self, source: Int, is_seeking: Bool) {
  // Sought clumps are only given up at the end of the look-ahead, or of the readable snapshots.
  claim if is_seeking and @stages[source] is :linked and (old @stages)[source] is :comparing(last) {
    tries_before(old @stages, source, last + 1) >= @limits.look_ahead
      or every later in last + 1..@stages.size { @stages[later] is :unreadable }
  }

  claim steps_left(@stages) < steps_left(old @stages)
  claim @limits == old @limits and has_only_dropped(old @lists, @lists)
  claim @kept_snapshots == old @kept_snapshots
  claim (old @stages)[source] is :comparing(last) and {
    goes_on = is_seeking and tries_before(old @stages, source, last + 1) < @limits.look_ahead
    has_settled(
      (old @stages).with_item_at(source, if goes_on { :searching(last + 1) } else { :linked }),
      @stages,
    )
  }

  :comparing(target) = @stages[source] else panic("only a running comparison can finish")
  goes_on = is_seeking and readable_between(@stages, source, target + 1) < @limits.look_ahead
  @stages[source] = if goes_on { :searching(target + 1) } else { :linked }
  settle(edit @stages, edit @lists, @limits.look_ahead)
}

// Ends the searches that have run out of snapshots, and drops the lists that nothing could need.
fn settle(edit stages: [Stage], edit lists: [Frozen<Catalog>?], look_ahead: Limit) {
  proved require lists.size == stages.size, searches_are_sound(stages, look_ahead)
  proved require every i in 0..stages.size {
    if lists[i] is none { not could_need(stages, i, look_ahead) } else { stages[i].is_readable() }
  }

  claim every i in 0..stages.size { (lists[i] is not none) == could_need(stages, i, look_ahead) }
  claim has_settled(old stages, stages) and has_only_dropped(old lists, lists)
  claim searches_are_sound(stages, look_ahead)
  claim no_search_is_exhausted(stages)
  claim steps_left(stages) <= steps_left(old stages)
  claim stages.count(stage => stage is :finding) == (old stages).count(stage => stage is :finding)
  claim stages.count(stage => stage is :comparing(_))
    == (old stages).count(stage => stage is :comparing(_))

  end_exhausted_searches(edit stages)
  for snapshot in 0..lists.size {
    if lists[snapshot] is not none and not is_needed(stages, snapshot, look_ahead) {
      lists[snapshot] = none
    }
  }
}

pub spec fn has_only_dropped(before: [Frozen<Catalog>?], after: [Frozen<Catalog>?]) -> Bool {
  after.size == before.size and every i, list in after { list is none or list == before[i] }
}

pub spec fn has_settled(before: [Stage], after: [Stage]) -> Bool {
  after.size == before.size and every i, stage in after { is_same_or_exhausted(before, i, stage) }
}

spec fn is_same_or_exhausted(before: [Stage], source: Int, after: Stage) -> Bool {
  require 0 <= source < before.size

  after == before[source]
    or (after is :linked
      and before[source] is :searching(next)
      and every later, stage in before { later < next or stage is :unreadable })
}

fn end_exhausted_searches(edit stages: [Stage]) {
  claim no_search_is_exhausted(stages)
  claim every i in 0..stages.size { is_same_or_exhausted(old stages, i, stages[i]) }
  claim stages.count(stage => stage is :finding) == (old stages).count(stage => stage is :finding)
  claim stages.count(stage => stage is :comparing(_))
    == (old stages).count(stage => stage is :comparing(_))

  for source in 0..stages.size {
    if stages[source] is :searching(next) and next_target(stages, next) is none {
      stages[source] = :linked
    }
  }
}

// Returns the earliest search whose next snapshot has been read, and that snapshot.
fn ready_comparison(stages: [Stage]) -> (Int, Int)? {
  claim match result {
    some((source, target)) => can_compare(stages, source, target)
    none => not has_ready_comparison(stages)
  }

  for source, stage in stages {
    :searching(next) = stage else continue
    if next_target(stages, next) is some(target) and stages[target].is_readable() {
      return (source, target)
    }
  }

  none
}

fn next_target(stages: [Stage], next: Int) -> Int? {
  next + try stages[next..].find_where(stage => stage is not :unreadable)
}

fn is_needed(stages: [Stage], snapshot: Int, look_ahead: Limit) -> Bool {
  require 0 <= snapshot < stages.size, stages[snapshot].is_readable()
  claim result == could_need(stages, snapshot, look_ahead)

  if stages[snapshot] is :searching(_) | :comparing(_) { return true }

  // A snapshot that isn't in yet may turn out to be unreadable, so it doesn't limit a search.
  for source in reverse 0..snapshot {
    if readable_between(stages, source, snapshot) >= look_ahead { break }
    if stages[source].has_yet_to_pass(snapshot) { return true }
  }

  false
}

fn Stage.has_yet_to_pass(self, snapshot: Int) -> Bool {
  match self {
    :waiting | :finding => true
    :searching(next) | :comparing(next) => next <= snapshot
    :unreadable | :linked => false
  }
}

fn Stage.is_readable(self) -> Bool { self is :searching(_) | :comparing(_) | :linked }

fn readable_between(stages: [Stage], first: Int, last: Int) -> Int {
  stages[first + 1..last].count(stage => stage.is_readable())
}

// As the work goes on, a list that nothing could need is never needed again.
proof fn needs_only_shrink(before: [Stage], after: [Stage], look_ahead: Int) {
  require before.size == after.size
  require every i in 0..before.size { moves_on(before[i], after[i]) }
  claim every i in 0..before.size {
    if before[i].is_readable() and could_need(after, i, look_ahead) {
      could_need(before, i, look_ahead)
    }
  }

  claim every target in 0..before.size + 1 {
    every source in 0..target {
      if every i in source + 1..target { before[i] is not :waiting | :finding } {
        tries_before(after, source, target) == tries_before(before, source, target)
      }
    }
  }

  prove every target in 0..before.size + 1 {
    every source in 0..target {
      tries_before(before, source, target) <= tries_before(after, source, target)
        and if every i in source + 1..target { before[i] is not :waiting | :finding } {
          tries_before(after, source, target) == tries_before(before, source, target)
        }
    }
  }
}

spec fn moves_on(before: Stage, after: Stage) -> Bool {
  match before {
    :waiting | :finding => true
    :searching(was) | :comparing(was) =>
      after is :linked or (after is :searching(next) | :comparing(next) and was <= next)
    :unreadable | :linked => after == before
  }
}
