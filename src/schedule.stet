// Decides what may run next, and holds each particle list for as long as it could be needed.
//
// Each readable snapshot has a search for its clumps' descendants. A search compares it with the
// later readable snapshots one at a time and in order, and waits at any that isn't in yet. That's
// why the order in which jobs finish can't change a link.
import ./catalog { Catalog }

pub type Limit = Int where it >= 1, "has to be at least 1"

pub data Limits {
  finders: Limit,      // how many snapshots may be with the finder at once
  comparisons: Limit,  // how many comparisons may run at once
  look_ahead: Limit,   // how many readable snapshots one search may try
}

// A search has dealt with every snapshot before `next`.
pub type Stage =
  | waiting
  | finding
  | unreadable
  | searching(next: Int)
  | comparing(next: Int)
  | linked

pub data Comparison { source: Int, target: Int, earlier: Frozen<Catalog>, later: Frozen<Catalog> }

pub type Schedule {
  pub readonly limits: Limits,
  pub readonly stages: List<Stage>,
  lists: List<Frozen<Catalog>?>,
}

pub fn Schedule.new(snapshots: Size, limits: Limits) -> Schedule {
  Schedule {
    limits,
    stages: List<Stage>.filled(snapshots, :waiting),
    lists: List<Frozen<Catalog>?>.filled(snapshots, none),
  }
}

pub fn Schedule.is_done(self) -> Bool { @stages.all(stage => stage is :linked | :unreadable) }

// Returns a snapshot to give to the finder. None starts while a comparison is ready, since lists
// would pile up in memory if the finder were faster than the comparisons.
pub fn Schedule.start_finder(edit self) -> Int? {
  if @stages.count(stage => stage is :finding) >= @limits.finders { return none }
  if ready_comparison(@stages) is not none { return none }

  snapshot = try @stages.find(:waiting)
  @stages[snapshot] = :finding
  snapshot
}

// `list` is none if the snapshot was unreadable.
pub fn Schedule.finish_finder(edit self, snapshot: Int, take list: Frozen<Catalog>?) {
  require @stages.get(snapshot) is some(:finding)

  @stages[snapshot] = if list is none { :unreadable } else { :searching(snapshot + 1) }
  @lists[snapshot] = list
  settle(edit @stages, edit @lists, @limits.look_ahead)
}

pub fn Schedule.start_comparison(edit self) -> Comparison? {
  if @stages.count(stage => stage is :comparing(_)) >= @limits.comparisons { return none }

  (source, target) = try ready_comparison(@stages)
  earlier = @lists[source] else panic("a list is kept until its own search ends")
  later = @lists[target] else panic("a list is kept while a search could reach it")
  @stages[source] = :comparing(target)
  Comparison { source, target, earlier, later }
}

// `has_lost` says whether some of the source's clumps still have no descendant.
pub fn Schedule.finish_comparison(edit self, source: Int, has_lost: Bool) {
  :comparing(target) = @stages[source] else panic("only a running comparison can finish")
  goes_on = has_lost and readable_between(@stages, source, target + 1) < @limits.look_ahead
  @stages[source] = if goes_on { :searching(target + 1) } else { :linked }
  settle(edit @stages, edit @lists, @limits.look_ahead)
}

// Ends the searches that have run out of snapshots, and drops the lists that nothing could need.
fn settle(edit stages: [Stage], edit lists: [Frozen<Catalog>?], look_ahead: Limit) {
  for source in 0..stages.size {
    if stages[source] is :searching(next) and next_target(stages, next) is none {
      stages[source] = :linked
    }
  }

  for snapshot in 0..lists.size {
    if lists[snapshot] is not none and not is_needed(stages, snapshot, look_ahead) {
      lists[snapshot] = none
    }
  }
}

// Returns the earliest search whose next snapshot has been read, and that snapshot.
fn ready_comparison(stages: [Stage]) -> (Int, Int)? {
  for source, stage in stages {
    :searching(next) = stage else continue
    if next_target(stages, next) is some(target) and stages[target].is_readable() {
      return (source, target)
    }
  }

  none
}

fn next_target(stages: [Stage], next: Int) -> Int? {
  next + try stages[next..].find_where(stage => stage is not :unreadable)
}

fn is_needed(stages: [Stage], snapshot: Int, look_ahead: Limit) -> Bool {
  if stages[snapshot] is :searching(_) | :comparing(_) { return true }

  // A snapshot that isn't in yet may turn out to be unreadable, so it doesn't limit a search.
  for source in reverse 0..snapshot {
    if readable_between(stages, source, snapshot) >= look_ahead { break }
    if stages[source].has_yet_to_pass(snapshot) { return true }
  }

  false
}

fn Stage.has_yet_to_pass(self, snapshot: Int) -> Bool {
  match self {
    :waiting | :finding => true
    :searching(next) | :comparing(next) => next <= snapshot
    :unreadable | :linked => false
  }
}

fn Stage.is_readable(self) -> Bool { self is :searching(_) | :comparing(_) | :linked }

fn readable_between(stages: [Stage], first: Int, last: Int) -> Int {
  stages[first + 1..last].count(stage => stage.is_readable())
}
