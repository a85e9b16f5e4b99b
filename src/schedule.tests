import sim

fn started(snapshots: Size, look_ahead: Limit) -> Schedule {
  var schedule = Schedule.new(snapshots, Limits { finders: 9, comparisons: 9, look_ahead })
  while schedule.start_finder() is not none {}
  schedule
}

fn Schedule.deliver(edit self, snapshots: [Int]) {
  for snapshot in snapshots {
    @finish_finder(snapshot, Frozen.of(catalog.parse("{snapshot}: 1\n")))
  }
}

// Runs every comparison that can run, and shows each as "SOURCE>TARGET".
fn Schedule.compare_all(edit self, is_seeking: Bool) -> Text {
  var done = List<Text>()
  while @start_comparison() is some(comparison) {
    done.push("{comparison.source}>{comparison.target}")
    @finish_comparison(comparison.source, is_seeking)
  }

  done.join(" ")
}

fn Schedule.held(self) -> List<Int> {
  List.filled_by(@lists.size, i => i).filter(i => @lists[i] is not none)
}

test "neighbors are compared while an earlier snapshot is still with the finder" {
  var schedule = started(6, look_ahead: 2)
  schedule.deliver([1, 2, 3, 4, 5])
  expect schedule.compare_all(is_seeking: false) == "1>2 2>3 3>4 4>5"
  expect schedule.held() == [1, 2]

  schedule.deliver([0])
  expect schedule.compare_all(is_seeking: false) == "0>1"
  expect schedule.held().is_empty() and schedule.is_done()
}

test "a search waits for a slow snapshot, and bridges it if it's unreadable" {
  var schedule = started(4, look_ahead: 1)
  schedule.deliver([0, 2, 3])
  expect schedule.compare_all(is_seeking: true) == "2>3"
  expect schedule.held() == [0, 2]

  schedule.finish_finder(1, none)
  expect schedule.compare_all(is_seeking: true) == "0>2" and schedule.is_done()
}

test "finders wait while comparisons are behind" {
  var schedule = Schedule.new(9, Limits { finders: 1, comparisons: 1, look_ahead: 1 })
  while schedule.start_finder() is some(snapshot) {
    schedule.deliver([snapshot])
    _ = schedule.start_comparison()
  }

  expect schedule.held() == [0, 1, 2]
}

type Few = Int where 1 <= it <= 4

// A readable snapshot has lost clumps until it has been compared `tries` times.
data Fate { is_readable: Bool, tries: Few }

// The comparisons that a run with one job at a time would make.
fn expected_comparisons(fates: [Fate], look_ahead: Few) -> List<(Int, Int)> {
  readable = List.filled_by(fates.size, i => i).filter(i => fates[i].is_readable)
  var pairs = List<(Int, Int)>()
  for at, source in readable {
    for target in readable[at + 1..].first_items(min(fates[source].tries, look_ahead)) {
      pairs.push((source, target))
    }
  }

  pairs
}

test "jobs that finish in any order lead to the same comparisons" (
  fates: List<Fate>,
  finders: Few,
  comparisons: Few,
  look_ahead: Few,
) {
  var schedule = Schedule.new(fates.size, Limits { finders, comparisons, look_ahead })
  var running = List<Int>(), made = List<(Int, Int)>()
  while not schedule.is_done() {
    while schedule.start_comparison() is some(Comparison { source, target, earlier, later }) {
      expect earlier.clumps[0].id == u64(source) and later.clumps[0].id == u64(target)
      running.push(source)
      made.push((source, target))
    }

    while schedule.start_finder() is some(snapshot) { running.push(snapshot) }
    expect 1 <= running.size <= finders + comparisons

    snapshot = running.remove(Sim.below(running.size))
    if schedule.stages[snapshot] is :comparing(_) {
      tries = made.count(pair => pair.0 == snapshot)
      schedule.finish_comparison(snapshot, tries < fates[snapshot].tries)
    } else if fates[snapshot].is_readable {
      schedule.deliver([snapshot])
    } else {
      schedule.finish_finder(snapshot, none)
    }
  }

  expect running.is_empty() and schedule.held().is_empty()
  expect made.sorted_by(pair => pair.0) == expected_comparisons(fates, look_ahead)
}
