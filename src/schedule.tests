import sim

fn started(snapshots: Size, look_ahead: Limit) -> Schedule {
  var schedule = Schedule.new(snapshots, Limits { on_disk: 9, comparisons: 9, look_ahead })
  while schedule.start_finder() is not none {}
  schedule
}

fn Schedule.deliver(edit self, snapshots: [Int]) {
  for snapshot in snapshots {
    @finish_finder(snapshot, :readable(Frozen.of(catalog.parse("{snapshot}: 1\n"))))
  }
}

// Runs every comparison that can run, and shows each as "SOURCE>TARGET".
fn Schedule.compare_all(edit self, is_seeking: Bool) -> Text {
  var done = List<Text>()
  while @start_comparison() is some(comparison) {
    done.push("{comparison.source}>{comparison.target}")
    @finish_comparison(comparison.source, is_seeking)
  }

  done.join(" ")
}

fn Schedule.held(self) -> List<Int> {
  List.filled_by(@lists.size, i => i).filter(i => @lists[i] is not none)
}

test "neighbors are compared while an earlier snapshot is still with the finder" {
  var schedule = started(6, look_ahead: 2)
  schedule.deliver([1, 2, 3, 4, 5])
  expect schedule.compare_all(is_seeking: false) == "1>2 2>3 3>4 4>5"
  expect schedule.held() == [1, 2]

  schedule.deliver([0])
  expect schedule.compare_all(is_seeking: false) == "0>1"
  expect schedule.held().is_empty() and schedule.is_done()
}

test "a search waits for a slow snapshot, and bridges it if it's unreadable" {
  var schedule = started(4, look_ahead: 1)
  schedule.deliver([0, 2, 3])
  expect schedule.compare_all(is_seeking: true) == "2>3"
  expect schedule.held() == [0, 2]

  schedule.finish_finder(1, :unreadable(is_kept: false))
  expect schedule.compare_all(is_seeking: true) == "0>2" and schedule.is_done()
}

test "finders wait while comparisons are behind" {
  var schedule = Schedule.new(9, Limits { on_disk: 1, comparisons: 1, look_ahead: 1 })
  while schedule.start_finder() is some(Turn { snapshot, .. }) {
    schedule.deliver([snapshot])
    _ = schedule.start_comparison()
  }

  expect schedule.held() == [0, 1, 2]
}

test "a kept copy takes up a place, and only gives it up when nothing else will" {
  var schedule = Schedule.new(4, Limits { on_disk: 2, comparisons: 1, look_ahead: 1 })
  while schedule.start_finder() is not none {}
  schedule.finish_finder(1, :unreadable(is_kept: true))
  expect schedule.start_finder() is none

  schedule.finish_finder(0, :unreadable(is_kept: true))
  expect schedule.start_finder() == Turn { snapshot: 2, displaced: 1 }
  expect schedule.start_finder() is none

  schedule.deliver([2])
  expect schedule.start_finder() == Turn { snapshot: 3, displaced: none }
  schedule.finish_finder(3, :unreadable(is_kept: true))
  expect schedule.start_finder() is none and schedule.kept_snapshots == [0, 3]
}

type Few = Int where 1 <= it <= 4

// A readable snapshot has lost clumps until it has been compared `tries` times.
data Fate { is_readable: Bool, tries: Few }

// The comparisons that a run with one job at a time would make.
fn expected_comparisons(fates: [Fate], look_ahead: Few) -> List<(Int, Int)> {
  readable = List.filled_by(fates.size, i => i).filter(i => fates[i].is_readable)
  var pairs = List<(Int, Int)>()
  for at, source in readable {
    for target in readable[at + 1..].first_items(min(fates[source].tries, look_ahead)) {
      pairs.push((source, target))
    }
  }

  pairs
}

test "jobs that finish in any order lead to the same comparisons" (
  fates: List<Fate>,
  on_disk: Few,
  comparisons: Few,
  look_ahead: Few,
) {
  var schedule = Schedule.new(fates.size, Limits { on_disk, comparisons, look_ahead })
  var running = List<Int>(), made = List<(Int, Int)>()
  while not schedule.is_done() {
    while schedule.start_comparison() is some(Comparison { source, target, earlier, later }) {
      expect earlier.clumps[0].id == u64(source) and later.clumps[0].id == u64(target)
      running.push(source)
      made.push((source, target))
    }

    while schedule.start_finder() is some(turn) { running.push(turn.snapshot) }
    expect 1 <= running.size <= on_disk + comparisons

    snapshot = running.remove(Sim.below(running.size))
    if schedule.stages[snapshot] is :comparing(_) {
      tries = made.count(pair => pair.0 == snapshot)
      schedule.finish_comparison(snapshot, tries < fates[snapshot].tries)
    } else if fates[snapshot].is_readable {
      schedule.deliver([snapshot])
    } else {
      schedule.finish_finder(snapshot, :unreadable(is_kept: false))
    }
  }

  expect running.is_empty() and schedule.held().is_empty()
  expect made.sorted_by(pair => pair.0) == expected_comparisons(fates, look_ahead)
}

test "copies never overfill the disk, and the same ones are kept whichever finder ends first" (
  are_readable: List<Bool>,
  on_disk: Few,
) {
  count = are_readable.size
  var schedule = Schedule.new(count, Limits { on_disk, comparisons: 1, look_ahead: 1 })
  var running = List<Int>(), copies = List<Int>()
  while not schedule.is_done() {
    while schedule.start_finder() is some(Turn { snapshot, displaced }) {
      copies.retain(held => displaced != held)
      copies.push(snapshot)
      running.push(snapshot)
      expect copies.size <= on_disk
    }

    snapshot = running.remove(Sim.below(running.size))
    if are_readable[snapshot] {
      copies.retain(held => held != snapshot)
      schedule.deliver([snapshot])
    } else {
      schedule.finish_finder(snapshot, :unreadable(is_kept: true))
    }

    _ = schedule.compare_all(is_seeking: false)
  }

  // The last snapshot needs a place too, so the others can't have them all.
  unreadable = List.filled_by(count, i => i).filter(i => not are_readable[i])
  expected = unreadable.filter(i => i == count - 1 or unreadable.first_items(on_disk - 1).has(i))
  expect schedule.kept_snapshots == expected and copies == expected
}
