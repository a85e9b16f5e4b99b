import sim
import ./encounters
import ./model { Few, Universe }
import ./report

fn perform(job: Job, universe: Universe) -> Outcome {
  match job {
    :compare(question) => :compared(question.answer())
    :find(snapshot) => {
      sky = universe.skies[snapshot]
      if sky.members is none { return :unreadable(snapshot, "damaged") }
      :found(snapshot, Frozen.of(catalog.parse(sky.listing())))
    }
  }
}

// A whole run's comparisons take no time, so only here can one be overtaken by any other job.
test "jobs that finish in any order lead to the model's trees and encounters" (
  seed: u64,
  look_ahead: Few,
  min_shared: Few,
  finders: Few,
  comparisons: Few,
) {
  flybys = each(false, true)
  universe = Universe { skies: model.random_skies(seed), look_ahead, min_shared, flybys }
  count = universe.skies.size
  var progress =
    Progress.new(count, Limits { finders, comparisons, look_ahead }, min_shared, flybys)
  var running = List<Job>()
  while not progress.schedule.is_done() {
    while progress.next_job() is some(job) { running.push(job) }
    progress.record(perform(running.remove(Sim.below(running.size)), universe))
  }

  (trees, moves) = progress.finish()
  var rows = List<Text>()
  report.write(trees, moves, List<Text>.filled(count, "s"), line => {
    if not line.starts_with("#") { rows.push(line.trim().utf8_lossy()) }
  })

  expect running.is_empty() and rows == universe.rows()

  printed = report.encounter_table(trees, encounters.list(trees, moves))
  expect printed.lines()[1..].join("\n") == universe.encounters().join("\n")
}

test "only the answer to a question that's open is accepted" {
  var progress = Progress.new(2, Limits { finders: 1, comparisons: 1, look_ahead: 1 }, 1)
  for listing in ["1: 1\n", "2: 1\n"] {
    some(:find(snapshot)) = progress.next_job() else panic("a finder is next")
    progress.record(:found(snapshot, Frozen.of(catalog.parse(listing))))
  }

  some(:compare(asked)) = progress.next_job() else panic("a comparison is next")
  comparison = asked.comparison
  for other in [
    Question { ..asked, min_shared: 2 },
    Question { ..asked, sought: Set() },
    Question { ..asked, comparison: Comparison { ..comparison, target: 0 } },
    Question { ..asked, comparison: Comparison { ..comparison, earlier: comparison.later } },
    Question { ..asked, comparison: Comparison { ..comparison, later: comparison.earlier } },
  ] {
    expect not progress.is_waiting_for(:compared(other.answer()))
  }

  progress.record(:compared(asked.answer()))
  expect not progress.is_waiting_for(:compared(asked.answer()))
}

// Runs one job at a time, and shows each comparison as "SOURCE>TARGET SOUGHT".
fn questions(listings: [Str], min_shared: MinShared, follows_flybys: Bool) -> List<Text> {
  limits = Limits { finders: 1, comparisons: 1, look_ahead: 2 }
  var progress = Progress.new(listings.size, limits, min_shared, follows_flybys)
  var asked = List<Text>()
  while progress.next_job() is some(job) {
    match job {
      :find(at) => progress.record(:found(at, Frozen.of(catalog.parse(listings[at]))))
      :compare(question) => {
        Comparison { source, target, .. } = question.comparison
        asked.push("{source}>{target} {question.sought.keys()}")
        progress.record(:compared(question.answer()))
      }
    }
  }

  expect progress.schedule.is_done() and progress.schedule.lists.all(list => list is none)
  asked
}

test "a linked clump is only followed for flybys, if it may be a merger, and up to the look-ahead" {
  joined = "1: 1 2 3 4 5\n"
  listings = ["1: 1 2 3\n2: 4 5\n", joined, joined, joined]
  expect questions(listings, 1, follows_flybys: false) == ["0>1 [1, 2]", "1>2 [1]", "2>3 [1]"]
  expect questions(listings, 1, follows_flybys: true)
    == ["0>1 [1, 2]", "0>2 [2]", "1>2 [1]", "2>3 [1]"]
}

test "a clump that gives its host most of its particles is followed if a rival could share as many" {
  // Clump 1 shares three of five. A rival could have the other two, and one of those three.
  listings = ["1: 1 2 3\n", "1: 1 2 3 4 5\n", ""]
  expect questions(listings, 2, follows_flybys: true) == ["0>1 [1]", "0>2 [1]", "1>2 [1]"]
  expect questions(listings, 1, follows_flybys: true) == ["0>1 [1]", "1>2 [1]"]
}
