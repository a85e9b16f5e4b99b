import sim
import ./encounters
import ./model { Few, LookAhead, Universe }
import ./report

fn perform(job: Job, universe: Universe) -> Outcome {
  match job {
    :compare(question) => :compared(question.answer())
    :find(Turn { snapshot, .. }) => {
      sky = universe.skies[snapshot]
      if sky.members is none { return :unreadable(snapshot, "damaged", false) }
      :found(snapshot, Frozen.of(catalog.parse(sky.listing())))
    }
  }
}

// A whole run's comparisons take no time, so only here can one be overtaken by any other job.
// Returns the rows of trees.txt, and of the list of encounters.
fn run_in_any_order(
  universe: Universe,
  on_disk: Few,
  comparisons: Few,
) -> (List<Text>, List<Text>) {
  count = universe.skies.size
  limits = Limits { on_disk, comparisons, look_ahead: universe.look_ahead }
  var progress = Progress.new(count, limits, universe.min_shared, universe.flybys)
  var running = List<Job>()
  while not progress.schedule.is_done() {
    while progress.next_job() is some(job) { running.push(job) }
    progress.record(perform(running.remove(Sim.below(running.size)), universe))
  }

  expect running.is_empty()

  (trees, moves) = progress.finish()
  var rows = List<Text>()
  report.write(trees, moves, List<Text>.filled(count, "s"), line => {
    if not line.starts_with("#") { rows.push(line.trim().utf8_lossy()) }
  })

  printed = report.encounter_table(trees, encounters.list(trees, moves))
  (rows, printed.lines()[1..].map(line => copy line))
}

test "jobs that finish in any order lead to the model's trees and encounters" (
  seed: u64,
  look_ahead: LookAhead,
  min_shared: Few,
  on_disk: Few,
  comparisons: Few,
) {
  skies = each(model.random_skies(seed), model.galaxy_skies(seed))
  universe = Universe { skies, look_ahead, min_shared, flybys: each(false, true) }
  expect run_in_any_order(universe, on_disk, comparisons)
    == (universe.rows(), universe.encounters())
}

// Reads the links of trees.txt as a user's script would, as "SNAPSHOT CLUMP>SNAPSHOT CLUMP". A
// first progenitor comes just after its descendant. Returns those links, and then the mergers.
fn split_links(rows: [Text]) -> (List<Text>, List<Text>) {
  var firsts = List<Text>(), mergers = List<Text>(), previous = ""
  for row in rows {
    columns = row.words().list()
    clump = "{columns[1]} {columns[2]}"
    descendant = "{columns[4]} {columns[5]}"
    if descendant == previous {
      firsts.push("{clump}>{descendant}")
    } else if descendant != "-1 -1" {
      mergers.push("{clump}>{descendant}")
    }

    previous = clump
  }

  (firsts, mergers)
}

test "flybys add no merger and break no main branch, and each merger is listed once" {
  var gaps = Set<Text>()
  for seed in 0..200 {
    plain = Universe {
      skies: model.galaxy_skies(u64(seed)),
      look_ahead: 5,
      min_shared: 1 + seed % 2,
    }

    (plain_firsts, plain_mergers) = split_links(run_in_any_order(plain, 3, 3).0)
    (rows, listed) = run_in_any_order(Universe { ..plain, flybys: true }, 3, 3)
    (firsts, mergers) = split_links(rows)
    expect mergers.size <= plain_mergers.size and plain_firsts.all(link => firsts.has(link))

    listed_mergers = listed.filter(row => row.starts_with("merger")).map(row => {
      columns = row.words().list()
      "{columns[1]} {columns[2]}>{columns[4]} {columns[5]}"
    })

    expect listed_mergers.sorted() == mergers.sorted()
    for row in rows { gaps.add(row.words().list()[7]) }
  }

  // These skies are varied enough to show every kind of gap.
  expect gaps.size == 8
}

test "only the answer to a question that's open is accepted" {
  var progress = Progress.new(2, Limits { on_disk: 1, comparisons: 1, look_ahead: 1 }, 1)
  for listing in ["1: 1\n", "2: 1\n"] {
    some(:find(Turn { snapshot, .. })) = progress.next_job() else panic("a finder is next")
    progress.record(:found(snapshot, Frozen.of(catalog.parse(listing))))
  }

  some(:compare(asked)) = progress.next_job() else panic("a comparison is next")
  comparison = asked.comparison
  for other in [
    Question { ..asked, min_shared: 2 },
    Question { ..asked, sought: Set() },
    Question { ..asked, comparison: Comparison { ..comparison, target: 0 } },
    Question { ..asked, comparison: Comparison { ..comparison, earlier: comparison.later } },
    Question { ..asked, comparison: Comparison { ..comparison, later: comparison.earlier } },
  ] {
    expect not progress.is_waiting_for(:compared(other.answer()))
  }

  progress.record(:compared(asked.answer()))
  expect not progress.is_waiting_for(:compared(asked.answer()))
}

// Runs one job at a time, and shows each comparison as "SOURCE>TARGET SOUGHT".
fn questions(listings: [Str], min_shared: MinShared, follows_flybys: Bool) -> List<Text> {
  limits = Limits { on_disk: 1, comparisons: 1, look_ahead: 2 }
  var progress = Progress.new(listings.size, limits, min_shared, follows_flybys)
  var asked = List<Text>()
  while progress.next_job() is some(job) {
    match job {
      :find(Turn { snapshot: at, .. }) =>
        progress.record(:found(at, Frozen.of(catalog.parse(listings[at]))))
      :compare(question) => {
        Comparison { source, target, .. } = question.comparison
        asked.push("{source}>{target} {question.sought.keys()}")
        progress.record(:compared(question.answer()))
      }
    }
  }

  expect progress.schedule.is_done() and progress.schedule.lists.all(list => list is none)
  asked
}

test "a linked clump is only followed for flybys, if it may be a merger, and up to the look-ahead" {
  joined = "1: 1 2 3 4 5\n"
  listings = ["1: 1 2 3\n2: 4 5\n", joined, joined, joined]
  expect questions(listings, 1, follows_flybys: false) == ["0>1 [1, 2]", "1>2 [1]", "2>3 [1]"]
  expect questions(listings, 1, follows_flybys: true)
    == ["0>1 [1, 2]", "0>2 [2]", "1>2 [1]", "2>3 [1]"]
}

test "a clump that gives its host most of its particles is followed if a rival could share as many" {
  // Clump 1 shares three of five. A rival could have the other two, and one of those three.
  listings = ["1: 1 2 3\n", "1: 1 2 3 4 5\n", ""]
  expect questions(listings, 2, follows_flybys: true) == ["0>1 [1]", "0>2 [1]", "1>2 [1]"]
  expect questions(listings, 1, follows_flybys: true) == ["0>1 [1]", "1>2 [1]"]
}
