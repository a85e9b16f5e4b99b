// Runs finders and comparisons side by side. One task owns the schedule and the forest, and hands
// jobs to workers, which share nothing with each other.
import cores
import error
import queue
import tasks
import ./finder { Finder, Unreadable }
import ./matching { MinShared }
import ./messages
import ./progress { Job, Outcome, Progress }
import ./schedule { Limits, Turn }

pub data Pipeline {
  snapshots: List<Text>,
  finder: Finder,
  limits: Limits,
  min_shared: MinShared,
  follows_flybys: Bool,
}

pub fn Pipeline.run(self) -> Progress {
  claim if succeeds { result.schedule.is_done() and @is_followed_by(result) }

  // A print that has to wait for its reader stops every task, but not the programs' time limits.
  claim never uses Log
  claim never uses Stdout

  // A snapshot has one job at a time. With a worker for each job that may run, no queue fills up.
  count = @snapshots.size
  workers = min(@limits.finders, count) + min(@limits.comparisons, count)
  var progress = Progress.new(count, @limits, @min_shared, @follows_flybys)

  queue.Queue<Job>.new(workers).with_handle(jobs => {
    queue.Queue<Outcome>.new(workers).with_handle(outcomes => {
      _ = tasks.all(
        () => {
          while not progress.schedule.is_done() {
            while progress.next_job() is some(job) {
              if not queue.put(jobs, job) { return }
            }

            :ok(outcome) = queue.pop(outcomes) else return
            is_snapshot = outcome is not :compared(_)

            // allow(slow-guard): checking an answer takes one pass over its snapshot's clumps.
            progress.record(outcome)
            if is_snapshot and progress.schedule.has_every_snapshot() {
              for kept in progress.schedule.kept { @finder.report_kept(kept, @snapshots[kept]) }
            }
          }

          queue.close(jobs)
        },
        () => tasks.each_index(workers, _ => {
          while queue.pop(jobs) is :ok(job) {
            if not queue.put(outcomes, @perform(job)) { return }
          }
        }),
      )
    })
  })

  // The loops above end early if they're canceled.
  if not progress.schedule.is_done() { fail error.other("interrupted") }
  progress
}

pub spec fn Pipeline.is_followed_by(self, progress: Progress) -> Bool {
  progress.listings.size == @snapshots.size
    and progress.schedule.limits == @limits
    and progress.min_shared == @min_shared
    and progress.follows_flybys == @follows_flybys
}

fn Pipeline.perform(self, job: Job) -> Outcome {
  // A kept copy is only removed if the schedule gave its place away, and is gone before the fetch.
  claim before Finder.remove_kept(_, kept) { job is :find(turn) and turn.displaced == kept }
  claim before Finder.list_clumps(_, _, _) {
    if job is :find(Turn { displaced: some(kept), .. }) { Finder.remove_kept(_, kept) returned _ }
  }

  match job {
    :find(Turn { snapshot, displaced }) => {
      if displaced is some(kept) { @make_room(kept) }
      @find(snapshot)
    }
    :compare(question) =>
      :compared(cores.compute(() => question.answer()) else fail error.other("interrupted"))
  }
}

fn Pipeline.make_room(self, kept: Int) {
  @finder.remove_kept(kept)
  messages.say("{@snapshots[kept]}: removed its copy, to stay within --on-disk {@limits.finders}")
}

fn Pipeline.find(self, snapshot: Int) -> Outcome {
  // A snapshot's outcome is what the finder gave for its own name.
  claim before Finder.list_clumps(_, _, name) { name == @snapshots[snapshot] }
  claim if succeeds {
    match result {
      :found(number, list) => number == snapshot and Finder.list_clumps returned list
      :unreadable(number, _, is_kept) => number == snapshot
        and any Finder.list_clumps(_, _, _) failed Unreadable(why) { why.is_kept == is_kept }
      :compared(_) => false
    }
  }

  name = @snapshots[snapshot]
  list = @finder.list_clumps(snapshot, name) catch Unreadable(e) {
    messages.say("{name}: unreadable: {e.reason}")
    return :unreadable(snapshot, e.reason, e.is_kept)
  }

  messages.say("{name}: {list.clumps.size.with_noun("clump", "clumps")}")
  :found(snapshot, list)
}
