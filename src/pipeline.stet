// Runs finders and comparisons side by side. One task owns the schedule and the forest, and hands
// jobs to workers, which share nothing with each other.
import cores
import error
import queue
import tasks
import ./kept_copies { KeptCopies }
import ./matching { MinShared }
import ./messages
import ./progress { Job, Outcome, Progress }
import ./reader { Reader }
import ./schedule { Limits, Turn }

pub data Pipeline {
  snapshots: List<Text>,
  reader: Reader,
  limits: Limits,
  min_shared: MinShared,
  follows_flybys: Bool,
}

pub fn Pipeline.run(self) -> Progress {
  claim if succeeds { result.schedule.is_done() and @is_followed_by(result) }

  // A print that has to wait for its reader stops every task, but not the programs' time limits.
  claim never uses Log
  claim never uses Stdout

  // A snapshot has one job at a time. With a worker for each job that may run, no queue fills up.
  count = @snapshots.size
  workers = min(@limits.on_disk, count) + min(@limits.comparisons, count)
  var progress = Progress.new(count, @limits, @min_shared, @follows_flybys)

  queue.Queue<Job>.new(workers).with_handle(jobs => {
    queue.Queue<Outcome>.new(workers).with_handle(outcomes => {
      _ = tasks.all(
        () => {
          while not progress.schedule.is_done() {
            while progress.next_job() is some(job) {
              if not queue.put(jobs, job) { return }
            }

            :ok(outcome) = queue.pop(outcomes) else return
            is_snapshot = outcome is not :compared(_)

            // allow(slow-guard): checking an answer takes one pass over its snapshot's clumps.
            progress.record(outcome)
            if is_snapshot and progress.schedule.has_every_snapshot() {
              for snapshot in progress.schedule.kept_snapshots {
                @reader.kept_copies.report(snapshot, @snapshots[snapshot])
              }
            }
          }

          queue.close(jobs)
        },
        () => tasks.each_index(workers, _ => {
          while queue.pop(jobs) is :ok(job) {
            if not queue.put(outcomes, @perform(job)) { return }
          }
        }),
      )
    })
  })

  // The loops above end early if they're canceled.
  if not progress.schedule.is_done() { fail error.other("interrupted") }
  progress
}

pub spec fn Pipeline.is_followed_by(self, progress: Progress) -> Bool {
  progress.listings.size == @snapshots.size
    and progress.schedule.limits == @limits
    and progress.min_shared == @min_shared
    and progress.follows_flybys == @follows_flybys
}

fn Pipeline.perform(self, job: Job) -> Outcome {
  // A kept copy is only removed if the schedule gave its place away, and is gone before the fetch.
  claim before KeptCopies.remove(_, removed) { job is :find(turn) and turn.displaced == removed }
  claim before Reader.read(_, _, _) {
    if job is :find(Turn { displaced: some(displaced), .. }) {
      KeptCopies.remove(_, displaced) returned _
    }
  }

  match job {
    :find(turn) => {
      if turn.displaced is some(displaced) { @make_room(displaced) }
      @find(turn.snapshot)
    }
    :compare(question) =>
      :compared(cores.compute(() => question.answer()) else fail error.other("interrupted"))
  }
}

fn Pipeline.make_room(self, displaced: Int) {
  @reader.kept_copies.remove(displaced)
  messages.say(
    "{@snapshots[displaced]}: removed its copy, to stay within --on-disk {@limits.on_disk}"
  )
}

fn Pipeline.find(self, snapshot: Int) -> Outcome {
  // A snapshot's outcome is what the finder gave for its own name.
  claim before Reader.read(_, _, name) { name == @snapshots[snapshot] }
  claim if succeeds {
    match result {
      :found(number, list) => number == snapshot and Reader.read returned :readable(list)
      :unreadable(number, reason, is_kept) =>
        number == snapshot and Reader.read returned :unreadable(reason, is_kept)
      :compared(_) => false
    }
  }

  name = @snapshots[snapshot]
  match @reader.read(snapshot, name) {
    :readable(list) => {
      messages.say("{name}: {list.clumps.size.with_noun("clump", "clumps")}")
      :found(snapshot, list)
    }
    :unreadable(reason, is_kept) => {
      messages.say("{name}: unreadable: {reason}")
      :unreadable(snapshot, reason, is_kept)
    }
  }
}
