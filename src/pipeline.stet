// Runs finders and comparisons side by side. One task owns the schedule and the forest, and hands
// jobs to workers, which share nothing with each other.
import cores
import error
import io
import queue
import tasks
import ./catalog { Catalog, ClumpId }
import ./finder { Finder, Unreadable }
import ./forest { Forest }
import ./matching { Match, MinShared }
import ./schedule { Comparison, Limits, Schedule }

pub data Pipeline { snapshots: List<Text>, finder: Finder, limits: Limits, min_shared: MinShared }

type Job = find(snapshot: Int) | compare(Comparison, sought: Set<ClumpId>)

type Outcome =
  | found(snapshot: Int, list: Frozen<Catalog>)
  | unreadable(snapshot: Int, reason: Text)
  | compared(source: Int, target: Int, matches: Map<ClumpId, Match>)

type Progress { schedule: Schedule, trees: Forest }

pub fn Pipeline.run(self) -> Forest {
  // A snapshot has one job at a time. With a worker for each job that may run, no queue fills up.
  count = @snapshots.size
  workers = min(@limits.finders, count) + min(@limits.comparisons, count)
  var progress = Progress { schedule: Schedule.new(count, @limits), trees: Forest.new(count) }

  queue.Queue<Job>.new(workers).with_handle(jobs => {
    queue.Queue<Outcome>.new(workers).with_handle(outcomes => {
      _ = tasks.all(
        () => {
          while not progress.schedule.is_done() {
            while progress.next_job() is some(job) {
              if not queue.put(jobs, job) { return }
            }

            :ok(outcome) = queue.pop(outcomes) else return
            progress.record(outcome)
          }

          queue.close(jobs)
        },
        () => tasks.each_index(workers, _ => {
          while queue.pop(jobs) is :ok(job) {
            if not queue.put(outcomes, @perform(job)) { return }
          }
        }),
      )
    })
  })

  // The loops above end early if they're canceled.
  if not progress.schedule.is_done() { fail error.other("interrupted") }
  progress.trees
}

fn Progress.next_job(edit self) -> Job? {
  if @schedule.start_comparison() is some(comparison) {
    return :compare(comparison, @trees.lost(comparison.source))
  }

  :find(try @schedule.start_finder())
}

fn Progress.record(edit self, outcome: Outcome) {
  match outcome {
    :found(snapshot, list) => {
      @trees.add_clumps(snapshot, list.clumps)
      @schedule.finish_finder(snapshot, list)
    }
    :unreadable(snapshot, reason) => {
      @trees.add_unreadable(snapshot, reason)
      @schedule.finish_finder(snapshot, none)
    }
    :compared(source, target, matches) => {
      @trees.link(source, target, matches)
      @schedule.finish_comparison(source, has_lost: not @trees.lost(source).is_empty())
    }
  }
}

fn Pipeline.perform(self, job: Job) -> Outcome {
  match job {
    :find(snapshot) => @find(snapshot)
    :compare(Comparison { source, target, earlier, later }, sought) => {
      min_shared = @min_shared
      matches =
        cores.compute(() => matching.best_matches(earlier.value, later.value, sought, min_shared))
      :compared(source, target, matches else fail error.other("interrupted"))
    }
  }
}

fn Pipeline.find(self, snapshot: Int) -> Outcome {
  name = @snapshots[snapshot]
  list = @finder.list_clumps(snapshot, name) catch Unreadable(e) {
    io.print_error("{name}: unreadable: {e.reason}")
    return :unreadable(snapshot, e.reason)
  }

  io.print_error("{name}: {list.clumps.size.with_noun("clump", "clumps")}")
  :found(snapshot, list)
}
