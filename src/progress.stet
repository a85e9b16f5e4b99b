// What a run has found so far. It hands out jobs, and records their outcomes in whatever order they
// come.
import ./catalog { Catalog, ClumpId }
import ./forest { Forest }
import ./matching { Match, MinShared }
import ./schedule { Comparison, Limits, Schedule }

pub data Question { comparison: Comparison, sought: Set<ClumpId>, min_shared: MinShared }

// A worker sends the question back with its matches, since a proof can't follow it through a queue.
pub type Answer { question: Question, matches: Map<ClumpId, Match> }

pub fn Question.answer(self) -> Answer {
  Comparison { earlier, later, .. } = @comparison
  matches = matching.best_matches(earlier.value, later.value, @sought, @min_shared)
  Answer { question: self, matches }
}

pub type Job = find(snapshot: Int) | compare(Question)

pub type Outcome =
  | found(snapshot: Int, list: Frozen<Catalog>)
  | unreadable(snapshot: Int, reason: Text)
  | compared(Answer)

pub type Progress {
  pub readonly schedule: Schedule,
  pub readonly trees: Forest,
  pub readonly min_shared: MinShared,
}

pub fn Progress.new(snapshots: Size, limits: Limits, min_shared: MinShared) -> Progress {
  Progress { schedule: Schedule.new(snapshots, limits), trees: Forest.new(snapshots), min_shared }
}

pub fn Progress.next_job(edit self) -> Job? {
  if @schedule.start_comparison() is some(comparison) {
    sought = @trees.lost(comparison.source)
    return :compare(Question { comparison, sought, min_shared: @min_shared })
  }

  :find(try @schedule.start_finder())
}

pub fn Progress.record(edit self, outcome: Outcome) {
  require @is_waiting_for(outcome)

  match outcome {
    :found(snapshot, list) => {
      @trees.add_clumps(snapshot, list.clumps)
      @schedule.finish_finder(snapshot, list)
    }
    :unreadable(snapshot, reason) => {
      @trees.add_unreadable(snapshot, reason)
      @schedule.finish_finder(snapshot, none)
    }
    :compared(Answer { question, matches }) => {
      Comparison { source, target, .. } = question.comparison
      @trees.link(source, target, matches)
      @schedule.finish_comparison(source, has_lost: not @trees.lost(source).is_empty())
    }
  }
}

fn Progress.is_waiting_for(self, outcome: Outcome) -> Bool {
  match outcome {
    :found(snapshot, _) | :unreadable(snapshot, _) =>
      @schedule.stages.get(snapshot) is some(:finding)
    :compared(Answer { question, .. }) => @schedule.is_running(question.comparison)
      and question.sought == @trees.lost(question.comparison.source)
      and question.min_shared == @min_shared
  }
}
