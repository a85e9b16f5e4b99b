// Prints a run's messages from a thread of their own, so that the run never waits for their reader.
import cores
import io
import queue
import tasks

pub locked port Unprinted = queue.Queue<Text> { handle }
locked port Printer = cores.Crew<()>

// A snapshot gives just a few lines, so the queue needs no limit.
pub fn new_queue() -> queue.Queue<Text> { queue.Queue<Text>.new(Size.largest()) }

fn unprinted(take request: queue.Request<Text>) -> queue.Response<Text> {
  Unprinted.handle(request)
}

// Sends a line to standard error, and returns at once. Call it inside `print_during`.
pub fn say(take line: Text) {
  if not queue.try_put(unprinted, line) { panic("the queue has room until the work has ended") }
}

// Returns or fails as `work` does, once all that it said has been printed. It closes the queue.
pub fn print_during<R: Copy + Owned, E: Copy>(work: concurrent fn() -> R fails E) -> R {
  (_, result) = tasks.all(print_from_thread, () => {
    done = work()
    queue.close(unprinted)
    done
  }) catch e {
    print_rest()
    fail e
  }

  print_rest()
  result
}

// Only main's own task may start a thread, so this has to be the first function of `tasks.all`.
fn print_from_thread() {
  with Printer = cores.Crew<()>.new(1) {
    _ = cores.with_threads(
      Printer,
      () => Printer.start(()),
      _ => {
        while queue.pop(unprinted) is :ok(line) { io.print_error(line) }
      },
    )
  }
}

// Lines are left if a failure or a signal stopped the thread, or the system refused to start it.
fn print_rest() {
  for line in queue.drain(unprinted) { io.print_error(line) }
}
