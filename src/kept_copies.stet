// The copies that --keep-unreadable has kept. Each has a folder named for its snapshot's number.
import exec
import io
import printf
import ./copies
import ./messages

pub data KeptCopies { folder: Path }

// Takes over a copy's folder, or returns false if it can't. That mustn't change how the run ends.
pub fn KeptCopies.add(self, number: Int, snapshot: Str, copy_folder: Path) -> Bool {
  as_cleanup(() => copies.move(copy_folder, @folder, number)) catch e {
    messages.say("{snapshot}: can't keep its copy: {e}")
    return false
  }

  true
}

pub fn KeptCopies.remove(self, number: Int) {
  claim if succeeds { copies.remove returned _ }

  as_cleanup(() => copies.remove("{@folder}/{number}"))
}

// It names the copy's folder if the copy itself isn't there, as when the finder has unpacked it.
pub fn KeptCopies.report(self, number: Int, snapshot: Str) {
  copy_folder: Path = "{@folder}/{number}"
  named: Path = "{copy_folder}/{copies.name_for(snapshot)}"
  path = [named, copy_folder].first_where(path => io.exists(path) catch _ { false }) else return
  messages.say("kept {printf.replace_control_chars(exec.path_argument(path))}")
}
