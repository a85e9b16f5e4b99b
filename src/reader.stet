// Gets one snapshot's list from the finder, by way of a copy if there's a fetcher, and decides what
// becomes of that copy.
import error
import exec
import io
import ./catalog { Catalog }
import ./copies
import ./kept_copies { KeptCopies }
import ./programs { Fetcher, Finder, Unreadable }

pub data Reader {
  fetcher: Fetcher?,
  finder: Finder,
  scratch_folder: Path,  // Each copy is fetched into a folder of its own in here.
  kept_copies: KeptCopies,
  keeps_unreadable: Bool,
}

pub type Reading = readable(Frozen<Catalog>) | unreadable(reason: Text, is_kept: Bool)

pub fn Reader.read(self, number: Int, snapshot: Str) -> Reading {
  // A snapshot only counts as readable if neither program failed, and what was printed was parsed.
  claim if succeeds and result is :readable(list) {
    programs.output_of never failed and catalog.parse returned list.value
  }

  claim before catalog.parse(parsed) { last programs.output_of("finder", _, _) returned parsed }

  // A fetched snapshot gives up its place only once its folder is gone, and nothing can refill it.
  claim if @fetcher is not none and succeeds and result is not :unreadable(_, true) {
    copies.remove returned _
  }

  claim before programs.output_of(_, _, _) {
    copies.remove never called and copies.move never called
  }

  // A copy is only kept on request, if it was fetched and then gave no list.
  claim before copies.move(_, _, _) {
    @keeps_unreadable
      and programs.output_of(role: "fetcher") returned _
      and catalog.parse never returned _
  }

  // It counts as kept just if it was moved, and then nothing is removed.
  claim (succeeds and result is :unreadable(_, true)) == copies.move returned _
  claim before copies.remove(_) { copies.move never returned _ }

  match @fetcher {
    some(fetcher) => @read_copy(fetcher, number, snapshot, "{@scratch_folder}/{number}")
    none => Reading.readable(@finder.list_clumps(snapshot)) catch Unreadable(why) {
      :unreadable(why.reason, false)
    }
  }
}

// A copy that isn't kept has to be gone before another snapshot takes its place, so a failure to
// remove it ends the run, even if the snapshot was merely unreadable.
fn Reader.read_copy(self, fetcher: Fetcher, number: Int, snapshot: Str, folder: Path) -> Reading {
  claim if succeeds and result is not :unreadable(_, true) {
    io.remove_tree(path: folder) returned _
  }

  io.make_folders(folder, durable: false)
  attempt = @fetch_and_find(fetcher, snapshot, folder)
  if attempt is :worth_keeping(reason) and @kept_copies.add(number, snapshot, folder) {
    return :unreadable(reason, true)
  }

  as_cleanup(() => copies.remove(folder))
  match attempt {
    :listed(list) => :readable(list)
    :unreadable(reason) | :worth_keeping(reason) => :unreadable(reason, false)
    :ends_run(failure) => fail failure
  }
}

// How the programs fared. Even a failure that ends the run waits here until the copy is dealt with.
type Attempt =
  | listed(Frozen<Catalog>)
  | unreadable(reason: Text)
  | worth_keeping(reason: Text)  // It's unreadable, and the user wants to see its copy.
  | ends_run(error.Error)

fn Reader.fetch_and_find(self, fetcher: Fetcher, snapshot: Str, folder: Path) -> Attempt {
  fetched = "{exec.path_argument(folder)}/{copies.name_for(snapshot)}"
  fetcher.fetch(snapshot, fetched) catch e {
    return match e {
      Unreadable(why) => :unreadable(why.reason)
      error.Error(failure) => :ends_run(failure)
    }
  }

  // A fetcher that wrote nothing is at fault, whatever its exit code or the finder then writes.
  may_keep = @keeps_unreadable and not copies.is_empty(folder)
  Attempt.listed(@finder.list_clumps(fetched)) catch e {
    match e {
      // The finder may have removed its copy since, and left nothing to keep.
      Unreadable(why) if may_keep and not copies.is_empty(folder) => :worth_keeping(why.reason)
      Unreadable(why) => :unreadable(why.reason)
      error.Error(failure) => :ends_run(failure)
    }
  }
}
