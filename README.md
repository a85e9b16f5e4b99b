# Family Trees for Galaxies

This command works out which galaxies in a simulation merged into which. It runs your clump finder on the simulation's snapshots, a few at a time, links the clumps by the particles that they share, and writes their merger trees. It bridges unreadable snapshots and clumps that briefly vanish, and marks each such link. It can also tell mergers from flybys, and list both.

## Making trees
Build the command, and run it on the five example snapshots, earliest first. Each of them is already a list of clumps, so `cat` will do as the finder.

    stet build -o tmp/galaxy-trees
    tmp/galaxy-trees --finder cat --out tmp/example example/snap_*

It writes this to tmp/example/trees.txt. One of the snapshots is damaged on purpose, so the command says so, and exits with 3.

    # tree snapshot clump particles descendant_snapshot descendant_clump shared gap
    # snapshot 0 (example/snap_0): 3 clumps
    # snapshot 1 (example/snap_1): 2 clumps
    # snapshot 2 (example/snap_2): 2 clumps
    # snapshot 3 (example/snap_3): unreadable: line 1 of the finder's output: expected a clump number and a colon
    # snapshot 4 (example/snap_4): 1 clump
    0 4 1 10 -1 -1 0 -
    0 2 1 8 4 1 8 unreadable
    0 1 1 5 2 1 5 -
    0 0 1 5 1 1 5 -
    0 1 2 4 2 1 3 -
    0 0 2 3 1 2 3 -
    0 2 2 3 4 1 2 unreadable
    0 0 3 2 2 2 2 vanished

There's a row for each clump, and snapshots are numbered from 0. For example, `0 1 2 4 2 1 3 -` says that in tree 0, snapshot 1 has a clump 2 of 4 particles. Its *descendant* is in snapshot 2, where it's clump 1, and the two share 3 particles. Clump 1 of snapshot 1 has the same descendant, so those two *progenitors* merged.

A tree begins with its last clump, which has -1 for a descendant, and goes back depth first, taking first the progenitor that shares the most particles. `gap` says why a link skips snapshots: `unreadable`, `vanished` (a readable one had no match) or `hidden` (one had a match, which `--flybys` passed over). Each reason that applies is given, in the order `unreadable+vanished+hidden`.

## Using your own snapshots
Give your own finder as `--finder`, and name the snapshots earliest first. A shell puts snap_10 before snap_2, so check the order if their numbers aren't padded. If the snapshots have to be copied or unpacked first, add `--fetch`. Only `--finder` and `--out` are required, and the numbers below are the defaults.

| Option | Meaning |
|-|-|
| `--finder PROGRAM` | Is run as `PROGRAM SNAPSHOT`, and prints a line such as `7: 101 102 103` for each clump: its number, and its particles' numbers, all from 0 to 2^64 - 1. Blank lines and lines that begin with `#` are ignored. A finder with other arguments or output needs a script around it. |
| `--fetch PROGRAM` | Is run first, as `PROGRAM SNAPSHOT DESTINATION`, to copy or unpack a snapshot from wherever it's kept. The finder is given that copy, which is removed when the finder ends, unless `--keep-unreadable` keeps it. Without this option, snapshots are read where they are. |
| `--out FOLDER` | Gets trees.txt. The copies go in its .galaxy-trees.scratch, and kept ones in its galaxy-trees.kept. Each run starts by removing both, so keep nothing of your own there. |
| `--on-disk 3` | How many snapshots may be with the fetcher or the finder, or kept, at once. |
| `--comparisons 2` | How many comparisons may run at once, on other cores. |
| `--look-ahead 3` | How many readable snapshots to search for a descendant. Unreadable ones don't count, so any run of them is bridged. |
| `--min-shared 1` | How many shared particles a link needs. |
| `--timeout DURATION` | A time limit, such as `2h`, for each run of the fetcher or the finder. There's none by default. |
| `--flybys` | Follows a clump that seems to merge, and moves its link if it comes out again. |
| `--encounters` | Prints the mergers and flybys on standard output. It works with or without `--flybys`. |
| `--keep-unreadable` | Keeps the copies that the finder fails on, as far as `--on-disk` allows. It needs `--fetch`. |

The exit code is 0 if every snapshot was readable, 3 if the trees were written without some, 1 if the run failed, and 2 for a bad command line.

On four cores, 300 snapshots with 2 million clumped particles each, and 3.4 million clumps in all, took 20 s and 580 MB with `cat` as the finder.

## How clumps are linked
A clump's descendant is in the first later snapshot that has a match for it. It's the clump there that shares the most particles, and a tie goes to the lowest clump number. By default, one shared particle makes a link. If your finder gives a clump's particles to a host for a while, the clump merges into that host, and starts a new branch when it comes out, unless `--flybys` follows it.

Your finder may list a subclump's particles in its host too. A particle that's in several clumps of a snapshot counts only for the smallest: the one that lists the fewest different particles, and then the one with the lowest number. That goes for both snapshots of a comparison, and so for `shared` and `--min-shared`. The `particles` column is the clump's mass, and counts all the different particles that were listed for it. A clump that's left with none of its own keeps its row, as a tree by itself.

## Mergers and flybys
A clump's *first progenitor* is the one that its tree takes first: most shared, then latest snapshot, then lowest number. Each of its other progenitors is one *merger*.

`--flybys` starts from the *plain* links, which the run would give without it, and can move only the link of a merger. It looks at that clump's best match in each readable snapshot after its plain descendant's, within `--look-ahead` of the clump itself. The earliest that has no progenitor in the plain links becomes its descendant. Several clumps may move to the same one, and then they merge there.

So a clump stays a merger if it comes out too late, leaves most of its particles in the host, or comes out as a clump that already has a progenitor. For long passages, raise `--look-ahead`. That holds more lists in memory, and makes more comparisons. On snapshots like those above, with 4% of the galaxies inside another, both options together took 24 s and 550 MB, about the same as neither. With `--look-ahead 10` they took 56 s and 900 MB.

In this example, clump 2 of snapshot 1 passes through clump 1:

    tmp/galaxy-trees --finder cat --flybys --encounters --out tmp/flyby example/flyby_*

Its row in trees.txt is `1 1 2 3 3 2 2 hidden`, and the command prints this. Without `--flybys`, the kind would be `merger`.

    # kind snapshot clump peak host_snapshot host_clump host_peak shared
    flyby 1 2 5 2 1 8 3

- There's a `merger` row for each merger in trees.txt. Its host is its descendant.
- There's a `flyby` row for each moved link, with the plain descendant as its host, if that host shared at least half as many particles as the moved link does. Fewer are just strays.
- `shared` is what the clump shares with that host.
- `peak` is the greatest `particles` of the clump, its first progenitor, that one's first progenitor and so on, in trees.txt. `host_peak` is the peak of the host's first progenitor.
- Rows are in rising order of `host_snapshot`, `host_clump`, `snapshot` and `clump`. The heading is printed even if there are none.

The list is printed once trees.txt is in place, even if some snapshots were unreadable. If it can't be printed whole, as on a full disk or after `| head`, the trees stay and the exit code is 1.

## Keeping an unreadable copy
To see why your finder failed on a fetched snapshot, add `--keep-unreadable`:

    tmp/galaxy-trees --finder cat --fetch cp --keep-unreadable --out tmp/example example/snap_*

If a snapshot was fetched but turns out unreadable, its copy is kept as galaxy-trees.kept/NUMBER/NAME in the `--out` folder, with anything that the finder wrote beside it. Nothing is kept if the fetcher was the cause. When the last snapshot is in, standard error gets a line for each, in rising order of NUMBER:

    kept tmp/example/galaxy-trees.kept/3/snap_3

**Kept copies count toward `--on-disk`,** so that they can't fill your disk. Each leaves one place fewer for fetching, which slows the rest of the run. If they have every place and a snapshot is still to be fetched, the one with the highest number is removed, with a message. So `--on-disk 3` keeps the first two, and the run's last snapshot if that's unreadable too, and `--on-disk 1` can only keep the last. Raise it by as many copies as you have room to keep.

The copies stay after the run, even if it found no readable snapshot or no clump. The next run with the same `--out` removes them, with or without the option, so to try a finder on one, give another `--out`.

## The fine print
### Unreadable snapshots and failed runs
A snapshot is unreadable if the fetcher or the finder fails on it or runs out of time, or if its list is malformed or cut short.

A list is cut short if it doesn't end with a line feed, even if its last line is a comment. An empty list is a readable snapshot with no clumps. So a list that's cut at a line's end, or to nothing, can't be noticed, and a script around your finder has to pass on the finder's failure in its own exit code. In bash, a pipe needs `set -o pipefail` for that.

Nothing is tried again, and a stopped run starts over. New trees replace the earlier ones however many snapshots were unreadable, so long as one had a clump. To keep both, give another `--out`. If no snapshot is readable, or the readable ones have no clumps at all, the run says so and exits with 1. It leaves the earlier trees, and prints no encounters.

### Limits on fetching
- A fetcher that leaves a helper running for over 10 s, as a shared ssh connection may, loses its fetch. The helper is killed, the snapshot is unreadable, and its copy isn't kept. A finder that does so makes its snapshot unreadable too.
- What a fetcher prints on standard output is held in memory until it ends, and is then dropped. So don't have it print the snapshot, as `tee` would.
- A bad copy that can't be removed fails a run, but may not under `--keep-unreadable`, which moves it instead. The next run with the same `--out` then fails on it.

### The order of the snapshots
The run warns of some wrong orders. Where two neighboring names differ only in their numbers (runs of digits), the first number that differs either rises or falls. If the list has both a rise and a fall, standard error gets one warning before any program starts, with the first two names that fall. The run then goes on in the order that you gave.

Names can't settle the order, since redshifts fall. So `z10 z5 z0` gets no warning, and nor does a list that's wholly backwards. Neighbors that differ in more than their numbers aren't compared. 007 is the same number as 7, and a point or a minus sign is no part of one, so `z1.0 z0.5 z0.25` gets a needless warning, as 5 rises to 25.

### Snapshots that are refused
A run refuses, with exit code 2, a snapshot that it would remove or replace. That's one whose name leads to the output's trees.txt, or into its scratch folder or galaxy-trees.kept. Any chain of links is followed, even if that folder isn't there yet.

A snapshot can't be piped in, since the fetcher and the finder don't get the command's standard input. So the run refuses /dev/stdin, /dev/fd/0, /proc/self/fd/0 and /proc/thread-self/fd/0 with exit code 2, along with any other spelling or chain of links that leads to one. A file that's given by its own name is fine, even if standard input comes from it too. A name that only your program takes for standard input, such as `file:/dev/stdin`, isn't caught.

### Pausing a run
If you pause the command's messages, as with Ctrl-S or `2>&1 | less`, the fetching, finding and comparing go on. The messages wait in memory, and the trees are saved once they've been printed. But time still counts toward `--timeout` while the whole command is suspended, as with Ctrl-Z, or while your fetcher or finder waits to print messages of its own. To avoid the second, send standard error to a file.

## What's proved, and what's tested
The proofs of the trees begin once a list's clumps and particles have been read, and end with the trees and encounters in memory. No proof follows a job on its way to a worker and back, or rules out a crash or a lack of memory.

Proved, of the trees:
- Each listed particle counts for exactly one clump of its snapshot: the smallest that lists it, and then the one with the lowest number.
- A link between two identical lists leads from a clump to itself, so a run of identical snapshots shows no merger.
- A clump's plain descendant is in the first readable snapshot within the look-ahead that has a match. It's the clump there that shares the most particles, by an exact count, and the lowest number wins a tie. A clump has no descendant only if none of those snapshots has a match.
- Without `--flybys`, no link is moved. With it, just the mergers that come out again are moved, each to the earliest match that "Mergers and flybys" allows, with its exact count.
- `--flybys` makes no clump a merger that wasn't one, and each first progenitor keeps its link and stays first.
- The encounters have each merger exactly once, each flyby exactly once unless its host only caught strays, and nothing else. Each has the right host and `shared`.
- Two finished runs with the same lists, `--look-ahead`, `--min-shared` and `--flybys` have the same clumps, links and flyby hosts, whichever jobs finished first and however many ran at once. Under `--timeout`, a busy machine can still change which snapshots are readable.
- Every clump that was read is in exactly one tree, once. A tree begins with a clump that has no descendant, and holds just the clumps whose links lead there.
- A link has a gap just if it skips a snapshot, and every reason that applies is found. That its row shows those reasons is only tested.

Proved, of the steps that a run takes:
- A snapshot only counts as readable if each program that was run on it exited with 0 and left nothing that had to be killed, and its list is empty or ends with a line feed.
- Unless a copy is kept, its folder is removed after its programs have run, and before its snapshot counts as read or unreadable.
- A copy is never kept without `--keep-unreadable`, or if the fetcher failed, or if the finder gave a usable list.
- The command itself never reads the contents of a snapshot or a copy.
- The tasks that run your programs and compare their lists never print anything themselves.
- No row is written until every snapshot is in and every comparison is over.
- A run that reads no clump from any list never saves trees.txt.
- The encounters are only printed after trees.txt has been saved, and a run that can't print them fails.

Proved, of the schedule, which is a run's own record of what's under way and what may start:
- It holds a particle list exactly while an unfinished comparison could need it, so no comparison finds a list gone.
- It never has more than `--on-disk` snapshots under way or kept, or more than `--comparisons` comparisons under way.
- It only gives up a kept copy if kept copies have every place and another snapshot needs one.
- It lets any job start that's ready and has room, except that finders wait for a ready comparison.
- Until it's done, it has a job to start or one to wait for, and it runs out of jobs in the end.

Checked at run time:
- A list's clumps are in order before it's compared.
- Each result that a worker returns is for a job that's under way. A comparison's result is for the right two lists, the right clumps and the right `--min-shared`.
- Under `--flybys`, each merger was looked for in every snapshot that decides its link. A run saves work by not following clumps that can't be mergers, and would stop if it had missed one.
- The command itself can write only trees.txt, its lock file, its scratch folder and galaxy-trees.kept. Your finder and fetcher have your own rights.

Only tested:
- Reading the finder's output: that no clump or particle is left out, and that each clump's size is right.
- The text of trees.txt, and the order of its trees and branches. Runs with random delays, and with jobs that finish in random orders, are compared row by row with a simple model.
- The peak masses, and the text and order of the list of encounters. They're compared with the same model.
- The schedule's jobs are all done, side by side, so a run ends if your programs do.
- A run goes on while its messages are paused, and prints them all in the end.
- Your disk really stays within `--on-disk`. That needs a kept copy to be removed when the schedule gives it up, and an earlier run's copies to be removed at the start.
- Each copy goes in a folder of its own, and is what the finder is given.
- Which copies are kept in the end, that they're as the finder left them, and the `kept` lines.
- `--keep-unreadable` changes no trees, encounters or exit code. The one exception is a bad copy that can't be removed.
- Which names are refused, for leading to standard input or into a folder that the run removes.
- Your snapshots are left as they were. But one that's in the output's scratch folder or galaxy-trees.kept can be lost if its name hides that, as a name that only your fetcher understands does.
- The options' defaults, the exit codes and the warning about the snapshots' order.
- After a signal, a crash, a power cut or a failing disk, trees.txt is the old file or a whole new one.
