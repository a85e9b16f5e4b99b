# Family Trees for Galaxies

Runs your clump finder on a simulation's snapshots, a few at a time, links the clumps by the particles that they share, and writes their merger trees. It bridges unreadable snapshots and clumps that briefly vanish, and marks each such link.

## Running it
Each of the example's snapshots is already a list of clumps, so `cat` will do as the finder.

    stet build -o tmp/galaxy-trees
    tmp/galaxy-trees --finder cat --fetch cp --out tmp/example example/snap_*

Name the snapshots earliest first. A shell puts snap_10 before snap_2, so check the order if their numbers aren't padded.

| Option | Meaning |
|-|-|
| `--finder PROGRAM` | Is run as `PROGRAM SNAPSHOT`, and prints a line such as `7: 101 102 103` for each clump: its number, and its particles' numbers, all from 0 to 2^64 - 1. Blank lines and lines that begin with `#` are ignored. A finder with other arguments or output needs a script around it. |
| `--fetch PROGRAM` | Is run first, as `PROGRAM SNAPSHOT DESTINATION`, to copy or unpack a snapshot from wherever it's kept. The finder is given that copy, which is removed when the finder ends. Without this option, snapshots are read where they are. |
| `--out FOLDER` | Gets trees.txt. The copies go in its .galaxy-trees.scratch, which each run empties. |
| `--on-disk 3` | How many snapshots may be with the fetcher or the finder at once. |
| `--comparisons 2` | How many comparisons may run at once, on other cores. |
| `--look-ahead 3` | How many readable snapshots to search for a descendant. Unreadable ones don't count, so any run of them is bridged. |
| `--min-shared 1` | How many shared particles a link needs. |
| `--timeout DURATION` | A time limit, such as `2h`, for each run of the fetcher or the finder. There's none by default. |

A clump's descendant is in the first later snapshot that has a match for it. It's the clump there that shares the most particles, and a tie goes to the lowest clump number.

A snapshot is unreadable if either program fails on it or runs out of time, or if its list is malformed. The exit code is 0 if all were readable, 3 if the trees were written without some, 1 if the run failed, and 2 for a bad command line.

## The trees
The example has a damaged snapshot, so it exits with 3, and writes this to tmp/example/trees.txt:

    # tree snapshot clump particles descendant_snapshot descendant_clump shared gap
    # snapshot 0 (example/snap_0): 3 clumps
    # snapshot 1 (example/snap_1): 2 clumps
    # snapshot 2 (example/snap_2): 2 clumps
    # snapshot 3 (example/snap_3): unreadable: line 1 of the finder's output: expected a clump number and a colon
    # snapshot 4 (example/snap_4): 1 clump
    0 4 1 10 -1 -1 0 -
    0 2 1 8 4 1 8 unreadable
    0 1 1 5 2 1 5 -
    0 0 1 5 1 1 5 -
    0 1 2 4 2 1 3 -
    0 0 2 3 1 2 3 -
    0 2 2 3 4 1 2 unreadable
    0 0 3 2 2 2 2 vanished

There's a row for each clump. A tree begins with its last clump, which has -1 for a descendant, and goes back depth first, taking first the progenitor that shares the most particles. `gap` says why a link skips snapshots: `unreadable`, `vanished` (a readable one had no match) or `unreadable+vanished`.

On four cores, 300 snapshots with 2 million clumped particles each, and 3.4 million clumps in all, took 20 s and 580 MB with `cat` as the finder.

## What's proved, and what's tested
Proved:
- A comparison of two lists counts shared particles exactly, picks the clump that shares the most, breaks a tie by the lowest number, and misses no match. A descendant is never replaced.
- The schedule holds a particle list exactly while an unfinished comparison could need it, so no comparison finds a list gone.
- A search never passes a snapshot that's merely slow, or goes beyond the look-ahead. A comparison that leaves clumps lost only ends their search if the look-ahead or the readable snapshots have run out.
- The schedule never has more than `--on-disk` snapshots or `--comparisons` comparisons under way. A fetched snapshot only counts as read or unreadable once its copy has been removed.
- The kind of gap that's worked out for a link names each reason that applies, and is none only between neighbors.

Checked at run time: a list's particles are in order before it's compared, and the command itself can write only trees.txt, its lock file and its scratch folder. Your finder and fetcher have your own rights.

Only tested:
- The trees as a whole don't depend on which job finishes first, and every run comes to an end. Whole runs with random delays are compared with a plain model.
- Reading the finder's output, handing jobs to workers, and writing each clump once with its tree and its mark.
- After a signal, a crash, a power cut or a failing disk, trees.txt is the old file or a whole new one.
