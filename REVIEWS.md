# Reviews

## 2027-01-08, of cbab690
Two small bugs, both in how a snapshot is named. Nothing was wrong in the links, flybys or encounters that were worked out from the lists.

### What I tried
- 4,000 random runs of the built program against my own model of README.md, with nested clumps, ties, numbers near 2^64, damaged and missing snapshots, random delays, and every option but `--timeout`. The trees, encounters, exit codes, kept bytes and `kept` lines all matched, as did README.md's two sample outputs.
- Odd names for snapshots and `--out`, odd bytes in lists, links in and to the output, and copies with a pipe, 300,000 files or folders 3,000 deep.
- Timeouts, five signals, a suspended run, two runs at once, late helpers, and a closed output or a full standard error.
- 10,000 snapshots, a gap of 3,000, `--look-ahead 1000`, and a million clumps that merge and come out again. Each took under 5 s.
- Not tried: a real finder, a full disk, a second mount, or read-only copies, since root ignores modes.

### Bugs
These begin in an empty folder, with `echo '1: 1 2' | tee a > c; echo junk > b`.

**1. A snapshot that's piped in is taken as empty, and the run exits with 0.**

    cat a | galaxy-trees --finder cat --out out a /dev/stdin c

- Right: the snapshot has one clump. The run should read it, or else refuse the name, as it does `-`, or call it unreadable, as it does `<(cat a)`.
- Seen: exit code 0, and trees.txt has `# snapshot 1 (/dev/stdin): 0 clumps` and the false gap `0 0 1 2 2 1 2 vanished`. With `< a` for the pipe, or with `--fetch cp`, it also finds 0 clumps and exits with 0.

**2. A link that leads into galaxy-trees.kept isn't always refused.** NOTES.md says that a snapshot is refused if its name "leads into or through its galaxy-trees.kept, even if that isn't there yet. Links are followed". So each run on `again` below should exit with 2 and change nothing.

The folder isn't there yet:

    ln -s out/galaxy-trees.kept/0/a again
    printf '#!/bin/sh\ncase $1 in */a) exit 1;; */c) sleep 1;; esac; cat "$1"\n' > finder; chmod +x finder
    galaxy-trees --finder ./finder --fetch cp --on-disk 2 --out out a c again
    galaxy-trees --finder ./finder --fetch cp --on-disk 2 --out out a c again --keep-unreadable

- Seen: both run. In the first, `again` is unreadable. The second reads its own kept copy as snapshot 2, and links to it. So the option changes the trees, against rule 13.

The kept copy is itself a link:

    printf '#!/bin/sh\nln -s "$PWD/$1" "$2"\n' > fetcher; chmod +x fetcher
    galaxy-trees --finder cat --fetch ./fetcher --keep-unreadable --out out a b
    ln -s out/galaxy-trees.kept/1/b again
    galaxy-trees --finder cat --out out a again

- Seen: the last run removes galaxy-trees.kept, can't find `again`, replaces the trees and exits with 3. The original `b` is unharmed.

### For the owner to decide
I saw each of these. They follow README.md or NOTES.md, or could be what you want, but they could hurt.
1. **`--keep-unreadable` removes copies that the ticket asked to keep.** This is the open question in NOTES.md. With `--on-disk 1`, a run on `a b c` keeps nothing. By default, a third bad copy is removed for the next snapshot, even if that one's fetch then fails. And raising `--on-disk` to keep more also runs more finders: `--on-disk 9` ran nine at once, which they may not have the memory for.
2. **A mistyped `--finder` costs the kept copies and a fetch.** The run removes galaxy-trees.kept, and fetches before it finds that the finder can't be started. It then exits with 1 and removes the new copy too, even under `--keep-unreadable`.
3. **A kept copy that's named in the fetcher's own way is removed before it's read,** as with `file:out/galaxy-trees.kept/1/b` and the same `--out`.
4. **A fetcher that exits with 0 but writes nothing doesn't make its snapshot unreadable by itself.** The finder still runs. With `--fetch true` and a finder of `cat "$1" | sort`, every snapshot has 0 clumps and the exit code is 0. With `cat`, the reason that's given blames the finder.
5. **Rule 13 has an exception: a bad copy that can't be removed** (I used `chattr +i`). Without `--keep-unreadable`, the run exits with 1 and writes no trees. With it, the run writes them and exits with 3, and the next run exits with 1.
6. **Poor trees replace good ones,** as README.md says. That includes a run whose last finder is sent SIGTERM just ahead of the command, as a batch system might do: it bridges that snapshot and exits with 3.
7. **What the fetcher prints is held in memory before it's dropped.** 2 GB of it took 2 GB, so a fetcher that uses `tee` would hold a whole snapshot.
