# Reviews

The three bugs below have since been fixed, and a run with no clumps now fails. The owner chose to leave the other points as they are.

## 2027-01-08, of cbab690
Two small bugs, both in how a snapshot is named. Nothing was wrong in the links, flybys or encounters that were worked out from the lists.

### What I tried
- 4,000 random runs of the built program against my own model of README.md, with nested clumps, ties, numbers near 2^64, damaged and missing snapshots, random delays, and every option but `--timeout`. The trees, encounters, exit codes, kept bytes and `kept` lines all matched, as did README.md's two sample outputs.
- Odd names for snapshots and `--out`, odd bytes in lists, links in and to the output, and copies with a pipe, 300,000 files or folders 3,000 deep.
- Timeouts, five signals, a suspended run, two runs at once, late helpers, and a closed output or a full standard error.
- 10,000 snapshots, a gap of 3,000, `--look-ahead 1000`, and a million clumps that merge and come out again. Each took under 5 s.
- Not tried: a real finder, a full disk, a second mount, or read-only copies, since root ignores modes.

### Bugs
These begin in an empty folder, with `echo '1: 1 2' | tee a > c; echo junk > b`.

**1. A snapshot that's piped in is taken as empty, and the run exits with 0.**

    cat a | galaxy-trees --finder cat --out out a /dev/stdin c

- Right: the snapshot has one clump. The run should read it, or else refuse the name, as it does `-`, or call it unreadable, as it does `<(cat a)`.
- Seen: exit code 0, and trees.txt has `# snapshot 1 (/dev/stdin): 0 clumps` and the false gap `0 0 1 2 2 1 2 vanished`. With `< a` for the pipe, or with `--fetch cp`, it also finds 0 clumps and exits with 0.

**2. A link that leads into galaxy-trees.kept isn't always refused.** NOTES.md says that a snapshot is refused if its name "leads into or through its galaxy-trees.kept, even if that isn't there yet. Links are followed". So each run on `again` below should exit with 2 and change nothing.

The folder isn't there yet:

    ln -s out/galaxy-trees.kept/0/a again
    printf '#!/bin/sh\ncase $1 in */a) exit 1;; */c) sleep 1;; esac; cat "$1"\n' > finder; chmod +x finder
    galaxy-trees --finder ./finder --fetch cp --on-disk 2 --out out a c again
    galaxy-trees --finder ./finder --fetch cp --on-disk 2 --out out a c again --keep-unreadable

- Seen: both run. In the first, `again` is unreadable. The second reads its own kept copy as snapshot 2, and links to it. So the option changes the trees, against rule 13.

The kept copy is itself a link:

    printf '#!/bin/sh\nln -s "$PWD/$1" "$2"\n' > fetcher; chmod +x fetcher
    galaxy-trees --finder cat --fetch ./fetcher --keep-unreadable --out out a b
    ln -s out/galaxy-trees.kept/1/b again
    galaxy-trees --finder cat --out out a again

- Seen: the last run removes galaxy-trees.kept, can't find `again`, replaces the trees and exits with 3. The original `b` is unharmed.

### For the owner to decide
I saw each of these. They follow README.md or NOTES.md, or could be what you want, but they could hurt.
1. **`--keep-unreadable` removes copies that the ticket asked to keep.** This is the open question in NOTES.md. With `--on-disk 1`, a run on `a b c` keeps nothing. By default, a third bad copy is removed for the next snapshot, even if that one's fetch then fails. And raising `--on-disk` to keep more also runs more finders: `--on-disk 9` ran nine at once, which they may not have the memory for.
2. **A mistyped `--finder` costs the kept copies and a fetch.** The run removes galaxy-trees.kept, and fetches before it finds that the finder can't be started. It then exits with 1 and removes the new copy too, even under `--keep-unreadable`.
3. **A kept copy that's named in the fetcher's own way is removed before it's read,** as with `file:out/galaxy-trees.kept/1/b` and the same `--out`.
4. **A fetcher that exits with 0 but writes nothing doesn't make its snapshot unreadable by itself.** The finder still runs. With `--fetch true` and a finder of `cat "$1" | sort`, every snapshot has 0 clumps and the exit code is 0. With `cat`, the reason that's given blames the finder.
5. **Rule 13 has an exception: a bad copy that can't be removed** (I used `chattr +i`). Without `--keep-unreadable`, the run exits with 1 and writes no trees. With it, the run writes them and exits with 3, and the next run exits with 1.
6. **Poor trees replace good ones,** as README.md says. That includes a run whose last finder is sent SIGTERM just ahead of the command, as a batch system might do: it bridges that snapshot and exits with 3.
7. **What the fetcher prints is held in memory before it's dropped.** 2 GB of it took 2 GB, so a fetcher that uses `tee` would hold a whole snapshot.

## 2027-01-08, second review, of bbc3e98
One bug, under `--timeout`. The code is as it was for the first review, so its two bugs are still open.

### What I tried
I left the links to the first review's model, and looked at what surrounds a run.
- A terminal paused with Ctrl-S, a standard error that nobody reads for a while, and over 800 stalls of a quarter second with 24 finders at once. Without `--timeout`, the trees never changed.
- Read-only and unsearchable copies, snapshots and outputs, with file modes enforced. Copies were removed or kept as they should be, and the originals kept their modes.
- `nohup`, SIGKILL followed at once by a new run, a stopped finder, helpers that leave their session or ignore SIGTERM, too few file descriptors, and a file size limit.
- Removing the finder, the scratch folder, galaxy-trees.kept or `--out` during a run, one `--out` inside another, and trees.txt as a link, a folder or a snapshot.
- A list of over 4 GB, with 220 million particles (45 s and 11 GB), 16 million pairs of clumps that share a particle, 4,000 clumps with the same particles, numbers that differ only in their high bits, and one slow snapshot among 900.
- Not tried: a real finder, a real remote fetcher, a full disk, a second mount or a second user.

### Bug
**Under `--timeout`, pausing the run's messages makes a good snapshot unreadable.** Here the 65,536 bytes fill the pipe, as earlier messages would under `2>&1 | less`, and its reader waits 5 s.

    echo '1: 1 2' | tee a > c; echo "1: $(seq -s ' ' 30000)" > big
    printf '#!/bin/sh\n[ $1 = big ] && sleep 1\ncat "$1"\n' > finder; chmod +x finder
    { head -c 65536 /dev/zero; galaxy-trees --finder ./finder --timeout 3s --out out a big c; echo "exit $?"; } 2>&1 |
      { sleep 5; tail -c +65537; }

- Right: all three are readable, and the exit code is 0, as when the messages are read at once. The finder needs 1 s of its 3 s and writes nothing to standard error, and the machine is idle, so this isn't README.md's "busy machine".
- Seen: `big: unreadable: the finder took over 3s`, and exit code 3. The earlier trees are replaced by ones that lack big's clump, and have the gap `0 0 1 2 2 1 2 unreadable`.
- Pressing Ctrl-S for 5 s on a terminal does the same, and so does suspending the command. With a list of one short line in place of `big`, neither does.

### For the owner to decide
I saw each of these. They follow README.md or NOTES.md, or could be what you want, but they could hurt.
1. **A fetcher that leaves a helper running loses a good fetch,** even under `--keep-unreadable`. With a fetcher of `sleep 600 >/dev/null 2>&1 & cp "$1" "$2"`, no snapshot is readable. I'd expect the same of scp when ssh's `ControlPersist` starts a shared connection.
2. **A trees.txt that can't be saved is only noticed at the end.** If it's read-only or a folder, or an `--out` that was used before is now read-only, every snapshot is processed first. Then the run exits with 1, and its work is lost.
3. **A finder that writes its list to a file, and prints nothing, looks like a success.** With `cat "$1" > "$1.list"` and `--fetch cp`, every snapshot has 0 clumps, the lists are removed, empty trees replace the earlier ones, and the exit code is 0. A run with no clumps at all could be refused, as one with no readable snapshot is.
4. **A link from galaxy-trees.kept or the scratch folder to a larger disk is removed without a word.** What it led to is unharmed, but the copies then go on the disk of `--out`.
5. **A `kept` line may give a path that can't be opened,** though the bytes are kept. One case is a name that isn't UTF-8, such as `b\351`, which is printed with U+FFFD. Another is a fetcher that writes NAME.real and makes NAME an absolute link to it, which the move breaks.
6. **After `stty tostop`, a finder that prints a warning ends the run,** with a message that it needed the terminal.
7. **A very long look-ahead is slow if an early snapshot is late.** I used 900 snapshots of two clumps, one of which is never seen again, and `--look-ahead 1000`. They took 3 s, but 26 to 41 s if the first snapshot's finder took 5 s. With `--look-ahead 100`, the wait cost only its 5 s.
