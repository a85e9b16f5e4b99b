# Notes

## Open questions
None.

## Rules that must always hold
1. A clump has at most one descendant: the clump that shares the most particles with it, by exact count, in the first snapshot that has a match. A tie goes to the lowest clump number. The one exception is under `--flybys`, where a merger's link moves to its earliest later best match, within the look-ahead, that has no progenitor in the plain links.
2. My trees and my list of encounters are the same whichever snapshot or comparison finishes first, however fast I read the command's own messages, and whether or not a run that fetches has `--keep-unreadable`. Nor does that option change the exit code. The one exception is a bad copy that can't be removed, which fails a run without the option, but may not with it.
3. A particle list is kept while an unfinished comparison could need it, and no longer.
4. No more snapshots are on my disk at once than I allowed, counting kept copies, and my originals are never touched. The command itself may look up a snapshot's name, but never reads its contents.
5. Every clump is in exactly one tree, and every link that skips a snapshot is marked with the reason.
6. My earlier trees are only ever replaced by whole ones that have a clump, even if a run fails or is stopped, and I'm never left with partial trees.
7. A particle counts for just one clump of a snapshot, so identical snapshots never show a merger.
8. A list that stops in the middle of a line is never taken as whole.
9. `--flybys` never raises the number of mergers, and no clump loses its first progenitor to it.
10. `--encounters` lists each merger of trees.txt exactly once. It prints nothing until trees.txt is in place, and if the list can't be printed whole, the trees stay and the exit code is neither 0 nor 3.
11. The finder runs once on each snapshot.
12. A copy that's reported as kept is there when the run ends, just as the finder left it.

## Other rules
- A particle that's repeated in a clump counts once.
- A list is malformed if it repeats a clump number or has a clump with no particles.
- "Cut short" is given ahead of any other fault in a list, even if the last line is only spaces or ends with a carriage return. But if the finder failed or ran out of time, that's the reason given.
- The run fails, and leaves any earlier trees.txt, if a program can't be started or a readable snapshot's copy can't be removed.
- Neither program can ask for a password on the terminal, and trying to ends the run. Their standard error is shown.
- A second run with the same `--out` is refused while the first is going.
- A fetched copy has the last part of its snapshot's name. A copy that isn't kept is removed with anything that the finder wrote beside it. Being read-only doesn't stop either from being removed or kept.
- A fetcher that exits with 0 but writes nothing is the cause of the failure, so nothing is kept.
- If the finder removed or renamed its copy, whatever is left in the copy's folder is kept, and the `kept` line names that folder. So it does if the fetcher wrote only other names, such as NAME.0 and NAME.1.
- A copy that can't be moved to galaxy-trees.kept is removed, with a message, and the run goes on.
- A run that's stopped or fails before its last snapshot is in leaves the copies that it has kept, but prints no `kept` lines.
- A run that's refused, for its command line or for another run, leaves galaxy-trees.kept as it was.
- A snapshot's name can't begin with - or +, which a program could take for an option.
- A snapshot is refused if its name goes through any folder named .galaxy-trees.scratch, even another output's. It's also refused if it only passes through the run's own scratch folder or galaxy-trees.kept, or gets there by a broken link. A second mount may not be seen through. Any other name that can't be followed is left to the fetcher or the finder.
- Trees are in order of their last clumps: latest snapshot first, and then lowest clump number. All of a clump's progenitors are ranked as its first one is chosen.
