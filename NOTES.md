# Notes

## Open questions
- **Is a clump that passes through a larger one lost, or merged?** Here it's lost only if no clump of the next readable snapshot has `--min-shared` of its particles. So if the finder gives its particles to the host for a while, that's a merger, and the clump starts a new branch when it comes out.
- **Is one shared particle enough for a link?** The spec gives no threshold, so by default it is.
- **Should a failed fetch or finder be tried again?** It isn't. The command can't tell a damaged snapshot from a program that ran out of disk or memory, so both are bridged, with the reason in the output and exit code 3.
- **Should a stopped run resume?** It starts over, since particle lists are only kept in memory.

## Rules that must always hold
1. A clump has at most one descendant: the clump that shares the most particles with it, by exact count, in the first snapshot that has a match. A tie goes to the lowest clump number.
2. My trees are the same whichever snapshot or comparison finishes first.
3. A particle list is kept while an unfinished comparison could need it, and no longer.
4. No more snapshots are on my disk at once than I allowed, and my originals are never touched.
5. Every clump is in exactly one tree, and every link that skips a snapshot is marked with the reason.
6. A run that fails or is stopped never leaves me partial trees.
