#!/bin/sh
# Checks the trees that the built program saves, and that a run that fails leaves the earlier ones.
. "$(dirname "$0")/helpers.sh"

expect_rows() {
  printf '%s\n' "$@" > expected
  grep -v '^#' out/trees.txt | diff expected -
}

# Starts afresh after a run on two snapshots. With cat as the finder, each is its own listing.
start_with_trees() {
  start_afresh
  printf '1: 1 2\n2: 3\n' > a
  printf '5: 1 2 3\n' > 'b b'
  expect_exit 0 --finder cat --out out a 'b b'
  cp out/trees.txt earlier
}

# New trees replace the earlier ones, even if they bridge a snapshot.
start_with_trees
expect_rows '0 1 5 3 -1 -1 0 -' '0 0 1 2 1 5 2 -' '0 0 2 1 1 5 1 -'
expect_exit 3 --finder cat --out out a missing 'b b'
expect_rows '0 2 5 3 -1 -1 0 -' '0 0 1 2 2 5 2 unreadable' '0 0 2 1 2 5 1 unreadable'

# A finder that can't be started fails the run.
start_with_trees
expect_exit 1 --finder ./no-such-finder --encounters --out out a
grep -q "can't run the finder" err
[ ! -s printed ]
cmp earlier out/trees.txt

# A run that finds no clump leaves the trees, and prints no encounters.
start_with_trees
: > empty
expect_exit 1 --finder cat --encounters --out out empty missing
grep -q 'no clumps' err
[ ! -s printed ]
cmp earlier out/trees.txt
expect_exit 3 --finder cat --out look a out/trees.txt
grep -q colon err

# SIGTERM stops the finder, removes its copy and leaves the trees.
start_with_trees
echo 'echo $$ > finder-pid; exec sleep 60' | write_program stuck-finder
"$PROGRAM" --finder ./stuck-finder --fetch cp --out out a 2> err &
run=$!
for _ in $(seq 300); do [ -s finder-pid ] || sleep 0.1; done
[ -e out/.galaxy-trees.scratch/0/a ]
kill $run
code=0
wait $run || code=$?
[ $code = 143 ]
[ ! -e out/.galaxy-trees.scratch/0 ]
expect_ended finder-pid
cmp earlier out/trees.txt

# The trees may go in the folder that has the snapshots and the programs.
start_afresh
printf '1: 1 2\n2: 3\n' > a
echo 'cat "$1"' | write_program local-finder
expect_exit 0 --finder ./local-finder --fetch cp --out . a
[ -s trees.txt ]
