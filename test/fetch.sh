#!/bin/sh
# Runs the built program with real fetchers. Their copies have to go, and the originals to stay.
. "$(dirname "$0")/helpers.sh"

# Starts afresh with 30 snapshots in archive, one of them damaged, and a backup in originals. For
# folder-finder, the whole archive is one snapshot.
start_with_archive() {
  start_afresh
  mkdir archive
  for n in $(seq 10 39); do echo "$n: 1 2 3" > archive/$n; done
  echo damaged > archive/20
  cp -r archive originals
  echo 'cat "$1/10"' | write_program folder-finder
}

# Fetching changes no trees, and stays within --on-disk.
start_with_archive
write_counting_fetcher
expect_exit 3 --finder cat --out in-place --on-disk 1 archive/*
expect_exit 3 --finder cat --fetch ./counting-fetcher --out out --on-disk 3 archive/*
cmp in-place/trees.txt out/trees.txt
[ "$(wc -l < on-disk)" -eq 30 ]
[ "$(most_on_disk)" -le 3 ]
[ ! -e out/.galaxy-trees.scratch ]
diff -r archive originals

# Removing a fetched link leaves the folder that it points to, even if a killed run left that link.
start_with_archive
write_linking_fetcher
expect_exit 0 --finder ./folder-finder --fetch ./linking-fetcher --out out archive
diff -r archive originals
mkdir -p out/.galaxy-trees.scratch/0
ln -s "$PWD/archive" out/.galaxy-trees.scratch/0/archive
expect_exit 0 --finder ./folder-finder --fetch ./linking-fetcher --out out archive
diff -r archive originals

# A copy of a read-only folder is removed. Modes don't stop root, so src/runs/fetching.tests tries
# this too.
start_with_archive
echo 'cp -r "$1" "$2" && chmod -R a-w "$2"' | write_program read-only-fetcher
expect_exit 0 --finder ./folder-finder --fetch ./read-only-fetcher --out out archive archive
[ ! -e out/.galaxy-trees.scratch ]
