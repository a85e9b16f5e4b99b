#!/bin/sh
# Runs the built program with real child processes.
. "$(dirname "$0")/helpers.sh"

expect_rows() {
  printf '%s\n' "$@" > expected
  grep -v '^#' out/trees.txt | diff expected -
}

# With cat as the finder, a snapshot is its own listing.
printf '1: 1 2\n2: 3\n' > a
printf '5: 1 2 3\n' > 'b b'
expect_exit 0 --finder cat --out out a 'b b'
expect_rows '0 1 5 3 -1 -1 0 -' '0 0 1 2 1 5 2 -' '0 0 2 1 1 5 1 -'

expect_exit 3 --finder cat --out out a missing 'b b'
expect_rows '0 2 5 3 -1 -1 0 -' '0 0 1 2 2 5 2 unreadable' '0 0 2 1 2 5 1 unreadable'

expect_exit 1 --finder ./no-such-finder --encounters --out out a
grep -q "can't run the finder" err
[ ! -s printed ]

# A run that finds no clump leaves those trees, and prints no encounters.
cp out/trees.txt earlier
: > empty
expect_exit 1 --finder cat --encounters --out out empty missing
grep -q 'no clumps' err
[ ! -s printed ]
cmp earlier out/trees.txt
expect_exit 3 --finder cat --out look a out/trees.txt
grep -q colon err

# No more snapshots are on disk at once than are allowed.
write_counting_fetcher
mkdir archive
for n in $(seq 10 39); do echo "$n: 1 2 3" > archive/$n; done
echo damaged > archive/20
cp -r archive originals

expect_exit 3 --finder cat --out in-place --on-disk 1 archive/*
expect_exit 3 --finder cat --fetch ./counting-fetcher --out out --on-disk 3 archive/*
cmp in-place/trees.txt out/trees.txt
[ "$(wc -l < on-disk)" -eq 30 ]
[ "$(most_on_disk)" -le 3 ]
[ ! -e out/.galaxy-trees.scratch ]
diff -r archive originals

# Removing a fetched link leaves the folder that it points to.
write_linking_fetcher
printf '#!/bin/sh\ncat "$1/10"\n' > folder-finder
chmod +x folder-finder
expect_exit 0 --finder ./folder-finder --fetch ./linking-fetcher --out linked archive
diff -r archive originals

# A copy of a read-only folder is removed. Modes don't stop root, so src/main.tests tries this too.
printf '#!/bin/sh\ncp -r "$1" "$2" && chmod -R a-w "$2"\n' > read-only-fetcher
chmod +x read-only-fetcher
expect_exit 0 --finder ./folder-finder --fetch ./read-only-fetcher --out read-only archive archive
[ ! -e read-only/.galaxy-trees.scratch ]

# A killed run's link to a snapshot doesn't put that snapshot at risk.
mkdir -p linked/.galaxy-trees.scratch/0
ln -s "$PWD/archive" linked/.galaxy-trees.scratch/0/archive
expect_exit 0 --finder ./folder-finder --fetch ./linking-fetcher --out linked archive
diff -r archive originals

# A snapshot that's in the scratch folder is kept, even if its name doesn't say where it is.
mkdir -p killed/.galaxy-trees.scratch/0
cp a killed/.galaxy-trees.scratch/0
ln -s killed/.galaxy-trees.scratch/0/a rescued
expect_exit 2 --finder cat --out killed rescued
(cd killed/.galaxy-trees.scratch/0 && expect_exit 2 --finder cat --out ../.. a)
ln -s killed/.galaxy-trees.scratch/0 rescued-parts
expect_exit 2 --finder cat --out killed rescued-parts/base-name
cmp a rescued

# Looking up names that aren't local files adds no messages.
printf '#!/bin/sh\necho 1: 1\n' > remote-finder
chmod +x remote-finder
expect_exit 0 --finder ./remote-finder --out linked --on-disk 1 a s3://bucket/b
printf '%s: 1 clump\n' a s3://bucket/b | diff - err

# SIGTERM stops the finder, removes its copy and leaves the old trees.
write_program stuck-finder <<'END'
echo $$ > finder-pid
exec sleep 60
END
"$PROGRAM" --finder ./stuck-finder --fetch cp --out out a 2> err &
run=$!
for _ in $(seq 300); do [ -s finder-pid ] || sleep 0.1; done
[ -e out/.galaxy-trees.scratch/0/a ]
kill $run
code=0
wait $run || code=$?
[ $code = 143 ]
[ ! -e out/.galaxy-trees.scratch/0 ]
expect_ended finder-pid
cmp in-place/trees.txt out/trees.txt

# The output may go in the folder that has the snapshots and the programs.
printf '#!/bin/sh\ncat "$1"\n' > local-finder
chmod +x local-finder
expect_exit 0 --finder ./local-finder --fetch cp --out . a
[ -s trees.txt ]

# A helper that ends just after its finder doesn't make the snapshot unreadable.
printf '#!/bin/sh\nsleep 0.5 &\ncat "$1"\n' > lingering-finder
chmod +x lingering-finder
expect_exit 0 --finder ./lingering-finder --out out a
