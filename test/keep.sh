#!/bin/sh
# Runs the built program with --keep-unreadable.
. "$(dirname "$0")/helpers.sh"

expect_merger() {
  printf '%s\n' '# kind snapshot clump peak host_snapshot host_clump host_peak shared' "merger $1" \
    | diff - printed
}

kept=out/galaxy-trees.kept

# Just this file is kept, and it has the same bytes as its original.
expect_only() {
  [ "$(find $kept ! -type d)" = "$kept/$1" ]
  cmp "$kept/$1" "$2"
}

expect_reported() {
  printf "kept $kept/%s\n" "$@" > expected
  grep '^kept' err | diff expected -
}

# A malformed list's copy is kept, and can be looked at from another --out.
printf '1: 1 2 3 4\n2: 11 12\n' > a
printf '1: 1 2 3 4\njunk\n' > b
printf '1: 1 2 3 4 11 12\n' > c
expect_exit 3 --finder cat --fetch cp --keep-unreadable --encounters --out out a b c
expect_merger '0 2 2 2 1 4 2'
expect_reported 1/b
expect_only 1/b b

expect_exit 3 --finder cat --out look a $kept/1/b
grep -q colon err
[ ! -s printed ]
expect_only 1/b b

# With the same --out, the run would remove its own snapshot.
expect_exit 2 --finder cat --out out a $kept/1/b
(cd $kept/1 && "$PROGRAM" --finder cat --out ../.. b 2>&1) | grep -q 'b is among the files'
expect_only 1/b b

# The next run removes it, even without the option.
expect_exit 0 --finder cat --fetch cp --out out a c
[ ! -s printed ]
[ ! -e $kept ]

expect_exit 3 --finder cat --out look a $kept/1/b
grep -q exited err
[ ! -s printed ]
[ ! -e $kept ]

# It stays when no snapshot was readable.
mkdir tape
printf '1: 1 2 3\n2: 4 5\n' > tape/a
printf '7: 1 2 3 4 5\n' > b
expect_exit 1 --finder false --fetch cp --keep-unreadable --out out tape/a
[ ! -s printed ]
expect_reported 0/a
expect_only 0/a tape/a

expect_exit 0 --finder cat --encounters --out look $kept/0/a b
expect_merger '0 2 2 1 7 3 2'
expect_only 0/a tape/a

# A list that's cut short is kept, but not a snapshot that couldn't be fetched.
printf '1: 1 2 3\n' | tee a > d
printf '1: 1 2' > c
expect_exit 3 --finder cat --fetch cp --keep-unreadable --out out a missing c d
[ ! -s printed ]
expect_reported 2/c
expect_only 2/c c

printf '1: 1 2\n' | tee a > b
expect_exit 2 --finder cat --keep-unreadable --out fresh a b
grep -q -e --fetch err
[ ! -s printed ]
[ ! -e fresh ]

# A copy that gives way to the next snapshot leaves nothing behind.
echo junk > bad
expect_exit 3 --finder cat --fetch cp --keep-unreadable --on-disk 1 --out out bad a
grep -q 'removed its copy' err
[ ! -s printed ]
[ ! -e $kept ]

# A finder that's late or leaves a process running has stopped writing by the time that it's kept.
write_program unruly-finder <<'END'
echo '1: 1'
case $1 in */a) exit ;; esac
setsid sh -c 'exec > "$1.log"; for _ in $(seq 600); do echo busy; sleep 0.1; done' sh "$1" &
echo $! > "$1.pid"
case $1 in */late) sleep 60 ;; esac
END
for case in 'late --timeout 3s' leaves; do
  name=${case%% *}
  cp a "$name"
  expect_exit 3 --finder ./unruly-finder --fetch cp --keep-unreadable --out out a $case
  expect_reported "1/$name"
  cmp "$kept/1/$name" a
  [ -s "$kept/1/$name.log" ]
  expect_ended "$kept/1/$name.pid"
done

# A kept link is removed without its target, and isn't taken as a snapshot of the run that does so.
write_linking_fetcher
expect_exit 1 --finder false --fetch ./linking-fetcher --keep-unreadable --out out tape
expect_reported 0/tape
expect_exit 2 --finder cat --out out $kept/0/tape/a
expect_exit 0 --finder cat --out out tape/a
[ ! -e $kept ]

# Every other one of 300 snapshots is damaged, and the copies still stay within --on-disk.
write_counting_fetcher
mkdir archive
for n in $(seq 100 2 398); do
  echo "$n: 1 2 3" > archive/$n
  echo damaged > archive/$((n + 1))
done

expect_exit 3 --finder cat --fetch cp --out plain archive/*
expect_exit 3 --finder cat --fetch ./counting-fetcher --keep-unreadable --out out archive/*
cmp plain/trees.txt out/trees.txt
expect_reported 1/101 3/103 299/399
[ "$(ls $kept | wc -l)" -eq 3 ]
[ "$(grep -c 'removed its copy' err)" -eq 147 ]
[ "$(most_on_disk)" -eq 3 ]
