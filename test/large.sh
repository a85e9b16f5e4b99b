#!/bin/sh
# Links 300 snapshots of a universe whose history is known. Its clumps merge in pairs every 100
# snapshots, clump 0 vanishes from every 10th snapshot, and every 50th is unreadable.
. "$(dirname "$0")/helpers.sh"

clumps=${CLUMPS:-1000}  # A multiple of 4. Each begins with 100 particles.
mkdir archive
for era in 0 1 2; do
  awk -v clumps=$((clumps >> era)) -v particles=$((clumps * 100)) 'BEGIN {
    for (clump = 0; clump < clumps; clump++) {
      printf "%d:", clump
      for (particle = clump; particle < particles; particle += clumps) printf " %d", particle
      print ""
    }
  }' > whole-$era
  sed 1d whole-$era > without-0-$era
done

for n in $(seq 0 299); do
  listing=whole-$((n / 100))
  if [ $((n % 10)) = 3 ]; then listing=without-0-$((n / 100)); fi
  if [ $((n % 50)) = 27 ]; then listing=missing; fi
  ln -s "../$listing" "archive/$(printf %03d "$n")"
done

expect_exit 3 --finder cat --fetch cp --out out --on-disk 4 archive/*

# Counts the rows, the roots, and the links with each mark.
awk '!/^#/ { rows++; roots += $5 == -1; marks[$8]++ }
  END { print rows, roots, marks["unreadable"], marks["vanished"] }' out/trees.txt > counts
one_of_each_era=$((clumps + clumps / 2 + clumps / 4))
echo $((98 * one_of_each_era - 30)) $((clumps / 4)) $((2 * one_of_each_era)) 30 | diff - counts
