#!/bin/sh
# Links identical snapshots with 200,000 clumps. Each host lists its subclump's particles too, and
# every clump lists particle 0, which mustn't cost a count for each pair of them.
. "$(dirname "$0")/helpers.sh"

awk 'BEGIN {
  for (host = 0; host < 200000; host += 2) {
    first = 5 * host + 1
    print host ":", 0, first, first + 1, first + 2, first + 3, first + 4
    print host + 1 ":", 0, first + 3, first + 4
  }
}' > whole
head -c -3 whole > cut

expect_exit 3 --finder cat --out out whole whole cut whole
grep -q '^# snapshot 2 (cut): unreadable: line 200000 .*cut short' out/trees.txt

# Counts the rows, the roots, and the links that are right. Particle 0 only counts for clump 1.
awk '!/^#/ {
  rows++
  roots += $5 == -1
  is_host = $3 % 2 == 0
  right += $6 == $3 && $4 == (is_host ? 6 : 3) && $7 == (is_host || $3 == 1 ? 3 : 2)
} END { print rows, roots, right }' out/trees.txt > counts
echo 600000 200000 400000 | diff - counts
