#!/bin/sh
# Follows 300 snapshots of hosts that each have a satellite. Every 10 snapshots, the satellites
# spend two inside their hosts. From snapshot 294 on, they stay there.
. "$(dirname "$0")/helpers.sh"

hosts=${HOSTS:-2000}  # Each has 15 particles, and its satellite has 5.
mkdir archive
for state in apart together; do
  awk -v hosts="$hosts" -v state=$state 'BEGIN {
    for (host = 0; host < hosts; host++) {
      printf "%d:", 2 * host
      for (n = 0; n < 20; n++) {
        if (n == 15 && state == "apart") printf "\n%d:", 2 * host + 1
        printf " %d", n * hosts + host
      }
      print ""
    }
  }' > $state
done

for n in $(seq 0 299); do
  state=apart
  if [ $((n % 10)) = 4 ] || [ $((n % 10)) = 5 ] || [ "$n" -ge 294 ]; then state=together; fi
  ln -s "../$state" "archive/$(printf %03d "$n")"
done

# Counts the mergers, the flybys, and the rows whose peaks and shared particles are right.
count_encounters() {
  awk '!/^#/ { kinds[$1]++; right += $4 == 5 && $7 == ($2 < 10 ? 15 : 20) && $8 == 5 }
    END { print kinds["merger"] + 0, kinds["flyby"] + 0, right }' printed
}

expect_exit 0 --finder cat --encounters --out plain archive/*
[ "$(count_encounters)" = "$((30 * hosts)) 0 $((30 * hosts))" ]

expect_exit 0 --finder cat --flybys --encounters --out out archive/*
[ "$(count_encounters)" = "$hosts $((29 * hosts)) $((30 * hosts))" ]
[ "$(grep -c ' hidden$' out/trees.txt)" = $((29 * hosts)) ]

# A list that a full disk or a closed pipe cuts short fails the run, and the trees stay. It has to be
# long, since the runtime enlarges the pipe.
expect_lost_list() {
  [ "$(cat code)" = 1 ] || { echo "$1: exit code $(cat code)"; exit 1; }
  grep -q "wrote the trees, but couldn't print the encounters" err
  cmp plain/trees.txt "$1/trees.txt"
}

list_into() {
  code=0
  "$PROGRAM" --finder cat --encounters --out "$1" archive/* 2> err || code=$?
  echo $code > code
}

list_into full > /dev/full
expect_lost_list full
list_into piped | head -c 1 > /dev/null
expect_lost_list piped
