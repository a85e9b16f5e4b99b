#!/bin/sh
# Runs the built program while nobody reads its messages.
. "$(dirname "$0")/helpers.sh"

# Fills a pipe, and runs the program on it. The reader runs $1, and then saves the messages in err.
run_paused() {
  pause=$1
  shift
  {
    head -c 65536 /dev/zero
    code=0
    "$PROGRAM" "$@" || code=$?
    echo "exit $code"
  } 2>&1 | { eval "$pause"; tail -c +65537 > err; }
}

# The list of big doesn't fit in a pipe, so its finder only ends if the run goes on reading it.
echo '1: 1 2' | tee a > c
echo "1: $(seq -s ' ' 30000)" > big
echo '[ $1 = big ] && sleep 1; cat "$1"' | write_program finder
run_paused 'sleep 5' --finder ./finder --timeout 3s --out out a big c
printf '%s\n' 'a: 1 clump' 'big: 1 clump' 'c: 1 clump' 'exit 0' > expected
sort err | diff expected -

# A finder that's really too slow still runs out of time.
echo "echo '1: 1 2'" > quick
printf "sleep 8\necho '1: 1 2'\n" > slow
run_paused 'sleep 9' --finder sh --timeout 2s --out out quick slow
diff - err <<'END'
quick: 1 clump
slow: unreadable: the finder took over 2s
galaxy-trees: wrote the trees without 1 of the 2 snapshots
exit 3
END

# With every kind of message held up, the run gives the same trees and the same messages, in the
# same order and ahead of the encounters. Its last finder runs without waiting for the reader.
echo junk > bad
cp a last
echo 'cat "$1"; case $1 in */last) touch reached ;; esac' | write_program finder
set -- --finder ./finder --fetch cp --keep-unreadable --encounters --on-disk 1 --out out \
  a bad big last bad
run_paused 'sleep 0' "$@"
mv err expected
mv out/trees.txt expected-trees
rm reached
run_paused 'for _ in $(seq 300); do [ -e reached ] || sleep 0.1; done; [ -e reached ]' "$@"
diff expected err
cmp expected-trees out/trees.txt
