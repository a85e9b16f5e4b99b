#!/bin/sh
# Runs the built program, $PROGRAM, while nobody reads its messages. It starts in an empty folder.
set -eu

# Fills a pipe, and runs the program on it. The reader waits, and then saves the messages in err.
run_paused() {
  seconds=$1
  shift
  {
    head -c 65536 /dev/zero
    code=0
    "$PROGRAM" "$@" || code=$?
    echo "exit $code"
  } 2>&1 | { sleep "$seconds"; tail -c +65537 > err; }
}

# The list of big doesn't fit in a pipe, so its finder only ends if the run goes on reading it.
echo '1: 1 2' | tee a > c
echo "1: $(seq -s ' ' 30000)" > big
printf '#!/bin/sh\n[ $1 = big ] && sleep 1\ncat "$1"\n' > finder
chmod +x finder
run_paused 5 --finder ./finder --timeout 3s --out out a big c
printf '%s\n' 'a: 1 clump' 'big: 1 clump' 'c: 1 clump' 'exit 0' > expected
sort err | diff expected -

# A finder that's really too slow still runs out of time.
echo "echo '1: 1 2'" > quick
printf "sleep 8\necho '1: 1 2'\n" > slow
run_paused 9 --finder sh --timeout 2s --out out quick slow
diff - err <<'END'
quick: 1 clump
slow: unreadable: the finder took over 2s
galaxy-trees: wrote the trees without 1 of the 2 snapshots
exit 3
END
