#!/bin/sh
# Runs the built program with finders that print a good list and then misbehave.
. "$(dirname "$0")/helpers.sh"

write_program finder <<'END'
echo '1: 1 2'
case $1 in
  leaves) sleep 100 & echo $! > leftover-pid ;;
  dies) kill -9 $$ ;;
esac
END

expect_exit 3 --finder ./finder --out out first leaves dies last

sed 1d out/trees.txt > actual
diff - actual <<'END'
# snapshot 0 (first): 1 clump
# snapshot 1 (leaves): unreadable: the finder left a process running
# snapshot 2 (dies): unreadable: the finder was killed by signal 9
# snapshot 3 (last): 1 clump
0 3 1 2 -1 -1 0 -
0 0 1 2 3 1 2 unreadable
END

expect_ended leftover-pid

# A helper that ends just after its finder doesn't make the snapshot unreadable.
start_afresh
echo '1: 1 2' > a
echo 'sleep 0.5 & cat "$1"' | write_program lingering-finder
expect_exit 0 --finder ./lingering-finder --out out a
