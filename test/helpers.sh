# What the scripts share. Each starts in an empty folder, with the built program in $PROGRAM.
set -eu

# Runs the program, saves its output in the files printed and err, and checks its exit code.
expect_exit() {
  expected_code=$1
  shift
  code=0
  "$PROGRAM" "$@" > printed 2> err || code=$?
  if [ "$code" != "$expected_code" ]; then
    echo "$*: expected exit code $expected_code, but got $code: $(tail err)"
    exit 1
  fi
}

# The process whose id is in the file $1 is no longer running.
expect_ended() {
  pid=$(cat "$1")
  if kill -0 "$pid" 2> /dev/null; then echo "the process in $1 is still running"; exit 1; fi
}

# Writes a program named $1, which runs the shell commands on standard input.
write_program() {
  { echo '#!/bin/sh'; cat; } > "$1"
  chmod +x "$1"
}

# Each time that this fetcher adds a copy to out, it notes in on-disk how many are there.
write_counting_fetcher() {
  write_program counting-fetcher <<'EOF'
cp "$1" "$2"

# A copy that's moved between these two looks is missed, and not counted twice.
{ ls out/galaxy-trees.kept; ls out/.galaxy-trees.scratch; } 2> /dev/null | wc -l >> on-disk
EOF
}

most_on_disk() { sort -n on-disk | tail -1; }

# This fetcher's copy is a link to the original.
write_linking_fetcher() {
  echo 'ln -s "$PWD/$1" "$2"' | write_program linking-fetcher
}

# Goes to a new, empty folder, so that the next check can't lean on the files of an earlier one.
first_folder=$PWD
start_afresh() { cd "$(mktemp -d "$first_folder/check.XXXXXX")"; }
