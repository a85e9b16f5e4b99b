#!/bin/sh
# Runs the built program, $PROGRAM, on names that it has to refuse. It starts in an empty folder.
set -eu

echo '1: 1 2' | tee a > c
"$PROGRAM" --finder cat --out out a c 2> err

# Runs the program with the rest of the arguments. It has to say $1, and change nothing.
expect_refusal() {
  words=$1
  shift
  before=$(ls -liAR out)
  code=0
  "$PROGRAM" --finder cat --out out "$@" > printed 2> err || code=$?
  if [ $code != 2 ] || ! grep -q "$words" err; then
    echo "$*: expected a refusal, but got exit code $code: $(cat err)"
    exit 1
  fi

  [ ! -s printed ]
  [ "$(ls -liAR out)" = "$before" ]
}

cat a | expect_refusal 'standard input' a /dev/stdin c
