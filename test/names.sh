#!/bin/sh
# Runs the built program on names that it has to refuse.
. "$(dirname "$0")/helpers.sh"

echo '1: 1 2' | tee a > c
expect_exit 0 --finder cat --out out a c

# Runs the program with the rest of the arguments. It has to say $1, and change nothing.
expect_refusal() {
  words=$1
  shift
  before=$(ls -liAR out)
  expect_exit 2 --finder cat --out out "$@"
  grep -q "$words" err || { echo "$*: refused for another reason: $(cat err)"; exit 1; }
  [ ! -s printed ]
  [ "$(ls -liAR out)" = "$before" ]
}

cat a | expect_refusal 'standard input' a /dev/stdin c

# So is any other name that leads there, whatever standard input is.
ln -s /dev/stdin input
ln -s input chained
ln -s /dev/fd descriptors
ln -s chained "$(printf 'b\351')"
for name in /dev/stdin /dev/fd/0 /proc/self/fd/0 /proc/thread-self/fd/0 //dev/./stdin \
  /dev/fd/../fd/0 input "$PWD/chained" descriptors/0 "$(printf 'b\351')"; do
  for option in '' '--fetch cp'; do
    cat a | expect_refusal 'standard input' $option a "$name" c
    expect_refusal 'standard input' $option a "$name" c < a
    expect_refusal 'standard input' $option a "$name" c < /dev/null
  done
done

# A file that's given by its own name is fine, even if standard input comes from it too.
mkdir -p dev/fd
tee dev/stdin < a > dev/fd/0
ln -s a link
for name in a link dev/stdin dev/fd/0 /dev/null; do
  expect_exit 0 --finder cat --out out a $name c < $name
done

# A run would replace its own trees.txt.
cp a out/trees.txt
expect_refusal 'removes or replaces' a out/trees.txt
cmp a out/trees.txt

# Looking up names needs no working folder.
mkdir gone
(top=$PWD && cd gone && rmdir ../gone && "$PROGRAM" --finder cat --out "$top/out" ../a 2> ../err)

# A link into galaxy-trees.kept is refused before that folder is there.
echo "ln -s out/galaxy-trees.kept/0/a again; echo '1: 1 2'" > script
expect_exit 0 --finder sh --out out script
expect_refusal 'again is among the files' --fetch cp --keep-unreadable a c again

# So it is if the kept copy is itself a link.
mkdir -p out/galaxy-trees.kept/0
ln -s "$PWD/a" out/galaxy-trees.kept/0/a
expect_refusal 'again is among the files' a c again

# A chain of links may be longer than the system would follow, or cross itself over and over.
ln -s again chain-0
ln -s . twice-0
for n in $(seq 100); do
  ln -s chain-$((n - 1)) chain-$n
  ln -s twice-$((n - 1))/twice-$((n - 1)) twice-$n
done

expect_refusal 'is among the files' a twice-100/chain-100

# galaxy-trees.kept may itself be a link, whether or not it's broken.
rm -r out/galaxy-trees.kept
ln -s ../larger out/galaxy-trees.kept
expect_refusal 'again is among the files' a again
mkdir larger
expect_refusal 'again is among the files' a again
expect_refusal 'is among the files' a larger/b

# A snapshot that's in the scratch folder is left there, even if its name doesn't say where it is.
start_afresh
mkdir -p out/.galaxy-trees.scratch/0
echo '1: 1 2' | tee a > out/.galaxy-trees.scratch/0/a
ln -s out/.galaxy-trees.scratch/0/a rescued
expect_exit 2 --finder cat --out out rescued
(cd out/.galaxy-trees.scratch/0 && expect_exit 2 --finder cat --out ../.. a)
ln -s out/.galaxy-trees.scratch/0 rescued-parts
expect_exit 2 --finder cat --out out rescued-parts/base-name
cmp a rescued

# Looking up names that aren't local files adds no messages, even if there are trees to protect.
start_afresh
mkdir out
touch a out/trees.txt
echo 'echo 1: 1' | write_program remote-finder
expect_exit 0 --finder ./remote-finder --out out --on-disk 1 a s3://bucket/b
printf '%s: 1 clump\n' a s3://bucket/b | diff - err
