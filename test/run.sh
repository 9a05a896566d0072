#!/bin/sh
# Tests the output and exit codes of the built program, $PROGRAM. It runs in an empty folder.
set -eu

# Runs a command, saves what it prints in the files out and err, and checks its exit code.
expect_exit() {
  expected_code=$1
  shift
  code=0
  "$@" > out 2> err || code=$?
  if [ "$code" != "$expected_code" ]; then
    echo "$*: expected exit code $expected_code, but got $code: $(cat err)"
    exit 1
  fi
}

expect_text() {
  grep -qF -- "$2" "$1" || { echo "expected '$2' in $1, but got: $(cat "$1")"; exit 1; }
}

mkdir lists texts
printf 'the\ncorn\n' > lists/A1.txt
printf 'corner\n' > lists/A2.txt
printf 'The corners.\n' > texts/story.txt
expect_exit 0 "$PROGRAM" texts --lists lists
expect_text out '1  story.txt      2  A2'

mkdir texts/folder.txt
ln -s nowhere texts/broken.txt
expect_exit 1 "$PROGRAM" texts/ --lists lists
expect_text out '1  story.txt      2  A2'
expect_text err 'broken.txt'
expect_text err 'folder.txt'

# A list is the same file by any path or link.
ln -s lists/A2.txt soft.txt
ln lists/A2.txt hard.txt
ln -s lists shelf
for path in soft.txt hard.txt shelf/A2.txt lists//A2.txt "$PWD/lists/A2.txt"; do
  expect_exit 2 "$PROGRAM" texts --lists lists --taught "$path"
  expect_text err "lists/A2.txt: it's both a word list and a taught file"
  expect_exit 2 "$PROGRAM" texts --lists "$path" --names lists/A2.txt
  expect_text err "$path: it's both a word list and a names file"
done

expect_exit 2 "$PROGRAM" missing --lists lists
expect_text err 'no such file or folder'

expect_exit 0 "$PROGRAM" --help
expect_text out usage

# The examples in the README.
sample=$(dirname "$0")/../sample
expect_exit 0 "$PROGRAM" "$sample/texts" --lists "$sample/lists"
expect_text out '1  farm.txt           51  A1                   101        98.0%         0'
expect_text out '2  lighthouse.txt     71  B1                   144        57.7%        13'
expect_text out '3  mangroves.txt      51  beyond B1       over 144        47.0%        18'
expect_exit 0 "$PROGRAM" "$sample/texts/lighthouse.txt" --lists "$sample/lists" \
  --class A2 --coverage 98
expect_text out 'in spite of  B1            3    97.1%  in spite of'
expect_text out 'lighthouse   unlisted      2   100.0%  lighthouse'
expect_exit 0 "$PROGRAM" "$sample/texts/lighthouse.txt" --lists "$sample/lists" \
  --taught "$sample/taught.txt"
expect_text out '1  lighthouse.txt     71  B1                   144        69.0%         9'
expect_text out 'Already taught: climb, ship, storm, give up'
expect_exit 0 "$PROGRAM" "$sample/texts" --lists "$sample/lists" --course --teach 15
expect_text out '3  mangroves.txt      51  beyond B1       over 144        50.9%        16    94.1%'
expect_text out 'Families to teach: 28'
expect_text out 'Texts that reach the goal: 2 of 3'
expect_text out 'storm        A2            2    69.0%      1  storm'
expect_exit 0 "$PROGRAM" "$sample/tom.txt" --lists "$sample/lists"
expect_text out '1  tom.txt     12  beyond B1'
expect_exit 0 "$PROGRAM" "$sample/tom.txt" --lists "$sample/lists" --names "$sample/names.txt"
expect_text out '1  tom.txt     12  A1                   101       100.0%         0'
expect_text out 'Likely names: Tom'
