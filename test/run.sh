#!/bin/sh
# Tests the output and exit codes of the built program, $PROGRAM. It runs in an empty folder.
set -eu

# Runs the program, saves what it prints in the files out and err, and checks its exit code.
expect_exit() {
  expected_code=$1
  shift
  code=0
  "$PROGRAM" "$@" > out 2> err || code=$?
  if [ "$code" != "$expected_code" ]; then
    echo "$*: expected exit code $expected_code, but got $code: $(cat err)"
    exit 1
  fi
}

expect_text() {
  grep -qF -- "$2" "$1" || { echo "expected '$2' in $1, but got: $(cat "$1")"; exit 1; }
}

expect_exit 0 traits
expect_text out 'food plant'

expect_exit 0 find banded summer oak
expect_text out 'TRUE MATCHES: 882'
expect_text out 'FALSE DROPS: 1,751'

expect_exit 2 find purple
expect_text err "purple isn't a trait"

# Output that's cut short mustn't pass for whole, or for a crash, whether it's one chunk or many.
for words in 'traits' 'card 1' 'find oak' 'find oak --all' '--help' 'help' 'find --help'; do
  code=0
  "$PROGRAM" $words > /dev/full 2> err || code=$?
  [ "$code" = 3 ] || { echo "$words: expected exit code 3 on a full disk, but got $code"; exit 1; }
  expect_text err 'the output is incomplete'
done

# The results are whole without the line from --time.
expect_exit 0 find oak
code=0
"$PROGRAM" find oak --time > timed 2> /dev/full || code=$?
[ "$code" = 0 ] || { echo "expected exit code 0 for a lost --time line, but got $code"; exit 1; }
cmp out timed

# Each of these has a hole that no other trait cuts.
for trait in brown night; do
  expect_exit 0 find $trait
  expect_text out 'FALSE DROPS: 0'
done

expect_exit 0 --help
expect_text out usage
