#!/bin/sh
# Tests the output and exit codes of the built program, $PROGRAM. It runs in an empty folder.
set -eu

# Runs the program and checks its exit code. The first two arguments are the files for its standard
# output and standard error.
expect_exit_writing_to() {
  out_file=$1
  err_file=$2
  expected_code=$3
  shift 3
  code=0
  "$PROGRAM" "$@" > "$out_file" 2> "$err_file" || code=$?
  if [ "$code" != "$expected_code" ]; then
    echo "$* > $out_file 2> $err_file: expected exit code $expected_code, but got $code"
    if [ -f "$err_file" ]; then cat "$err_file"; fi
    exit 1
  fi
}

expect_exit() {
  expect_exit_writing_to out err "$@"
}

expect_text() {
  grep -qF -- "$2" "$1" || { echo "expected '$2' in $1, but got: $(cat "$1")"; exit 1; }
}

expect_exit 0 traits
expect_text out 'food plant'

expect_exit 0 find banded summer oak
expect_text out 'TRUE MATCHES: 882'
expect_text out 'FALSE DROPS: 1,751'

expect_exit 2 find purple
expect_text err "purple isn't a trait"

# Output that's cut short mustn't pass for whole, or for a crash, whether it's one chunk or many.
for words in 'traits' 'card 1' 'find oak' 'find oak --all' '--help' 'help' 'find --help'; do
  expect_exit_writing_to /dev/full err 3 $words
  expect_text err 'the output is incomplete'
done

# The results are whole without the line from --time.
expect_exit 0 find oak
expect_exit_writing_to timed /dev/full 0 find oak --time
cmp out timed

# Each of these has a hole that no other trait cuts.
for trait in brown night; do
  expect_exit 0 find $trait
  expect_text out 'FALSE DROPS: 0'
done

expect_exit 0 --help
expect_text out usage
