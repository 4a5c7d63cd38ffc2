#!/bin/sh
# Tests the output and exit codes of the built program, $PROGRAM. It runs in an empty folder.
set -eu

# Runs a command, saves what it prints in the files out and err, and checks its exit code.
expect_exit() {
  expected_code=$1
  shift
  code=0
  "$@" > out 2> err || code=$?
  if [ "$code" != "$expected_code" ]; then
    echo "$*: expected exit code $expected_code, but got $code: $(cat err)"
    exit 1
  fi
}

expect_text() {
  grep -qF -- "$2" "$1" || { echo "expected '$2' in $1, but got: $(cat "$1")"; exit 1; }
}

examples=$(dirname "$0")/../examples
expect_exit 0 "$PROGRAM" "$examples/bank.txt" CUSTOMER.NUMBER --to 10
diff "$examples/bank.out" out

# With standard output closed, the report is lost.
expect_exit 3 sh -c '"$@" >&-' sh "$PROGRAM" "$examples/bank.txt" CUSTOMER.NUMBER --to 10
expect_text err 'the output is incomplete'

expect_exit 4 "$PROGRAM" "$examples/overlap-in-neighbor.txt" A.N --to 10
diff "$examples/overlap-in-neighbor.out" out
expect_exit 3 sh -c '"$@" >&-' sh "$PROGRAM" "$examples/overlap-in-neighbor.txt" A.N --to 10

echo 'move A to B' > broken
expect_exit 1 "$PROGRAM" broken A.X --to 2
expect_text err "line 1: no record, group or field is named 'A'"

expect_exit 2 "$PROGRAM" missing A.X --to 2
expect_text err 'no such file or folder'

expect_exit 0 "$PROGRAM" --help
expect_text out usage
