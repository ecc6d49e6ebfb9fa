#!/bin/sh
# Tests the output and exit codes of the built program, $PROGRAM. It runs in an empty folder.
set -eu
examples=$(dirname "$0")/../examples

# Runs a command, saves what it prints in the files out and err, and checks its exit code.
expect_exit() {
  expected_code=$1
  shift
  code=0
  "$@" > out 2> err || code=$?
  if [ "$code" != "$expected_code" ]; then
    echo "$*: expected exit code $expected_code, but got $code: $(cat err)"
    exit 1
  fi
}

expect_text() {
  grep -qF -- "$2" "$1" || { echo "expected '$2' in $1, but got: $(cat "$1")"; exit 1; }
}

for scenario in "$examples"/*.txt; do
  expect_exit 0 "$PROGRAM" "$scenario"
  diff "${scenario%.txt}.out" out
done

printf 'desks \377\n' > damaged
expect_exit 2 "$PROGRAM" damaged
expect_text err "isn't UTF-8"

expect_exit 2 "$PROGRAM" missing
expect_text err 'no such file or folder'

expect_exit 3 sh -c '"$0" "$1" >&-' "$PROGRAM" "$examples/three-desks.txt"
expect_text err 'the output is incomplete'

# This report is too long for a pipe to hold, so its reader is sure to leave before the end.
{
  printf 'desks a\nhours mon 09:00-17:00\npriority p 1\nstate s running\n'
  seq 10000 | sed 's/.*/2027-01-11 09:00 a open & p/'
  echo '2027-01-11 10:00 end'
} > long
{ "$PROGRAM" long || echo "exit $?" > status; } | true
expect_text status 'exit 141'

expect_exit 0 "$PROGRAM" --help
expect_text out usage
