#!/bin/sh
# Runs the example through the built program, $PROGRAM. It starts in an empty folder.
set -eu
example=$(dirname "$0")/../example

# Runs the program, saves what it prints in the files out and err, and checks its exit code.
expect_exit() {
  expected_code=$1
  shift
  code=0
  "$PROGRAM" "$@" > out 2> err || code=$?
  if [ "$code" != "$expected_code" ]; then
    echo "$*: expected exit code $expected_code, but got $code: $(cat err)"
    exit 1
  fi
}

expect_text() {
  grep -qF -- "$2" "$1" || { echo "expected '$2' in $1, but got: $(cat "$1")"; exit 1; }
}

cp "$example/plan.csv" .
sh "$example/instrument.sh" run

expect_exit 1 check plan.csv run
expect_text out 'Proposed correction: tray T1 went in backward.'
