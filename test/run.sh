#!/bin/sh
# Tests the output and exit codes of the built program, $PROGRAM. It runs in an empty folder.
set -eu

# Runs a command, saves what it prints in the files out and err, and checks its exit code.
expect_exit() {
  expected_code=$1
  shift
  code=0
  "$@" > out 2> err || code=$?
  if [ "$code" != "$expected_code" ]; then
    echo "$*: expected exit code $expected_code, but got $code: $(cat err)"
    exit 1
  fi
}

expect_text() {
  grep -qF -- "$2" "$1" || { echo "expected '$2' in $1, but got: $(cat "$1")"; exit 1; }
}

expect_exit 0 "$PROGRAM" simulate samples
[ "$(wc -c < samples/10000.readings)" -eq 8388608 ]

expect_exit 2 "$PROGRAM" simulate samples
expect_text err 'exists'

expect_exit 0 "$PROGRAM" train samples --out coder.json

# Two bits at wear 3000, and then at wear 10000.
expect_text out '  4352      373.4    9.1%    256/256           3046.7'
expect_text out '* 5120    19402.2   34.5%    256/256          97490.1'

# Only that stage loses more than its guesses alone do.
expect_text err "flashconf: at wear 10000, the table's odds lose more than the guesses alone"
[ "$(wc -l < err)" -eq 1 ]

cp samples/3000.readings readings
expect_exit 2 "$PROGRAM" pack coder.json --wear 3000 --out readings < readings
expect_text err 'one of the inputs'
cmp readings samples/3000.readings

expect_exit 0 "$PROGRAM" --help
expect_text out usage
