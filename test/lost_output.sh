#!/bin/sh
# Output that can't be written exits with 3, so that nobody takes it for a verdict.
set -u

[ -w /dev/full ] || { echo "this machine has no /dev/full" > "$SKIP_FILE"; exit 0; }

expect_lost() {
  "$PROGRAM" "$@" > /dev/full 2> errors
  code=$?
  [ "$code" = 3 ] && grep -q '^backspin: output was lost' errors && return
  echo "backspin $*: expected exit code 3, but got $code: $(cat errors)"
  exit 1
}

expect_lost
expect_lost --watch
expect_lost --help
expect_lost --to 5
expect_lost --to 5 --watch
expect_lost --to 100 --blocks 125
