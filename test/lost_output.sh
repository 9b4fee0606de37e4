#!/bin/sh
# Output that can't be written exits with 3, so that nobody takes it for a verdict.
set -u

[ -w /dev/full ] || { echo "this machine has no /dev/full" > "$SKIP_FILE"; exit 0; }

"$PROGRAM" > /dev/full 2> errors
code=$?
[ "$code" = 3 ] && grep -q '^backspin: output was lost' errors && exit 0
echo "expected exit code 3, but got $code: $(cat errors)"
exit 1
