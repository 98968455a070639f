#!/bin/sh
# Checks that a refused run doesn't exit with 1 when its error line couldn't be written.
set -eu

if [ ! -w /dev/full ]; then
  echo "there's no /dev/full" > "$SKIP_FILE"
  exit 0
fi

code=0
echo '{"type":"undo"}' | "$PROGRAM" > /dev/full 2> messages || code=$?
[ "$code" -eq 2 ]
grep -q 'line 1: ' messages
