#!/bin/sh
# Sends the report of the built program, $PROGRAM, to a full disk. It runs in an empty folder.
set -eu

[ -c /dev/full ] || { echo "there's no /dev/full here" > "$SKIP_FILE"; exit 0; }

sample=$(dirname "$0")/../sample
status=0
"$PROGRAM" "$sample/rules.json" "$sample/history.json" > /dev/full 2> error || status=$?
[ "$status" = 3 ] || { echo "it exited with $status"; exit 1; }
head -n 1 error | grep -q '^records-standing: output was lost' || { cat error; exit 1; }
