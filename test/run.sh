#!/bin/sh
# Tests the built program, $PROGRAM, on the real clock. It runs in an empty folder.
set -eu

echo '{"jurisdictions": []}' > rules.json
echo '{"requests": []}' > history.json

# These zones are 26 hours apart, so UTC's date is wrong in at least one of them.
for zone in EAST-14 WEST+12; do
  before=$(TZ=$zone date +%F)
  TZ=$zone "$PROGRAM" rules.json history.json > out
  after=$(TZ=$zone date +%F)
  grep -qF -e "$before" -e "$after" out || { echo "not today in $zone: $(cat out)"; exit 1; }
done
