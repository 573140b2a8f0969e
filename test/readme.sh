#!/bin/sh
# Runs the example in README.md with the built program, $PROGRAM, and expects the report that's
# shown there. It runs in an empty folder.
set -eu

project=$(cd "$(dirname "$0")/.." && pwd)
block() { sed -n "/^\`\`\`$1\$/,/^\`\`\`\$/p" "$project/README.md" | sed '1d;$d'; }

mkdir tmp
ln -s "$PROGRAM" tmp/main
ln -s "$project/sample" sample
block text > shown
test -s shown
block sh | sh -eu > printed
diff shown printed
