#!/bin/sh
# Tries the built program, $PROGRAM, in an empty folder.
set -e

echo '2020-01-01 Moved in' | "$PROGRAM" - > out
grep -q '<svg' out
"$PROGRAM" --help | grep -q usage
