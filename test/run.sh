#!/bin/sh
# Tries the built program, $PROGRAM, in an empty folder.
set -e

echo '2020-01-01 Moved in' | "$PROGRAM" - > out
grep -q '<svg' out
"$PROGRAM" --help | grep -q usage

# The log is safe even when it comes by standard input.
echo '2020-01-01 Moved in' > log
if "$PROGRAM" - --out log < log 2> err; then exit 1; fi
grep -q 'is the log itself' err
"$PROGRAM" - --out saved < log
cmp out saved
