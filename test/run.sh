#!/bin/sh
# Tries the built program, $PROGRAM, in an empty folder.
set -e

echo '2020-01-01 Moved in' | "$PROGRAM" - > out
grep -q '<svg' out
"$PROGRAM" --help | grep -q usage

# The log is safe even when it comes by standard input.
echo '2020-01-01 Moved in' > log
if "$PROGRAM" - --out log < log 2> err; then exit 1; fi
grep -q 'is a log' err
if cat log | "$PROGRAM" - --out log 2> err; then exit 1; fi
grep -q 'is a log' err
"$PROGRAM" - --out saved < log
cmp out saved

# It's safe under another name too, whichever of the two is the log.
cp log original
ln -s log soft
ln log hard
for names in 'log soft' 'soft log' 'log hard' 'hard log'; do
  set -- $names
  if "$PROGRAM" "$1" --out "$2" 2> err; then exit 1; fi
  grep -q 'is a log' err
  if "$PROGRAM" - --print-log --out "$2" < "$1" 2> err; then exit 1; fi
  grep -q 'is a log' err
  cmp log original
  cmp hard original
done

# Looking for a log in --out doesn't get in the way of a stream.
"$PROGRAM" log --out /dev/stdout | cmp - out
"$PROGRAM" log --out /dev/stdout > saved
cmp out saved
mkfifo pipe
timeout 60 cat pipe > saved &
"$PROGRAM" log --out pipe
wait
cmp out saved
