#!/bin/sh
# The widest span of dates that a log can have, and a memory for every day of eighty years.
set -e

printf '0000-01-01 Start\n5000-06-06 Middle\n9999-12-31 End\n' | "$PROGRAM" - > wide.svg
grep -q '3 MEMORIES FROM 3,652,425 DAYS' wide.svg
rm wide.svg

python3 -c '
import datetime
for day in range(30000):
    print(datetime.date(1940, 1, 1) + datetime.timedelta(day), "Walk", day)
' | "$PROGRAM" - > full.svg
test "$(grep -o 'class="memory"' full.svg | wc -l)" -eq 30000
if grep -q ' r="0.00"' full.svg; then echo 'a dot has no size' >&2; exit 1; fi
