#!/bin/sh
# Runs the built program, $PROGRAM, on a real folder. It starts in an empty one.
set -eu

echo '2,0 4,2 2,6 0,2 2,0' > kite.txt
"$PROGRAM" kite.txt out --dots 12 > report
grep -qx 'Dots: 12, from 1 to 12' report
test "$(grep -c '<line' out/key.svg)" = 11
test "$(grep -c '<line' out/puzzle.svg)" = 0

# The same drawing always makes the same puzzle.
"$PROGRAM" kite.txt again --dots 12 > report
diff -r out again

"$PROGRAM" --help | grep -q usage
"$PROGRAM" --help | grep -q -e '--start N'
