#!/bin/sh
# Runs the built program, $PROGRAM, on the largest SVG drawings. Each takes a few seconds at most,
# and the time limit only catches one that has become far slower.
set -eu

# Makes a puzzle from $1 shapes, each printed by the awk statement $2 with its number as i.
draw() {
  awk "BEGIN {
    print \"<svg xmlns='http://www.w3.org/2000/svg' fill='white' stroke='black'>\"
    for (i = 0; i < $1; i++) { $2 }
    print \"</svg>\"
  }" > art.svg
  timeout 60 "$PROGRAM" art.svg out > report
  grep -qx 'Dots: 40, from 1 to 40' report
}

circle="printf \"<circle cx='%f' cy='%f' r='%f'/>\","

# Two thousand disks that are scattered, that are the steps of a blend, and that slide along.
draw 2000 "$circle i * 7919 % 1009, i * i % 997, 10 + i * 31 % 200"
draw 2000 "$circle 0, 0, 500 - i / 50"
draw 2000 "$circle i / 2, 0, 100"

# With the root, there may be 99,999 shapes. Copies of one give the pages of just one.
box="print \"<rect width='5' height='4'/>\""
draw 1 "$box"
mv out once
draw 99999 "$box"
diff -r out once

# They may all be inside each other.
draw 199997 "if (i == 99998) $box; else print (i < 99998 ? \"<g>\" : \"</g>\")"
diff -r out once

# One more is refused.
sed 's|</svg>|<g/></svg>|' art.svg > more.svg
code=0
"$PROGRAM" more.svg more 2> error || code=$?
test "$code" = 2
test ! -e more
grep -q 'over 100,000 elements' error
