#!/bin/sh
# Runs the built program, $PROGRAM, on drawings far larger than a parent would make.
set -eu

# A flower of a million points.
awk 'BEGIN {
  for (i = 0; i <= 1000000; i++) {
    t = 6.283185307 * i / 1000000
    printf "%.4f,%.4f ", (2 + cos(7 * t)) * cos(t), (2 + cos(7 * t)) * sin(t)
  }
}' > flower.txt
"$PROGRAM" flower.txt flower > report
grep -qx 'Dots: 40, from 1 to 40' report
grep -qx 'Pencil lifts: 0' report

# A grid of ten thousand squares, which are all tiny details, inside a frame.
awk 'BEGIN {
  print "-20,-20 320,-20 320,320 -20,320 -20,-20"
  for (x = 0; x < 300; x += 3) for (y = 0; y < 300; y += 3)
    print x "," y, x + 1 "," y, x + 1 "," y + 1, x "," y + 1, x "," y
}' > grid.txt
"$PROGRAM" grid.txt grid > report
test "$(grep -c '<polyline' grid/puzzle.svg)" = 10001

# The most dots that can be asked for are refused, and the count that's offered instead works.
code=0
"$PROGRAM" flower.txt full --dots 9223372036854775807 2> error || code=$?
test "$code" = 1
test ! -e full
placed=$(sed -n 's/.*Try --dots \([0-9]*\)\./\1/p' error)
"$PROGRAM" flower.txt full --dots "$placed" > report
grep -qx "Dots: $placed, from 1 to $placed" report

# The same goes for the longest labels, which fit far fewer.
code=0
"$PROGRAM" flower.txt high --dots 9223372036854775807 --start 1000 -c fives 2> error || code=$?
test "$code" = 1
test ! -e high
placed=$(sed -n 's/.*Try --dots \([0-9]*\)\./\1/p' error)
"$PROGRAM" flower.txt high --dots "$placed" --start 1000 -c fives > report
grep -qx "Dots: $placed, from 1000 to $((995 + 5 * placed))" report

# Thirty-five stars that can't keep their corners, inside a frame. The count that's offered works,
# and leaves every star printed.
awk 'BEGIN {
  print "-100,-130 100,-130 100,130 -100,130 -100,-130"
  for (x = -80; x <= 80; x += 40) for (y = -108; y <= 108; y += 36) {
    for (i = 0; i <= 10; i++) {
      t = 0.6283185307 * (i % 10)
      r = i % 2 ? 5 : 16
      printf "%.2f,%.2f ", x + r * sin(t), y - r * cos(t)
    }
    print ""
  }
}' > stars.txt
code=0
"$PROGRAM" stars.txt stars --dots 5000 2> error || code=$?
test "$code" = 1
placed=$(sed -n 's/.*Try --dots \([0-9]*\)\./\1/p' error)
"$PROGRAM" stars.txt stars --dots "$placed" > report
grep -qx "Dots: $placed, from 1 to $placed" report
grep -qx 'Pencil lifts: 0' report
test "$(grep -c '<polyline' stars/puzzle.svg)" = 36

# With too few dots the flower is warned of, and the count that's suggested isn't.
"$PROGRAM" flower.txt few --dots 5 > report
better=$(sed -n 's/^Warning: .* Try --dots \([0-9]*\)\.$/\1/p' report)
"$PROGRAM" flower.txt few --dots "$better" > report
test "$(wc -l < report)" = 5

# A line that goes back and forth along its second side 200,000 times has just its first two sides.
awk 'BEGIN {
  printf "0,100 0,0 90,30"
  for (i = 0; i < 200000; i++) { t = i * 7919 % 30011 / 30011; printf " %.4f,%.4f", 90 * t, 30 * t }
}' > forth.txt
echo '0,100 0,0 90,30' > once.txt
"$PROGRAM" forth.txt forth > report
"$PROGRAM" once.txt once > report
diff -r forth once
