# Runs the built program, $PROGRAM, on drawings whose lines are packed far too closely for labels.
# Each takes a few seconds, and the time limit only catches one that has become far slower.

# Within $2 seconds, the program has to make a puzzle or refuse the dots, with or without a start.
# A count that it offers has to be accepted, and one that it suggests has to give no warning.
answers() {
  for start in "" "--start 101"; do
    code=0
    timeout "$2" "$PROGRAM" "$1" out $start > report 2> error || code=$?
    echo "$1 $start: exit $code"
    case $code in
      0) grep -q '^Dots: 40,' report ;;
      1) grep -q 'could place only' error ;;
      *) exit 1 ;;
    esac

    count=$(sed -n 's/.*Try --dots \([0-9]*\)\..*/\1/p' report error)
    if test -n "$count"; then
      timeout "$2" "$PROGRAM" "$1" out --dots "$count" $start > again
      test "$code" = 1 || test "$(grep -c Warning again)" = 0
    fi
  done
}

# A badge with $1 scallops, and a shadow of $2 copies that are each $3 across and down from the last.
shadow() {
  awk -v n="$1" -v copies="$2" -v step="$3" 'BEGIN {
    printf "<svg fill=\"tan\" stroke=\"black\"><defs><path id=\"a\" d=\"M350 0"
    for (i = 1; i <= n; i++) {
      t = i * 6.2831853 / n; u = t - 3.14159265 / n
      printf "Q%.2f %.2f %.2f %.2f", 400 * cos(u), 400 * sin(u), 350 * cos(t), 350 * sin(t)
    }
    print "z\"/></defs>"
    for (i = 0; i < copies; i++) print "<use href=\"#a\" x=\"" i * step "\" y=\"" i * step "\"/>"
    print "</svg>"
  }' > shadow.svg
  answers shadow.svg 60
}

# $1 suns of $2 points each, whose fill has an opacity of $3.
suns() {
  awk -v suns="$1" -v n="$2" -v opacity="$3" 'BEGIN {
    print "<svg fill=\"gold\" fill-opacity=\"" opacity "\">"
    for (i = 0; i < suns; i++) {
      printf "<polygon points=\""
      for (k = 0; k < n; k++) {
        t = i + k * 6.2831853 / n; r = (200 + i * 31 % 200) * (k % 2 ? .6 : 1)
        printf "%.1f,%.1f ", i * 7919 % 1009 + r * cos(t), i * i % 997 + r * sin(t)
      }
      print "\"/>"
    }
    print "</svg>"
  }' > suns.svg
  answers suns.svg 30
}

# One line of $1 points, from a pen of reach $2 on a wheel that turns $3 times as fast as it rolls.
spirograph() {
  awk -v n="$1" -v pen="$2" -v ratio="$3" 'BEGIN {
    for (i = 0; i < n; i++) {
      t = i / 50
      printf "%.2f,%.2f ", 500 + 300 * cos(t) + pen * cos(ratio * t),
        500 + 300 * sin(t) - pen * sin(ratio * t)
    }
  }' > spirograph.txt
  answers spirograph.txt 30
}
