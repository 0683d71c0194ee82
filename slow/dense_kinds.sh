#!/bin/sh
# Each kind of tangle, at other sizes: piles that mostly cover each other, piles that cover nothing,
# and one line that takes many rounds of printing to keep its corners. It takes over a minute, so run
# it by hand, in an empty folder, with the built program in $PROGRAM.
set -eu
. "$(dirname "$0")/../test/tangles"

shadow 60 2000 0.02
shadow 9 1000 0.3
suns 2000 10 .5
suns 2000 24 1
spirograph 12000 170 3.027
spirograph 40000 200 2.007
spirograph 24000 100 3.013
