#!/bin/sh
# A pile of see-through suns, and two dense spirographs.
set -eu
. "$(dirname "$0")/tangles"

suns 2000 24 .7
spirograph 24000 170 3.013
spirograph 25000 170 3.013
