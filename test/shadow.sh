#!/bin/sh
# A badge with a long shadow.
set -eu
. "$(dirname "$0")/tangles"

shadow 40 2000 0.05
