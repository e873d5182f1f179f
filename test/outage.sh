#!/bin/sh
# Times the built program, $PROGRAM, through long outages. Each run should take a second or two.
set -e

expect_quick() {
  timeout 30 "$PROGRAM" --lose-rack 1 --replace-after 1000000 --drill-every 1000000000 "$@" > out \
    || { echo "$*: exit code $?, where 124 is a timeout"; cat out; exit 1; }
}

# No block can be written until the rack is back.
expect_quick --racks 3 --width 2 --lose-at 0
