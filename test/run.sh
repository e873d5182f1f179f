#!/bin/sh
# Tests the output and exit codes of the built program, $PROGRAM. It runs in an empty folder.
set -e

# Runs the program, saves what it prints in the files out and err, and checks its exit code.
expect_exit() {
  expected=$1
  shift
  code=0
  "$PROGRAM" "$@" > out 2> err || code=$?
  [ "$code" = "$expected" ] || { echo "$*: exit code $code, not $expected"; cat out err; exit 1; }
}

expect_line() {
  grep -qE -- "$1" out || { echo "no line matches '$1' in:"; cat out; exit 1; }
}

expect_exit 0
expect_line '^OK: '
expect_line 'rebuilt from parity +[1-9]'

# Five blocks and a parity take 1.2 copies, which is 60% less than three. Short blocks cost a little.
expect_exit 0 --hot 0 --delete 0
expect_line 'saved .* 59\.[0-9]%'

# A storm, with a drill at every tick.
expect_exit 0 --blocks 300 --loss 40 --repeat 30 --late 30 --crashes 500 --delete 70 --drill-every 1

# A large archive.
expect_exit 0 --blocks 200000 --block-size 256 --racks 20 --nodes 10 --width 10 --drill-every 500
expect_line '^OK: '

# The same archive loses a rack.
expect_exit 0 --blocks 200000 --block-size 256 --racks 20 --nodes 10 --width 10 --drill-every 500 \
  --lose-rack 20 --lose-at 1200
expect_line '^Rack 20 was lost at tick 1,200 and replaced at tick 1,300$'
expect_line 'repair ended at tick +[1-9]'

# It also erases its deleted blocks, through the loss.
expect_exit 0 --blocks 200000 --block-size 256 --racks 20 --nodes 10 --width 10 --drill-every 500 \
  --lose-rack 20 --lose-at 1200 --erase-after 500
expect_line 'deleted but kept +0  0 holes$'
expect_line '^  Most ticks that a deleted block stayed on disk: [1-9]'

expect_exit 2 --width 8
expect_exit 0 --help
expect_line usage
