#!/bin/bash
# Ann edits the video every day, and Gran reads every day, on a line that can't keep up.
set -eu

# Prints a scenario of $1 days, with videos of size $2, and Gran's line at speed $3.
scenario() {
  printf 'survive 1\nmachine ann 2MB/s directory\nmachine h1 2MB/s holder\nmachine h2 2MB/s holder\n'
  echo "machine gran $3"
  for ((day = 0; day < $1; day++)); do
    echo "at $((24 * day))h ann writes e$day $2"
    echo "at $((24 * day + 12))h gran reads"
  done
}

# Plays standard input into the file out, and prints the milliseconds of processor time that it took.
play() {
  local TIMEFORMAT=%3U
  { time "$PROGRAM" run - > out; } 2> seconds || { cat seconds >&2; exit 1; }
  echo $((10#$(tr -d ., < seconds)))
}

keeping_up=$(scenario 730 2GB 2MB/s | play)
behind=$(scenario 730 2GB 1kB/s | play)
echo "730 days take $keeping_up ms with no backlog, and $behind ms with one"
((behind < 10 * keeping_up))

# This is the report of a program that looked at every download in every cleanup.
[ "$(cksum < out)" = "4172479946 275720" ]
