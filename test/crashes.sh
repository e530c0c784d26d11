#!/bin/bash
# Ann edits and reads the video every day, and the scenario is full of crashes.
set -eu
source "$(dirname "$0")/helpers.bash"

# Prints a scenario of $1 days, with videos of size $2. Each further argument is a step for the
# start of each day. Only h1 and h2 are ever sent video.
scenario() {
  echo 'machine ann 2MB/s directory'
  printf 'machine %s 2MB/s holder\n' h1 h2 h3 h4 h5
  for ((day = 0; day < $1; day++)); do
    for step in "${@:3}"; do echo "at ${day}d $step"; done
    echo "at ${day}d ann writes e$day $2"
    echo "at $((24 * day + 12))h ann reads"
  done
}

without=$(scenario 3650 2GB h{1,2}' crashes during upload for 1m' | play without)
with=$(scenario 3650 2GB h{1,2,3,4,5}' crashes during upload for 1m' | play with)
echo "ten years take $with ms with crashes that never strike, and $without ms without"
((with < 2 * without))
grep -v '^ *never ' with | cmp - without

# This is the report of a program that looked through all the waiting crashes at every piece.
[ "$(cksum < with)" = "4170410926 2602155" ]

# Whatever the crashes are, 8 times the days should take about 8 times as long, and not 64.
grows_in_step() {
  short=$(scenario 450 "$@" | play out)
  long=$(scenario 3600 "$@" | play out)
  echo "with '$2', 450 days take $short ms, and 3600 take $long ms"
  ((long < 20 * short)) || failed=1
}

failed=0
for stage in upload download advertising cleanup; do
  grows_in_step 100MB h{3,4,5}" crashes during $stage"
done

# These wait on a busy machine, for a stage that it's never in.
grows_in_step 100MB h2' crashes during '{download,download,advertising}

# These all strike, and each has to find its machine's jobs among all that there have been.
grows_in_step 1MB h{3,4,5}' crashes for '{1..8}m 'h1 '{reads,repairs,reads,reads,reads,reads}
exit $failed
