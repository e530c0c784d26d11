#!/bin/bash
# Ann edits the video every day, and Gran reads every day, on a line that can't keep up.
set -eu
source "$(dirname "$0")/helpers.bash"

# Prints a scenario of $1 days, with videos of size $2, and Gran's line at speed $3.
# Any $4 is one more line for each day, with NOW for its start.
scenario() {
  printf 'survive 1\nmachine ann 2MB/s directory\nmachine h1 2MB/s holder\nmachine h2 2MB/s holder\n'
  echo "machine gran $3"
  local extra=${4-}
  for ((day = 0; day < $1; day++)); do
    echo "${extra//NOW/$((24 * day))h}"
    echo "at $((24 * day))h ann writes e$day $2"
    echo "at $((24 * day + 12))h gran reads"
  done
}

# Whatever else goes on, 8 times the days should take about 8 times as long, and not 64.
for extra in '' 'loss 20%' 'repeats 20%' 'at NOW h1 crashes for 1m' 'at NOW gran writes slow 2MB'; do
  short=$(scenario 200 300MB 1kB/s "$extra" | play out)
  long=$(scenario 1600 300MB 1kB/s "$extra" | play out)
  echo "with '$extra', 200 days take $short ms, and 1600 take $long ms"
  ((long < 24 * short))
done

keeping_up=$(scenario 730 2GB 2MB/s | play out)
behind=$(scenario 730 2GB 1kB/s | play out)
echo "730 days take $keeping_up ms with no backlog, and $behind ms with one"
((behind < 10 * keeping_up))

# This is the report of a program that looked at every download in every cleanup.
[ "$(cksum < out)" = "4172479946 275720" ]
