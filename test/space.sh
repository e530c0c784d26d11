#!/bin/bash
# Limited disks at their largest: the largest video and space, and years of edits that barely fit.
set -eu
source "$(dirname "$0")/helpers.bash"

# The third video comes before the cleanup, and fits exactly once the first has gone.
"$PROGRAM" run - > out <<'END'
latency 0s
machine ann 1000GB/s directory
machine small 1000GB/s holder space 999999MB
machine snug 1000GB/s holder space 2TB
machine vast 1000GB/s holder space 100TB
at 0m ann writes first 1TB
at 3m ann writes second 1TB
at 4m ann writes third 1TB
END
expect_lines 1 'small +has no room for first'
expect_lines 1 'snug +discards first \(v1.0\) to make room'
expect_lines 3 'has published .*, held by snug, vast'

# Gran's backlog of reads keeps the disk full, so most of Ann's edits ask again for an hour.
backlog() {
  printf 'survive 0\nmachine ann 2MB/s directory\nmachine attic 2MB/s holder space 100GB\n'
  echo 'machine gran 1kB/s'
  for ((day = 0; day < 3650; day++)); do
    echo "at $((24 * day))h ann writes e$day 300MB"
    echo "at $((24 * day + 12))h gran reads"
  done
}

# This takes about a second. The limit only has to catch one that runs away.
backlog | timeout 60 "$PROGRAM" run - > out
grep -qE 'attic +has no room' out
expect_lines 3650 'gran +has read e'
expect_lines 1 'video downloaded +1,095,000,000,000 +0$'
