#!/bin/bash
# Repairs at their largest: for ten years, and of the largest video.
set -eu
source "$(dirname "$0")/helpers.bash"

# A holder dies each year, and Ann repairs every $1.
ten_years() {
  printf 'machine ann 2MB/s directory\nmachine tim 1MB/s directory\nmachine gran 200kB/s directory\n'
  for year in {0..10}; do echo "machine h$year 1MB/s holder"; done
  for year in {0..8}; do echo "at $((365 * year + 300))d h$year crashes"; done
  echo 'at 0s ann writes wedding 2GB'
  echo "at 1d ann repairs every $1 until 3650d"
  echo 'at 3650d gran reads'
}

# This takes under a second. The limit only has to catch a time that grows faster than the repairs.
ten_years 1d | timeout 30 "$PROGRAM" run - > out
expect_lines 3650 'starts to repair'
expect_lines 9 'has repaired wedding'
expect_lines 3641 'finds wedding \(v1.0\) safe'
expect_lines 1 'gran +has read wedding'
expect_lines 1 'video uploaded +22,000,000,000 +0$'

ten_years 1h | timeout 120 "$PROGRAM" run - > out
expect_lines 9 'has repaired wedding'
expect_lines 1 'gran +has read wedding'

"$PROGRAM" run - > out <<'END'
machine ann 1GB/s directory
machine h1 1GB/s holder
machine h2 1GB/s holder
machine h3 1GB/s holder
at 0s ann writes everything 1TB
at 10d h1 crashes
at 10d ann repairs every 1h until 20d
END
expect_lines 1 'has repaired everything \(v1.0\), held by h2, h3'
expect_lines 1 'video uploaded +3,000,000,000,000 +0$'
expect_lines 1 'video downloaded +1,000,000,000,000 +0$'
