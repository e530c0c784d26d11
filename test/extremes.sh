#!/bin/bash
# Reads and writes at their extremes: the largest video, the slowest line and the longest times.
set -eu
source "$(dirname "$0")/helpers.bash"

"$PROGRAM" run - > out <<'END'
patience 7d
machine ann 1kB/s
machine bob 1kB/s directory
machine h1 1kB/s holder
machine h2 1kB/s holder
machine h3 1kB/s holder
at 0s h1 crashes during upload
at 3650d ann writes everything 1TB
END
expect_lines 1 'has published everything \(v1.0\), held by h2, h3'
expect_lines 1 'video uploaded +2,500,001,000,000 +0$'

"$PROGRAM" run - > out <<'END'
machine ann 1GB/s
machine bob 1GB/s directory
machine h1 1GB/s holder
machine h2 1GB/s holder
at 0s ann writes everything 1TB
at 3650d bob reads
END
expect_lines 1 'has read everything'
expect_lines 1 'video downloaded +1,000,000,000,000 +0$'

# This read takes 32 years, and the holder spares its version at millions of cleanups.
"$PROGRAM" run - > out <<'END'
machine ann 1GB/s directory
machine h1 1GB/s holder
machine h2 1GB/s holder
machine gran 1kB/s
at 0s ann writes everything 1TB
at 3d gran reads
at 4d ann writes trailer 1MB
END
expect_lines 1 'gran +has read everything'
expect_lines 1 'h1 +discards everything'
expect_lines 1 'video downloaded +1,000,000,000,000 +0$'

"$PROGRAM" invent --survive 5 --edits 1000 > scenario
"$PROGRAM" run scenario > out
expect_lines 1 'visitor +has read (edit|rival)-'
