#!/bin/sh
# Each setting here is within its limit, but the upload would take some 70,000 years.
set -u

"$PROGRAM" run - > out 2> errors <<'END'
survive 0
latency 1h
loss 95%
patience 7d
machine ann 1kB/s directory
machine h1 1kB/s holder
at 0s ann writes everything 1TB
END
code=$?

cat out errors
[ $code = 1 ] && [ ! -s out ] &&
  [ "$(cat errors)" = "quorums: the scenario would run for more than 30,000 years" ]
