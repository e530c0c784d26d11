# A restart comes before another machine's step, and ends a crash for 0s at once.
survive 0
latency 0s
machine ann 1MB/s directory
machine attic 1MB/s holder
machine tim 1MB/s
at 0h ann writes picnic 5MB
at 1h ann crashes for 1h
at 2h tim reads
at 3h tim crashes for 0s
at 3h tim reads
