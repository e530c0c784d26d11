# With a directory down, a read takes up an unfinished edit that has one copy left.
survive 1
latency 0s
machine ann 1MB/s directory
machine tim 1MB/s directory
machine gran 1MB/s directory
machine attic 1MB/s holder
machine garage 1MB/s holder
machine cousin 1MB/s holder
at 0h ann writes one 2MB
at 1h ann crashes during advertising for 10m
at 1h ann writes two 2MB
at 2h attic crashes
at 2h tim crashes
at 3h ann reads
