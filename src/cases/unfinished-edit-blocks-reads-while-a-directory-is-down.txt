# An unfinished edit with no copy left blocks reads until a silent directory is back.
survive 1
latency 0s
machine ann 1MB/s directory
machine tim 1MB/s directory
machine gran 1MB/s directory
machine attic 1MB/s holder
machine garage 1MB/s holder
machine cousin 1MB/s holder
patience 1m
at 0h ann writes one 2MB
at 30m attic crashes for 1h
at 1h ann crashes during advertising for 10m
at 1h ann writes two 2MB
at 2h garage crashes
at 2h cousin crashes
at 2h tim crashes for 2h
at 3h ann reads
at 5h ann reads
