# Part of an older version is something to clean up.
survive 0
latency 0s
machine ann 1MB/s directory
machine attic 1MB/s holder
at 0h attic crashes during cleanup for 30m
at 0h ann crashes during upload for 10m
at 1h ann writes rough 5MB
at 2h ann writes final 5MB
