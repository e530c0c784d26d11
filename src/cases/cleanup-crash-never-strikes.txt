# A crash during cleanup never strikes if there's only ever one version.
survive 0
latency 0s
machine ann 1MB/s directory
machine attic 1MB/s holder
at 0h ann crashes during cleanup for 30m
at 1h ann writes rough 5MB
at 2h ann reads
