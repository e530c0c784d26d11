# A read with nothing to clean up doesn't use up a crash during cleanup.
survive 0
latency 0s
machine ann 1MB/s directory
machine attic 1MB/s holder
at 0h ann writes rough 5MB
at 1h attic crashes during cleanup for 30m
at 2h ann reads
at 4h ann writes final 5MB
