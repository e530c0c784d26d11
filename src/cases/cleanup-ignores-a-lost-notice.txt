# A notice that never arrives doesn't bring a cleanup forward.
survive 1
latency 0s
machine ann 1MB/s directory
machine attic 1MB/s holder
machine garage 1MB/s holder
at 0h ann writes one 5MB
at 1h attic crashes during cleanup for 1h
at 1h ann writes two 5MB
at 116m ann reads
