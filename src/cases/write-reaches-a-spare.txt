# A write outlasts its patience to reach a spare.
survive 1
latency 0s
patience 60s
machine ann 1MB/s directory
machine attic 1MB/s holder
machine garage 1MB/s holder
machine cousin 1MB/s holder
at 0s attic crashes
at 1h ann writes picnic 5MB
at 2h ann reads
