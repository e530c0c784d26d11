# A slow write stops uploading once a newer edit has replaced it.
survive 0
latency 0s
machine ann 1MB/s directory
machine attic 1MB/s holder
machine gran 10kB/s
at 0s gran writes slow 5MB
at 150s ann writes quick 1MB
