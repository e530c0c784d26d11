# A repair lets a video outlive a second holder, and only one runs on a machine at a time.
survive 1
latency 0s
machine ann 1MB/s directory
machine attic 1MB/s holder
machine garage 1MB/s holder
machine cousin 1MB/s holder
at 0h ann writes picnic 5MB
at 1h attic crashes
at 2h ann repairs
at 2h1m ann repairs
at 3h garage crashes
at 4h ann reads
