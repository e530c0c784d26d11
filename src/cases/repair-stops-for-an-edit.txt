# A repair stops when an edit replaces its version.
survive 1
latency 0s
machine ann 1MB/s directory
machine attic 1MB/s holder
machine garage 1MB/s holder
machine cousin 1MB/s holder
at 0h ann writes picnic 5MB
at 1h attic crashes
at 1h59m ann writes final 1MB
at 2h ann repairs
at 4h ann reads
