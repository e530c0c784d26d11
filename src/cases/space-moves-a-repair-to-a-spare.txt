# A repair moves to a spare when a holder has no room.
survive 1
latency 0s
machine ann 1MB/s directory
machine attic 1MB/s holder
machine garage 1MB/s holder
machine stick 1MB/s holder space 2MB
machine cousin 1MB/s holder space 5MB
at 0h ann writes picnic 5MB
at 1h attic crashes
at 2h ann repairs
at 3h ann repairs
