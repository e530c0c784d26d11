# A repair carries on from the pieces that an interrupted one left.
survive 1
latency 0s
machine ann 1MB/s directory
machine attic 1MB/s holder
machine garage 1MB/s holder
machine cousin 1MB/s holder
machine shed 1MB/s holder
at 0h ann writes picnic 5MB
at 1h attic crashes
at 1h cousin crashes
at 2h ann crashes during upload for 10m
at 2h ann repairs every 1h until 4h30m
