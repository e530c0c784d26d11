# A write moves to a spare when a holder has no room.
survive 1
latency 0s
machine ann 1MB/s directory
machine attic 1MB/s holder space 4500kB
machine garage 1MB/s holder space 5MB
machine cousin 1MB/s holder space 100TB
at 0h ann writes picnic 4200kB
at 1h ann reads
