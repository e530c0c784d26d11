# A repaired record keeps a holder that was only switched off.
survive 1
latency 0s
machine ann 1MB/s directory
machine attic 1MB/s holder
machine garage 1MB/s holder
machine cousin 1MB/s holder
at 0h ann writes picnic 5MB
at 1h attic crashes for 3h
at 2h cousin repairs
at 3h garage crashes
at 3h cousin crashes
at 5h ann reads
