# A repair puts a whole copy that an interrupted one left on the record.
survive 1
latency 0s
machine ann 1MB/s directory
machine attic 1MB/s holder
machine garage 1MB/s holder
machine cousin 1MB/s holder
at 0h ann writes picnic 1MB
at 1h attic crashes
at 2h ann crashes during upload for 10m
at 2h ann repairs
at 3h ann repairs
