# A holder that was off when a version was published still makes room for an edit.
survive 1
latency 0s
machine ann 1MB/s directory
machine attic 1MB/s holder space 10MB
machine garage 1MB/s holder
machine cousin 1MB/s holder
at 0h ann writes one 5MB
at 30m garage crashes
at 1h ann writes two 5MB
at 61m attic crashes for 10m
at 2h ann writes three 5MB
at 4h ann reads
