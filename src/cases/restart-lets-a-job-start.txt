# A job starts at the moment that its machine's outage ends.
survive 0
latency 0s
machine ann 1MB/s directory
machine attic 1MB/s holder
at 1h ann crashes for 1h
at 2h ann writes picnic 5MB
at 3h ann reads
