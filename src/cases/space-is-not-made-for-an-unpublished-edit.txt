# A holder makes no room on account of an edit that was never published.
survive 1
latency 0s
machine ann 1MB/s directory
patience 1m
machine attic 1MB/s holder space 10MB
machine garage 1MB/s holder
at 0h ann writes one 5MB
at 30m garage crashes for 1h
at 1h ann writes two 5MB
at 2h ann writes three 5MB
at 3h ann reads
