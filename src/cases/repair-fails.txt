# A repair fails if too few holders answer, or no whole copy does.
survive 1
latency 0s
machine ann 1MB/s directory
machine attic 1MB/s holder
machine garage 1MB/s holder
machine cousin 1MB/s holder
patience 20s
at 0h ann writes picnic 5MB
at 1h attic crashes
at 1h cousin crashes for 2h
at 2h ann repairs
at 4h garage crashes
at 5h ann repairs
