# Repairs recur, and find nothing written, a safe video or their machine down.
survive 1
latency 0s
machine ann 1MB/s directory
machine attic 1MB/s holder
machine garage 1MB/s holder
machine cousin 1MB/s holder
at 0h ann repairs every 2h until 6h
at 1h ann writes picnic 5MB
at 3h ann crashes for 2h
at 7h ann writes final 1MB
