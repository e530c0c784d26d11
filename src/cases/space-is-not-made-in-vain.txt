# A holder that can't make enough room discards nothing.
survive 0
patience 20s
latency 0s
machine ann 1MB/s directory
machine attic 1MB/s holder space 8MB
at 0m ann writes picnic 3MB
at 1m ann writes shorter 2MB
at 2m ann writes epic 9MB
at 1h ann reads
