# A holder makes room without waiting for its cleanup.
survive 1
latency 0s
machine ann 1MB/s directory
machine attic 1MB/s holder space 9MB
machine garage 1MB/s holder
at 0m ann writes picnic 3MB
at 1m ann writes second 3MB
at 2m ann writes third 2MB
at 3m ann writes final 4MB
at 1h ann reads
