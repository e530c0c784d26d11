# A holder discards as many versions as it takes to make room.
survive 0
latency 0s
machine ann 1MB/s directory
machine attic 1MB/s holder space 8MB
at 0m ann writes picnic 3MB
at 1m ann writes second 3MB
at 2m ann writes third 1MB
at 3m ann writes final 7MB
