# Cleanups free the room for later edits, which may fit exactly.
survive 0
latency 0s
machine ann 1MB/s directory
machine attic 1MB/s holder space 8MB
at 0h ann writes picnic 5MB
at 1h ann writes shorter 3MB
at 2h ann writes final 5MB
