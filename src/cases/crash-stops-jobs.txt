# A read outlives its holder, but no job starts or goes on if its own machine is down.
survive 1
latency 0s
machine ann 1MB/s directory
machine attic 1MB/s holder
machine garage 1MB/s holder
at 0h ann writes one 4MB
at 1h attic crashes during download
at 1h ann reads
at 2h attic reads
at 2h attic writes late 1MB
at 3h ann crashes during upload
at 3h ann writes two 4MB
