# A read starts on the newer version at its tenth timeout, if that holder stays down.
survive 1
latency 0s
machine ann 1MB/s directory
machine attic 1MB/s holder
machine garage 1MB/s holder
at 0h ann writes one 400MB
at 1h ann reads
at 3610s ann writes two 1MB
at 66m attic crashes
