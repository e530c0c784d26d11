Directories: 1 of 1 must agree. Holders: each version goes to 1 of 1.

What happened
     time  machine  event
  1:00:00  ann      starts to write rough, 5.0 MB
  1:00:03  ann      crashes during upload for 10m
  1:00:03  ann      is interrupted while uploading rough (v1.0)
  1:10:03  ann      restarts
  2:00:00  ann      starts to write final, 5.0 MB
  2:00:05  ann      has published final (v1.1), held by attic
  2:00:05  attic    crashes during cleanup for 30m
  2:30:05  attic    restarts
  2:35:05  attic    discards rough (v1.0)

Versions read
  none

Bytes moved
  kind                        sent  of which lost
  video uploaded         8,000,000              0
  video downloaded               0              0
  directory messages             0              0
  other holder messages        436             48
  total                  8,000,436             48

Machines at the end
  machine  state    sent  received  advertises    holds
  ann      up     8.0 MB     336 B  final (v1.1)  -
  attic    up      384 B    8.0 MB  -             final (v1.1)
