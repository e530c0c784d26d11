Directories: 1 of 1 must agree. Holders: each version goes to 1 of 1.

What happened
     time  machine  event
  0:00:00  ann      starts to write rough, 5.0 MB
  0:00:05  ann      has published rough (v1.0), held by attic
  2:00:00  ann      starts to read
  2:00:05  ann      has read rough (v1.0)
  4:00:00  ann      starts to write final, 5.0 MB
  4:00:05  ann      has published final (v2.2), held by attic
  4:00:05  attic    crashes during cleanup for 30m
  4:30:05  attic    restarts
  4:40:05  attic    discards rough (v1.0)

Versions read
    began    ended  reader  version        moved
  2:00:00  2:00:05  ann     rough (v1.0)  5.0 MB

Bytes moved
  kind                         sent  of which lost
  video uploaded         10,000,000              0
  video downloaded        5,000,000              0
  directory messages              0              0
  other holder messages         876              0
  total                  15,000,876              0

Machines at the end
  machine  state     sent  received  advertises    holds
  ann      up     10.0 MB    5.0 MB  final (v2.2)  -
  attic    up      5.0 MB   10.0 MB  -             final (v2.2)
