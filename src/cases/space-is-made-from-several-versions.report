Directories: 1 of 1 must agree. Holders: each version goes to 1 of 1.

What happened
     time  machine  event
  0:00:00  ann      starts to write picnic, 3.0 MB
  0:00:03  ann      has published picnic (v1.0), held by attic
  0:01:00  ann      starts to write second, 3.0 MB
  0:01:03  ann      has published second (v2.1), held by attic
  0:02:00  ann      starts to write third, 1.0 MB
  0:02:01  ann      has published third (v3.2), held by attic
  0:03:00  ann      starts to write final, 7.0 MB
  0:03:01  attic    discards picnic (v1.0) to make room
  0:03:01  attic    discards second (v2.1) to make room
  0:03:07  ann      has published final (v4.3), held by attic
  0:06:03  attic    discards third (v3.2)

Versions read
  none

Bytes moved
  kind                         sent  of which lost
  video uploaded         14,000,000              0
  video downloaded                0              0
  directory messages              0              0
  other holder messages         880              0
  total                  14,000,880              0

Machines at the end
  machine  state     sent  received  advertises    holds
  ann      up     14.0 MB     672 B  final (v4.3)  -
  attic    up       672 B   14.0 MB  -             final (v4.3)
