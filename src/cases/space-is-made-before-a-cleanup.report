Directories: 1 of 1 must agree. Holders: each version goes to 2 of 2.

What happened
     time  machine  event
  0:00:00  ann      starts to write picnic, 3.0 MB
  0:00:06  ann      has published picnic (v1.0), held by attic, garage
  0:01:00  ann      starts to write second, 3.0 MB
  0:01:06  ann      has published second (v2.1), held by attic, garage
  0:02:00  ann      starts to write third, 2.0 MB
  0:02:04  ann      has published third (v3.2), held by attic, garage
  0:03:00  ann      starts to write final, 4.0 MB
  0:03:01  attic    discards picnic (v1.0) to make room
  0:03:08  ann      has published final (v4.3), held by attic, garage
  0:06:06  attic    discards second (v2.1)
  0:06:06  attic    discards third (v3.2)
  0:06:06  garage   discards picnic (v1.0)
  0:06:06  garage   discards second (v2.1)
  0:06:06  garage   discards third (v3.2)
  1:00:00  ann      starts to read
  1:00:04  ann      has read final (v4.3)

Versions read
    began    ended  reader  version        moved
  1:00:00  1:00:04  ann     final (v4.3)  4.0 MB

Bytes moved
  kind                         sent  of which lost
  video uploaded         24,000,000              0
  video downloaded        4,000,000              0
  directory messages              0              0
  other holder messages       1,904              0
  total                  28,001,904              0

Machines at the end
  machine  state     sent  received  advertises    holds
  ann      up     24.0 MB    4.0 MB  final (v4.3)  -
  attic    up      4.0 MB   12.0 MB  -             final (v4.3)
  garage   up       576 B   12.0 MB  -             final (v4.3)
