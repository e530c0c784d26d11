Directories: 1 of 1 must agree. Holders: each version goes to 1 of 1.

What happened
     time  machine  event
  0:00:00  ann      starts to write picnic, 5.0 MB
  0:00:05  ann      has published picnic (v1.0), held by attic
  1:00:00  ann      starts to write shorter, 3.0 MB
  1:00:03  ann      has published shorter (v2.1), held by attic
  1:05:03  attic    discards picnic (v1.0)
  2:00:00  ann      starts to write final, 5.0 MB
  2:00:05  ann      has published final (v3.2), held by attic
  2:05:05  attic    discards shorter (v2.1)

Versions read
  none

Bytes moved
  kind                         sent  of which lost
  video uploaded         13,000,000              0
  video downloaded                0              0
  directory messages              0              0
  other holder messages         780              0
  total                  13,000,780              0

Machines at the end
  machine  state     sent  received  advertises    holds
  ann      up     13.0 MB     624 B  final (v3.2)  -
  attic    up       624 B   13.0 MB  -             final (v3.2)
