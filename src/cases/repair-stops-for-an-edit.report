Directories: 1 of 1 must agree. Holders: each version goes to 2 of 3.

What happened
     time  machine  event
  0:00:00  ann      starts to write picnic, 5.0 MB
  0:00:10  ann      has published picnic (v1.0), held by attic, garage
  1:00:00  attic    crashes for good
  1:59:00  ann      starts to write final, 1.0 MB
  2:00:00  ann      starts to repair
  2:00:42  ann      has published final (v2.1), held by garage, cousin
  2:01:46  ann      stops repairing picnic (v1.0), as final (v2.1) has replaced it
  2:10:42  garage   discards picnic (v1.0)
  4:00:00  ann      starts to read
  4:00:01  ann      has read final (v2.1)

Versions read
    began    ended  reader  version        moved
  4:00:00  4:00:01  ann     final (v2.1)  1.0 MB

Bytes moved
  kind                         sent  of which lost
  video uploaded         13,000,000              0
  video downloaded        6,000,000              0
  directory messages              0              0
  other holder messages       1,504              0
  total                  19,001,504              0

Machines at the end
  machine  state     sent  received  advertises    holds
  ann      up     13.0 MB    6.0 MB  final (v2.1)  -
  attic    down     240 B    5.0 MB  -             picnic (v1.0)
  garage   up      6.0 MB    6.0 MB  -             final (v2.1)
  cousin   up       152 B    2.0 MB  -             final (v2.1)
