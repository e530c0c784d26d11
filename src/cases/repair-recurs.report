Directories: 1 of 1 must agree. Holders: each version goes to 2 of 3.

What happened
     time  machine  event
  0:00:00  ann      starts to repair
  0:00:00  ann      has nothing to repair
  1:00:00  ann      starts to write picnic, 5.0 MB
  1:00:10  ann      has published picnic (v1.1), held by attic, garage
  2:00:00  ann      starts to repair
  2:00:00  ann      finds picnic (v1.1) safe, held by attic, garage
  3:00:00  ann      crashes for 2h
  4:00:00  ann      is down, and can't repair
  5:00:00  ann      restarts
  6:00:00  ann      starts to repair
  6:00:00  ann      finds picnic (v1.1) safe, held by attic, garage
  7:00:00  ann      starts to write final, 1.0 MB
  7:00:02  ann      has published final (v2.4), held by attic, garage
  7:05:02  attic    discards picnic (v1.1)
  7:05:02  garage   discards picnic (v1.1)

Versions read
  none

Bytes moved
  kind                         sent  of which lost
  video uploaded         12,000,000              0
  video downloaded                0              0
  directory messages              0              0
  other holder messages       1,600              0
  total                  12,001,600              0

Machines at the end
  machine  state     sent  received  advertises    holds
  ann      up     12.0 MB     864 B  final (v2.4)  -
  attic    up       384 B    6.0 MB  -             final (v2.4)
  garage   up       384 B    6.0 MB  -             final (v2.4)
  cousin   up        96 B      96 B  -             nothing
