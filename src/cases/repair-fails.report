Directories: 1 of 1 must agree. Holders: each version goes to 2 of 3.

What happened
     time  machine  event
  0:00:00  ann      starts to write picnic, 5.0 MB
  0:00:10  ann      has published picnic (v1.0), held by attic, garage
  1:00:00  attic    crashes for good
  1:00:00  cousin   crashes for 2h
  2:00:00  ann      starts to repair
  2:01:40  ann      can't repair picnic (v1.0), as too few holders answer
  3:00:00  cousin   restarts
  4:00:00  garage   crashes for good
  5:00:00  ann      starts to repair
  5:01:40  ann      can't repair picnic (v1.0), as no whole copy answers

Versions read
  none

Bytes moved
  kind                         sent  of which lost
  video uploaded         10,000,000              0
  video downloaded                0              0
  directory messages              0              0
  other holder messages         840              0
  total                  10,000,840              0

Machines at the end
  machine  state     sent  received  advertises     holds
  ann      up     10.0 MB     576 B  picnic (v1.0)  -
  attic    down     240 B    5.0 MB  -              picnic (v1.0)
  garage   down     288 B    5.0 MB  -              picnic (v1.0)
  cousin   up        48 B      48 B  -              nothing
