Directories: 1 of 1 must agree. Holders: each version goes to 2 of 3.

What happened
     time  machine  event
  0:00:00  attic    crashes for good
  1:00:00  ann      starts to write picnic, 5.0 MB
  1:01:50  ann      has published picnic (v1.0), held by garage, cousin
  2:00:00  ann      starts to read
  2:00:05  ann      has read picnic (v1.0)

Versions read
    began    ended  reader  version         moved
  2:00:00  2:00:05  ann     picnic (v1.0)  5.0 MB

Bytes moved
  kind                         sent  of which lost
  video uploaded         10,000,000              0
  video downloaded        5,000,000              0
  directory messages              0              0
  other holder messages         944              0
  total                  15,000,944              0

Machines at the end
  machine  state     sent  received  advertises     holds
  ann      up     10.0 MB    5.0 MB  picnic (v1.0)  -
  attic    down       0 B       0 B  -              nothing
  garage   up      5.0 MB    5.0 MB  -              picnic (v1.0)
  cousin   up       240 B    5.0 MB  -              picnic (v1.0)
