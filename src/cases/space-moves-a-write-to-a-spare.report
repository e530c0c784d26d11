Directories: 1 of 1 must agree. Holders: each version goes to 2 of 3.

What happened
     time  machine  event
  0:00:00  ann      starts to write picnic, 4.2 MB
  0:00:01  attic    has no room for picnic (v1.0)
  0:01:58  ann      has published picnic (v1.0), held by garage, cousin
  1:00:00  ann      starts to read
  1:00:04  ann      has read picnic (v1.0)

Versions read
    began    ended  reader  version         moved
  1:00:00  1:00:04  ann     picnic (v1.0)  4.2 MB

Bytes moved
  kind                         sent  of which lost
  video uploaded         18,400,000              0
  video downloaded        4,200,000              0
  directory messages              0              0
  other holder messages         944              0
  total                  22,600,944              0

Machines at the end
  machine  state     sent  received  advertises     holds
  ann      up     18.4 MB    4.2 MB  picnic (v1.0)  -
  attic    up         0 B   10.0 MB  -              nothing
  garage   up      4.2 MB    4.2 MB  -              picnic (v1.0)
  cousin   up       240 B    4.2 MB  -              picnic (v1.0)
