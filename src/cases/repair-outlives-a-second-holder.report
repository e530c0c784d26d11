Directories: 1 of 1 must agree. Holders: each version goes to 2 of 3.

What happened
     time  machine  event
  0:00:00  ann      starts to write picnic, 5.0 MB
  0:00:10  ann      has published picnic (v1.0), held by attic, garage
  1:00:00  attic    crashes for good
  2:00:00  ann      starts to repair
  2:01:00  ann      is still repairing
  2:01:50  ann      has repaired picnic (v1.0), held by garage, cousin
  3:00:00  garage   crashes for good
  4:00:00  ann      starts to read
  4:01:05  ann      has read picnic (v1.0)

Versions read
    began    ended  reader  version         moved
  4:00:00  4:01:05  ann     picnic (v1.0)  5.0 MB

Bytes moved
  kind                         sent  of which lost
  video uploaded         15,000,000              0
  video downloaded       10,000,000              0
  directory messages              0              0
  other holder messages       1,740              0
  total                  25,001,740              0

Machines at the end
  machine  state     sent  received  advertises     holds
  ann      up     15.0 MB   10.0 MB  picnic (v1.0)  -
  attic    down     240 B    5.0 MB  -              picnic (v1.0)
  garage   down    5.0 MB    5.0 MB  -              picnic (v1.0)
  cousin   up      5.0 MB    5.0 MB  -              picnic (v1.0)
