Directories: 1 of 1 must agree. Holders: each version goes to 2 of 3.

What happened
     time  machine  event
  0:00:00  ann      starts to write picnic, 5.0 MB
  0:00:10  ann      has published picnic (v1.0), held by attic, garage
  1:00:00  attic    crashes for 3h
  2:00:00  cousin   starts to repair
  2:01:45  cousin   has repaired picnic (v1.0), held by garage, cousin
  3:00:00  garage   crashes for good
  3:00:00  cousin   crashes for good
  4:00:00  attic    restarts
  5:00:00  ann      starts to read
  5:00:05  ann      has read picnic (v1.0)

Versions read
    began    ended  reader  version         moved
  5:00:00  5:00:05  ann     picnic (v1.0)  5.0 MB

Bytes moved
  kind                         sent  of which lost
  video uploaded         10,000,000              0
  video downloaded       10,000,000              0
  directory messages            316              0
  other holder messages       1,344              0
  total                  20,001,660              0

Machines at the end
  machine  state     sent  received  advertises     holds
  ann      up     10.0 MB    5.0 MB  picnic (v1.0)  -
  attic    up      5.0 MB    5.0 MB  -              picnic (v1.0)
  garage   down    5.0 MB    5.0 MB  -              picnic (v1.0)
  cousin   down     568 B    5.0 MB  -              picnic (v1.0)
