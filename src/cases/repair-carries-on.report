Directories: 1 of 1 must agree. Holders: each version goes to 2 of 4.

What happened
     time  machine  event
  0:00:00  ann      starts to write picnic, 5.0 MB
  0:00:10  ann      has published picnic (v1.0), held by attic, garage
  1:00:00  attic    crashes for good
  1:00:00  cousin   crashes for good
  2:00:00  ann      starts to repair
  2:01:48  ann      crashes during upload for 10m
  2:01:48  ann      is interrupted while uploading picnic (v1.0)
  2:11:48  ann      restarts
  3:00:00  ann      starts to repair
  3:01:47  ann      has repaired picnic (v1.0), held by garage, shed
  4:00:00  ann      starts to repair
  4:01:40  ann      finds picnic (v1.0) safe, held by garage, shed

Versions read
  none

Bytes moved
  kind                         sent  of which lost
  video uploaded         15,000,000              0
  video downloaded       10,000,000              0
  directory messages              0              0
  other holder messages       2,240             48
  total                  25,002,240             48

Machines at the end
  machine  state     sent  received  advertises     holds
  ann      up     15.0 MB   10.0 MB  picnic (v1.0)  -
  attic    down     240 B    5.0 MB  -              picnic (v1.0)
  garage   up     10.0 MB    5.0 MB  -              picnic (v1.0)
  cousin   down       0 B       0 B  -              nothing
  shed     up       384 B    5.0 MB  -              picnic (v1.0)
