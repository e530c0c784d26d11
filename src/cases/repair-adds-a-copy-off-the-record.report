Directories: 1 of 1 must agree. Holders: each version goes to 2 of 3.

What happened
     time  machine  event
  0:00:00  ann      starts to write picnic, 1.0 MB
  0:00:02  ann      has published picnic (v1.0), held by attic, garage
  1:00:00  attic    crashes for good
  2:00:00  ann      starts to repair
  2:01:42  ann      crashes during upload for 10m
  2:01:42  ann      is interrupted while uploading picnic (v1.0)
  2:11:42  ann      restarts
  3:00:00  ann      starts to repair
  3:01:40  ann      has repaired picnic (v1.0), held by garage, cousin

Versions read
  none

Bytes moved
  kind                        sent  of which lost
  video uploaded         3,000,000              0
  video downloaded       1,000,000              0
  directory messages             0              0
  other holder messages        920             48
  total                  4,000,920             48

Machines at the end
  machine  state    sent  received  advertises     holds
  ann      up     3.0 MB    1.0 MB  picnic (v1.0)  -
  attic    down     48 B    1.0 MB  -              picnic (v1.0)
  garage   up     1.0 MB    1.0 MB  -              picnic (v1.0)
  cousin   up      144 B    1.0 MB  -              picnic (v1.0)
