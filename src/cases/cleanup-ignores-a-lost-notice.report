Directories: 1 of 1 must agree. Holders: each version goes to 2 of 2.

What happened
     time  machine  event
  0:00:00  ann      starts to write one, 5.0 MB
  0:00:10  ann      has published one (v1.0), held by attic, garage
  1:00:00  ann      starts to write two, 5.0 MB
  1:00:10  ann      has published two (v2.1), held by attic, garage
  1:00:10  attic    crashes during cleanup for 1h
  1:05:10  garage   discards one (v1.0)
  1:56:00  ann      starts to read
  1:56:35  ann      has read two (v2.1)
  2:00:10  attic    restarts
  2:05:10  attic    discards one (v1.0)

Versions read
    began    ended  reader  version      moved
  1:56:00  1:56:35  ann     two (v2.1)  5.0 MB

Bytes moved
  kind                         sent  of which lost
  video uploaded         20,000,000              0
  video downloaded        5,000,000              0
  directory messages              0              0
  other holder messages       1,480              0
  total                  25,001,480              0

Machines at the end
  machine  state     sent  received  advertises  holds
  ann      up     20.0 MB    5.0 MB  two (v2.1)  -
  attic    up       480 B   10.0 MB  -           two (v2.1)
  garage   up      5.0 MB   10.0 MB  -           two (v2.1)
