Directories: 1 of 1 must agree. Holders: each version goes to 2 of 3.

What happened
     time  machine  event
  0:00:00  ann      starts to write one, 5.0 MB
  0:00:10  ann      has published one (v1.0), held by attic, garage
  0:30:00  garage   crashes for good
  1:00:00  ann      starts to write two, 5.0 MB
  1:01:00  attic    crashes for 10m
  1:01:50  ann      has published two (v2.1), held by attic, cousin
  1:11:00  attic    restarts
  2:00:00  ann      starts to write three, 5.0 MB
  2:00:01  attic    discards one (v1.0) to make room
  2:00:10  ann      has published three (v3.2), held by attic, cousin
  2:05:10  attic    discards two (v2.1)
  2:05:10  cousin   discards two (v2.1)
  4:00:00  ann      starts to read
  4:00:05  ann      has read three (v3.2)

Versions read
    began    ended  reader  version        moved
  4:00:00  4:00:05  ann     three (v3.2)  5.0 MB

Bytes moved
  kind                         sent  of which lost
  video uploaded         30,000,000              0
  video downloaded        5,000,000              0
  directory messages              0              0
  other holder messages       2,072              0
  total                  35,002,072              0

Machines at the end
  machine  state     sent  received  advertises    holds
  ann      up     30.0 MB    5.0 MB  three (v3.2)  -
  attic    up      5.0 MB   15.0 MB  -             three (v3.2)
  garage   down     240 B    5.0 MB  -             one (v1.0)
  cousin   up       480 B   10.0 MB  -             three (v3.2)
