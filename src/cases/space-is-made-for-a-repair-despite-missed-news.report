Directories: 1 of 1 must agree. Holders: each version goes to 2 of 4.

What happened
     time  machine  event
  0:00:00  ann      starts to write one, 5.0 MB
  0:00:10  ann      has published one (v1.0), held by attic, garage
  0:30:00  garage   crashes for good
  1:00:00  ann      starts to write two, 5.0 MB
  1:01:00  attic    crashes for 2h
  1:01:50  ann      has published two (v2.1), held by attic, cousin
  2:00:00  ann      starts to write three, 5.0 MB
  2:03:30  ann      has published three (v3.2), held by cousin, shed
  2:08:30  cousin   discards two (v2.1)
  3:01:00  attic    restarts
  4:00:00  shed     crashes for good
  5:00:00  ann      starts to repair
  5:01:46  attic    discards one (v1.0) to make room
  5:01:50  ann      has repaired three (v3.2), held by attic, cousin
  5:06:50  attic    discards two (v2.1)

Versions read
  none

Bytes moved
  kind                         sent  of which lost
  video uploaded         35,000,000              0
  video downloaded        5,000,000              0
  directory messages              0              0
  other holder messages       2,568              0
  total                  40,002,568              0

Machines at the end
  machine  state     sent  received  advertises    holds
  ann      up     35.0 MB    5.0 MB  three (v3.2)  -
  attic    up       768 B   15.0 MB  -             three (v3.2)
  garage   down     240 B    5.0 MB  -             one (v1.0)
  cousin   up      5.0 MB   10.0 MB  -             three (v3.2)
  shed     down     240 B    5.0 MB  -             three (v3.2)
