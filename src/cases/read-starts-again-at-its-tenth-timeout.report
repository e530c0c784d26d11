Directories: 1 of 1 must agree. Holders: each version goes to 2 of 2.

What happened
     time  machine  event
  0:00:00  ann      starts to write one, 400.0 MB
  0:13:20  ann      has published one (v1.0), held by attic, garage
  1:00:00  ann      starts to read
  1:00:10  ann      starts to write two, 1.0 MB
  1:00:12  ann      has published two (v2.2), held by attic, garage
  1:05:12  garage   discards one (v1.0)
  1:06:00  attic    crashes for good
  1:07:41  ann      has read two (v2.2)

Versions read
    began    ended  reader  version        moved
  1:00:00  1:07:41  ann     two (v2.2)  361.0 MB

Bytes moved
  kind                            sent  of which lost
  video uploaded           802,000,000              0
  video downloaded         361,000,000      1,000,000
  directory messages                 0              0
  other holder messages         56,264              0
  total                  1,163,056,264      1,000,000

Machines at the end
  machine  state      sent  received  advertises  holds
  ann      up     802.0 MB  360.0 MB  two (v2.2)  -
  attic    down   360.0 MB  401.0 MB  -           one (v1.0), two (v2.2)
  garage   up       1.0 MB  401.0 MB  -           two (v2.2)
