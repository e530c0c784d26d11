Directories: 2 of 3 must agree. Holders: each version goes to 2 of 3.

What happened
     time  machine  event
  0:00:00  ann      starts to write one, 2.0 MB
  0:00:04  ann      has published one (v1.0), held by attic, garage
  1:00:00  ann      starts to write two, 2.0 MB
  1:00:04  ann      crashes during advertising for 10m
  1:00:04  ann      is interrupted while advertising two (v2.1)
  1:10:04  ann      restarts
  2:00:00  attic    crashes for good
  3:00:00  ann      starts to read
  3:01:02  ann      has read one (v1.0)

Versions read
    began    ended  reader  version      moved
  3:00:00  3:01:02  ann     one (v1.0)  2.0 MB

Bytes moved
  kind                         sent  of which lost
  video uploaded          8,000,000              0
  video downloaded        2,000,000              0
  directory messages          1,344            112
  other holder messages         744              0
  total                  10,002,088            112

Machines at the end
  machine  state    sent  received  advertises  holds
  ann      up     8.0 MB    2.0 MB  two (v2.1)  -
  tim      up      312 B     304 B  one (v1.0)  -
  gran     up      312 B     304 B  one (v1.0)  -
  attic    down    192 B    4.0 MB  -           one (v1.0), two (v2.1)
  garage   up     2.0 MB    4.0 MB  -           one (v1.0), two (v2.1)
  cousin   up        0 B       0 B  -           nothing
