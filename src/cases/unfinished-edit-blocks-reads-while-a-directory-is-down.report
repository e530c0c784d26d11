Directories: 2 of 3 must agree. Holders: each version goes to 2 of 3.

What happened
     time  machine  event
  0:00:00  ann      starts to write one, 2.0 MB
  0:00:04  ann      has published one (v1.0), held by attic, garage
  0:30:00  attic    crashes for 1h
  1:00:00  ann      starts to write two, 2.0 MB
  1:01:44  ann      crashes during advertising for 10m
  1:01:44  ann      is interrupted while advertising two (v2.1)
  1:11:44  ann      restarts
  1:30:00  attic    restarts
  2:00:00  garage   crashes for good
  2:00:00  cousin   crashes for good
  2:00:00  tim      crashes for 2h
  3:00:00  ann      starts to read
  3:01:50  ann      gives up asking the directories
  4:00:00  tim      restarts
  5:00:00  ann      starts to read
  5:00:32  ann      has read one (v1.0)

Versions read
    began    ended  reader  version           moved
  3:00:00  3:01:50  ann     (didn't finish)     0 B
  5:00:00  5:00:32  ann     one (v1.0)       2.0 MB

Bytes moved
  kind                         sent  of which lost
  video uploaded          8,000,000              0
  video downloaded        2,000,000              0
  directory messages          1,448            112
  other holder messages         648              0
  total                  10,002,096            112

Machines at the end
  machine  state    sent  received  advertises  holds
  ann      up     8.0 MB    2.0 MB  two (v2.1)  -
  tim      up      312 B     304 B  one (v1.0)  -
  gran     up      368 B     352 B  one (v1.0)  -
  attic    up     2.0 MB    2.0 MB  -           one (v1.0)
  garage   down    192 B    4.0 MB  -           one (v1.0), two (v2.1)
  cousin   down     96 B    2.0 MB  -           two (v2.1)
