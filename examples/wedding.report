Directories: 2 of 3 must agree. Holders: each version goes to 2 of 3.

What happened
      time  machine  event
   0:00:00  ann      starts to write rough-cut, 1.2 GB
   0:43:00  ann      has published rough-cut (v1.0), held by attic, garage
   1:00:00  gran     starts to read
   2:42:59  gran     has read rough-cut (v1.0)
   3:00:00  tim      starts to write with-music, 1.5 GB
   3:24:09  tim      crashes during upload for 30m
   3:24:09  tim      is interrupted while uploading with-music (v2.2)
   3:54:09  tim      restarts
   4:00:00  ann      starts to read
   4:23:00  ann      has read rough-cut (v1.0)
   5:00:00  tim      starts to write speeches, 1.5 GB
   5:53:45  tim      has published speeches (v2.4), held by attic, garage
   5:53:45  garage   crashes during cleanup for 2h
   5:58:45  attic    discards with-music (v2.2)
   6:03:45  attic    discards rough-cut (v1.0)
   7:53:45  garage   restarts
   7:58:45  garage   discards rough-cut (v1.0)
   7:58:45  garage   discards with-music (v2.2)
   9:00:00  gran     starts to read
  10:04:27  attic    crashes during download for good
  11:09:14  gran     has read speeches (v2.4)
  12:00:00  ann      starts to write final, 900.0 MB
  12:54:54  ann      has published final (v3.6), held by garage, cousin
  13:04:54  garage   discards speeches (v2.4)
  14:00:00  tim      starts to read
  14:32:13  tim      has read final (v3.6)

Versions read
     began     ended  reader  version              moved
   1:00:00   2:42:59  gran    rough-cut (v1.0)    1.2 GB
   4:00:00   4:23:00  ann     rough-cut (v1.0)    1.2 GB
   9:00:00  11:09:14  gran    speeches (v2.4)     1.5 GB
  14:00:00  14:32:13  tim     final (v3.6)      900.0 MB

Bytes moved
  kind                             sent  of which lost
  video uploaded          8,625,000,000      1,000,000
  video downloaded        4,800,000,000              0
  directory messages              3,104              0
  other holder messages         645,184             96
  total                  13,425,648,288      1,000,096

Machines at the end
  machine  state      sent  received  advertises    holds
  ann      up       4.2 GB    1.2 GB  final (v3.6)  -
  tim      up       4.4 GB  900.2 MB  final (v3.6)  -
  gran     up     130.9 kB    2.7 GB  final (v3.6)  -
  attic    down     3.2 GB    3.5 GB  -             speeches (v2.4)
  garage   up       1.6 GB    4.3 GB  -             final (v3.6)
  cousin   up      43.2 kB  900.0 MB  -             final (v3.6)
