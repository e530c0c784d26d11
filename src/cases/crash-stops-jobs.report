Directories: 1 of 1 must agree. Holders: each version goes to 2 of 2.

What happened
     time  machine  event
  0:00:00  ann      starts to write one, 4.0 MB
  0:00:08  ann      has published one (v1.0), held by attic, garage
  1:00:00  ann      starts to read
  1:00:03  attic    crashes during download for good
  1:00:34  ann      has read one (v1.0)
  2:00:00  attic    is down, and can't read
  2:00:00  attic    is down, and can't write late
  3:00:00  ann      starts to write two, 4.0 MB
  3:00:03  ann      crashes during upload for good
  3:00:03  ann      is interrupted while uploading two (v2.2)

Versions read
    began    ended  reader  version      moved
  1:00:00  1:00:34  ann     one (v1.0)  4.0 MB

Bytes moved
  kind                         sent  of which lost
  video uploaded         11,000,000              0
  video downloaded        4,000,000              0
  directory messages              0              0
  other holder messages         992             96
  total                  15,000,992             96

Machines at the end
  machine  state     sent  received  advertises  holds
  ann      down   11.0 MB    4.0 MB  one (v1.0)  -
  attic    down    3.0 MB    4.0 MB  -           one (v1.0)
  garage   up      1.0 MB    7.0 MB  -           one (v1.0), 3.0 MB of two (v2.2)
