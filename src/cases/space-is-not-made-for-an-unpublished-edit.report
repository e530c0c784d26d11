Directories: 1 of 1 must agree. Holders: each version goes to 2 of 2.

What happened
     time  machine  event
  0:00:00  ann      starts to write one, 5.0 MB
  0:00:10  ann      has published one (v1.0), held by attic, garage
  0:30:00  garage   crashes for 1h
  1:00:00  ann      starts to write two, 5.0 MB
  1:01:15  ann      gives up uploading two (v2.1)
  1:30:00  garage   restarts
  2:00:00  ann      starts to write three, 5.0 MB
  2:00:01  attic    has no room for three (v2.2)
  2:01:22  ann      gives up uploading three (v2.2)
  3:00:00  ann      starts to read
  3:00:05  ann      has read one (v1.0)

Versions read
    began    ended  reader  version      moved
  3:00:00  3:00:05  ann     one (v1.0)  5.0 MB

Bytes moved
  kind                         sent  of which lost
  video uploaded         27,000,000              0
  video downloaded        5,000,000              0
  directory messages              0              0
  other holder messages       1,424              0
  total                  32,001,424              0

Machines at the end
  machine  state     sent  received  advertises  holds
  ann      up     27.0 MB    5.0 MB  one (v1.0)  -
  attic    up      5.0 MB   17.0 MB  -           one (v1.0), two (v2.1)
  garage   up       480 B   10.0 MB  -           one (v1.0), three (v2.2)
