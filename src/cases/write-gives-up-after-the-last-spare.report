Directories: 1 of 1 must agree. Holders: each version goes to 2 of 3.

What happened
     time  machine  event
  0:00:00  attic    crashes for good
  0:00:00  cousin   crashes for good
  1:00:00  ann      starts to write picnic, 5.0 MB
  1:01:55  ann      gives up uploading picnic (v1.0)
  2:00:00  ann      starts to read
  2:00:00  ann      has read nothing

Versions read
    began    ended  reader  version  moved
  2:00:00  2:00:00  ann     nothing    0 B

Bytes moved
  kind                        sent  of which lost
  video uploaded         5,000,000              0
  video downloaded               0              0
  directory messages             0              0
  other holder messages        240              0
  total                  5,000,240              0

Machines at the end
  machine  state    sent  received  advertises  holds
  ann      up     5.0 MB     240 B  nothing     -
  attic    down      0 B       0 B  -           nothing
  garage   up      240 B    5.0 MB  -           picnic (v1.0)
  cousin   down      0 B       0 B  -           nothing
