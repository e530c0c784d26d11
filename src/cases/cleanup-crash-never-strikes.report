Directories: 1 of 1 must agree. Holders: each version goes to 1 of 1.

What happened
     time  machine  event
  1:00:00  ann      starts to write rough, 5.0 MB
  1:00:05  ann      has published rough (v1.0), held by attic
  2:00:00  ann      starts to read
  2:00:05  ann      has read rough (v1.0)
    never  ann      crashes during cleanup for 30m

Versions read
    began    ended  reader  version        moved
  2:00:00  2:00:05  ann     rough (v1.0)  5.0 MB

Bytes moved
  kind                         sent  of which lost
  video uploaded          5,000,000              0
  video downloaded        5,000,000              0
  directory messages              0              0
  other holder messages         584              0
  total                  10,000,584              0

Machines at the end
  machine  state    sent  received  advertises    holds
  ann      up     5.0 MB    5.0 MB  rough (v1.0)  -
  attic    up     5.0 MB    5.0 MB  -             rough (v1.0)
