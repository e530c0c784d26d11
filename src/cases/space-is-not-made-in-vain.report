Directories: 1 of 1 must agree. Holders: each version goes to 1 of 1.

What happened
     time  machine  event
  0:00:00  ann      starts to write picnic, 3.0 MB
  0:00:03  ann      has published picnic (v1.0), held by attic
  0:01:00  ann      starts to write shorter, 2.0 MB
  0:01:02  ann      has published shorter (v2.1), held by attic
  0:02:00  ann      starts to write epic, 9.0 MB
  0:02:01  attic    has no room for epic (v3.2)
  0:02:33  ann      gives up uploading epic (v3.2)
  0:06:02  attic    discards picnic (v1.0)
  1:00:00  ann      starts to read
  1:00:02  ann      has read shorter (v2.1)

Versions read
    began    ended  reader  version          moved
  1:00:00  1:00:02  ann     shorter (v2.1)  2.0 MB

Bytes moved
  kind                         sent  of which lost
  video uploaded          8,000,000              0
  video downloaded        2,000,000              0
  directory messages              0              0
  other holder messages         492              0
  total                  10,000,492              0

Machines at the end
  machine  state    sent  received  advertises      holds
  ann      up     8.0 MB    2.0 MB  shorter (v2.1)  -
  attic    up     2.0 MB    8.0 MB  -               shorter (v2.1)
