Directories: 1 of 1 must agree. Holders: each version goes to 1 of 1.

What happened
     time  machine  event
  0:00:00  ann      starts to write picnic, 5.0 MB
  0:00:05  ann      has published picnic (v1.0), held by attic
  1:00:00  ann      crashes for 1h
  2:00:00  ann      restarts
  2:00:00  tim      starts to read
  2:00:05  tim      has read picnic (v1.0)
  3:00:00  tim      crashes for 0s
  3:00:00  tim      restarts
  3:00:00  tim      starts to read
  3:00:05  tim      has read picnic (v1.0)

Versions read
    began    ended  reader  version         moved
  2:00:00  2:00:05  tim     picnic (v1.0)  5.0 MB
  3:00:00  3:00:05  tim     picnic (v1.0)  5.0 MB

Bytes moved
  kind                         sent  of which lost
  video uploaded          5,000,000              0
  video downloaded       10,000,000              0
  directory messages            400              0
  other holder messages         876              0
  total                  15,001,276              0

Machines at the end
  machine  state     sent  received  advertises     holds
  ann      up      5.0 MB     440 B  picnic (v1.0)  -
  attic    up     10.0 MB    5.0 MB  -              picnic (v1.0)
  tim      up       784 B   10.0 MB  -              -
