Directories: 1 of 1 must agree. Holders: each version goes to 2 of 4.

What happened
     time  machine  event
  0:00:00  ann      starts to write picnic, 5.0 MB
  0:00:10  ann      has published picnic (v1.0), held by attic, garage
  1:00:00  attic    crashes for good
  2:00:00  ann      starts to repair
  2:01:46  stick    has no room for picnic (v1.0)
  2:03:40  ann      has repaired picnic (v1.0), held by garage, cousin
  3:00:00  ann      starts to repair
  3:01:40  ann      finds picnic (v1.0) safe, held by garage, cousin

Versions read
  none

Bytes moved
  kind                         sent  of which lost
  video uploaded         25,000,000              0
  video downloaded        5,000,000              0
  directory messages              0              0
  other holder messages       1,944              0
  total                  30,001,944              0

Machines at the end
  machine  state     sent  received  advertises     holds
  ann      up     25.0 MB    5.0 MB  picnic (v1.0)  -
  attic    down     240 B    5.0 MB  -              picnic (v1.0)
  garage   up      5.0 MB    5.0 MB  -              picnic (v1.0)
  stick    up        96 B   10.0 MB  -              nothing
  cousin   up       336 B    5.0 MB  -              picnic (v1.0)
