Directories: 1 of 1 must agree. Holders: each version goes to 1 of 1.

What happened
     time  machine  event
  0:00:00  gran     starts to write slow, 5.0 MB
  0:02:30  ann      starts to write quick, 1.0 MB
  0:02:31  ann      has published quick (v1.1), held by attic
  0:03:20  gran     stops uploading slow (v1.0), as quick (v1.1) has replaced it
  0:07:31  attic    discards slow (v1.0)

Versions read
  none

Bytes moved
  kind                        sent  of which lost
  video uploaded         3,000,000              0
  video downloaded               0              0
  directory messages            96              0
  other holder messages        200              0
  total                  3,000,296              0

Machines at the end
  machine  state    sent  received  advertises    holds
  ann      up     1.0 MB      96 B  quick (v1.1)  -
  attic    up      148 B    3.0 MB  -             quick (v1.1)
  gran     up     2.0 MB     148 B  -             -
