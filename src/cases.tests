// Scenarios whose whole reports the owner has given.
import ./report
import ./scenario
import ./simulation

fn play(text: Str) -> Text { report.render(simulation.run(scenario.parse(text))) }

test "a write outlasts its patience to reach a spare" {
  printed = play("""
    survive 1
    latency 0s
    patience 60s
    machine ann 1MB/s directory
    machine attic 1MB/s holder
    machine garage 1MB/s holder
    machine cousin 1MB/s holder
    at 0s attic crashes
    at 1h ann writes picnic 5MB
    at 2h ann reads
    """)

  expect printed == """
    Directories: 1 of 1 must agree. Holders: each version goes to 2 of 3.

    What happened
         time  machine  event
      0:00:00  attic    crashes for good
      1:00:00  ann      starts to write picnic, 5.0 MB
      1:01:50  ann      has published picnic (v1.0), held by garage, cousin
      2:00:00  ann      starts to read
      2:00:05  ann      has read picnic (v1.0)

    Versions read
        began    ended  reader  version         moved
      2:00:00  2:00:05  ann     picnic (v1.0)  5.0 MB

    Bytes moved
      kind                         sent  of which lost
      video uploaded         10,000,000              0
      video downloaded        5,000,000              0
      directory messages              0              0
      other holder messages         944              0
      total                  15,000,944              0

    Machines at the end
      machine  state     sent  received  advertises     holds
      ann      up     10.0 MB    5.0 MB  picnic (v1.0)  -
      attic    down       0 B       0 B  -              nothing
      garage   up      5.0 MB    5.0 MB  -              picnic (v1.0)
      cousin   up       240 B    5.0 MB  -              picnic (v1.0)

    """
}

test "a write gives up once the last spare hasn't answered" {
  printed = play("""
    survive 1
    latency 0s
    patience 60s
    machine ann 1MB/s directory
    machine attic 1MB/s holder
    machine garage 1MB/s holder
    machine cousin 1MB/s holder
    at 0s attic crashes
    at 0s cousin crashes
    at 1h ann writes picnic 5MB
    at 2h ann reads
    """)

  expect printed == """
    Directories: 1 of 1 must agree. Holders: each version goes to 2 of 3.

    What happened
         time  machine  event
      0:00:00  attic    crashes for good
      0:00:00  cousin   crashes for good
      1:00:00  ann      starts to write picnic, 5.0 MB
      1:01:55  ann      gives up uploading picnic (v1.0)
      2:00:00  ann      starts to read
      2:00:00  ann      has read nothing

    Versions read
        began    ended  reader  version  moved
      2:00:00  2:00:00  ann     nothing    0 B

    Bytes moved
      kind                        sent  of which lost
      video uploaded         5,000,000              0
      video downloaded               0              0
      directory messages             0              0
      other holder messages        240              0
      total                  5,000,240              0

    Machines at the end
      machine  state    sent  received  advertises  holds
      ann      up     5.0 MB     240 B  nothing     -
      attic    down      0 B       0 B  -           nothing
      garage   up      240 B    5.0 MB  -           picnic (v1.0)
      cousin   down      0 B       0 B  -           nothing

    """
}

test "a read with nothing to clean up doesn't use up a crash during cleanup" {
  printed = play("""
    survive 0
    latency 0s
    machine ann 1MB/s directory
    machine attic 1MB/s holder
    at 0h ann writes rough 5MB
    at 1h attic crashes during cleanup for 30m
    at 2h ann reads
    at 4h ann writes final 5MB
    """)

  expect printed == """
    Directories: 1 of 1 must agree. Holders: each version goes to 1 of 1.

    What happened
         time  machine  event
      0:00:00  ann      starts to write rough, 5.0 MB
      0:00:05  ann      has published rough (v1.0), held by attic
      2:00:00  ann      starts to read
      2:00:05  ann      has read rough (v1.0)
      4:00:00  ann      starts to write final, 5.0 MB
      4:00:05  ann      has published final (v2.2), held by attic
      4:00:05  attic    crashes during cleanup for 30m
      4:30:05  attic    restarts
      4:40:05  attic    discards rough (v1.0)

    Versions read
        began    ended  reader  version        moved
      2:00:00  2:00:05  ann     rough (v1.0)  5.0 MB

    Bytes moved
      kind                         sent  of which lost
      video uploaded         10,000,000              0
      video downloaded        5,000,000              0
      directory messages              0              0
      other holder messages         876              0
      total                  15,000,876              0

    Machines at the end
      machine  state     sent  received  advertises    holds
      ann      up     10.0 MB    5.0 MB  final (v2.2)  -
      attic    up      5.0 MB   10.0 MB  -             final (v2.2)

    """
}

test "a crash during cleanup never strikes if there's only ever one version" {
  printed = play("""
    survive 0
    latency 0s
    machine ann 1MB/s directory
    machine attic 1MB/s holder
    at 0h ann crashes during cleanup for 30m
    at 1h ann writes rough 5MB
    at 2h ann reads
    """)

  expect printed == """
    Directories: 1 of 1 must agree. Holders: each version goes to 1 of 1.

    What happened
         time  machine  event
      1:00:00  ann      starts to write rough, 5.0 MB
      1:00:05  ann      has published rough (v1.0), held by attic
      2:00:00  ann      starts to read
      2:00:05  ann      has read rough (v1.0)
        never  ann      crashes during cleanup for 30m

    Versions read
        began    ended  reader  version        moved
      2:00:00  2:00:05  ann     rough (v1.0)  5.0 MB

    Bytes moved
      kind                         sent  of which lost
      video uploaded          5,000,000              0
      video downloaded        5,000,000              0
      directory messages              0              0
      other holder messages         584              0
      total                  10,000,584              0

    Machines at the end
      machine  state    sent  received  advertises    holds
      ann      up     5.0 MB    5.0 MB  rough (v1.0)  -
      attic    up     5.0 MB    5.0 MB  -             rough (v1.0)

    """
}

test "part of an older version is something to clean up" {
  printed = play("""
    survive 0
    latency 0s
    machine ann 1MB/s directory
    machine attic 1MB/s holder
    at 0h attic crashes during cleanup for 30m
    at 0h ann crashes during upload for 10m
    at 1h ann writes rough 5MB
    at 2h ann writes final 5MB
    """)

  expect printed == """
    Directories: 1 of 1 must agree. Holders: each version goes to 1 of 1.

    What happened
         time  machine  event
      1:00:00  ann      starts to write rough, 5.0 MB
      1:00:03  ann      crashes during upload for 10m
      1:00:03  ann      is interrupted while uploading rough (v1.0)
      1:10:03  ann      restarts
      2:00:00  ann      starts to write final, 5.0 MB
      2:00:05  ann      has published final (v1.1), held by attic
      2:00:05  attic    crashes during cleanup for 30m
      2:30:05  attic    restarts
      2:35:05  attic    discards rough (v1.0)

    Versions read
      none

    Bytes moved
      kind                        sent  of which lost
      video uploaded         8,000,000              0
      video downloaded               0              0
      directory messages             0              0
      other holder messages        436             48
      total                  8,000,436             48

    Machines at the end
      machine  state    sent  received  advertises    holds
      ann      up     8.0 MB     336 B  final (v1.1)  -
      attic    up      384 B    8.0 MB  -             final (v1.1)

    """
}

test "a job starts at the moment that its machine's outage ends" {
  printed = play("""
    survive 0
    latency 0s
    machine ann 1MB/s directory
    machine attic 1MB/s holder
    at 1h ann crashes for 1h
    at 2h ann writes picnic 5MB
    at 3h ann reads
    """)

  expect printed == """
    Directories: 1 of 1 must agree. Holders: each version goes to 1 of 1.

    What happened
         time  machine  event
      1:00:00  ann      crashes for 1h
      2:00:00  ann      restarts
      2:00:00  ann      starts to write picnic, 5.0 MB
      2:00:05  ann      has published picnic (v1.0), held by attic
      3:00:00  ann      starts to read
      3:00:05  ann      has read picnic (v1.0)

    Versions read
        began    ended  reader  version         moved
      3:00:00  3:00:05  ann     picnic (v1.0)  5.0 MB

    Bytes moved
      kind                         sent  of which lost
      video uploaded          5,000,000              0
      video downloaded        5,000,000              0
      directory messages              0              0
      other holder messages         584              0
      total                  10,000,584              0

    Machines at the end
      machine  state    sent  received  advertises     holds
      ann      up     5.0 MB    5.0 MB  picnic (v1.0)  -
      attic    up     5.0 MB    5.0 MB  -              picnic (v1.0)

    """
}

test "a restart comes before another machine's step, and ends a crash for 0s at once" {
  printed = play("""
    survive 0
    latency 0s
    machine ann 1MB/s directory
    machine attic 1MB/s holder
    machine tim 1MB/s
    at 0h ann writes picnic 5MB
    at 1h ann crashes for 1h
    at 2h tim reads
    at 3h tim crashes for 0s
    at 3h tim reads
    """)

  expect printed == """
    Directories: 1 of 1 must agree. Holders: each version goes to 1 of 1.

    What happened
         time  machine  event
      0:00:00  ann      starts to write picnic, 5.0 MB
      0:00:05  ann      has published picnic (v1.0), held by attic
      1:00:00  ann      crashes for 1h
      2:00:00  ann      restarts
      2:00:00  tim      starts to read
      2:00:05  tim      has read picnic (v1.0)
      3:00:00  tim      crashes for 0s
      3:00:00  tim      restarts
      3:00:00  tim      starts to read
      3:00:05  tim      has read picnic (v1.0)

    Versions read
        began    ended  reader  version         moved
      2:00:00  2:00:05  tim     picnic (v1.0)  5.0 MB
      3:00:00  3:00:05  tim     picnic (v1.0)  5.0 MB

    Bytes moved
      kind                         sent  of which lost
      video uploaded          5,000,000              0
      video downloaded       10,000,000              0
      directory messages            400              0
      other holder messages         876              0
      total                  15,001,276              0

    Machines at the end
      machine  state     sent  received  advertises     holds
      ann      up      5.0 MB     440 B  picnic (v1.0)  -
      attic    up     10.0 MB    5.0 MB  -              picnic (v1.0)
      tim      up       784 B   10.0 MB  -              -

    """
}

test "a repair lets a video outlive a second holder, and only one runs on a machine at a time" {
  printed = play("""
    survive 1
    latency 0s
    machine ann 1MB/s directory
    machine attic 1MB/s holder
    machine garage 1MB/s holder
    machine cousin 1MB/s holder
    at 0h ann writes picnic 5MB
    at 1h attic crashes
    at 2h ann repairs
    at 2h1m ann repairs
    at 3h garage crashes
    at 4h ann reads
    """)

  expect printed == """
    Directories: 1 of 1 must agree. Holders: each version goes to 2 of 3.

    What happened
         time  machine  event
      0:00:00  ann      starts to write picnic, 5.0 MB
      0:00:10  ann      has published picnic (v1.0), held by attic, garage
      1:00:00  attic    crashes for good
      2:00:00  ann      starts to repair
      2:01:00  ann      is still repairing
      2:01:50  ann      has repaired picnic (v1.0), held by garage, cousin
      3:00:00  garage   crashes for good
      4:00:00  ann      starts to read
      4:01:05  ann      has read picnic (v1.0)

    Versions read
        began    ended  reader  version         moved
      4:00:00  4:01:05  ann     picnic (v1.0)  5.0 MB

    Bytes moved
      kind                         sent  of which lost
      video uploaded         15,000,000              0
      video downloaded       10,000,000              0
      directory messages              0              0
      other holder messages       1,740              0
      total                  25,001,740              0

    Machines at the end
      machine  state     sent  received  advertises     holds
      ann      up     15.0 MB   10.0 MB  picnic (v1.0)  -
      attic    down     240 B    5.0 MB  -              picnic (v1.0)
      garage   down    5.0 MB    5.0 MB  -              picnic (v1.0)
      cousin   up      5.0 MB    5.0 MB  -              picnic (v1.0)

    """
}

test "a repair fails if too few holders answer, or no whole copy does" {
  printed = play("""
    survive 1
    latency 0s
    machine ann 1MB/s directory
    machine attic 1MB/s holder
    machine garage 1MB/s holder
    machine cousin 1MB/s holder
    patience 20s
    at 0h ann writes picnic 5MB
    at 1h attic crashes
    at 1h cousin crashes for 2h
    at 2h ann repairs
    at 4h garage crashes
    at 5h ann repairs
    """)

  expect printed == """
    Directories: 1 of 1 must agree. Holders: each version goes to 2 of 3.

    What happened
         time  machine  event
      0:00:00  ann      starts to write picnic, 5.0 MB
      0:00:10  ann      has published picnic (v1.0), held by attic, garage
      1:00:00  attic    crashes for good
      1:00:00  cousin   crashes for 2h
      2:00:00  ann      starts to repair
      2:01:40  ann      can't repair picnic (v1.0), as too few holders answer
      3:00:00  cousin   restarts
      4:00:00  garage   crashes for good
      5:00:00  ann      starts to repair
      5:01:40  ann      can't repair picnic (v1.0), as no whole copy answers

    Versions read
      none

    Bytes moved
      kind                         sent  of which lost
      video uploaded         10,000,000              0
      video downloaded                0              0
      directory messages              0              0
      other holder messages         840              0
      total                  10,000,840              0

    Machines at the end
      machine  state     sent  received  advertises     holds
      ann      up     10.0 MB     576 B  picnic (v1.0)  -
      attic    down     240 B    5.0 MB  -              picnic (v1.0)
      garage   down     288 B    5.0 MB  -              picnic (v1.0)
      cousin   up        48 B      48 B  -              nothing

    """
}

test "a repaired record keeps a holder that was only switched off" {
  printed = play("""
    survive 1
    latency 0s
    machine ann 1MB/s directory
    machine attic 1MB/s holder
    machine garage 1MB/s holder
    machine cousin 1MB/s holder
    at 0h ann writes picnic 5MB
    at 1h attic crashes for 3h
    at 2h cousin repairs
    at 3h garage crashes
    at 3h cousin crashes
    at 5h ann reads
    """)

  expect printed == """
    Directories: 1 of 1 must agree. Holders: each version goes to 2 of 3.

    What happened
         time  machine  event
      0:00:00  ann      starts to write picnic, 5.0 MB
      0:00:10  ann      has published picnic (v1.0), held by attic, garage
      1:00:00  attic    crashes for 3h
      2:00:00  cousin   starts to repair
      2:01:45  cousin   has repaired picnic (v1.0), held by garage, cousin
      3:00:00  garage   crashes for good
      3:00:00  cousin   crashes for good
      4:00:00  attic    restarts
      5:00:00  ann      starts to read
      5:00:05  ann      has read picnic (v1.0)

    Versions read
        began    ended  reader  version         moved
      5:00:00  5:00:05  ann     picnic (v1.0)  5.0 MB

    Bytes moved
      kind                         sent  of which lost
      video uploaded         10,000,000              0
      video downloaded       10,000,000              0
      directory messages            316              0
      other holder messages       1,344              0
      total                  20,001,660              0

    Machines at the end
      machine  state     sent  received  advertises     holds
      ann      up     10.0 MB    5.0 MB  picnic (v1.0)  -
      attic    up      5.0 MB    5.0 MB  -              picnic (v1.0)
      garage   down    5.0 MB    5.0 MB  -              picnic (v1.0)
      cousin   down     568 B    5.0 MB  -              picnic (v1.0)

    """
}

test "a repair puts a whole copy that an interrupted one left on the record" {
  printed = play("""
    survive 1
    latency 0s
    machine ann 1MB/s directory
    machine attic 1MB/s holder
    machine garage 1MB/s holder
    machine cousin 1MB/s holder
    at 0h ann writes picnic 1MB
    at 1h attic crashes
    at 2h ann crashes during upload for 10m
    at 2h ann repairs
    at 3h ann repairs
    """)

  expect printed == """
    Directories: 1 of 1 must agree. Holders: each version goes to 2 of 3.

    What happened
         time  machine  event
      0:00:00  ann      starts to write picnic, 1.0 MB
      0:00:02  ann      has published picnic (v1.0), held by attic, garage
      1:00:00  attic    crashes for good
      2:00:00  ann      starts to repair
      2:01:42  ann      crashes during upload for 10m
      2:01:42  ann      is interrupted while uploading picnic (v1.0)
      2:11:42  ann      restarts
      3:00:00  ann      starts to repair
      3:01:40  ann      has repaired picnic (v1.0), held by garage, cousin

    Versions read
      none

    Bytes moved
      kind                        sent  of which lost
      video uploaded         3,000,000              0
      video downloaded       1,000,000              0
      directory messages             0              0
      other holder messages        920             48
      total                  4,000,920             48

    Machines at the end
      machine  state    sent  received  advertises     holds
      ann      up     3.0 MB    1.0 MB  picnic (v1.0)  -
      attic    down     48 B    1.0 MB  -              picnic (v1.0)
      garage   up     1.0 MB    1.0 MB  -              picnic (v1.0)
      cousin   up      144 B    1.0 MB  -              picnic (v1.0)

    """
}

test "a repair stops when an edit replaces its version" {
  printed = play("""
    survive 1
    latency 0s
    machine ann 1MB/s directory
    machine attic 1MB/s holder
    machine garage 1MB/s holder
    machine cousin 1MB/s holder
    at 0h ann writes picnic 5MB
    at 1h attic crashes
    at 1h59m ann writes final 1MB
    at 2h ann repairs
    at 4h ann reads
    """)

  expect printed == """
    Directories: 1 of 1 must agree. Holders: each version goes to 2 of 3.

    What happened
         time  machine  event
      0:00:00  ann      starts to write picnic, 5.0 MB
      0:00:10  ann      has published picnic (v1.0), held by attic, garage
      1:00:00  attic    crashes for good
      1:59:00  ann      starts to write final, 1.0 MB
      2:00:00  ann      starts to repair
      2:00:42  ann      has published final (v2.1), held by garage, cousin
      2:01:46  ann      stops repairing picnic (v1.0), as final (v2.1) has replaced it
      2:10:42  garage   discards picnic (v1.0)
      4:00:00  ann      starts to read
      4:00:01  ann      has read final (v2.1)

    Versions read
        began    ended  reader  version        moved
      4:00:00  4:00:01  ann     final (v2.1)  1.0 MB

    Bytes moved
      kind                         sent  of which lost
      video uploaded         13,000,000              0
      video downloaded        6,000,000              0
      directory messages              0              0
      other holder messages       1,504              0
      total                  19,001,504              0

    Machines at the end
      machine  state     sent  received  advertises    holds
      ann      up     13.0 MB    6.0 MB  final (v2.1)  -
      attic    down     240 B    5.0 MB  -             picnic (v1.0)
      garage   up      6.0 MB    6.0 MB  -             final (v2.1)
      cousin   up       152 B    2.0 MB  -             final (v2.1)

    """
}

test "repairs recur, and find nothing written, a safe video or their machine down" {
  printed = play("""
    survive 1
    latency 0s
    machine ann 1MB/s directory
    machine attic 1MB/s holder
    machine garage 1MB/s holder
    machine cousin 1MB/s holder
    at 0h ann repairs every 2h until 6h
    at 1h ann writes picnic 5MB
    at 3h ann crashes for 2h
    at 7h ann writes final 1MB
    """)

  expect printed == """
    Directories: 1 of 1 must agree. Holders: each version goes to 2 of 3.

    What happened
         time  machine  event
      0:00:00  ann      starts to repair
      0:00:00  ann      has nothing to repair
      1:00:00  ann      starts to write picnic, 5.0 MB
      1:00:10  ann      has published picnic (v1.1), held by attic, garage
      2:00:00  ann      starts to repair
      2:00:00  ann      finds picnic (v1.1) safe, held by attic, garage
      3:00:00  ann      crashes for 2h
      4:00:00  ann      is down, and can't repair
      5:00:00  ann      restarts
      6:00:00  ann      starts to repair
      6:00:00  ann      finds picnic (v1.1) safe, held by attic, garage
      7:00:00  ann      starts to write final, 1.0 MB
      7:00:02  ann      has published final (v2.4), held by attic, garage
      7:05:02  attic    discards picnic (v1.1)
      7:05:02  garage   discards picnic (v1.1)

    Versions read
      none

    Bytes moved
      kind                         sent  of which lost
      video uploaded         12,000,000              0
      video downloaded                0              0
      directory messages              0              0
      other holder messages       1,600              0
      total                  12,001,600              0

    Machines at the end
      machine  state     sent  received  advertises    holds
      ann      up     12.0 MB     864 B  final (v2.4)  -
      attic    up       384 B    6.0 MB  -             final (v2.4)
      garage   up       384 B    6.0 MB  -             final (v2.4)
      cousin   up        96 B      96 B  -             nothing

    """
}

test "a repair carries on from the pieces that an interrupted one left" {
  printed = play("""
    survive 1
    latency 0s
    machine ann 1MB/s directory
    machine attic 1MB/s holder
    machine garage 1MB/s holder
    machine cousin 1MB/s holder
    machine shed 1MB/s holder
    at 0h ann writes picnic 5MB
    at 1h attic crashes
    at 1h cousin crashes
    at 2h ann crashes during upload for 10m
    at 2h ann repairs every 1h until 4h30m
    """)

  expect printed == """
    Directories: 1 of 1 must agree. Holders: each version goes to 2 of 4.

    What happened
         time  machine  event
      0:00:00  ann      starts to write picnic, 5.0 MB
      0:00:10  ann      has published picnic (v1.0), held by attic, garage
      1:00:00  attic    crashes for good
      1:00:00  cousin   crashes for good
      2:00:00  ann      starts to repair
      2:01:48  ann      crashes during upload for 10m
      2:01:48  ann      is interrupted while uploading picnic (v1.0)
      2:11:48  ann      restarts
      3:00:00  ann      starts to repair
      3:01:47  ann      has repaired picnic (v1.0), held by garage, shed
      4:00:00  ann      starts to repair
      4:01:40  ann      finds picnic (v1.0) safe, held by garage, shed

    Versions read
      none

    Bytes moved
      kind                         sent  of which lost
      video uploaded         15,000,000              0
      video downloaded       10,000,000              0
      directory messages              0              0
      other holder messages       2,240             48
      total                  25,002,240             48

    Machines at the end
      machine  state     sent  received  advertises     holds
      ann      up     15.0 MB   10.0 MB  picnic (v1.0)  -
      attic    down     240 B    5.0 MB  -              picnic (v1.0)
      garage   up     10.0 MB    5.0 MB  -              picnic (v1.0)
      cousin   down       0 B       0 B  -              nothing
      shed     up       384 B    5.0 MB  -              picnic (v1.0)

    """
}

test "a write moves to a spare when a holder has no room" {
  printed = play("""
    survive 1
    latency 0s
    machine ann 1MB/s directory
    machine attic 1MB/s holder space 4500kB
    machine garage 1MB/s holder space 5MB
    machine cousin 1MB/s holder space 100TB
    at 0h ann writes picnic 4200kB
    at 1h ann reads
    """)

  expect printed == """
    Directories: 1 of 1 must agree. Holders: each version goes to 2 of 3.

    What happened
         time  machine  event
      0:00:00  ann      starts to write picnic, 4.2 MB
      0:00:01  attic    has no room for picnic (v1.0)
      0:01:58  ann      has published picnic (v1.0), held by garage, cousin
      1:00:00  ann      starts to read
      1:00:04  ann      has read picnic (v1.0)

    Versions read
        began    ended  reader  version         moved
      1:00:00  1:00:04  ann     picnic (v1.0)  4.2 MB

    Bytes moved
      kind                         sent  of which lost
      video uploaded         18,400,000              0
      video downloaded        4,200,000              0
      directory messages              0              0
      other holder messages         944              0
      total                  22,600,944              0

    Machines at the end
      machine  state     sent  received  advertises     holds
      ann      up     18.4 MB    4.2 MB  picnic (v1.0)  -
      attic    up         0 B   10.0 MB  -              nothing
      garage   up      4.2 MB    4.2 MB  -              picnic (v1.0)
      cousin   up       240 B    4.2 MB  -              picnic (v1.0)

    """
}

test "a repair moves to a spare when a holder has no room" {
  printed = play("""
    survive 1
    latency 0s
    machine ann 1MB/s directory
    machine attic 1MB/s holder
    machine garage 1MB/s holder
    machine stick 1MB/s holder space 2MB
    machine cousin 1MB/s holder space 5MB
    at 0h ann writes picnic 5MB
    at 1h attic crashes
    at 2h ann repairs
    at 3h ann repairs
    """)

  expect printed == """
    Directories: 1 of 1 must agree. Holders: each version goes to 2 of 4.

    What happened
         time  machine  event
      0:00:00  ann      starts to write picnic, 5.0 MB
      0:00:10  ann      has published picnic (v1.0), held by attic, garage
      1:00:00  attic    crashes for good
      2:00:00  ann      starts to repair
      2:01:46  stick    has no room for picnic (v1.0)
      2:03:40  ann      has repaired picnic (v1.0), held by garage, cousin
      3:00:00  ann      starts to repair
      3:01:40  ann      finds picnic (v1.0) safe, held by garage, cousin

    Versions read
      none

    Bytes moved
      kind                         sent  of which lost
      video uploaded         25,000,000              0
      video downloaded        5,000,000              0
      directory messages              0              0
      other holder messages       1,944              0
      total                  30,001,944              0

    Machines at the end
      machine  state     sent  received  advertises     holds
      ann      up     25.0 MB    5.0 MB  picnic (v1.0)  -
      attic    down     240 B    5.0 MB  -              picnic (v1.0)
      garage   up      5.0 MB    5.0 MB  -              picnic (v1.0)
      stick    up        96 B   10.0 MB  -              nothing
      cousin   up       336 B    5.0 MB  -              picnic (v1.0)

    """
}

test "cleanups free the room for later edits, which may fit exactly" {
  printed = play("""
    survive 0
    latency 0s
    machine ann 1MB/s directory
    machine attic 1MB/s holder space 8MB
    at 0h ann writes picnic 5MB
    at 1h ann writes shorter 3MB
    at 2h ann writes final 5MB
    """)

  expect printed == """
    Directories: 1 of 1 must agree. Holders: each version goes to 1 of 1.

    What happened
         time  machine  event
      0:00:00  ann      starts to write picnic, 5.0 MB
      0:00:05  ann      has published picnic (v1.0), held by attic
      1:00:00  ann      starts to write shorter, 3.0 MB
      1:00:03  ann      has published shorter (v2.1), held by attic
      1:05:03  attic    discards picnic (v1.0)
      2:00:00  ann      starts to write final, 5.0 MB
      2:00:05  ann      has published final (v3.2), held by attic
      2:05:05  attic    discards shorter (v2.1)

    Versions read
      none

    Bytes moved
      kind                         sent  of which lost
      video uploaded         13,000,000              0
      video downloaded                0              0
      directory messages              0              0
      other holder messages         780              0
      total                  13,000,780              0

    Machines at the end
      machine  state     sent  received  advertises    holds
      ann      up     13.0 MB     624 B  final (v3.2)  -
      attic    up       624 B   13.0 MB  -             final (v3.2)

    """
}

test "a holder makes room without waiting for its cleanup" {
  printed = play("""
    survive 1
    latency 0s
    machine ann 1MB/s directory
    machine attic 1MB/s holder space 9MB
    machine garage 1MB/s holder
    at 0m ann writes picnic 3MB
    at 1m ann writes second 3MB
    at 2m ann writes third 2MB
    at 3m ann writes final 4MB
    at 1h ann reads
    """)

  expect printed == """
    Directories: 1 of 1 must agree. Holders: each version goes to 2 of 2.

    What happened
         time  machine  event
      0:00:00  ann      starts to write picnic, 3.0 MB
      0:00:06  ann      has published picnic (v1.0), held by attic, garage
      0:01:00  ann      starts to write second, 3.0 MB
      0:01:06  ann      has published second (v2.1), held by attic, garage
      0:02:00  ann      starts to write third, 2.0 MB
      0:02:04  ann      has published third (v3.2), held by attic, garage
      0:03:00  ann      starts to write final, 4.0 MB
      0:03:01  attic    discards picnic (v1.0) to make room
      0:03:08  ann      has published final (v4.3), held by attic, garage
      0:06:06  attic    discards second (v2.1)
      0:06:06  attic    discards third (v3.2)
      0:06:06  garage   discards picnic (v1.0)
      0:06:06  garage   discards second (v2.1)
      0:06:06  garage   discards third (v3.2)
      1:00:00  ann      starts to read
      1:00:04  ann      has read final (v4.3)

    Versions read
        began    ended  reader  version        moved
      1:00:00  1:00:04  ann     final (v4.3)  4.0 MB

    Bytes moved
      kind                         sent  of which lost
      video uploaded         24,000,000              0
      video downloaded        4,000,000              0
      directory messages              0              0
      other holder messages       1,904              0
      total                  28,001,904              0

    Machines at the end
      machine  state     sent  received  advertises    holds
      ann      up     24.0 MB    4.0 MB  final (v4.3)  -
      attic    up      4.0 MB   12.0 MB  -             final (v4.3)
      garage   up       576 B   12.0 MB  -             final (v4.3)

    """
}

test "a holder discards as many versions as it takes to make room" {
  printed = play("""
    survive 0
    latency 0s
    machine ann 1MB/s directory
    machine attic 1MB/s holder space 8MB
    at 0m ann writes picnic 3MB
    at 1m ann writes second 3MB
    at 2m ann writes third 1MB
    at 3m ann writes final 7MB
    """)

  expect printed == """
    Directories: 1 of 1 must agree. Holders: each version goes to 1 of 1.

    What happened
         time  machine  event
      0:00:00  ann      starts to write picnic, 3.0 MB
      0:00:03  ann      has published picnic (v1.0), held by attic
      0:01:00  ann      starts to write second, 3.0 MB
      0:01:03  ann      has published second (v2.1), held by attic
      0:02:00  ann      starts to write third, 1.0 MB
      0:02:01  ann      has published third (v3.2), held by attic
      0:03:00  ann      starts to write final, 7.0 MB
      0:03:01  attic    discards picnic (v1.0) to make room
      0:03:01  attic    discards second (v2.1) to make room
      0:03:07  ann      has published final (v4.3), held by attic
      0:06:03  attic    discards third (v3.2)

    Versions read
      none

    Bytes moved
      kind                         sent  of which lost
      video uploaded         14,000,000              0
      video downloaded                0              0
      directory messages              0              0
      other holder messages         880              0
      total                  14,000,880              0

    Machines at the end
      machine  state     sent  received  advertises    holds
      ann      up     14.0 MB     672 B  final (v4.3)  -
      attic    up       672 B   14.0 MB  -             final (v4.3)

    """
}

test "a holder that can't make enough room discards nothing" {
  printed = play("""
    survive 0
    patience 20s
    latency 0s
    machine ann 1MB/s directory
    machine attic 1MB/s holder space 8MB
    at 0m ann writes picnic 3MB
    at 1m ann writes shorter 2MB
    at 2m ann writes epic 9MB
    at 1h ann reads
    """)

  expect printed == """
    Directories: 1 of 1 must agree. Holders: each version goes to 1 of 1.

    What happened
         time  machine  event
      0:00:00  ann      starts to write picnic, 3.0 MB
      0:00:03  ann      has published picnic (v1.0), held by attic
      0:01:00  ann      starts to write shorter, 2.0 MB
      0:01:02  ann      has published shorter (v2.1), held by attic
      0:02:00  ann      starts to write epic, 9.0 MB
      0:02:01  attic    has no room for epic (v3.2)
      0:02:33  ann      gives up uploading epic (v3.2)
      0:06:02  attic    discards picnic (v1.0)
      1:00:00  ann      starts to read
      1:00:02  ann      has read shorter (v2.1)

    Versions read
        began    ended  reader  version          moved
      1:00:00  1:00:02  ann     shorter (v2.1)  2.0 MB

    Bytes moved
      kind                         sent  of which lost
      video uploaded          8,000,000              0
      video downloaded        2,000,000              0
      directory messages              0              0
      other holder messages         492              0
      total                  10,000,492              0

    Machines at the end
      machine  state    sent  received  advertises      holds
      ann      up     8.0 MB    2.0 MB  shorter (v2.1)  -
      attic    up     2.0 MB    8.0 MB  -               shorter (v2.1)

    """
}

test "a holder that was off when a version was published still makes room for an edit" {
  printed = play("""
    survive 1
    latency 0s
    machine ann 1MB/s directory
    machine attic 1MB/s holder space 10MB
    machine garage 1MB/s holder
    machine cousin 1MB/s holder
    at 0h ann writes one 5MB
    at 30m garage crashes
    at 1h ann writes two 5MB
    at 61m attic crashes for 10m
    at 2h ann writes three 5MB
    at 4h ann reads
    """)

  expect printed == """
    Directories: 1 of 1 must agree. Holders: each version goes to 2 of 3.

    What happened
         time  machine  event
      0:00:00  ann      starts to write one, 5.0 MB
      0:00:10  ann      has published one (v1.0), held by attic, garage
      0:30:00  garage   crashes for good
      1:00:00  ann      starts to write two, 5.0 MB
      1:01:00  attic    crashes for 10m
      1:01:50  ann      has published two (v2.1), held by attic, cousin
      1:11:00  attic    restarts
      2:00:00  ann      starts to write three, 5.0 MB
      2:00:01  attic    discards one (v1.0) to make room
      2:00:10  ann      has published three (v3.2), held by attic, cousin
      2:05:10  attic    discards two (v2.1)
      2:05:10  cousin   discards two (v2.1)
      4:00:00  ann      starts to read
      4:00:05  ann      has read three (v3.2)

    Versions read
        began    ended  reader  version        moved
      4:00:00  4:00:05  ann     three (v3.2)  5.0 MB

    Bytes moved
      kind                         sent  of which lost
      video uploaded         30,000,000              0
      video downloaded        5,000,000              0
      directory messages              0              0
      other holder messages       2,072              0
      total                  35,002,072              0

    Machines at the end
      machine  state     sent  received  advertises    holds
      ann      up     30.0 MB    5.0 MB  three (v3.2)  -
      attic    up      5.0 MB   15.0 MB  -             three (v3.2)
      garage   down     240 B    5.0 MB  -             one (v1.0)
      cousin   up       480 B   10.0 MB  -             three (v3.2)

    """
}

test "a holder that was off when a version was published still makes room for a repair" {
  printed = play("""
    survive 1
    latency 0s
    machine ann 1MB/s directory
    machine attic 1MB/s holder space 10MB
    machine garage 1MB/s holder
    machine cousin 1MB/s holder
    machine shed 1MB/s holder
    at 0h ann writes one 5MB
    at 30m garage crashes
    at 1h ann writes two 5MB
    at 61m attic crashes for 2h
    at 2h ann writes three 5MB
    at 4h shed crashes
    at 5h ann repairs
    """)

  expect printed == """
    Directories: 1 of 1 must agree. Holders: each version goes to 2 of 4.

    What happened
         time  machine  event
      0:00:00  ann      starts to write one, 5.0 MB
      0:00:10  ann      has published one (v1.0), held by attic, garage
      0:30:00  garage   crashes for good
      1:00:00  ann      starts to write two, 5.0 MB
      1:01:00  attic    crashes for 2h
      1:01:50  ann      has published two (v2.1), held by attic, cousin
      2:00:00  ann      starts to write three, 5.0 MB
      2:03:30  ann      has published three (v3.2), held by cousin, shed
      2:08:30  cousin   discards two (v2.1)
      3:01:00  attic    restarts
      4:00:00  shed     crashes for good
      5:00:00  ann      starts to repair
      5:01:46  attic    discards one (v1.0) to make room
      5:01:50  ann      has repaired three (v3.2), held by attic, cousin
      5:06:50  attic    discards two (v2.1)

    Versions read
      none

    Bytes moved
      kind                         sent  of which lost
      video uploaded         35,000,000              0
      video downloaded        5,000,000              0
      directory messages              0              0
      other holder messages       2,568              0
      total                  40,002,568              0

    Machines at the end
      machine  state     sent  received  advertises    holds
      ann      up     35.0 MB    5.0 MB  three (v3.2)  -
      attic    up       768 B   15.0 MB  -             three (v3.2)
      garage   down     240 B    5.0 MB  -             one (v1.0)
      cousin   up      5.0 MB   10.0 MB  -             three (v3.2)
      shed     down     240 B    5.0 MB  -             three (v3.2)

    """
}

test "a holder makes no room on account of an edit that was never published" {
  printed = play("""
    survive 1
    latency 0s
    machine ann 1MB/s directory
    patience 1m
    machine attic 1MB/s holder space 10MB
    machine garage 1MB/s holder
    at 0h ann writes one 5MB
    at 30m garage crashes for 1h
    at 1h ann writes two 5MB
    at 2h ann writes three 5MB
    at 3h ann reads
    """)

  expect printed == """
    Directories: 1 of 1 must agree. Holders: each version goes to 2 of 2.

    What happened
         time  machine  event
      0:00:00  ann      starts to write one, 5.0 MB
      0:00:10  ann      has published one (v1.0), held by attic, garage
      0:30:00  garage   crashes for 1h
      1:00:00  ann      starts to write two, 5.0 MB
      1:01:15  ann      gives up uploading two (v2.1)
      1:30:00  garage   restarts
      2:00:00  ann      starts to write three, 5.0 MB
      2:00:01  attic    has no room for three (v2.2)
      2:01:22  ann      gives up uploading three (v2.2)
      3:00:00  ann      starts to read
      3:00:05  ann      has read one (v1.0)

    Versions read
        began    ended  reader  version      moved
      3:00:00  3:00:05  ann     one (v1.0)  5.0 MB

    Bytes moved
      kind                         sent  of which lost
      video uploaded         27,000,000              0
      video downloaded        5,000,000              0
      directory messages              0              0
      other holder messages       1,424              0
      total                  32,001,424              0

    Machines at the end
      machine  state     sent  received  advertises  holds
      ann      up     27.0 MB    5.0 MB  one (v1.0)  -
      attic    up      5.0 MB   17.0 MB  -           one (v1.0), two (v2.1)
      garage   up       480 B   10.0 MB  -           one (v1.0), three (v2.2)

    """
}

test "a read goes back to the holder that has kept its version" {
  printed = play("""
    survive 1
    latency 0s
    machine ann 1MB/s directory
    machine attic 1MB/s holder
    machine garage 1MB/s holder
    at 0h ann writes one 400MB
    at 1h ann reads
    at 3610s ann writes two 1MB
    at 66m attic crashes for 25s
    """)

  expect printed == """
    Directories: 1 of 1 must agree. Holders: each version goes to 2 of 2.

    What happened
         time  machine  event
      0:00:00  ann      starts to write one, 400.0 MB
      0:13:20  ann      has published one (v1.0), held by attic, garage
      1:00:00  ann      starts to read
      1:00:10  ann      starts to write two, 1.0 MB
      1:00:12  ann      has published two (v2.2), held by attic, garage
      1:05:12  garage   discards one (v1.0)
      1:06:00  attic    crashes for 25s
      1:06:25  attic    restarts
      1:07:11  ann      has read one (v1.0)
      1:15:12  attic    discards one (v1.0)

    Versions read
        began    ended  reader  version        moved
      1:00:00  1:07:11  ann     one (v1.0)  401.0 MB

    Bytes moved
      kind                            sent  of which lost
      video uploaded           802,000,000              0
      video downloaded         401,000,000      1,000,000
      directory messages                 0              0
      other holder messages         58,184              0
      total                  1,203,058,184      1,000,000

    Machines at the end
      machine  state      sent  received  advertises  holds
      ann      up     802.0 MB  400.0 MB  two (v2.2)  -
      attic    up     401.0 MB  401.0 MB  -           two (v2.2)
      garage   up      19.3 kB  401.0 MB  -           two (v2.2)

    """
}

test "a read starts on the newer version at its tenth timeout, if that holder stays down" {
  printed = play("""
    survive 1
    latency 0s
    machine ann 1MB/s directory
    machine attic 1MB/s holder
    machine garage 1MB/s holder
    at 0h ann writes one 400MB
    at 1h ann reads
    at 3610s ann writes two 1MB
    at 66m attic crashes
    """)

  expect printed == """
    Directories: 1 of 1 must agree. Holders: each version goes to 2 of 2.

    What happened
         time  machine  event
      0:00:00  ann      starts to write one, 400.0 MB
      0:13:20  ann      has published one (v1.0), held by attic, garage
      1:00:00  ann      starts to read
      1:00:10  ann      starts to write two, 1.0 MB
      1:00:12  ann      has published two (v2.2), held by attic, garage
      1:05:12  garage   discards one (v1.0)
      1:06:00  attic    crashes for good
      1:07:41  ann      has read two (v2.2)

    Versions read
        began    ended  reader  version        moved
      1:00:00  1:07:41  ann     two (v2.2)  361.0 MB

    Bytes moved
      kind                            sent  of which lost
      video uploaded           802,000,000              0
      video downloaded         361,000,000      1,000,000
      directory messages                 0              0
      other holder messages         56,264              0
      total                  1,163,056,264      1,000,000

    Machines at the end
      machine  state      sent  received  advertises  holds
      ann      up     802.0 MB  360.0 MB  two (v2.2)  -
      attic    down   360.0 MB  401.0 MB  -           one (v1.0), two (v2.2)
      garage   up       1.0 MB  401.0 MB  -           two (v2.2)

    """
}

test "a notice that never arrives doesn't bring a cleanup forward" {
  printed = play("""
    survive 1
    latency 0s
    machine ann 1MB/s directory
    machine attic 1MB/s holder
    machine garage 1MB/s holder
    at 0h ann writes one 5MB
    at 1h attic crashes during cleanup for 1h
    at 1h ann writes two 5MB
    at 116m ann reads
    """)

  expect printed == """
    Directories: 1 of 1 must agree. Holders: each version goes to 2 of 2.

    What happened
         time  machine  event
      0:00:00  ann      starts to write one, 5.0 MB
      0:00:10  ann      has published one (v1.0), held by attic, garage
      1:00:00  ann      starts to write two, 5.0 MB
      1:00:10  ann      has published two (v2.1), held by attic, garage
      1:00:10  attic    crashes during cleanup for 1h
      1:05:10  garage   discards one (v1.0)
      1:56:00  ann      starts to read
      1:56:35  ann      has read two (v2.1)
      2:00:10  attic    restarts
      2:05:10  attic    discards one (v1.0)

    Versions read
        began    ended  reader  version      moved
      1:56:00  1:56:35  ann     two (v2.1)  5.0 MB

    Bytes moved
      kind                         sent  of which lost
      video uploaded         20,000,000              0
      video downloaded        5,000,000              0
      directory messages              0              0
      other holder messages       1,480              0
      total                  25,001,480              0

    Machines at the end
      machine  state     sent  received  advertises  holds
      ann      up     20.0 MB    5.0 MB  two (v2.1)  -
      attic    up       480 B   10.0 MB  -           two (v2.1)
      garage   up      5.0 MB   10.0 MB  -           two (v2.1)

    """
}
