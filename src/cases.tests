// Scenarios whose whole reports the owner has given.
import ./report
import ./scenario
import ./simulation

fn play(text: Str) -> Text { report.render(simulation.run(scenario.parse(text))) }

test "a write outlasts its patience to reach a spare" {
  printed = play("""
    survive 1
    latency 0s
    patience 60s
    machine ann 1MB/s directory
    machine attic 1MB/s holder
    machine garage 1MB/s holder
    machine cousin 1MB/s holder
    at 0s attic crashes
    at 1h ann writes picnic 5MB
    at 2h ann reads
    """)

  expect printed == """
    Directories: 1 of 1 must agree. Holders: each version goes to 2 of 3.

    What happened
         time  machine  event
      0:00:00  attic    crashes for good
      1:00:00  ann      starts to write picnic, 5.0 MB
      1:01:50  ann      has published picnic (v1.0), held by garage, cousin
      2:00:00  ann      starts to read
      2:00:05  ann      has read picnic (v1.0)

    Versions read
        began    ended  reader  version         moved
      2:00:00  2:00:05  ann     picnic (v1.0)  5.0 MB

    Bytes moved
      kind                         sent  of which lost
      video uploaded         10,000,000              0
      video downloaded        5,000,000              0
      directory messages              0              0
      other holder messages         944              0
      total                  15,000,944              0

    Machines at the end
      machine  state     sent  received  advertises     holds
      ann      up     10.0 MB    5.0 MB  picnic (v1.0)  -
      attic    down       0 B       0 B  -              nothing
      garage   up      5.0 MB    5.0 MB  -              picnic (v1.0)
      cousin   up       240 B    5.0 MB  -              picnic (v1.0)

    """
}

test "a write gives up once the last spare hasn't answered" {
  printed = play("""
    survive 1
    latency 0s
    patience 60s
    machine ann 1MB/s directory
    machine attic 1MB/s holder
    machine garage 1MB/s holder
    machine cousin 1MB/s holder
    at 0s attic crashes
    at 0s cousin crashes
    at 1h ann writes picnic 5MB
    at 2h ann reads
    """)

  expect printed == """
    Directories: 1 of 1 must agree. Holders: each version goes to 2 of 3.

    What happened
         time  machine  event
      0:00:00  attic    crashes for good
      0:00:00  cousin   crashes for good
      1:00:00  ann      starts to write picnic, 5.0 MB
      1:01:55  ann      gives up uploading picnic (v1.0)
      2:00:00  ann      starts to read
      2:00:00  ann      has read nothing

    Versions read
        began    ended  reader  version  moved
      2:00:00  2:00:00  ann     nothing    0 B

    Bytes moved
      kind                        sent  of which lost
      video uploaded         5,000,000              0
      video downloaded               0              0
      directory messages             0              0
      other holder messages        240              0
      total                  5,000,240              0

    Machines at the end
      machine  state    sent  received  advertises  holds
      ann      up     5.0 MB     240 B  nothing     -
      attic    down      0 B       0 B  -           nothing
      garage   up      240 B    5.0 MB  -           picnic (v1.0)
      cousin   down      0 B       0 B  -           nothing

    """
}
