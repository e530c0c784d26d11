import ./protocol { no_version }
import ./simulation

test "in an invented scenario, reads are whole and never go back, and the last one succeeds" (
  seed: Int,
  failures: Failures,
) {
  set_time_limit(120s)
  run = simulation.run(scenario.parse(invent(seed, failures, 3)))
  results = run.cluster.clients.map(client => match client.phase {
    :ended(:wrote(record)) => some(record.version.tag)
    :ended(:read(version, pieces)) => {
      expect if version == no_version {
        pieces.is_empty()
      } else {
        run.cluster.clients[version.tag.writer].job is :write(video) and pieces == video.value
      }

      some(version.tag)
    }
    else => none
  })

  for later, errand in run.errands {
    for earlier in 0..later {
      ended = run.errands[earlier].ended else panic("a client never ended")
      if ended < errand.started and (results[earlier], results[later]) is (some(was), some(now)) {
        expect was <= now
      }
    }
  }

  expect results[results.size - 1] is not none
  expect run.cluster.letters.is_empty()
}
