import ./protocol { Piece }
import ./samples { version }

const upload =
  Message.to_holder(0, :store(version(1), 0, Piece { size: 4000, fingerprint: 0 }, none))

// Machines 0 and 1 carry 4 kB a second, and machine 2 carries 1 kB.
fn network_with(conditions: Conditions) -> Network {
  Network([4000, 4000, 1000].map(speed => Machine { name: "", speed }), conditions)
}

test "video queues at both ends, and small messages don't" {
  var network = network_with(Conditions { latency: 0s })
  expect network.send(0s, 0, 2, upload).arrives == 4s
  expect network.send(0s, 0, 1, upload).arrives == 2s
  expect network.send(1s, 1, 2, upload).arrives == 8s
  expect network.send(1s, 0, 2, :to_directory(0, :ask)).arrives == 1048ms
}

test "latency varies up to double" (seed: Int) {
  var network = network_with(Conditions { latency: 1s, seed })
  expect 2s <= network.send(0s, 0, 1, upload).arrives <= 3s
}

test "a crash at either end loses what's on its way, even after a restart" {
  var network = network_with(Conditions {})
  trip = network.send(0s, 0, 1, upload)
  machine = each(0, 1)
  network.crash(machine)
  network.restart(machine)
  expect not network.arrive(trip)
  expect network.arrive(network.send(1m, 0, 1, upload))
  expect network.traffic[Int(Cargo.upload)] == Traffic { sent: 8000, lost: 4000 }
  expect network.lines[0].sent == 8000 and network.lines[1].received == 4000
}

type End = Size where it < 3

test "whatever was on the lines, a crash clears its own machine's, and no other" (
  earlier: List<(End, End)>,
  crashed: End,
  machine: End,
) {
  // Machine 3 is fast and idle, so a piece to or from it waits only for the other end.
  machines = [4000, 2000, 1000, 1_000_000].map(speed => Machine { name: "", speed })
  var network = Network(machines, Conditions { latency: 0s })
  for (from, to) in earlier { _ = network.send(0s, from, to, upload) }
  network.crash(crashed)
  network.restart(crashed)

  kept = earlier.filter(((from, to)) => from != to and machine != crashed)
  each_piece = 1s * (4000 / machines[machine].speed)
  expect network.send(0s, machine, 3, upload).arrives
    == each_piece * (kept.count(((from, _)) => from == machine) + 1)
  expect network.send(0s, 3, machine, upload).arrives
    == each_piece * (kept.count(((_, to)) => to == machine) + 1)
}

test "no bytes move within a machine, or to one that's down" {
  var network = network_with(Conditions { loss: 1.0 })
  network.crash(1)
  network.crash(1)
  network.restart(1)
  expect network.arrive(network.send(0s, 0, 0, upload))
  expect not network.arrive(network.send(0s, 0, 1, upload))
  expect network.traffic.all(traffic => traffic == Traffic {})
  expect not network.arrive(network.send(0s, 0, 2, upload))
}
