import ./client { video_of }
import ./network { Cargo }
import ./scenario

const family = """
  machine d1 1MB/s directory
  machine d2 1MB/s directory
  machine d3 1MB/s directory
  machine h1 1MB/s holder
  machine h2 1MB/s holder
  machine h3 1MB/s holder
  machine ann 1MB/s
  machine bob 1MB/s
  machine gran 10kB/s
  """

fn play(lines: [Str]) -> Simulation { run(scenario.parse("{family}\n{lines.join("\n")}")) }

fn Simulation.title_of(self, version: Version) -> Text {
  if version.piece_count == 0 { return "nothing" }
  @errands[version.tag.writer].title else panic("a reader wrote a version")
}

// The title that each read returned, once its contents have been compared with what was written.
fn Simulation.reads(self) -> List<Text> {
  @cluster.clients.filter(client => client.job is :read(_)).map(client => {
    :ended(:read(version, pieces)) = client.phase else return "failed"
    if pieces.size > 0 {
      expect pieces == video_of(@cluster.clients[version.tag.writer].job)
    }

    @title_of(version)
  })
}

// The titles on each holder, with a ? after one that it has only part of.
fn Simulation.shelves(self) -> List<Text> {
  @cluster.holders.map(
    holder => holder.copies.keys()
      .map(version => {
        @title_of(version) + if holder.has_all_of(version) { "" } else { "?" }
      })
      .join(" ")
  )
}

fn Simulation.sent(self, cargo: Cargo) -> Int { @network.traffic[Int(cargo)].sent }

test "with no failures, a write moves just enough copies and a read moves one" {
  failures = each(0, 1, 2)
  size = each(1, 999_999, 1_000_000, 1_000_001, 25_500_000)
  simulation = play(["survive {failures}", "at 0s ann writes a {size}", "at 1h bob reads"])
  expect simulation.reads() == ["a"]
  expect simulation.sent(:upload) == (failures + 1) * size
  expect simulation.sent(:download) == size
  expect simulation.network.lines[..3].all(line => line.received + line.sent < 500)
}

test "a read during an upload gets the version before, which is then cleaned up" {
  simulation = play([
    "at 0s bob reads",
    "at 1m ann writes a 5MB",
    "at 1h ann writes b 100MB",
    "at 1h1m bob reads",
    "at 2h bob reads",
  ])

  expect simulation.reads() == ["nothing", "a", "b"]
  expect simulation.shelves() == ["b", "b", ""]
}

test "a holder reads its own copy" {
  simulation = play(["at 0s ann writes a 5MB", "at 1h h2 reads"])
  expect simulation.reads() == ["a"] and simulation.sent(:download) == 0
}

test "a slow read isn't made to start again by an edit" {
  simulation = play(["at 0s ann writes a 30MB", "at 1h gran reads", "at 1h5m ann writes b 1MB"])
  expect simulation.reads() == ["a"] and simulation.sent(:download) == 30_000_000
  expect simulation.shelves() == ["b", "b", ""]
}

test "a slow upload stops when it's overtaken" {
  simulation = play(["at 0s gran writes a 100MB", "at 10m ann writes b 1MB", "at 9h bob reads"])
  expect simulation.cluster.clients[0].phase is :ended(:overtaken(_, _))
  expect simulation.sent(:upload) < 20_000_000
  expect simulation.reads() == ["b"] and simulation.shelves() == ["b", "b", ""]
}

test "lost and repeated messages cost only a share more bytes" (seed: Int) {
  simulation =
    play(["seed {seed}", "loss 5%", "repeats 5%", "at 0s ann writes a 200MB", "at 9h bob reads"])
  expect simulation.reads() == ["a"]
  expect 400_000_000 < simulation.sent(:upload) < 520_000_000
  expect 200_000_000 < simulation.sent(:download) < 280_000_000
}

test "a job gives up when its patience runs out" {
  simulation = play(["loss 100%", "latency 0s", "patience 1m", "at 0s bob reads"])
  expect simulation.reads() == ["failed"]
  expect simulation.history.last() is some(Entry { time, event: :gave_up(0, _) })
    and 1m <= time < 71s
}
