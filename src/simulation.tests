import random
import ./client { Verdict }
import ./network { Cargo }
import ./scenario
import ./stories

const family = """
  machine d1 1MB/s directory
  machine d2 1MB/s directory
  machine d3 1MB/s directory
  machine h1 1MB/s holder
  machine h2 1MB/s holder
  machine h3 1MB/s holder
  machine ann 1MB/s
  machine bob 1MB/s
  machine gran 10kB/s
  """

fn play(lines: [Str]) -> Simulation { run(scenario.parse("{family}\n{lines.join("\n")}")) }

// Version a is in place, and b is written at 1h, as these other steps happen.
fn play_edit(lines: [Str]) -> Simulation {
  play([
    lines.join("\n")[..],
    "at 0s ann writes a 10MB",
    "at 1h ann writes b 10MB",
    "at 3h bob reads",
  ])
}

fn Simulation.title_of(self, version: Version) -> Text {
  if version.piece_count == 0 { return "nothing" }
  :write(title, _) = @errands[version.tag.writer].work else panic("a reader wrote a version")
  title
}

// The title that each read returned, once its contents have been compared with what was written.
fn Simulation.reads(self) -> List<Text> {
  @cluster.clients.filter(client => client.job is :read(_)).map(client => {
    :ended(:read(version, pieces)) = client.phase else return "failed"
    if pieces.size > 0 {
      expect @cluster.clients[version.tag.writer].job is :write(video) and pieces == video.value
    }

    @title_of(version)
  })
}

// The titles on each holder, with a ? after one that it has only part of.
fn Simulation.shelves(self) -> List<Text> {
  @cluster.holders.map(
    holder => holder.copies.keys()
      .map(version => {
        @title_of(version) + if holder.has_all_of(version) { "" } else { "?" }
      })
      .join(" ")
  )
}

fn Simulation.sent(self, cargo: Cargo) -> Int { @network.traffic[Int(cargo)].sent }

// --- Reads and writes ---

test "with no failures, a write moves just enough copies and a read moves one" {
  failures = each(0, 1, 2)
  size = each(1, 999_999, 1_000_000, 1_000_001, 25_500_000)
  simulation = play(["survive {failures}", "at 0s ann writes a {size}", "at 1h bob reads"])
  expect simulation.reads() == ["a"]
  expect simulation.sent(:upload) == (failures + 1) * size
  expect simulation.sent(:download) == size
  expect simulation.network.lines[..3].all(line => line.received + line.sent < 500)
}

test "a read during an upload gets the version before, which is then cleaned up" {
  simulation = play([
    "at 0s bob reads",
    "at 1m ann writes a 5MB",
    "at 1h ann writes b 100MB",
    "at 1h1m bob reads",
    "at 2h bob reads",
  ])

  expect simulation.reads() == ["nothing", "a", "b"]
  expect simulation.shelves() == ["b", "b", ""]
}

test "a holder reads its own copy" {
  simulation = play(["at 0s ann writes a 5MB", "at 1h h2 reads"])
  expect simulation.reads() == ["a"] and simulation.sent(:download) == 0
}

test "a slow upload stops when it's overtaken" {
  simulation = play(["at 0s gran writes a 100MB", "at 10m ann writes b 1MB", "at 9h bob reads"])
  expect simulation.cluster.clients[0].phase is :ended(:overtaken(_, _))
  expect simulation.sent(:upload) < 20_000_000
  expect simulation.reads() == ["b"] and simulation.shelves() == ["b", "b", ""]
}

test "lost and repeated messages cost only a share more bytes" (seed: Int) {
  simulation =
    play(["seed {seed}", "loss 5%", "repeats 5%", "at 0s ann writes a 200MB", "at 9h bob reads"])
  expect simulation.reads() == ["a"]
  expect 400_000_000 < simulation.sent(:upload) < 520_000_000
  expect 200_000_000 < simulation.sent(:download) < 280_000_000
}

test "an interrupted upload is never read, and the next version clears it away" {
  crash = "at 1h ann crashes during upload for 1h"
  interrupted = play_edit([crash])
  expect interrupted.reads() == ["a"] and interrupted.shelves() == ["a b?", "a b?", ""]
  expect play_edit([crash, "at 4h ann writes c 1MB"]).shelves() == ["c", "c", ""]
}

test "an upload carries on where it was if the holder is soon back" {
  simulation = play_edit(["at 1h h1 crashes during upload for 30s"])
  expect simulation.reads() == ["b"] and simulation.shelves() == ["b", "b", ""]
  expect simulation.sent(:upload) == 41_000_000  // One piece is sent twice, as its answer was lost.
}

test "an upload moves to a spare if the holder stays down, which keeps its old version" {
  simulation = play_edit(["at 1h h1 crashes during upload for 1h"])
  expect simulation.reads() == ["b"] and simulation.shelves() == ["a b?", "b", "b"]
}

test "a write with too few holders is never advertised" {
  simulation = play_edit(["at 1h h1 crashes", "at 1h h3 crashes"])
  expect simulation.history.any(entry => entry.event is :gave_up(1, :uploading(_)))
  expect simulation.reads() == ["a"] and simulation.shelves() == ["a", "a b", ""]
}

test "a download moves to the other holder without starting again" {
  simulation = play_edit(["at 2h h1 crashes during download", "at 2h d2 crashes"])
  expect simulation.reads() == ["b"] and simulation.sent(:download) == 10_000_000
}

test "a read waits for a majority of directories" {
  expect play_edit(["at 2h d1 crashes", "at 2h d2 crashes for 90m"]).reads() == ["b"]
  expect play_edit(["at 2h d1 crashes", "at 2h d2 crashes"]).reads() == ["failed"]
}

// --- Slow readers ---

test "a slow read isn't made to start again by an edit" {
  simulation = play(["at 0s ann writes a 30MB", "at 1h gran reads", "at 1h5m ann writes b 1MB"])
  expect simulation.reads() == ["a"] and simulation.sent(:download) == 30_000_000
  expect simulation.shelves() == ["b", "b", ""]
}

test "a read moves one copy even if each piece takes longer than a cleanup" {
  simulation = run(scenario.parse("""
    machine ann 1MB/s directory
    machine h1 1MB/s holder
    machine h2 1MB/s holder
    machine gran 3kB/s
    at 0s ann writes a 100MB
    at 1h gran reads
    at 5h ann writes b 100MB
    """))

  expect simulation.reads() == ["a"] and simulation.sent(:download) == 100_000_000
  expect simulation.shelves() == ["b", "b"]
}

test "a read moves one copy even if its requests take longer than a cleanup" {
  simulation =
    play(["latency 1h", "at 0s ann writes a 30MB", "at 7d bob reads", "at 8d ann writes b 1MB"])
  expect simulation.reads() == ["a"] and simulation.sent(:download) == 30_000_000
  expect simulation.shelves() == ["b", "b", ""]
}

test "a read moves one copy even if it queues behind reads of the next version" {
  rivals = List.filled(9, "at 1h2m gran reads").join("\n")
  simulation =
    play(["at 0s ann writes a 5MB", "at 1h gran reads", "at 1h1m ann writes b 5MB", rivals])
  expect simulation.reads() == ["a"] + List<Text>.filled(9, "b")
  expect simulation.sent(:download) == 50_000_000
}

test "a few lost messages don't make a slow reader throw away her download" {
  edits = List.filled_by(10, day => "at {day}d ann writes e{day} 2GB").join("\n")
  simulation = run(scenario.parse("""
    seed {each(0..5)}
    loss 5%
    machine ann 2MB/s directory
    machine attic 2MB/s holder
    machine garage 2MB/s holder
    machine gran 10kB/s
    at 20h gran reads
    {edits}
    """))

  expect simulation.reads() == ["e0"] and simulation.sent(:download) < 2_200_000_000
}

test "a read whose patience runs out starts on the newer version that it has heard of" {
  (patience, waited) = each(("0s", 40s), ("59s", 60s), ("60s", 70s), ("1h", 100s))
  simulation = play([
    "latency 0s",
    "patience {patience}",
    "at 0s ann writes a 400MB",
    "at 1h bob reads",
    "at 3610s ann writes b 1MB",
    "at 66m h1 crashes",
  ])

  // The piece that the crash loses takes up to 1s, and so does b.
  expect simulation.reads() == ["b"]
  expect simulation.errands[1].ended is some(time) and 1s < time - 66m - waited < 2100ms
}

// --- Patience ---

test "a job gives up when its patience runs out" {
  simulation = play(["loss 100%", "latency 0s", "patience 1m", "at 0s bob reads"])
  expect simulation.reads() == ["failed"]
  expect simulation.history.last() is some(Entry { time, event: :gave_up(0, _) })
    and 1m <= time < 71s
}

test "however little patience a read has, it finds the one holder that's up" {
  patience = each("0s", "20s", "59s", "1h")
  survivor = each(1, 2, 3)
  crashes = [1, 2, 3].filter(at => at != survivor).map(at => "at 1h h{at} crashes").join("\n")
  simulation =
    play(["survive 2", "patience {patience}", "at 0s ann writes a 5MB", crashes, "at 2h bob reads"])

  expect simulation.reads() == ["a"] and simulation.sent(:download) == 5_000_000
}

test "with no patience, a read goes back to a holder that was down before the last piece" {
  simulation = play([
    "latency 0s",
    "patience 0s",
    "at 0s ann writes a 10MB",
    "at 1h h1 crashes for 1m",
    "at 1h h2 crashes during download",
    "at 1h gran reads",
  ])

  expect simulation.reads() == ["a"] and simulation.sent(:download) == 10_000_000
}

test "a read with no patience gives up as soon as it has asked every holder" {
  simulation = play([
    "latency 0s",
    "patience 0s",
    "at 0s ann writes a 5MB",
    "at 1h h1 crashes",
    "at 1h h2 crashes",
    "at 2h bob reads",
  ])

  expect simulation.history.last()
      is some(Entry { time, event: :gave_up(1, :downloading(_, none)) })
    and 2h + 40s <= time < 2h + 41s
}

test "however little patience a write has, it moves to a spare" {
  patience = each("0s", "99s", "100s")
  simulation =
    play(["patience {patience}", "at 0s h1 crashes", "at 0s ann writes a 5MB", "at 1h bob reads"])
  expect simulation.reads() == ["a"]
}

test "with too few holders, a write waits for its patience and for the last spare" {
  (patience, waited) = each(("0s", 110s), ("109s", 110s), ("110s", 120s), ("1h", 3610s))
  simulation = play([
    "latency 0s",
    "patience {patience}",
    "at 0s h1 crashes",
    "at 0s h3 crashes",
    "at 0s ann writes a 5MB",
  ])

  // The copy on h2 takes 5s.
  expect simulation.history.last() is some(Entry { time, event: :gave_up(0, :uploading(_)) })
    and waited + 5s <= time < waited + 6s
}

// --- Unfinished edits ---

test "a half-advertised version may or may not be read, but reads never go back" (seed: Int) {
  rereads = List.filled_by(9, minute => "at 2h{minute}m bob reads").join("\n")
  simulation = play_edit(["seed {seed}", "at 1h ann crashes during advertising", rereads])
  expect simulation.cluster.clients[1].phase is :ended(:abandoned)
  expect simulation.reads().is_sorted() and simulation.reads().all(title => title != "failed")
}

test "an edit isn't undone by writes that crashed before it began" {
  simulation = play([
    "seed {each(0..100)}",
    "at 0s ann crashes during advertising for 1m",
    "at 0s ann writes draft 5MB",
    "at 1h ann crashes during advertising",
    "at 1h ann writes retry 5MB",
    "at 2h bob writes final 5MB",
    "at 3h bob reads",
    "at 4h bob reads",
  ])

  expect simulation.reads() == ["final", "final"]
  expect simulation.shelves() == ["final", "final", ""]
}

test "a crash during advertising waits for a write's own version" {
  // The quickest directory misses version a, so the second write has to confirm that first.
  simulation = play([
    "machine d4 1GB/s directory",
    "latency 0s",
    "at 0s d4 crashes for 30m",
    "at 0s ann writes a 1MB",
    "at 1h d4 crashes during advertising",
    "at 1h d4 writes b 1MB",
  ])

  expect simulation.history.last()?.event is some(:interrupted(1, :advertising(_, _, _)))
}

// Only Ann's own directory takes the record of two. She's away while its holders die, and one is
// repaired after each death.
fn play_unfinished_edit(lines: [Str]) -> Simulation {
  run(scenario.parse("""
    machine ann 1MB/s directory
    machine tim 1MB/s directory
    machine gran 1MB/s directory
    machine attic 1MB/s holder
    machine garage 1MB/s holder
    machine cousin 1MB/s holder
    machine shed 1MB/s holder
    at 0d ann writes one 500MB
    at 1d ann crashes during advertising for 7d
    at 1d ann writes two 500MB
    at 2d attic crashes
    at 3d tim repairs
    at 5d tim repairs
    at 9d ann repairs
    at 10d gran reads
    {lines.join("\n")}
    """))
}

test "an interrupted edit that comes back with no copies left doesn't cost the video" {
  meanwhile = each(
    "",
    "at 200h tim crashes for 24h",
    "at 200h ann crashes during upload for 1m\nat 200h ann writes three 500MB",
  )

  simulation = play_unfinished_edit(["seed {each(0..10)}", "at 4d garage crashes", meanwhile])
  expect simulation.reads() == ["one"]
}

test "a read doesn't trade the video for an interrupted edit that has one copy left" {
  simulation =
    play_unfinished_edit(["seed {each(0..10)}", "at 200h ann reads", "at 210h garage crashes"])
  expect simulation.reads() == ["one", "one"]
}

test "two interrupted edits on two of three directories don't cost the video" {
  // The shed is off, so three goes to the cousin and the loft.
  simulation = play_unfinished_edit([
    "machine loft 1MB/s holder",
    "at 4d garage crashes",
    "at 220h shed crashes for 5h",
    "at 220h tim crashes during advertising for 1m",
    "at 220h tim writes three 500MB",
    "at 230h cousin crashes",
    "at 230h loft crashes",
  ])

  expect simulation.cluster.directories.map(each => simulation.title_of(each.record().version))
    == ["two", "three", "one"]
  expect simulation.reads() == ["one"]
}

// The directory d1 missed version b, and d2 is down, so a job can't tell that b was agreed.
test "with no patience, jobs outlast a silent directory and a dead holder, and don't go back" {
  job = each("bob reads", "bob repairs", "bob writes c 1MB")
  simulation = play([
    "patience 0s",
    "at 0s ann writes a 5MB",
    "at 1h d1 crashes for 1h",
    "at 1h ann writes b 5MB",
    "at 3h d2 crashes",
    "at 3h h1 crashes",
    "at 4h {job}",
    "at 5h ann reads",
  ])

  expect simulation.history.all(entry => entry.event is not :gave_up(_, _))
  expect simulation.reads().all(title => title == if job.contains("writes") { "c" } else { "b" })
}

test "with a directory down, a read waits out its patience for an edit that has no copy" {
  (downtime, result) = each(("30m", "one"), ("2h", "failed"))
  simulation = play_unfinished_edit([
    "at 4d garage crashes",
    "at 200h tim crashes for {downtime}",
    "at 200h ann reads",
  ])

  expect simulation.reads() == [result, "one"]
}

test "with a directory down, a read takes up an edit that has one copy, and no later read goes back" {
  (fate, result) = each(("", "two"), ("at 210h garage crashes", "failed"))
  simulation = play_unfinished_edit(["at 200h tim crashes for 2h", "at 200h ann reads", fate])
  expect simulation.reads() == ["two", result]
}

// --- Cleanups ---

test "a reader that dies doesn't keep an old version for good" {
  simulation = play([
    "machine snail 1kB/s",
    "at 0s ann writes a 30MB",
    "at 1h snail reads",
    "at 2h ann writes b 1MB",
    "at 3h snail crashes",
  ])

  expect simulation.history.last() is some(Entry { time, event: :discarded(3, _) })
    and 3h < time < 3h + 30m
  expect simulation.shelves() == ["b", "b", ""]
}

test "a reader finishes the cleanup that a crashed writer began" {
  crash = "at 1h ann crashes during cleanup"
  expect play_edit([crash, "at 2h bob crashes"]).shelves().sorted() == ["", "a b", "b"]
  expect play_edit([crash]).shelves() == ["b", "b", ""]
}

test "a holder finishes its cleanup when it restarts" {
  expect play_edit(["at 1h h1 crashes during cleanup"]).shelves() == ["a b", "b", ""]
  expect play_edit(["at 1h h1 crashes during cleanup for 9h"]).shelves() == ["b", "b", ""]
}

type Turn = read | write | half_a_write

test "a crash during cleanup waits for the first job that leaves something to discard" (
  turns: List<Turn>,
) {
  victim = each("ann", "h1")
  var lines: List<Text> = ["at 0s {victim} crashes during cleanup"]
  var due: Int? = none, has_something = false
  for hour, turn in turns {
    if turn is :half_a_write { lines.push("at {hour}h ann crashes during upload for 1m") }
    lines.push(if turn is :read { "at {hour}h ann reads" } else { "at {hour}h ann writes v 4MB" })
    if due is none and turn is :write and has_something { due = hour }
    if turn is not :read { has_something = true }
  }

  simulation = play([lines.join("\n")[..]])
  struck = simulation.history.first_where(entry => {
    entry.event is :crashed(_, crash) and crash.stage == :cleanup
  })

  expect struck.map(entry => entry.time.seconds() / 3600) == due
}

test "a reader's news sets off a crash during cleanup, even if the old version is being spared" {
  (victim, machine) = each(("h1", Size(3)), ("bob", 7))
  simulation = play([
    "at 0s ann writes a 100MB",
    "at 1h gran reads",
    "at 1h5m ann writes b 1MB",
    "at 90m {victim} crashes during cleanup for 1s",
    "at 2h bob reads",
  ])

  expect simulation.history.any(entry => {
    entry.event is :crashed(crashed, _) and crashed == machine and 2h < entry.time < 2h + 1s
  })
}

type Seconds = Size where it < 900

// The holder h1 crashes at 1:00:01, just as it hears that it can discard version a. That cleanup is
// still due 5 minutes later, if it's up by then.
test "jobs that run while a holder is off don't change when it cleans up" (
  downtime: Seconds,
  jobs: List<(Seconds, Bool)>,
) {
  meanwhile = jobs.map(((start, reads)) => {
    "at {3602 + start % (downtime + 1)}s bob {if reads { "reads" } else { "repairs" }}"
  })

  simulation = play([
    "latency 0s",
    "at 0s ann writes a 1B",
    "at 1h h1 crashes during cleanup for {downtime + 3}s",
    "at 3601s ann writes b 1B",
    meanwhile.join("\n"),
  ])

  discards = simulation.history.filter(entry => entry.event is :discarded(3, _))
  expect discards.map(entry => entry.time.seconds() - 3601)
    == [if downtime + 3 < 300 { 300 } else { downtime + 3 + 300 }]
}

// --- Repairs ---

// Version a is on h1 and h2, h1 dies, and bob repairs at 2h, as these other steps happen.
fn play_repair(lines: [Str]) -> Simulation {
  play([lines.join("\n")[..], "at 0s ann writes a 10MB", "at 1h h1 crashes", "at 2h bob repairs"])
}

fn Simulation.verdicts(self) -> List<Verdict> {
  @cluster.clients.filter_map(client => {
    if client.phase is :ended(:checked(_, verdict)) { some(verdict) } else { none }
  })
}

test "a crash at any stage interrupts a repair there, and the next one finishes the job" {
  stage = each(Stage.download, :upload, :advertising)
  simulation = play_repair([
    "at 2h bob crashes during {stage.name} for 1m",
    "at 3h bob repairs",
    "at 4h h2 crashes",
    "at 5h ann reads",
  ])

  expect simulation.history.any(entry => {
    (stage, entry.event) is (:download, :interrupted(1, :downloading(_, some(_))))
      | (:upload, :interrupted(1, :uploading(_)))
      | (:advertising, :interrupted(1, :advertising(_, _, _)))
  })

  expect simulation.verdicts() is [:safe([1, 2]) | :repaired([1, 2])]
  expect simulation.reads() == ["a"] and simulation.sent(:upload) == 30_000_000
}

test "a repair that only confirms the record sets off no crash during advertising" {
  victim = each("bob", "d1")
  simulation = play([
    "at 0s ann writes a 1MB",
    "at 1h {victim} crashes during advertising",
    "at 2h bob repairs",
  ])
  expect simulation.verdicts() == [:safe([0, 1])] and simulation.traps.left().size == 1
}

test "a slow directory crashes during advertising at a repair's new record, and not before" {
  // The others are a majority, so the repair has ended by the time that its record reaches slow.
  simulation = run(scenario.parse("""
    latency 0s
    machine ann 1GB/s directory
    machine bob 1GB/s directory
    machine slow 1kB/s directory
    machine h1 1GB/s holder
    machine h2 1GB/s holder
    machine h3 1GB/s holder
    at 0s ann writes a 1MB
    at 1h h1 crashes for 2h
    at 2h slow crashes during advertising
    at 2h ann repairs
    """))

  expect simulation.verdicts() == [:repaired([1, 2])] and simulation.traps.left().is_empty()
  expect simulation.cluster.directories[2].record().holders == [0, 1, 2]
}

test "a repair's news sets off a crash during cleanup" {
  simulation = play([
    "at 0s ann writes a 1MB",
    "at 1h h2 crashes for 30m",
    "at 1h ann writes b 1MB",
    "at 2h h1 crashes",
    "at 2h h2 crashes during cleanup for 1h",
    "at 2h bob repairs",
  ])

  expect simulation.verdicts() == [:repaired([2, 1])] and simulation.traps.left().is_empty()
  expect simulation.shelves() == ["b", "b", "b"]
}

test "a repair checks for ten timeouts whatever its patience, and then needs patience as others do" {
  (patience, waited) = each(("0s", 110s), ("1h", 3710s))
  simulation = play_repair(["latency 0s", "patience {patience}", "at 2h1m h2 crashes"])
  expect simulation.history.last()
      is some(Entry { time, event: :gave_up(1, :downloading(_, some(_))) })
    and waited <= time - 2h < waited + 1s
}

test "a repair moves to a silent holder of the record, which turns out to have it all" {
  simulation = play([
    "patience 0s",
    "at 0s ann writes a 10MB",
    "at 1h h1 crashes for 1h2m",
    "at 2h bob repairs",
    "at 2h1m h3 crashes",
  ])

  expect simulation.verdicts() == [:repaired([1, 0])] and simulation.sent(:upload) == 21_000_000
  expect simulation.cluster.directories.all(directory => directory.record().holders == [0, 1])
}

test "two repairs at once that pick different holders both count" (seed: Int) {
  // Bob hears from h3, and d1 doesn't.
  simulation = play_repair([
    "seed {seed}",
    "machine h4 1MB/s holder",
    "machine d4 1MB/s directory",
    "at 2h1s h3 crashes for 101s",
    "at 2h1500ms d1 repairs",
    "at 3h h2 crashes",
    "at 3h {each("h3", "h4")} crashes",
    "at 4h ann reads",
  ])

  expect simulation.verdicts() == [:repaired([1, 2]), :repaired([1, 3])]
  expect simulation.reads() == ["a"]
}

test "a repair that overlaps an edit never undoes it" {
  simulation = play_repair([
    "at {7080 + each(0..40) * 4}s ann writes b 1MB",
    "at 3h bob repairs",
    "at 4h bob reads",
  ])

  expect simulation.reads() == ["b"] and simulation.shelves() == ["a", "b", "b"]
}

// --- Limited space ---

// Ann's videos go to one holder with this much space.
fn play_on_one_disk(space: Str, lines: [Str]) -> Simulation {
  run(scenario.parse("""
    survive 0
    latency 0s
    machine ann 1MB/s directory
    machine attic 1MB/s holder space {space}
    machine gran 10kB/s
    {lines.join("\n")}
    """))
}

// What the holders did about their space, in order.
fn Simulation.room_events(self) -> List<Text> {
  @history.filter_map(entry => match entry.event {
    :made_room(_, version) => some("discards {@title_of(version)}")
    :had_no_room(_, version) => some("no room for {@title_of(version)}")
    else => none
  })
}

test "a version is rounded up to whole megabytes, and the space isn't" {
  (space, size, shelf) = each(
    ("1MB", "1B", "a"),
    ("2MB", "2MB", "a"),
    ("2MB", "2000001B", ""),
    ("2999999B", "2000001B", ""),
    ("3MB", "2000001B", "a"),
  )

  expect play_on_one_disk(space, ["at 0s ann writes a {size}"]).shelves() == [shelf]
}

test "an edit that doesn't fit beside the current version never costs the video" {
  simulation =
    play_on_one_disk("8MB", ["at 0s ann writes a 5MB", "at 1h ann writes b 5MB", "at 3h ann reads"])
  expect simulation.room_events() == ["no room for b"] and simulation.reads() == ["a"]
}

test "an upload that was cut off keeps its room until a newer version is published" {
  simulation = play_on_one_disk("8MB", [
    "at 0s ann crashes during upload for 1m",
    "at 0s ann writes a 6MB",
    "at 1h ann writes b 3MB",
    "at 3h ann writes c 2MB",
    "at 3h1m ann writes d 3MB",
  ])

  expect simulation.room_events() == ["no room for b", "discards a"]
  expect simulation.shelves() == ["d"]
}

test "a write waits for the room that a slow reader keeps, and the read moves one copy" {
  simulation = play_on_one_disk("10MB", [
    "at 0s ann writes a 5MB",
    "at 1m gran reads",
    "at 2m ann writes b 5MB",
    "at 3m ann writes c 5MB",
  ])

  expect simulation.reads() == ["a"] and simulation.sent(:download) == 5_000_000
  expect simulation.room_events() == ["no room for c", "discards a"]
  expect simulation.shelves() == ["c"]
}

test "two writers at once don't share the room that one needs" {
  simulation = play_on_one_disk("9MB", ["at 0s gran writes a 5MB", "at 2m ann writes b 5MB"])
  expect simulation.room_events() == ["no room for b"] and simulation.shelves() == ["a"]
}

test "a holder says just once that it has no room for a version, even if it restarts" {
  simulation = play_on_one_disk("1MB", [
    "at 0s ann writes a 2MB",
    "at 1m attic crashes for 1m",
    "at 2h ann writes b 2MB",
  ])

  expect simulation.room_events() == ["no room for a", "no room for b"]
}

test "a piece that's turned away can set off a crash during upload" {
  simulation = play_on_one_disk("1MB", [
    "at 0s ann writes a 1MB",
    "at 1h attic crashes during upload",
    "at 1h ann writes b 1MB",
  ])

  expect simulation.room_events() == ["no room for b"] and simulation.traps.left().is_empty()
}

// --- Outages and the clock ---

test "a machine is down until the last of its outages ends" {
  simulation = play(["at 0s bob crashes for 2h", "at 1m bob crashes for 1m", "at 1h bob reads"])
  expect simulation.history[2..] == [
    Entry { time: 1h, event: :could_not_start(7, :read) },
    Entry { time: 2h, event: :restarted(7) },
  ]
}

// Goes by the outages' lengths, and checks the restarts against those.
fn check_outages(history: [Entry]) {
  var down_until = Map<Size, Duration>(), not_restarted = Set<Size>()
  for Entry { time, event } in history {
    is_step = event is :started(_) | :could_not_start(_, _) | :crashed(_, Crash { stage: none, .. })
    if is_step {
      expect not_restarted.all(machine => down_until[machine] > time)
    }

    match event {
      :could_not_start(machine, _) => expect down_until[machine] > time
      :crashed(machine, crash) => {
        edit until = down_until.get_or_insert(machine, time)
        until = max(until, time + (crash.downtime else end_of_time))
        not_restarted.add(machine)
      }
      :restarted(machine) =>
        expect not_restarted.swap_remove(machine) and down_until[machine] == time
      else => {}
    }
  }
}

test "rule 9: no step finds a machine down whose outages have ended" (seed: u32) {
  var rng = random.new(seed)
  for _ in 0..20 {
    check_outages(run(scenario.parse(stories.draw(edit rng, :stormy, :plain).text)).history)
  }
}

type Hours = Size where it < 4

test "steps keep the file's order when outages end among them" (
  steps: List<(Hours, Bool, Hours?)>,
) {
  lines = steps.map(((hour, is_ann, downtime)) => {
    action = if downtime is some(hours) { "crashes for {hours}h" } else { "reads" }
    "at {hour}h {if is_ann { "ann" } else { "bob" }} {action}"
  })

  simulation = play([lines.join("\n")[..]])
  check_outages(simulation.history)
  taken: List<(Duration, Size, Duration?)> = simulation.history.filter_map(
    entry => match entry.event {
      :started(client) => some((entry.time, simulation.errands[client].machine, none))
      :could_not_start(machine, _) => some((entry.time, machine, none))
      :crashed(machine, crash) => some((entry.time, machine, crash.downtime))
      else => none
    }
  )

  expect taken == steps.sorted_by(step => step.0).map(((hour, is_ann, downtime)) => {
    (1h * hour, Size(if is_ann { 6 } else { 7 }), downtime.map(hours => 1h * hours))
  })
}

test "with no step at that moment, a restart doesn't go ahead of a cleanup that was due" {
  simulation = run(scenario.parse("""
    survive 0
    machine ann 1MB/s directory holder
    at 0s ann writes a 1MB
    at 1h ann writes b 1MB
    at 1h4m ann crashes for 1m
    """))

  expect simulation.history.last() is some(Entry { time, event: :discarded(_, _) })
    and time == 1h + 10m
}

test "a write after a restart doesn't wait for pieces that the crash lost" {
  simulation = play([
    "machine snail 1kB/s",
    "at 0s snail writes a 1MB",
    "at 10s snail crashes for 1m",
    "at 2m snail writes b 1MB",
  ])

  // Each of the two copies takes 1000s.
  expect simulation.errands[1].ended is some(time) and 2000s < time - 2m < 2002s
}

test "a crash while a client waits for its timeout ends it just once" {
  simulation = play(["loss 100%", "patience 0s", "at 0s bob reads", "at 5s bob crashes"])
  expect simulation.history.last()?.event is some(:interrupted(0, :asking(_)))
}

test "a scenario is played in full if the clock lasts, and is refused if not" (seed: u32) {
  var rng = random.new(seed)
  parsed = scenario.parse(stories.draw(edit rng, :stormy, :plain).text)
  whole = run(parsed)
  expect run(parsed, max_time: whole.now).history == whole.history
  if whole.now > 0s {
    short = each(0s, whole.now / 2, whole.now - 1us)
    expect run(parsed, max_time: short) fails Mistake { .. }
  }
}
