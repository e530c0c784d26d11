// Puts a finished simulation into words: what happened, the versions read and the bytes moved.
import printf
import time
import unicode { Align }
import ./client { Phase, Verdict }
import ./network { Cargo }
import ./protocol { Piece, Tag, Version, no_version }
import ./scenario { Crash, Work }
import ./simulation { Event, Simulation }

type Row = List<Text>

pub fn render(run: Simulation) -> Text {
  layout = run.cluster.layout
  [
    "Directories: {layout.majority()} of {layout.directories} must agree. "
      + "Holders: each version goes to {layout.copies()} of {layout.holders}.\n",
    section("What happened", timeline(run), [:right]),
    section("Versions read", reads(run), [:right, :right, :left, :left, :right]),
    section("Bytes moved", traffic(run), [:left, :right, :right]),
    section("Machines at the end", machines(run), [:left, :left, :right, :right]),
  ].join("\n")
}

// The first row has the headings.
fn section(title: Str, rows: [Row], alignments: [Align]) -> Text {
  body = if rows.size == 1 { "none" } else { unicode.format_table(rows, alignments) }
  "{title}\n" + body.lines().map(line => "  {line.trim_end()}\n").join("")
}

fn timeline(run: Simulation) -> List<Row> {
  var rows: List<Row> = [["time", "machine", "event"]]
  for entry in run.history {
    (machine, words) = describe(run, entry.event)
    rows.push([clock(entry.time), name(run, machine), words])
  }

  // Say so, or the run could be taken for a test of something that it never tried.
  for trap in run.traps.left() {
    rows.push(["never", name(run, trap.machine), describe_crash(trap.crash)])
  }

  rows
}

// The machine that an event happened on, and what it did.
fn describe(run: Simulation, event: Event) -> (Size, Text) {
  match event {
    :started(client) => (run.errands[client].machine, describe_start(run.errands[client].work))
    :finished(client) => (run.errands[client].machine, describe_finish(run, client))
    :gave_up(client, phase) => (run.errands[client].machine, "gives up {doing(run, phase)}")
    :interrupted(client, phase) =>
      (run.errands[client].machine, "is interrupted while {doing(run, phase)}")
    :could_not_start(machine, work) => (machine, "is down, and can't {describe_work(work)}")
    :still_repairing(machine) => (machine, "is still repairing")
    :crashed(machine, crash) => (machine, describe_crash(crash))
    :restarted(machine) => (machine, "restarts")
    :discarded(machine, version) => (machine, "discards {label(run, version.tag)}")
    :made_room(machine, version) => (machine, "discards {label(run, version.tag)} to make room")
    :had_no_room(machine, version) => (machine, "has no room for {label(run, version.tag)}")
  }
}

fn describe_work(work: Work) -> Text {
  match work {
    :write(title, _) => "write {title}"
    :read => "read"
    :repair => "repair"
  }
}

fn describe_start(work: Work) -> Text {
  words = "starts to {describe_work(work)}"
  if work is :write(_, bytes) { "{words}, {size(bytes)}" } else { words }
}

fn describe_finish(run: Simulation, client: Size) -> Text {
  match run.cluster.clients[client].outcome() {
    some(:wrote(record)) =>
      "has published {label(run, record.tag())}, {held_by(run, record.holders)}"
    some(:overtaken(version, newer)) =>
      "stops uploading {label(run, version.tag)}, as {label(run, newer)} has replaced it"
    some(:read(version, _)) => "has read {label(run, version.tag)}"
    some(:checked(version, verdict)) => describe_verdict(run, label(run, version.tag), verdict)
    some(:abandoned) | none => panic("a client that finished has a result")
  }
}

fn describe_verdict(run: Simulation, version: Str, verdict: Verdict) -> Text {
  match verdict {
    :nothing_written => "has nothing to repair"
    :safe(holders) => "finds {version} safe, {held_by(run, holders)}"
    :repaired(holders) => "has repaired {version}, {held_by(run, holders)}"
    :no_whole_copy => "can't repair {version}, as no whole copy answers"
    :too_few_holders => "can't repair {version}, as too few holders answer"
    :replaced(newer) => "stops repairing {version}, as {label(run, newer)} has replaced it"
  }
}

fn held_by(run: Simulation, holders: [Size]) -> Text {
  "held by " + holders.sorted().map(holder => name(run, run.scenario.holders[holder])).join(", ")
}

fn doing(run: Simulation, phase: Phase) -> Text {
  match phase {
    :asking(_) => "asking the directories"
    :confirming(_, record) => "confirming {label(run, record.tag())}"
    :uploading(upload) => "uploading {label(run, upload.version.tag)}"
    :advertising(_, record, _) => "advertising {label(run, record.tag())}"
    :checking(survey) => "checking {label(run, survey.record.tag())}"
    :downloading(download, _) => "downloading {label(run, download.record.tag())}"
    :ended(_) => panic("a client that has ended can't be stopped")
  }
}

fn describe_crash(crash: Crash) -> Text {
  var words = "crashes"
  if crash.stage is some(stage) { words += " during {stage.name}" }
  words + if crash.downtime is some(length) { " for {duration(length)}" } else { " for good" }
}

fn reads(run: Simulation) -> List<Row> {
  var rows: List<Row> = [["began", "ended", "reader", "version", "moved"]]
  for client, errand in run.errands {
    if errand.work is not :read { continue }
    rows.push([
      clock(errand.started),
      clock(errand.ended else panic("every client ends before the run does")),
      name(run, errand.machine),
      if run.cluster.clients[client].phase is :ended(:read(version, _)) {
        label(run, version.tag)
      } else {
        "(didn't finish)"
      },
      size(errand.video_moved),
    ])
  }

  rows
}

fn traffic(run: Simulation) -> List<Row> {
  counts = run.network.traffic
  var rows: List<Row> = [["kind", "sent", "of which lost"]]
  for at, cargo in Cargo.all {
    rows.push([cargo.title, counts[at].sent.with_commas(), counts[at].lost.with_commas()])
  }

  sent = counts.sum(count => count.sent)
  lost = counts.sum(count => count.lost)
  rows + [["total", sent.with_commas(), lost.with_commas()]]
}

fn machines(run: Simulation) -> List<Row> {
  var rows: List<Row> = [["machine", "state", "sent", "received", "advertises", "holds"]]
  for machine, line in run.network.lines {
    rows.push([
      name(run, machine),
      if run.network.is_up(machine) { "up" } else { "down" },
      size(line.sent),
      size(line.received),
      run.scenario.directories.find(machine)
          .map(at => label(run, run.cluster.directories[at].newest))
        else "-",
      run.scenario.holders.find(machine).map(at => shelf(run, run.cluster.holders[at].copies))
        else "-",
    ])
  }

  rows
}

fn shelf(run: Simulation, copies: Map<Version, List<Piece>>) -> Text {
  if copies.is_empty() { return "nothing" }
  copies
    .map((version, pieces) => {
      if pieces.size == version.piece_count { return label(run, version.tag) }
      "{size(bytes_in(pieces))} of {label(run, version.tag)}"
    })
    .join(", ")
}

fn label(run: Simulation, tag: Tag) -> Text {
  if tag == no_version.tag { return "nothing" }
  :write(title, _) = run.errands[tag.writer].work else panic("only a write makes a tag")
  "{title} ({tag})"
}

fn name(run: Simulation, machine: Size) -> Text { run.scenario.machines[machine].name }

fn bytes_in(pieces: [Piece]) -> Int { pieces.sum(piece => piece.size) }

fn size(bytes: Int) -> Text { printf.format_size(bytes, :decimal) }

// Hours, minutes and whole seconds since the start.
fn clock(elapsed: Duration) -> Text {
  seconds = elapsed.seconds()
  "{seconds / 3600}:{(seconds / 60 % 60).zero_pad(2)}:{(seconds % 60).zero_pad(2)}"
}

// As a scenario would put it: 1h30m, and not 1h30m0s.
fn duration(length: Duration) -> Text {
  time.format_duration(length).replace("m0s", "m").replace("h0m", "h")
}

expect clock(100h + 61900ms) == "100:01:01"
expect [0s, 10s, 10m, 90m, 2h, 2h + 5s].map(duration) == ["0s", "10s", "10m", "1h30m", "2h", "2h5s"]
