// Plays drawn scenarios, and checks what's printed against the scenario, against itself and against
// the rules in NOTES.md. The checks see only the scenario and the report's text.
import random
import ./printed { Amount, Label, Line, Report, nothing }
import ./scenario
import ./simulation
import ./stories { Plot, Story, Weather }

fn play(text: Str) -> Text { render(simulation.run(scenario.parse(text))) }

// A check that fails shows its scenario in the log, with a semicolon for each line break.
fn for_stories(seed: u32, weather: Weather, plot: Plot, check: fn(Story, Report)) {
  var rng = random.new(seed)
  for _ in 0..50 {
    story = stories.draw(edit rng, weather, plot)
    Log.line("{story.text.lines().join("; ")}")
    check(story, printed.parse(play(story.text)))
  }
}

// --- The report agrees with itself, and with the scenario ---

// Each job starts on time unless its machine is down, and ends once.
fn check_timeline(story: Story, report: Report) {
  expect report.timeline.map(line => line.seconds).is_sorted()
  var due = List<(Int, Text, Text?)>(), down = Set<Text>(), running = Map<Text, Int>()
  var repairs_due = List<(Int, Text)>()
  for line in report.timeline {
    match line.event {
      :starts(title) | :cannot_start(title) => {
        expect down.has(line.machine) == (line.event is :cannot_start(_))
        due.push((line.seconds, line.machine, title))
        if line.event is :starts(_) { running.increment(line.machine) }
        if line.event is :starts(some(written)) {
          expect line.size is some(size) and size.allows(story.size_of(written))
        }
      }
      :starts_repair | :cannot_start_repair | :is_still_repairing => {
        expect down.has(line.machine) == (line.event is :cannot_start_repair)
        repairs_due.push((line.seconds, line.machine))
        if line.event is :starts_repair { running.increment(line.machine) }
        if line.event is :is_still_repairing { expect running[line.machine] > 0 }
      }
      :has_read(_)
          | :has_published(_, _)
          | :finds_safe(_, _)
          | :has_repaired(_, _)
          | :cannot_repair(_)
          | :stops_repairing(_, _)
          | :is_replaced(_, _)
          | :gives_up(_)
          | :is_interrupted(_) => {
        expect down.has(line.machine) == (line.event is :is_interrupted(_))
        running[line.machine] -= 1
        expect running[line.machine] >= 0
      }
      :crashes(_) => down.add(line.machine)
      :restarts => expect down.swap_remove(line.machine)
      :discards(_) | :has_no_room(_) => expect not down.has(line.machine)
    }
  }

  expect due
    == story.jobs.sorted_by(job => job.seconds).map(job => (job.seconds, job.machine, job.title))
  expect repairs_due == story.repairs.sorted_by(repair => repair.0)
  expect running.values().all(count => count == 0)
  expect report.machines.map(each => (each.name, each.is_up, each.advertises is not none))
    == story.relatives.map(each => (each.name, not down.has(each.name), each.is_directory))
}

// The table of reads has a row for each read that the timeline starts, and ends it the same way.
fn check_table_of_reads(report: Report) {
  starts = report.timeline.filter(line => line.event is :starts(none))
  expect report.reads.map(row => (row.began, row.reader))
    == starts.map(line => (line.seconds, line.machine))

  var lines = copy report.timeline
  for row in report.reads {
    at = lines.find_where(line => {
      (line.seconds, line.machine) == (row.ended, row.reader) and match line.event {
        :has_read(version) => row.version == version
        :gives_up(phase) | :is_interrupted(phase) =>
          row.version is none and phase is "asking" | "confirming" | "downloading"
        else => false
      }
    })

    _ = lines.remove(at else panic("the timeline doesn't end the read by {row.reader}"))
  }

  expect not lines.any(line => line.event is :has_read(_))
}

test "the report's parts agree with each other, and with the scenario" (
  seed: u32,
  weather: Weather,
) {
  for_stories(seed, weather, :plain, (story, report) => {
    directories = story.directories().size
    expect report.heading
      == "Directories: {directories / 2 + 1} of {directories} must agree. "
        + "Holders: each version goes to {story.failures + 1} of {story.holders().size}."
    check_timeline(story, report)
    check_table_of_reads(report)
  })
}

fn add_up(amounts: [Amount]) -> Amount {
  Amount { least: amounts.sum(each => each.least), most: amounts.sum(each => each.most) }
}

fn check_totals(story: Story, report: Report) {
  expect report.bytes.keys() == [
    "video uploaded",
    "video downloaded",
    "directory messages",
    "other holder messages",
    "total",
  ]
  kinds = report.bytes.values()[..4]
  total = report.bytes["total"]
  expect (kinds.sum(kind => kind.sent), kinds.sum(kind => kind.lost)) == (total.sent, total.lost)
  expect kinds.all(kind => 0 <= kind.lost <= kind.sent)
  if not story.loses_messages and report.timeline.all(line => line.event is not :crashes(_)) {
    expect total.lost == 0
  }

  expect add_up(report.machines.map(each => each.sent)).allows(total.sent)
  expect add_up(report.machines.map(each => each.received)).allows(total.sent - total.lost)
  expect add_up(report.reads.map(row => row.moved)).allows(report.bytes["video downloaded"].sent)
}

// The totals could agree and all be too low, so they're also held to what must have moved.
fn check_nothing_moves_free(story: Story, report: Report) {
  shipped = shipments(story, report)
  uploads = report.bytes["video uploaded"]
  expect uploads.sent - uploads.lost >= shipped.sum(shipment => shipment.bytes)
  for machine in report.machines {
    fetched = report.reads
      .filter(row => row.reader == machine.name)
      .filter_map(row => row.version)
      .filter(version => version != nothing and not kept_from(report, machine.name, 0).has(version))
      .sum(version => story.size_of(version.title))
    expect machine.received.most
      >= fetched + shipped.filter(each => each.to == machine.name).sum(each => each.bytes)
    expect machine.sent.most
      >= shipped.filter(each => each.from == machine.name).sum(each => each.bytes)
  }
}

// All that a holder shows was sent to it, unless it wrote that itself. A part is whole megabytes.
fn check_shelves(story: Story, report: Report) {
  starts = starts_in(report)
  var all_held = 0
  for machine in report.machines {
    var held = machine.holds_whole.map(version => (version, story.size_of(version.title)))
    for (version, part) in machine.holds_part {
      bytes = part.least.round_up(1_000_000)
      expect part.allows(bytes) and 0 < bytes < story.size_of(version.title)
      held.push((version, bytes))
    }

    held.retain(((version, _)) => report.timeline[starts[version.job]].machine != machine.name)
    sent_here = held.sum(((_, bytes)) => bytes)
    expect machine.received.most >= sent_here
    all_held += sent_here
  }

  uploads = report.bytes["video uploaded"]
  expect uploads.sent - uploads.lost >= all_held
}

test "the byte counts agree by kind, by machine and by read" (seed: u32, weather: Weather) {
  for_stories(seed, weather, :plain, (story, report) => {
    check_totals(story, report)
    check_nothing_moves_free(story, report)
    check_shelves(story, report)
  })
}

// --- Rules 1 to 4: versions and copies ---

// The version that a job has just ended with.
fn result_of(line: Line) -> Label? {
  match line.event {
    :has_read(version) | :has_published(version, _) | :is_replaced(version, _) => version
    else => none
  }
}

// Where each job starts in the timeline. A tag has its job's number.
fn starts_in(report: Report) -> List<Int> {
  List
    .filled_by(report.timeline.size, at => at)
    .filter(at => report.timeline[at].event is :starts(_) | :starts_repair)
}

fn advertised(report: Report) -> List<Label> { report.machines.filter_map(each => each.advertises) }

fn is_published(report: Report, version: Label) -> Bool {
  2 * advertised(report).count(each => each >= version) > advertised(report).size
}

// What a holder still has all of at the end, and what it discards from this line on.
fn kept_from(report: Report, holder: Str, from: Int) -> List<Label> {
  report.machine(holder).holds_whole + report.timeline[from..].filter_map(line => {
    if line.machine == holder and line.event is :discards(version) { some(version) } else { none }
  })
}

// Rule 1. Whatever was published, read or advertised was on enough holders, and the newest still
// is.
fn check_enough_copies(story: Story, report: Report) {
  var announced = advertised(report) + report.reads.filter_map(row => row.version)
  for line in report.timeline {
    if line.event is :has_published(version, named) {
      expect Set.of(named).size == story.failures + 1 == named.size
      expect named.all(
        name => story.holders().has(name) and kept_from(report, name, 0).has(version)
      )
      announced.push(version)
    }
  }

  announced.retain(version => version != nothing)
  for version in announced {
    expect story.holders().count(name => kept_from(report, name, 0).has(version)) > story.failures
  }

  if announced.max() is some(newest) {
    expect report.machines.count(each => each.holds_whole.has(newest)) > story.failures
  }
}

// Rule 2. Times are rounded, so it's the order of the lines that says which job ended first.
fn check_nothing_goes_back(report: Report) {
  var newest = nothing, reads_begun = 0, jobs_begun = 0
  for line in report.timeline {
    if result_of(line) is some(version) {
      expect is_published(report, version)
      newest = max(newest, version)
    }

    if line.event is :is_replaced(version, newer) | :stops_repairing(version, newer) {
      expect newer > version and is_published(report, newer)
    }

    if line.event is :finds_safe(version, _) | :has_repaired(version, _) | :cannot_repair(version) {
      expect is_published(report, version)
      newest = max(newest, version)
    }

    if line.event is :starts_repair { jobs_begun += 1 }
    :starts(title) = line.event else continue
    if title is none {
      if report.reads[reads_begun].version is some(version) { expect version >= newest }
      reads_begun += 1
    } else {
      written =
        report.timeline.filter_map(each => result_of(each)).filter(each => each.title == title)
      expect written.all(version => version.job == jobs_begun and version > newest)
    }

    jobs_begun += 1
  }
}

// Rule 3. The newer version's writer must have begun by then, and the discarded one stays gone.
fn check_discards(report: Report) {
  starts = starts_in(report)
  for at, line in report.timeline {
    :discards(version) = line.event else continue
    expect kept_from(report, line.machine, at).any(newer => {
      newer > version and starts[newer.job] < at and is_published(report, newer)
    })

    holder = report.machine(line.machine)
    expect holder.holds_whole.any(newer => newer > version)
    expect not kept_from(report, line.machine, at + 1).has(version)
    expect holder.holds_part.all(((part, _)) => part != version)
  }
}

// Rule 4. Each version that's read is one writer's, and all of it was fetched.
fn check_reads_are_whole(story: Story, report: Report) {
  starts = starts_in(report)
  for at, line in report.timeline {
    if line.event is :has_read(version) and version != nothing {
      expect starts[version.job] < at
      expect report.timeline[starts[version.job]].event == :starts(version.title)
    }
  }

  for row in report.reads {
    if row.version is some(version) and version != nothing {
      has_own_copy = kept_from(report, row.reader, 0).has(version)
      expect has_own_copy or row.moved.most >= story.size_of(version.title)
    }
  }
}

fn check_rules_1_to_4(story: Story, report: Report) {
  check_enough_copies(story, report)
  check_nothing_goes_back(report)
  check_discards(report)
  check_reads_are_whole(story, report)
}

test "whatever fails, the versions and holders in the report keep rules 1 to 4" (
  seed: u32,
  weather: Weather,
) {
  for_stories(seed, weather, :plain, check_rules_1_to_4)
}

test "repairs leave the report in order, and keep rules 1 to 4" (seed: u32, weather: Weather) {
  for_stories(seed, weather, :with_repairs, (story, report) => {
    check_timeline(story, report)
    check_table_of_reads(report)
    check_rules_1_to_4(story, report)
  })
}

test "holders with little space leave the report in order, and keep rules 1 to 5" (
  seed: u32,
  weather: Weather,
) {
  for_stories(seed, weather, :with_limited_space, (story, report) => {
    check_timeline(story, report)
    check_table_of_reads(report)
    check_rules_1_to_4(story, report)
    check_reads_finish(story, report)
  })
}

// --- Rules 5 and 7: jobs finish ---

// The machines that were down at any time from one second to another.
fn down_between(report: Report, from: Int, to: Int) -> Set<Text> {
  var down = Set<Text>()
  for line in report.timeline {
    if line.event is :crashes(_) and line.seconds <= to { down.add(line.machine) }
    if line.event is :restarts and line.seconds < from { down.swap_remove(line.machine) }
  }

  down
}

fn has_majority_up(story: Story, down: Set<Text>) -> Bool {
  2 * story.directories().count(name => not down.has(name)) > story.directories().size
}

fn check_reads_finish(story: Story, report: Report) {
  if story.loses_messages { return }
  for row in report.reads {
    down = down_between(report, row.began, row.ended)
    holders_down = story.holders().count(name => down.has(name))
    if has_majority_up(story, down)
        and holders_down <= story.failures
        and not down.has(row.reader) {
      expect row.version is not none
    }
  }
}

test "rule 5: with any patience, a read finishes unless too much was down while it ran" (
  seed: u32,
) {
  for_stories(seed, :stormy, :plain, check_reads_finish)
}

// When the first of a machine's jobs began, of those that never finished.
fn first_failure_began(report: Report, machine: Str) -> Int {
  finished = report.timeline.filter_map(line => match line.event {
    :has_published(version, _) | :is_replaced(version, _) => some(version.title)
    else => none
  })

  writes = report.timeline.filter(line => {
    line.machine == machine and line.event is :starts(some(title)) and not finished.has(title)
  })

  reads = report.reads.filter(row => row.reader == machine and row.version is none)
  (writes.map(line => line.seconds) + reads.map(row => row.began)).min()
    else panic("every job on {machine} finished")
}

test "rule 7: with any patience, a write doesn't give up while enough machines stay up" (
  seed: u32,
) {
  for_stories(seed, :stormy, :plain, (story, report) => {
    if story.loses_messages { return }
    for line in report.timeline {
      :gives_up(phase) = line.event else continue
      down = down_between(report, first_failure_began(report, line.machine), line.seconds)
      holders_up = story.holders().count(name => not down.has(name))
      if has_majority_up(story, down) and holders_up > story.failures {
        expect phase == "downloading"
      }
    }
  })
}

// --- Rule 6: just enough moves ---

// A whole copy of a video that a write had to send from one machine to another.
data Shipment { from: Text, to: Text, bytes: Int }

fn shipments(story: Story, report: Report) -> List<Shipment> {
  report.timeline.flat_map(line => {
    :has_published(version, named) = line.event else return List<Shipment>()
    named
      .filter(name => name != line.machine)
      .map(to => Shipment { from: line.machine, to, bytes: story.size_of(version.title) })
  })
}

test "rule 6: when nothing fails, a read moves one copy, or none if it has its own" (seed: u32) {
  for_stories(seed, :calm, :plain, (story, report) => {
    var downloaded = 0
    for row in report.reads {
      version = row.version else panic("a read didn't finish")
      needs_none = version == nothing or kept_from(report, row.reader, 0).has(version)
      bytes = if needs_none { 0 } else { story.size_of(version.title) }
      expect row.moved.allows(bytes)
      downloaded += bytes
    }

    expect report.bytes["video downloaded"].sent == downloaded
  })
}

test "rule 6: when nothing fails, a read moves at most one copy, however full the holders are" (
  seed: u32,
) {
  for_stories(seed, :calm, :with_limited_space, (story, report) => {
    for row in report.reads {
      version = row.version else panic("a read didn't finish")
      expect row.moved.allows(0) or row.moved.allows(story.size_of(version.title))
    }
  })
}

test "rule 6: when nothing fails, a write moves just enough copies, and only the last is kept" (
  seed: u32,
) {
  for_stories(seed, :calm, :plain, (story, report) => {
    expect report.timeline.all(line => line.event is not :gives_up(_))
    needed = shipments(story, report).sum(shipment => shipment.bytes)
    cut_short = report.timeline.sum(line => {
      if line.event is :is_replaced(version, _) { story.size_of(version.title) } else { 0 }
    })

    uploaded = report.bytes["video uploaded"].sent
    expect needed <= uploaded <= needed + (story.failures + 1) * cut_short

    newest = report.timeline.filter_map(line => result_of(line)).max() else nothing
    expect report.machines.flat_map(each => each.holds_whole)
      == List.filled(if newest == nothing { 0 } else { Size(story.failures + 1) }, newest)
    expect report.machines.all(each => each.holds_part.is_empty())
  })
}

test "rule 6: when nothing fails, a directory gets only a few small messages" (seed: u32) {
  for_stories(seed, :calm, :plain, (story, report) => {
    // A round is two messages, and one of them may name a holder for each copy.
    least = 2 * 48
    most = least + 4 * (story.failures + 1)
    rounds = report.timeline.sum(line => {
      // A write that's replaced asks, but never advertises.
      count = if line.event is :is_replaced(_, _) {
        1
      } else if result_of(line) is none {
        0
      } else {
        2
      }

      count * story.directories().count(name => name != line.machine)
    })

    // Each write but the first may catch another's record on its way, and have to confirm it.
    confirmations = max(story.jobs.count(job => job.title is not none) - 1, 0)
    most_rounds = rounds + confirmations * story.directories().size
    expect rounds * least <= report.bytes["directory messages"].sent <= most_rounds * most
    for each in story.relatives {
      if not each.is_holder and story.jobs.all(job => job.machine != each.name) {
        machine = report.machine(each.name)
        expect machine.sent.least + machine.received.least
          <= (story.jobs.size * 2 + confirmations) * most
      }
    }
  })
}

test "rule 6: when nothing fails, repairs move no video" (seed: u32) {
  for_stories(seed, :calm, :with_repairs, (story, report) => {
    expect report.timeline.all(
      line => line.event is not :has_repaired(_, _) | :cannot_repair(_) | :gives_up(_)
    )
    check_totals(story, report)
    newest = report.timeline.filter_map(line => result_of(line)).max() else nothing
    expect report.machines.flat_map(each => each.holds_whole)
      == List.filled(if newest == nothing { 0 } else { Size(story.failures + 1) }, newest)
  })
}

// --- Rule 8: crashes during cleanup ---

// At this line, the holder had some of one version, and came to have all of a newer published one
// that had been begun by then.
fn had_something_to_discard(report: Report, holder: Str, at: Int) -> Bool {
  starts = starts_in(report)
  had = (
    kept_from(report, holder, at) + report.machine(holder).holds_part.map(((part, _)) => part)
  ).filter(version => starts[version.job] < at)
  had.any(newer => is_published(report, newer) and had.any(older => older < newer))
}

test "rule 8: a crash during cleanup strikes only when there's something to discard" (seed: u32) {
  for_stories(seed, :stormy, :plain, (story, report) => {
    for at, line in report.timeline {
      if line.event != :crashes("cleanup") { continue }

      // A machine that has started a job may be bringing the news to any holder.
      has_job =
        report.timeline[..at].any(each => each.machine == line.machine and each.event is :starts(_))
      concerned = story.holders().filter(name => has_job or name == line.machine)
      expect concerned.any(name => had_something_to_discard(report, name, at))
    }
  })
}

// --- Rule 10: repairs ---

test "rule 10: a repair names enough holders, and a later read needs just one of them" (seed: u32) {
  for_stories(seed, :stormy, :with_repairs, (story, report) => {
    for line in report.timeline {
      (:finds_safe(version, named) | :has_repaired(version, named)) = line.event else continue
      if version == nothing { continue }
      expect story.holders().filter(name => named.has(name)) == named
      expect named.size > story.failures
      expect named.all(name => kept_from(report, name, 0).has(version))

      // Otherwise a read might find a newer version, with other holders.
      if story.loses_messages or advertised(report).max() != version { continue }
      for row in report.reads.filter(row => row.began > line.seconds) {
        down = down_between(report, row.began, row.ended)
        if has_majority_up(story, down)
            and named.any(name => not down.has(name))
            and not down.has(row.reader) {
          expect row.version == version
        }
      }
    }
  })
}

// --- Rules 11 and 12: limited space ---

fn room_for(story: Story, versions: [Label]) -> Int {
  Set.of(versions).keys().sum(version => story.size_of(version.title).round_up(1_000_000))
}

// What a holder still has any of at the end, and what it discards from this line on.
fn had_from(report: Report, holder: Str, from: Int) -> List<Label> {
  kept_from(report, holder, from) + report.machine(holder).holds_part.map(((part, _)) => part)
}

// The report doesn't say when a first piece arrives. But a holder that a job has named has had
// its version since then, and no holder has one whose write hasn't begun.
test "rules 11 and 12: what a holder has fits, and what it turns away might not" (
  seed: u32,
  weather: Weather,
) {
  for_stories(seed, weather, :with_limited_space, (story, report) => {
    starts = starts_in(report)
    var named = Set<(Text, Label)>(), turned_away = Set<(Text, Label)>()
    for at, line in report.timeline {
      if line.event is :has_published(version, holders) | :has_repaired(version, holders) {
        for name in holders { named.add((name, version)) }
      }

      for name, space in story.spaces {
        at_least = had_from(report, name, at).filter(version => named.has((name, version)))
        expect room_for(story, at_least) <= space
      }

      :has_no_room(version) = line.event else continue
      at_most = had_from(report, line.machine, at).filter(other => starts[other.job] < at)
      expect room_for(story, at_most + [version]) > story.spaces[line.machine]
      expect not named.has((line.machine, version))
      expect not turned_away.has((line.machine, version))
      turned_away.add((line.machine, version))
    }

    for name, space in story.spaces {
      expect room_for(story, had_from(report, name, report.timeline.size)) <= space
    }
  })
}

test "space that's never used up changes nothing in the report" (seed: u32, weather: Weather) {
  var rng = random.new(seed)
  for _ in 0..20 {
    story = stories.draw(edit rng, weather, :with_repairs)
    enough = max(story.jobs.sum(job => job.size.round_up(1_000_000)), 1_000_000)
    limited = story.text.replace(" holder\n", " holder space {enough}B\n")
    expect play(limited) == play(story.text)
  }
}

// --- The stories are eventful ---

fn many_reports(weather: Weather, plot: Plot) -> Text {
  var rng = random.new(0), text = ""
  for _ in 0..1000 { text += play(stories.draw(edit rng, weather, plot).text) }
  text
}

// Or else the tests above could pass because little happens in them.
test "the drawn scenarios reach every kind of line" {
  text = many_reports(:stormy, :plain)
  for phase in ["asking", "uploading", "advertising", "confirming", "downloading"] {
    expect text.contains("gives up {phase}") and text.contains("interrupted while {phase}")
  }

  for words in [
    "has replaced it", "discards", "can't read", "can't write", "restarts", "B of cut",
  ] {
    expect text.contains(words)
  }
}

test "the drawn repairs reach every kind of line" {
  text = many_reports(:stormy, :with_repairs)
  for words in [
    "and can't repair",
    "is still repairing",
    "has nothing to repair",
    "safe, held by",
    "has repaired",
    "no whole copy answers",
    "too few holders answer",
    "stops repairing",
    "interrupted while checking cut",
  ] {
    expect text.contains(words)
  }

  expect not text.contains("gives up checking")
}

test "the drawn spaces often have a holder make room, or have none" {
  text = many_reports(:calm, :with_limited_space)
  expect text.count("to make room") > 20 and text.count("has no room") > 20
}
