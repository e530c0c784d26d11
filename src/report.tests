// Plays drawn scenarios, and checks what's printed against the scenario, against itself and against
// the rules in NOTES.md. The checks see only the scenario and the report's text.
import random
import ./printed { Label, Line, Report, nothing }
import ./scenario
import ./simulation
import ./stories { Story, Weather }

// If a check fails, the last scenario in the log is the one to give to `quorums run`.
fn for_stories(seed: u32, weather: Weather, check: fn(Story, Report)) {
  var rng = random.new(seed)
  for _ in 0..50 {
    story = stories.draw(edit rng, weather)
    Log.line("{story.text}")
    check(story, printed.parse(render(simulation.run(scenario.parse(story.text)))))
  }
}

// Each job starts on time unless its machine is down, and ends once.
fn check_timeline(story: Story, report: Report) {
  expect report.timeline.map(line => line.seconds).is_sorted()
  var due = List<(Int, Text, Text?)>(), down = Set<Text>(), running = Map<Text, Int>()
  for line in report.timeline {
    match line.event {
      :starts(title) | :cannot_start(title) => {
        expect down.has(line.machine) == (line.event is :cannot_start(_))
        due.push((line.seconds, line.machine, title))
        if line.event is :starts(_) { running.increment(line.machine) }
      }
      :has_read(_)
          | :has_published(_, _)
          | :is_replaced(_, _)
          | :gives_up(_)
          | :is_interrupted(_) => {
        expect down.has(line.machine) == (line.event is :is_interrupted(_))
        running[line.machine] -= 1
        expect running[line.machine] >= 0
      }
      :crashes => down.add(line.machine)
      :restarts => expect down.swap_remove(line.machine)
      :discards(_) => expect not down.has(line.machine)
    }
  }

  expect due
    == story.jobs.sorted_by(job => job.seconds).map(job => (job.seconds, job.machine, job.title))
  expect running.values().all(count => count == 0)
  expect report.machines.map(each => (each.name, each.is_up, each.advertises is not none))
    == story.relatives.map(each => (each.name, not down.has(each.name), each.is_directory))
}

// The table of reads has a row for each read that the timeline starts, and ends it the same way.
fn check_table_of_reads(report: Report) {
  starts = report.timeline.filter(line => line.event is :starts(none))
  expect report.reads.map(row => (row.began, row.reader))
    == starts.map(line => (line.seconds, line.machine))

  var lines = copy report.timeline
  for row in report.reads {
    at = lines.find_where(line => {
      (line.seconds, line.machine) == (row.ended, row.reader) and match line.event {
        :has_read(version) => row.version == version
        :gives_up(phase) | :is_interrupted(phase) =>
          row.version is none and phase is "asking" | "confirming" | "downloading"
        else => false
      }
    })

    _ = lines.remove(at else panic("the timeline doesn't end the read by {row.reader}"))
  }

  expect not lines.any(line => line.event is :has_read(_))
}

test "the report's parts agree with each other, and with the scenario" (
  seed: u32,
  weather: Weather,
) {
  for_stories(seed, weather, (story, report) => {
    directories = story.directories().size
    expect report.heading
      == "Directories: {directories / 2 + 1} of {directories} must agree. "
        + "Holders: each version goes to {story.failures + 1} of {story.holders().size}."
    check_timeline(story, report)
    check_table_of_reads(report)
  })
}

// The version that a job has just ended with.
fn result_of(line: Line) -> Label? {
  match line.event {
    :has_read(version) | :has_published(version, _) | :is_replaced(version, _) => version
    else => none
  }
}

// Where each job starts in the timeline. A tag has its job's number.
fn starts_in(report: Report) -> List<Int> {
  List
    .filled_by(report.timeline.size, at => at)
    .filter(at => report.timeline[at].event is :starts(_))
}

fn advertised(report: Report) -> List<Label> { report.machines.filter_map(each => each.advertises) }

fn is_published(report: Report, version: Label) -> Bool {
  2 * advertised(report).count(each => each >= version) > advertised(report).size
}

// What a holder still has all of at the end, and what it discards from this line on.
fn kept_from(report: Report, holder: Str, from: Int) -> List<Label> {
  report.machine(holder).holds_whole + report.timeline[from..].filter_map(line => {
    if line.machine == holder and line.event is :discards(version) { some(version) } else { none }
  })
}

// Rule 1. Whatever was published, read or advertised was on enough holders, and the newest still
// is.
fn check_enough_copies(story: Story, report: Report) {
  var announced = advertised(report) + report.reads.filter_map(row => row.version)
  for line in report.timeline {
    if line.event is :has_published(version, named) {
      expect Set.of(named).size == story.failures + 1 == named.size
      expect named.all(
        name => story.holders().has(name) and kept_from(report, name, 0).has(version)
      )
      announced.push(version)
    }
  }

  announced.retain(version => version != nothing)
  for version in announced {
    expect story.holders().count(name => kept_from(report, name, 0).has(version)) > story.failures
  }

  if announced.max() is some(newest) {
    expect report.machines.count(each => each.holds_whole.has(newest)) > story.failures
  }
}

// Rule 2. Times are rounded, so it's the order of the lines that says which job ended first.
fn check_nothing_goes_back(report: Report) {
  var newest = nothing, reads_begun = 0, jobs_begun = 0
  for line in report.timeline {
    if result_of(line) is some(version) {
      expect is_published(report, version)
      newest = max(newest, version)
    }

    :starts(title) = line.event else continue
    if title is none {
      if report.reads[reads_begun].version is some(version) { expect version >= newest }
      reads_begun += 1
    } else {
      written =
        report.timeline.filter_map(each => result_of(each)).filter(each => each.title == title)
      expect written.all(version => version.job == jobs_begun and version > newest)
    }

    jobs_begun += 1
  }
}

// Rule 3. The newer version's writer must have begun by then, and the discarded one stays gone.
fn check_discards(report: Report) {
  starts = starts_in(report)
  for at, line in report.timeline {
    :discards(version) = line.event else continue
    expect kept_from(report, line.machine, at).any(newer => {
      newer > version and starts[newer.job] < at and is_published(report, newer)
    })

    holder = report.machine(line.machine)
    expect holder.holds_whole.any(newer => newer > version)
    expect not kept_from(report, line.machine, at + 1).has(version)
    expect holder.holds_part.all(((part, _)) => part != version)
  }
}

// Rule 4. Each version that's read is one writer's, and all of it was fetched.
fn check_reads_are_whole(story: Story, report: Report) {
  starts = starts_in(report)
  for at, line in report.timeline {
    if line.event is :has_read(version) and version != nothing {
      expect starts[version.job] < at
      expect report.timeline[starts[version.job]].event == :starts(version.title)
    }
  }

  for row in report.reads {
    if row.version is some(version) and version != nothing {
      has_own_copy = kept_from(report, row.reader, 0).has(version)
      expect has_own_copy or row.moved.most >= story.size_of(version.title)
    }
  }
}

test "whatever fails, the versions and holders in the report keep rules 1 to 4" (
  seed: u32,
  weather: Weather,
) {
  for_stories(seed, weather, (story, report) => {
    check_enough_copies(story, report)
    check_nothing_goes_back(report)
    check_discards(report)
    check_reads_are_whole(story, report)
  })
}
