// Plays drawn scenarios, and checks what's printed against the scenario, against itself and against
// the rules in NOTES.md. The checks see only the scenario and the report's text.
import random
import ./printed { Label, Line, Report, nothing }
import ./scenario
import ./simulation
import ./stories { Story, Weather }

// If a check fails, the last scenario in the log is the one to give to `quorums run`.
fn for_stories(seed: u32, weather: Weather, check: fn(Story, Report)) {
  var rng = random.new(seed)
  for _ in 0..10 {
    story = stories.draw(edit rng, weather)
    Log.line("{story.text}")
    check(story, printed.parse(render(simulation.run(scenario.parse(story.text)))))
  }
}

// Each job starts on time unless its machine is down, and ends once.
fn check_timeline(story: Story, report: Report) {
  expect report.timeline.map(line => line.seconds).is_sorted()
  var due = List<(Int, Text, Text?)>(), down = Set<Text>(), running = Map<Text, Int>()
  for line in report.timeline {
    match line.event {
      :starts(title) | :cannot_start(title) => {
        expect down.has(line.machine) == (line.event is :cannot_start(_))
        due.push((line.seconds, line.machine, title))
        if line.event is :starts(_) { running.increment(line.machine) }
      }
      :has_read(_)
          | :has_published(_, _)
          | :is_replaced(_, _)
          | :gives_up(_)
          | :is_interrupted(_) => {
        expect down.has(line.machine) == (line.event is :is_interrupted(_))
        running[line.machine] -= 1
        expect running[line.machine] >= 0
      }
      :crashes => down.add(line.machine)
      :restarts => expect down.swap_remove(line.machine)
      :discards(_) => expect not down.has(line.machine)
    }
  }

  expect due
    == story.jobs.sorted_by(job => job.seconds).map(job => (job.seconds, job.machine, job.title))
  expect running.values().all(count => count == 0)
  expect report.machines.map(each => (each.name, each.is_up, each.advertises is not none))
    == story.relatives.map(each => (each.name, not down.has(each.name), each.is_directory))
}

// The table of reads has a row for each read that the timeline starts, and ends it the same way.
fn check_table_of_reads(report: Report) {
  starts = report.timeline.filter(line => line.event is :starts(none))
  expect report.reads.map(row => (row.began, row.reader))
    == starts.map(line => (line.seconds, line.machine))

  var lines = copy report.timeline
  for row in report.reads {
    at = lines.find_where(line => {
      (line.seconds, line.machine) == (row.ended, row.reader) and match line.event {
        :has_read(version) => row.version == version
        :gives_up(phase) | :is_interrupted(phase) =>
          row.version is none and phase is "asking" | "confirming" | "downloading"
        else => false
      }
    })

    _ = lines.remove(at else panic("the timeline doesn't end the read by {row.reader}"))
  }

  expect not lines.any(line => line.event is :has_read(_))
}

test "the report's parts agree with each other, and with the scenario" (
  seed: u32,
  weather: Weather,
) {
  for_stories(seed, weather, (story, report) => {
    directories = story.directories().size
    expect report.heading
      == "Directories: {directories / 2 + 1} of {directories} must agree. "
        + "Holders: each version goes to {story.failures + 1} of {story.holders().size}."
    check_timeline(story, report)
    check_table_of_reads(report)
  })
}
