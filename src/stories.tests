// Draws small scenarios for tests. Unlike `invent`, it goes to the extremes: lines and latencies
// that are slower than a cleanup, no patience, steps at the same moment, and too many failures.
import random

pub data Relative { name: Text, is_directory: Bool, is_holder: Bool }

// A write has a title, which no other has.
pub data Job { seconds: Int, machine: Text, title: Text?, size: Int }

// A scenario's text, and what it says. Tests don't ask the program's own parser for that.
pub data Story {
  text: Text,
  failures: Int,
  loses_messages: Bool,
  relatives: List<Relative>,
  jobs: List<Job>,
  // When each repair is due, and on which machine.
  repairs: List<(Int, Text)> = [],
  // The bytes of space on each holder that has a limit.
  spaces: Map<Text, Int> = Map(),
}

// In calm weather nothing fails: no machine crashes, and each message arrives once.
pub type Weather = calm | stormy

// What a story has besides reads and writes. Half of those with limited space have repairs too.
pub type Plot = plain | with_repairs | with_limited_space

pub fn Story.directories(self) -> List<Text> {
  @relatives.filter(each => each.is_directory).map(each => each.name)
}

pub fn Story.holders(self) -> List<Text> {
  @relatives.filter(each => each.is_holder).map(each => each.name)
}

pub fn Story.size_of(self, title: Str) -> Int {
  @jobs.first_where(job => job.title == title)?.size else panic("nobody wrote {title}")
}

pub fn draw(edit rng: random.Rng, weather: Weather, plot: Plot) -> Story {
  var story = draw_plain(edit rng, weather)
  match plot {
    :plain => {}
    :with_repairs => story.add_repairs(edit rng, weather)
    :with_limited_space => {
      if rng.chance(0.5) { story.add_repairs(edit rng, weather) }
      story.add_spaces(edit rng)
    }
  }

  story
}

fn draw_plain(edit rng: random.Rng, weather: Weather) -> Story {
  relatives = draw_relatives(edit rng)
  failures = rng.below(relatives.count(each => each.is_holder))
  patience = pick(edit rng, [0, 20, 100, 3600])
  loss = if weather is :stormy { pick(edit rng, [0, 0, 0, 5, 30]) } else { 0 }
  repeats = if weather is :stormy { pick(edit rng, [0, 0, 30]) } else { 0 }
  var text = "survive {failures}\npatience {patience}s\nloss {loss}%\nrepeats {repeats}%\n"
  text += "latency {pick(edit rng, [0, 50, 50, 10_000, 600_000, 3_600_000])}ms\n"
  text += "seed {rng.below(1000)}\n"
  for each in relatives {
    text += "machine {each.name} {pick(edit rng, [1, 3, 50, 1000, 1000])}kB/s"
    if each.is_directory { text += " directory" }
    text += if each.is_holder { " holder\n" } else { "\n" }
  }

  // Steps fall on a coarse grid, so that some are at the same time. They're in no order.
  tick = pick(edit rng, [1, 60, 900, 4 * 3600])
  jobs = draw_jobs(edit rng, relatives, tick)
  for job in jobs {
    text += "at {job.seconds}s {job.machine} "
    text += if job.title is some(title) { "writes {title} {job.size}B\n" } else { "reads\n" }
  }

  if weather is :stormy {
    for _ in 0..rng.between(1, 4) { text += draw_crash(edit rng, relatives, tick) }
  }

  Story { text, failures, loses_messages: loss > 0, relatives, jobs }
}

// Adds repairs to a story, some of which recur. In stormy weather, more holders fail too.
fn Story.add_repairs(edit self, edit rng: random.Rng, weather: Weather) {
  tick = (@jobs.map(job => job.seconds).max() else 0) / 10 + pick(edit rng, [1, 60, 900])
  for _ in 0..rng.between(1, 4) {
    machine = pick(edit rng, @relatives).name
    first = tick * rng.below(20)
    period = pick(edit rng, [3600, 4 * 3600])
    count = rng.between(1, 4)
    @text += "at {first}s {machine} repairs"
    @text += if count == 1 {
      "\n"
    } else {
      " every {period}s until {first + (count - 1) * period}s\n"
    }

    for turn in 0..count { @repairs.push((first + turn * period, machine)) }
  }

  if weather is :calm { return }
  for _ in 0..rng.below(3) {
    @text += "at {tick * rng.below(20)}s {pick(edit rng, @holders())} crashes\n"
  }
}

// Limits most of the holders, to anything from no room for a video to room for a few.
fn Story.add_spaces(edit self, edit rng: random.Rng) {
  largest = (@jobs.map(job => job.size).max() else 1).round_up(1_000_000)
  var text = ""
  for line in @text.lines() {
    text += line
    if line.words().list() is ["machine", name, .., "holder"] and rng.chance(0.8) {
      space = 500_000 * rng.between(2, 3 * largest / 500_000)
      @spaces[name] = space
      text += " space {space}B"
    }

    text += "\n"
  }

  @text = text
}

// A machine may have either role, both or neither.
fn draw_relatives(edit rng: random.Rng) -> List<Relative> {
  var relatives = List.filled_by(Size(rng.between(1, 8)), at => {
    Relative { name: "m{at}", is_directory: rng.chance(0.5), is_holder: rng.chance(0.5) }
  })

  relatives[rng.below(relatives.size)].is_directory = true
  relatives[rng.below(relatives.size)].is_holder = true
  relatives
}

fn draw_jobs(edit rng: random.Rng, relatives: [Relative], tick: Int) -> List<Job> {
  // A story of tiny videos lets the small messages show through the report's rounding.
  largest = pick(edit rng, [100, 3_000_000, 12_000_000, 12_000_000])
  List.filled_by(Size(rng.between(0, 12)), at => Job {
    seconds: tick * rng.below(20),
    machine: pick(edit rng, relatives).name,
    title: if rng.chance(0.4) { some("cut-{at}") } else { none },
    size: if rng.chance(0.2) { largest } else { rng.between(1, largest) },
  })
}

fn draw_crash(edit rng: random.Rng, relatives: [Relative], tick: Int) -> Text {
  var line = "at {tick * rng.below(20)}s {pick(edit rng, relatives).name} crashes"
  stages: List<Text> = ["upload", "advertising", "download", "cleanup"]
  if rng.chance(0.6) { line += " during {pick(edit rng, stages)}" }
  if rng.chance(0.6) { line += " for {pick(edit rng, [0, 15, 400, 5 * tick])}s" }
  line + "\n"
}

fn pick<T: Copy>(edit rng: random.Rng, choices: [T]) -> T { choices[rng.below(choices.size)] }
