// A scenario says which machines there are, and what happens to them when. README.md has the
// format.
import settings
import time
import ./protocol { Layout }

// These ranges keep a run's memory modest, and its clock far from the end of a Duration's range.
pub type VideoSize = Int where 1 <= it <= 1_000_000_000_000
pub type Space = Int where 1_000_000 <= it <= 100_000_000_000_000
pub type Speed = Int where it >= 1000  // bytes a second, in each direction

table Span | shortest: Duration | longest: Duration | words: Str {
  any_time | 0s                 | 3650 * 24h        | "0s to 3650d"
  period   | 1h                 | 3650 * 24h        | "1h to 3650d"
  patience | 0s                 | 7 * 24h           | "0s to 7d"
  latency  | 0s                 | 1h                | "0s to 1h"
}

// Only a holder can have a limit on its space.
pub data Machine { name: Text, speed: Speed, space: Space? = none }

// The moments at which a crash can be made to strike.
pub type Stage = upload | advertising | download | cleanup

// With no stage it strikes at once, and with no downtime the machine never comes back.
pub data Crash { stage: Stage? = none, downtime: Duration? = none }

pub type Work = write(Text, VideoSize) | read | repair

pub type Action = start(Work) | crash(Crash)

pub data Step { time: Duration, machine: Size, action: Action }

pub data Conditions {
  latency: Duration = 50ms,
  loss: F64 = 0.0,
  repeats: F64 = 0.0,
  seed: Int = 0,
  // A job gives up when it has waited this long without getting anywhere. It first asks every
  // holder that could help.
  patience: Duration = 1h,
}

pub type Scenario {
  pub readonly machines: List<Machine> = [],
  // The machine that each directory is on, and each holder.
  pub readonly directories: List<Size> = [],
  pub readonly holders: List<Size> = [],
  pub readonly failures: Size = 1,
  pub readonly conditions: Conditions = Conditions {},
  pub readonly steps: List<Step> = [],
}

pub data Mistake { message: Text }

pub fn Scenario.layout(self) -> Layout {
  Layout { directories: @directories.size, holders: @holders.size, failures: @failures }
}

pub fn parse(text: Str) -> Scenario {
  var scenario = Scenario {}
  for index, line in text.lines() {
    scenario.add_line(line.cut('#').0.words().list()) catch e {
      fail Mistake { message: "line {index + 1}: {e.message}" }
    }
  }

  if scenario.directories.is_empty() { fail Mistake { message: "no machine is a directory" } }
  if scenario.holders.size <= scenario.failures {
    fail Mistake {
      message: "to survive {scenario.failures.with_noun("failure", "failures")} takes "
        + "{(scenario.failures + 1).with_noun("holder", "holders")}, not {scenario.holders.size}",
    }
  }

  scenario
}

fn Scenario.add_line(edit self, words: [Str]) {
  match words {
    [] => {}
    ["machine", name, speed, .., "space", size] =>
      @add_machine(name, speed, roles: words[3..words.size - 2], space: parse_space(size))
    ["machine", name, speed, ..] => @add_machine(name, speed, roles: words[3..], space: none)
    ["at", when, name, ..] => @add_steps(when, name, words[3..])
    ["survive", word] =>
      @failures = parse_count(word) else fail expected("a count of failures", word)
    ["latency", word] => @conditions.latency = parse_time(word, :latency)
    ["patience", word] => @conditions.patience = parse_time(word, :patience)
    ["loss", word] => @conditions.loss = parse_percentage(word)
    ["repeats", word] => @conditions.repeats = parse_percentage(word)
    ["seed", word] => @conditions.seed = word.to_int() else fail expected("a whole number", word)
    else => fail expected(
      "machine NAME SPEED, at TIME NAME ACTION, or a setting and its value",
      words.join(" "),
    )
  }
}

fn Scenario.add_machine(edit self, name: Str, speed: Str, roles: [Str], space: Space?) {
  if @machines.any(each => each.name == name) { fail expected("a new machine's name", name) }
  if roles.first_where(role => role != "directory" and role != "holder") is some(role) {
    fail expected("directory or holder", role)
  }

  if space is not none and not roles.has("holder") {
    fail expected("a holder, as only those have space", name)
  }

  if roles.has("directory") { @directories.push(@machines.size) }
  if roles.has("holder") { @holders.push(@machines.size) }
  @machines.push(Machine {
    name,
    speed: parse_speed(speed) else fail expected("a speed in bytes (B), of at least 1kB/s", speed),
    space,
  })
}

fn Scenario.add_steps(edit self, when: Str, name: Str, action: [Str]) {
  var due = parse_time(when, :any_time)
  machine = @machines.find_where(each => each.name == name)
    else fail expected("a machine from an earlier line", name)
  ["repairs", "every", how_often, "until", how_long] =
    action else return @steps.push(Step { time: due, machine, action: parse_action(action) })

  period = parse_time(how_often, :period)
  end = parse_time(how_long, :any_time)
  if end < due { fail expected("an end no earlier than {when}", how_long) }
  while due <= end {
    @steps.push(Step { time: due, machine, action: :start(:repair) })
    due += period
  }
}

fn parse_action(words: [Str]) -> Action {
  match words {
    ["reads"] => :start(:read)
    ["repairs"] => :start(:repair)
    ["writes", title, size] =>
      :start(:write(title, parse_size(size) else fail expected("a size from 1B to 1TB", size)))
    ["crashes"] => :crash(Crash {})
    ["crashes", "for", downtime] => :crash(Crash { downtime: parse_time(downtime, :any_time) })
    ["crashes", "during", stage] => :crash(Crash { stage: parse_stage(stage) })
    ["crashes", "during", stage, "for", downtime] =>
      :crash(Crash { stage: parse_stage(stage), downtime: parse_time(downtime, :any_time) })
    else => fail expected(
      "reads, writes TITLE SIZE, repairs [every PERIOD until END], "
        + "or crashes [during STAGE] [for TIME]",
      words.join(" "),
    )
  }
}

fn parse_stage(word: Str) -> Stage {
  Stage.from_name(word) else fail expected("upload, advertising, download or cleanup", word)
}

fn parse_count(word: Str) -> Size? { Size.of(try word.to_int()) }

fn parse_size(word: Str) -> VideoSize? {
  VideoSize.of(try settings.SizeBase.decimal.parse_size(word))
}

fn parse_space(word: Str) -> Space {
  if settings.SizeBase.decimal.parse_size(word) is some(bytes) and Space.of(bytes) is some(space) {
    return space
  }

  fail expected("a size from 1MB to 100TB", word)
}

fn parse_speed(word: Str) -> Speed? {
  // Lines are sold in bits, as in 8Mb/s, which parse_size would take for bytes.
  if word.ends_with("b/s") { return none }
  Speed.of(try settings.SizeBase.decimal.parse_size(try word.strip_suffix("/s")))
}

fn parse_time(word: Str, span: Span) -> Duration {
  if time.parse_duration(word) is some(length) and span.shortest <= length <= span.longest {
    return length
  }

  fail expected("a time from {span.words}", word)
}

fn parse_percentage(word: Str) -> F64 {
  if word.strip_suffix("%")?.to_float() is some(percent) and 0.0 <= percent <= 100.0 {
    return percent / 100.0
  }

  fail expected("a percentage from 0% to 100%", word)
}

fn expected(what: Str, found: Str) -> Mistake {
  Mistake { message: "expected {what}, but found \"{found}\"" }
}
