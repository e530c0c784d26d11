// Reads a printed report back, as a user would, so that tests can check it. It calls none of the
// program's code.

// A title and a tag. "nothing" is older than any version.
pub data Label { number: Int, job: Int, title: Text }

pub Label is Ordered

pub const nothing = Label { number: 0, job: 0, title: "nothing" }

// The numbers of bytes that a rounded size, such as 1.5 MB, may stand for.
pub data Amount { least: Int, most: Int }

pub fn Amount.allows(self, bytes: Int) -> Bool { @least <= bytes <= @most }

pub type Event =
  | starts(Text?)  // a read, or a write with this title
  | cannot_start(Text?)
  | has_read(Label)
  | has_published(Label, List<Text>)  // on these holders
  | is_replaced(Label, Label)         // by the second
  | starts_repair
  | cannot_start_repair
  | is_still_repairing
  | finds_safe(Label, List<Text>)  // "nothing" is on no holders
  | has_repaired(Label, List<Text>)
  | cannot_repair(Label)
  | stops_repairing(Label, Label)
  | gives_up(Text)  // in this phase
  | is_interrupted(Text)
  | crashes(Text?)  // during this stage
  | restarts
  | discards(Label)  // in a cleanup, or to make room
  | has_no_room(Label)

// Only the start of a write gives a size.
pub data Line { seconds: Int, machine: Text, event: Event, size: Amount? }

// A read that didn't finish has no version.
pub data Read { began: Int, ended: Int, reader: Text, version: Label?, moved: Amount }

pub data Total { sent: Int, lost: Int }

// A machine that isn't a directory advertises none.
pub data Machine {
  name: Text,
  is_up: Bool,
  sent: Amount,
  received: Amount,
  advertises: Label?,
  holds_whole: List<Label>,
  holds_part: List<(Label, Amount)>,
}

pub data Report {
  heading: Text,
  // Crashes that never struck are left out.
  timeline: List<Line>,
  reads: List<Read>,
  bytes: Map<Text, Total>,
  machines: List<Machine>,
}

pub fn Report.machine(self, name: Str) -> Machine {
  @machines.first_where(each => each.name == name) else panic("no machine is called {name}")
}

pub fn parse(text: Str) -> Report {
  [heading, timeline, reads, bytes, machines] = text.split_text("\n\n") else panic("not 5 parts")
  Report {
    heading,
    timeline: rows(timeline).filter(row => row[0] != "never").map(row => {
      size = if row[2].starts_with("starts to write") { row[2].cut_text(", ").1 } else { none }
      Line {
        seconds: seconds(row[0]),
        machine: row[1],
        event: event(row[2]),
        size: size.map(words => amount(words)),
      }
    }),
    reads: rows(reads).map(row => Read {
      began: seconds(row[0]),
      ended: seconds(row[1]),
      reader: row[2],
      version: if row[3] == "(didn't finish)" { none } else { label(row[3]) },
      moved: amount(row[4]),
    }),
    bytes: Map.of(
      rows(bytes),
      row => (row[0], Total { sent: number(row[1]), lost: number(row[2]) }),
    ),
    machines: rows(machines).map(row => machine(row)),
  }
}

// A section's cells, without its title and headings.
fn rows(section: Str) -> List<List<Text>> {
  section.lines()[2..].map(line => {
    line.split_text("  ").filter(cell => not cell.is_blank()).map(cell => copy cell.trim())
  })
}

fn event(text: Str) -> Event {
  match text.words().list() {
    ["starts", "to", "read"] => :starts(none)
    ["starts", "to", "write", title, _, _] => :starts(copy title.trim_suffix(","))
    ["is", "down,", "and", "can't", "read"] => :cannot_start(none)
    ["is", "down,", "and", "can't", "write", title] => :cannot_start(copy title)
    ["has", "read", ..] => :has_read(label(text.trim_prefix("has read ")))
    ["has", "published", title, tag, "held", "by", ..] =>
      :has_published(label("{title} {tag}"), holders(text))
    ["stops", "uploading", title, tag, "as", new_title, new_tag, "has", "replaced", "it"] =>
      :is_replaced(label("{title} {tag}"), label("{new_title} {new_tag}"))
    ["starts", "to", "repair"] => :starts_repair
    ["is", "down,", "and", "can't", "repair"] => :cannot_start_repair
    ["is", "still", "repairing"] => :is_still_repairing
    ["has", "nothing", "to", "repair"] => :finds_safe(nothing, [])
    ["finds", title, tag, "safe,", "held", "by", ..] =>
      :finds_safe(label("{title} {tag}"), holders(text))
    ["has", "repaired", title, tag, "held", "by", ..] =>
      :has_repaired(label("{title} {tag}"), holders(text))
    ["can't", "repair", title, tag, "as", ..] => :cannot_repair(label("{title} {tag}"))
    ["stops", "repairing", title, tag, "as", new_title, new_tag, "has", "replaced", "it"] =>
      :stops_repairing(label("{title} {tag}"), label("{new_title} {new_tag}"))
    ["gives", "up", phase, ..] => :gives_up(phase)
    ["is", "interrupted", "while", phase, ..] => :is_interrupted(phase)
    ["crashes", "during", stage, ..] => :crashes(copy stage)
    ["crashes", ..] => :crashes(none)
    ["restarts"] => :restarts
    ["discards", title, tag] | ["discards", title, tag, "to", "make", "room"] =>
      :discards(label("{title} {tag}"))
    ["has", "no", "room", "for", title, tag] => :has_no_room(label("{title} {tag}"))
    else => panic("not an event: {text}")
  }
}

fn holders(event: Str) -> List<Text> {
  event.split_text("held by ")[1].split_text(", ").map(name => copy name)
}

fn machine(row: [Text]) -> Machine {
  shelf = row[5].split_text(", ").filter(item => item != "-" and item != "nothing")
  Machine {
    name: row[0],
    is_up: row[1] == "up",
    sent: amount(row[2]),
    received: amount(row[3]),
    advertises: if row[4] == "-" { none } else { label(row[4]) },
    holds_whole: shelf.filter(item => not item.contains(" of ")).map(item => label(item)),
    holds_part: shelf.filter_map(item => {
      (size, version) = item.cut_text(" of ")
      some((label(try version), amount(size)))
    }),
  }
}

fn label(text: Str) -> Label {
  if text == "nothing" { return nothing }
  [title, tag] = text.trim_suffix(",").trim_suffix(")").split_text(" (v") else panic("not a label")
  [version, job] = tag.split_text(".") else panic("not a tag: {tag}")
  Label { number: number(version), job: number(job), title }
}

fn amount(text: Str) -> Amount {
  [digits, unit] = text.words().list() else panic("not a size: {text}")
  if unit == "B" {
    return Amount { least: number(digits), most: number(digits) }
  }

  tenth = 100 * 1000.pow(["kB", "MB", "GB"].find(unit) else panic("not a unit: {unit}"))
  middle = number(digits.replace(".", "")) * tenth
  Amount { least: middle - tenth / 2, most: middle + tenth / 2 }
}

fn seconds(clock: Str) -> Int {
  [hours, minutes, rest] = clock.split_text(":") else panic("not a time: {clock}")
  number(hours) * 3600 + number(minutes) * 60 + number(rest)
}

fn number(text: Str) -> Int {
  text.replace(",", "").to_int() else panic("not a number: {text}")
}
