import random
import ./protocol { DirectoryRequest, no_version }
import ./samples { held_by, patience, piece, record, version, video }

const layout = Layout { directories: 3, holders: 3, failures: 1 }

fn to_directories(request: DirectoryRequest) -> List<Message> {
  List.filled_by(3, directory => Message.to_directory(directory, request))
}

fn notices(agreed: Record) -> List<Message> {
  [:to_holder(0, :agreed(agreed)), :to_holder(1, :agreed(agreed))]
}

// Has directories 0 and 1 give the same reply, and returns what the client then sends.
fn Client.hear_majority(edit self, reply: DirectoryReply) -> List<Message> {
  expect @hear_directory(0, reply).is_empty()
  @hear_directory(1, reply)
}

// --- Asking the directories ---

test "a job that passes over an edit asks the directories what came before it" {
  var client = Client(0, layout, :read(none), patience)
  _ = client.hear_directory(2, :current(record(2)))
  _ = client.hear_majority(:current(record(1)))
  for _ in 0..2 { expect client.time_out().size == 2 }
  expect client.time_out() == to_directories(:ask_before(version(2).tag))
  expect client.hear_directory(2, :current(record(2))).is_empty()
  expect client.hear_majority(:earlier(version(2).tag, record(1)))
    == to_directories(:advertise(record(1)))
}

test "a timeout repeats just the unanswered requests, until the job is abandoned" {
  var client = Client(0, layout, :read(none), patience)
  _ = client.hear_directory(1, :current(record(1)))
  expect client.time_out() == [:to_directory(0, :ask), :to_directory(2, :ask)]
  client.abandon()
  expect client.time_out().is_empty() and client.hear_directory(0, :current(record(1))).is_empty()
  expect client.outcome() == :abandoned
}

// --- Writes ---

test "a write uploads, then advertises, and only then tells the holders" {
  var client = Client(0, layout, :write(video()), patience)
  expect client.requests() == to_directories(:ask)
  expect client.hear_majority(:current(record(4))) == [
    :to_holder(0, :store(version(5), 0, piece(0), record(4))),
    :to_holder(1, :store(version(5), 0, piece(0), record(4))),
  ]
  expect client.hear_holder(0, :stored(version(5), 1))
    == [:to_holder(0, :store(version(5), 1, piece(1), none))]
  expect client.hear_holder(0, :stored(version(5), 2)).is_empty()
  expect client.hear_holder(1, :stored(version(5), 2)) == to_directories(:advertise(record(5)))
  expect client.hear_majority(:noted(record(5))) == notices(record(5))
  expect client.outcome() == :wrote(record(5))
}

test "a write confirms a record that the directories disagreed on, before it uploads" {
  (first, second) = each((Size(3), Size(4)), (4, 3))
  var client = Client(1, layout, :write(video()), patience)
  expect client.hear_directory(0, :current(record(first))).is_empty()
  expect client.hear_directory(1, :current(record(second))).is_empty()
  expect client.hear_directory(2, :current(record(4))) == to_directories(:advertise(record(4)))
  own = Version { tag: Tag { number: 5, writer: 1 }, piece_count: 2 }
  expect client.hear_majority(:noted(record(4))) == [
    :to_holder(0, :store(own, 0, piece(0), record(4))),
    :to_holder(1, :store(own, 0, piece(0), record(4))),
  ]
}

test "a write stops uploading once a newer version is agreed" {
  var client = Client(0, layout, :write(video()), patience)
  _ = client.hear_majority(:current(Record.blank()))
  expect client.hear_holder(0, :superseded(record(2))).is_empty()
  expect client.outcome() == :overtaken(version(1), version(2).tag)
}

// The model knows only which pieces were sent where, and how many each holder has said that it has.
test "an upload may be given up just when each holder lacking it was sent the piece that it needs" (
  seed: u32,
) {
  var rng = random.new(seed)
  holders = Size(rng.between(1, 6))
  drawn = Layout { directories: 3, holders, failures: rng.below(holders) }
  var client = Client(0, drawn, :write(video()), patience)
  var sent = client.hear_majority(:current(Record.blank()))
  var stored = List.filled(holders, Size(0))
  for _ in 0..200 {
    if client.phase is not :uploading(_) { break }
    has_asked_all = List.filled_by(holders, at => Size(at)).all(at => {
      next = stored[at]
      news = if next == 0 { some(Record.blank()) } else { none }
      next == 2 or sent.has(:to_holder(at, :store(version(1), next, piece(u64(next)), news)))
    })

    expect client.may_give_up() == has_asked_all

    // Any request may be answered, however late, and more than once.
    if rng.chance(0.15) and rng.choice(sent) is some(:to_holder(at, :store(_, index, _, _))) {
      stored[at] = max(stored[at], index + 1)
      sent += client.hear_holder(at, :stored(version(1), index + 1))
    } else {
      sent += client.time_out()
    }
  }
}

// --- Reads ---

test "a read confirms the newest record before it fetches" {
  var client = Client(0, layout, :read(none), patience)
  expect client.hear_directory(2, :current(record(2))).is_empty()
  expect client.hear_directory(0, :current(record(1))).is_empty()
  expect client.hear_directory(1, :current(record(1)))
    == [:to_holder(0, :check(version(2))), :to_holder(1, :check(version(2)))]
  expect client.hear_holder(0, :stored(version(2), 2)).is_empty()
  expect client.hear_holder(1, :stored(version(2), 2)) == to_directories(:advertise(record(2)))
  expect client.hear_majority(:noted(record(2)))
    == notices(record(2)) + [:to_holder(0, :fetch(version(2), 0))]
  expect client.hear_holder(0, :piece(version(2), 0, piece(0)))
    == [:to_holder(0, :fetch(version(2), 1))]
  expect client.hear_holder(0, :piece(version(2), 1, piece(1))).is_empty()
  expect client.outcome() == :read(version(2), [piece(0), piece(1)])
}

test "a read confirms the holders that any directory gave for the newest version" {
  var client = Client(0, layout, :read(none), patience)
  both = held_by(1, [0, 1, 2, 3])
  expect client.hear_directory(0, :current(held_by(1, [0, 1, 2]))).is_empty()
  expect client.hear_directory(1, :current(held_by(1, [0, 1, 3])))
    == to_directories(:advertise(both))
  expect client.hear_majority(:noted(record(1))).is_empty()
  expect client.hear_majority(:noted(both)).last() == :to_holder(0, :fetch(version(1), 0))
}

test "a read before any write finds nothing" {
  var client = Client(0, layout, :read(none), patience)
  _ = client.hear_majority(:current(Record.blank()))
  expect client.hear_majority(:noted(Record.blank())).is_empty()
  expect client.outcome() == :read(no_version, [])
}

// --- When a read starts again ---

test "a read whose version is discarded everywhere starts again on the newer one" {
  var client = Client(0, layout, :read(none), patience)
  _ = client.hear_majority(:current(record(1)))
  _ = client.hear_majority(:noted(record(1)))
  _ = client.hear_holder(0, :piece(version(1), 0, piece(0)))
  expect client.hear_holder(0, :superseded(record(2))) == [:to_holder(1, :fetch(version(1), 1))]
  expect client.hear_holder(1, :superseded(record(2))) == [:to_holder(1, :fetch(version(2), 0))]
  expect client.hear_holder(1, :superseded(record(2))).is_empty()
  expect client.hear_holder(0, :piece(version(1), 1, piece(1))).is_empty()
  expect client.outcome() is none
}

test "a read that knows of a newer version starts on it at its tenth timeout, or to avoid giving up" {
  (put_up_with, last_timeout) = each((Size(patience), 10), (0, 4))
  var client = Client(0, Layout { ..layout, holders: 4 }, :read(none), put_up_with)
  _ = client.hear_majority(:current(held_by(1, [0, 1, 2, 3])))
  _ = client.hear_majority(:noted(held_by(1, [0, 1, 2, 3])))
  _ = client.hear_holder(0, :piece(version(1), 0, piece(0)))
  _ = client.hear_holder(0, :superseded(held_by(3, [1, 0])))
  _ = client.hear_holder(1, :superseded(record(2)))
  for timeout in 1..last_timeout {
    asked = Size(2 + timeout / 3 % 2)
    expect client.time_out() == [:to_holder(asked, :fetch(version(1), 1))]
    expect not client.may_give_up()
  }

  expect client.time_out() == [:to_holder(0, :fetch(version(3), 0))]
}

test "a read that starts again prefers its own machine's copy, and then the holder that told it" {
  (nearby, asked) = each((Size(0), Size(0)), (2, 1))
  var client = Client(0, layout, :read(nearby), patience)
  _ = client.hear_majority(:current(record(1)))
  _ = client.hear_majority(:noted(record(1)))
  expect client.hear_holder(1, :superseded(record(2))) == [:to_holder(asked, :fetch(version(2), 0))]
}

// Some holders have kept version 1, and the others have swapped it for version 2. Many messages are
// lost or repeated, but the reader never has ten timeouts between two pieces.
test "a download under way doesn't start again while a holder has it and keeps answering" (
  seed: u32,
) {
  var rng = random.new(seed)
  holders = rng.sample([Size(0), 1, 2, 3, 4], rng.between(2, 5))
  keepers = holders[..1] + holders[1..].filter(_ => rng.chance(0.3))
  long = Record { version: Version { ..version(1), piece_count: 30 }, holders }
  var client = Client(0, Layout { ..layout, holders: 5 }, :read(none), patience)
  _ = client.hear_majority(:current(long))
  _ = client.hear_majority(:noted(long))
  var sent = client.hear_holder(holders[0], :piece(long.version, 0, piece(0)))
  var timeouts = 0, have_said_so = List<Size>()
  while sent.last() is some(:to_holder(at, :fetch(wanted, index))) {
    expect wanted == long.version and not have_said_so.has(at)
    if timeouts < 9 and rng.chance(0.7) {
      timeouts += 1
      sent = client.time_out()
      continue
    }

    if keepers.has(at) { timeouts = 0 } else { have_said_so.push(at) }
    reply: HolderReply = if keepers.has(at) {
      :piece(wanted, index, piece(0))
    } else {
      :superseded(held_by(2, holders))
    }

    sent = client.hear_holder(at, reply)
    if rng.chance(0.3) { expect client.hear_holder(at, reply).is_empty() }
  }

  expect client.outcome() == :read(long.version, List.filled(30, piece(0)))
}

// --- Repairs ---

fn checks(holders: [Size]) -> List<Message> {
  holders.map(holder => Message.to_holder(holder, :check(version(1))))
}

// A repair of version 1, which is on record with holders 0 and 1. It has heard these counts from
// the holders, and waited for the silent ones.
fn repair_that_hears(counts: [Size?], nearby: Size? = none) -> Client {
  var client = Client(1, Layout { ..layout, holders: counts.size }, :repair(nearby), patience)
  expect client.hear_majority(:current(record(1))) == to_directories(:advertise(record(1)))
  expect client.hear_majority(:noted(record(1)))
    == notices(record(1)) + checks(List.filled_by(counts.size, holder => Size(holder)))
  for holder, count in counts {
    if count is some(pieces) { _ = client.hear_holder(holder, :stored(version(1), pieces)) }
  }

  while client.phase is :checking(_) {
    expect not client.may_give_up()
    _ = client.time_out()
  }

  client
}

test "a repair ends after its survey if it needn't do more, or can't" {
  expect repair_that_hears([2, 2, 2]).outcome() == :checked(version(1), :safe([0, 1]))
  expect repair_that_hears([none, none, 1]).outcome() == :checked(version(1), :no_whole_copy)
  expect repair_that_hears([none, none, none]).outcome() == :checked(version(1), :no_whole_copy)
  expect repair_that_hears([none, none, 2]).outcome() == :checked(version(1), :too_few_holders)
}

test "a repair fetches, copies, extends the record, and only then tells the holders" {
  var client = repair_that_hears([none, 2, 1])
  extended = held_by(1, [0, 1, 2])
  expect client.requests() == [:to_holder(1, :fetch(version(1), 0))]
  _ = client.hear_holder(1, :piece(version(1), 0, piece(0)))
  expect client.hear_holder(1, :piece(version(1), 1, piece(1)))
    == [:to_holder(2, :store(version(1), 1, piece(1), none))]
  expect client.hear_holder(2, :stored(version(1), 2)) == to_directories(:advertise(extended))

  // These are late answers to the record that it confirmed.
  expect client.hear_majority(:noted(record(1))).is_empty()
  expect client.hear_majority(:noted(extended))
    == notices(extended) + [:to_holder(2, :agreed(extended))]
  expect client.outcome() == :checked(version(1), :repaired([1, 2]))
}

test "a repair that finds enough copies off the record just adds them all" {
  expect repair_that_hears([none, 2, 0, 2, 2]).requests()
    == to_directories(:advertise(held_by(1, [0, 1, 3, 4])))
}

test "a repair fetches from a copy that isn't on the record" {
  expect repair_that_hears([none, none, 0, 2], nearby: each(2, 3)).requests()
    == [:to_holder(3, :fetch(version(1), 0))]
}

test "news of a newer version ends a repair at any step" {
  var client = repair_that_hears([none, 2, 0])
  replies: List<(Size, HolderReply)> = [
    (1, :piece(version(1), 0, piece(0))),
    (1, :piece(version(1), 1, piece(1))),
    (2, :stored(version(1), 2)),
  ]

  for (holder, reply) in replies[..each(0, 2, 3)] { _ = client.hear_holder(holder, reply) }
  expect client.hear_holder(0, :superseded(record(2))).is_empty()
  expect client.outcome() == :checked(version(1), :replaced(version(2).tag))
}
