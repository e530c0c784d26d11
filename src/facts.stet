// What's true of every node and every letter, at every step. None of this is built.
//
// Each fact here stays true as the world grows, which is why a letter can be late or repeated.
import ./client { Client, Job, Phase, Verdict }
import ./directory { Directory }
import ./holder { Holder }
import ./poll { Poll }
import ./protocol { Layout, Message, Piece, Record, Tag, Version, no_version }
import ./survey { Survey }
import ./votes { Votes }

// A client's job, and how things stood when it began.
pub spec data Start { job: Job, directories: List<Directory>, clients: List<Client> }

pub spec data World {
  layout: Layout,
  directories: List<Directory>,
  holders: List<Holder>,
  starts: List<Start>,
}

// The tag of the version that a client wrote, read or repaired, once it has ended with one.
pub spec fn result_of(client: Client) -> Tag? {
  match client.phase {
    :ended(:wrote(record)) => record.version.tag
    :ended(:overtaken(version, _) | :read(version, _) | :checked(version, _)) => version.tag
    else => none
  }
}

// The client `other` was over by this start, whether it finished, gave up or was interrupted.
pub spec fn had_stopped(start: Start, other: Size) -> Bool {
  start.clients.get(other) is some(was) and was.phase is :ended(_)
}

// A client that was over at some start is over still.
pub spec fn stays_stopped(starts: [Start], client: Client) -> Bool {
  client.phase is :ended(_) or every start in starts { not had_stopped(start, client.id) }
}

// A majority of directories have this tag or a newer one.
pub spec fn is_published(directories: [Directory], tag: Tag) -> Bool {
  2 * directories.count(directory => tag <= directory.record.version.tag) > directories.size
}

// The record lists this holder for the version with this tag, or else is of a newer version.
pub spec fn lists(record: Record, tag: Tag, holder: Size) -> Bool {
  tag < record.version.tag or (tag == record.version.tag and record.holders.has(holder))
}

// The record is newer than the other, or is of the same version and has all of its holders.
pub spec fn includes(record: Record, other: Record) -> Bool {
  other.version.tag <= record.version.tag
    and every holder in other.holders { lists(record, other.version.tag, holder) }
}

pub spec fn is_listed(directories: [Directory], tag: Tag, holder: Size) -> Bool {
  2 * directories.count(directory => lists(directory.record, tag, holder)) > directories.size
}

pub spec fn are_listed(directories: [Directory], tag: Tag, holders: [Size]) -> Bool {
  every holder in holders { is_listed(directories, tag, holder) }
}

// The record lacks no holder that a majority of directories listed when the client began.
pub spec fn is_informed(start: Start, record: Record) -> Bool {
  every tag: Tag {
    every holder: Size {
      if is_listed(start.directories, tag, holder) { lists(record, tag, holder) }
    }
  }
}

// If the client is a repair that has named holders, a majority of directories list each of them.
pub spec fn named_are_listed(directories: [Directory], client: Client) -> Bool {
  :ended(:checked(version, :safe(named) | :repaired(named))) = client.phase else return true
  are_listed(directories, version.tag, named)
}

// A majority of directories have reached the number before this tag's. So a write that asks them
// gets at least this number.
pub spec fn is_within_reach(directories: [Directory], tag: Tag) -> Bool {
  2 * directories.count(directory => tag.number <= directory.record.version.tag.number + 1)
    > directories.size
}

// The tag is within reach, and was whenever a client began after its writer had stopped.
pub spec fn is_grounded(world: World, tag: Tag) -> Bool {
  is_within_reach(world.directories, tag) and every start in world.starts {
    if had_stopped(start, tag.writer) { is_within_reach(start.directories, tag) }
  }
}

// A majority of directories had no newer tag than this one when the client began.
pub spec fn is_newest(start: Start, tag: Tag) -> Bool {
  2 * start.directories.count(directory => directory.record.version.tag <= tag)
    > start.directories.size
}

// A read or a repair keeps to the version that it finds, but a write has to go past its number.
pub spec fn may_follow(job: Job, found: Tag, tag: Tag) -> Bool {
  if job is :write(_) { found.number < tag.number } else { found <= tag }
}

// The tag may follow those that a majority of directories had when the client began.
pub spec fn is_fresh(start: Start, tag: Tag) -> Bool {
  2 * start.directories.count(directory => may_follow(start.job, directory.record.version.tag, tag))
    > start.directories.size
}

// The version's writer was given a video of this many pieces.
pub spec fn is_written(starts: [Start], version: Version) -> Bool {
  version.tag.writer < starts.size
    and starts[version.tag.writer].job is :write(video)
    and video.size == version.piece_count
    and version.tag.number > 0
}

// This client made the version.
pub spec fn is_own(world: World, client: Size, version: Version) -> Bool {
  version.tag.writer == client
    and is_written(world.starts, version)
    and is_grounded(world, version.tag)
}

// The version's writer was given this piece, at this index.
pub spec fn is_genuine(starts: [Start], version: Version, index: Int, piece: Piece) -> Bool {
  version.tag.writer < starts.size
    and starts[version.tag.writer].job is :write(video)
    and 0 <= index < video.size
    and video[index] == piece
}

pub spec fn are_genuine(starts: [Start], version: Version, pieces: [Piece]) -> Bool {
  every index, piece in pieces { is_genuine(starts, version, index, piece) }
}

// The holder once had all of this very version, and covers it.
pub spec fn has_had(holder: Holder, version: Version) -> Bool {
  holder.had_all.has(version) and holder.covers(version)
}

pub spec fn all_cover(holders: [Holder], listed: [Size], version: Version) -> Bool {
  every at in listed { at < holders.size and has_had(holders[at], version) }
}

// These are enough different holders, and they cover the version.
pub spec fn are_enough(world: World, listed: [Size], version: Version) -> Bool {
  listed.size > world.layout.failures
    and listed.all_distinct(at => at)
    and all_cover(world.holders, listed, version)
}

// Enough different holders cover the record's version.
pub spec fn is_stored(world: World, record: Record) -> Bool {
  record.version == no_version
    or (is_written(world.starts, record.version)
      and is_grounded(world, record.version.tag)
      and are_enough(world, record.holders, record.version))
}

pub spec fn is_settled(world: World, record: Record) -> Bool {
  is_stored(world, record) and is_published(world.directories, record.version.tag)
}

pub spec fn holder_is_sound(world: World, holder: Holder) -> Bool {
  is_settled(world, holder.referral)
    and every version, pieces in holder.copies { are_genuine(world.starts, version, pieces) }
}

// No directory is behind where it was, or has forgotten a holder.
pub spec fn have_advanced(was: [Directory], now: [Directory]) -> Bool {
  was.size == now.size and every at in 0..was.size { includes(now[at].record, was[at].record) }
}

pub spec fn start_is_sound(world: World, start: Start) -> Bool {
  have_advanced(start.directories, world.directories)
    and (every earlier in start.clients {
      if result_of(earlier) is some(tag) { is_published(start.directories, tag) }
    })
    and every earlier in start.clients { named_are_listed(start.directories, earlier) }
}

// What a message to or from this client says is true.
pub spec fn is_true(world: World, client: Size, message: Message) -> Bool {
  client < world.starts.size and match message {
    :to_directory(_, :ask | :ask_before(_)) | :to_holder(_, :fetch(_, _) | :check(_)) => true
    :to_directory(_, :advertise(record)) => is_stored(world, record)
    :from_directory(at, :current(record)) => is_stored(world, record)
      and world.starts[client].directories.get(at) is some(was)
      and includes(record, was.record)
      and at < world.directories.size
      and record.version.tag <= world.directories[at].record.version.tag
    :from_directory(_, :earlier(_, record)) => is_stored(world, record)
    :from_directory(at, :noted(record)) =>
      at < world.directories.size and includes(world.directories[at].record, record)
    :to_holder(_, :store(version, index, piece, _))
      | :from_holder(_, :piece(version, index, piece)) =>
        is_genuine(world.starts, version, index, piece)
    :to_holder(_, :published(record)) | :from_holder(_, :superseded(record)) =>
      is_settled(world, record)
    :from_holder(at, :stored(version, count)) => at < world.holders.size
      and (count == 0 or count != version.piece_count or has_had(world.holders[at], version))
  }
}

pub spec fn are_true(world: World, client: Size, messages: [Message]) -> Bool {
  every message in messages { is_true(world, client, message) }
}

// The directories that have voted had no newer tag than this one.
pub spec fn voters_had_at_most(votes: Votes, directories: [Directory], tag: Tag) -> Bool {
  votes.heard.size == directories.size and every at, heard in votes.heard {
    if heard { directories[at].record.version.tag <= tag }
  }
}

pub spec fn voters_have_at_least(votes: Votes, directories: [Directory], tag: Tag) -> Bool {
  votes.heard.size == directories.size and every at, heard in votes.heard {
    if heard { tag <= directories[at].record.version.tag }
  }
}

// The record includes what each directory that has voted had.
pub spec fn voters_are_included(votes: Votes, directories: [Directory], record: Record) -> Bool {
  votes.heard.size == directories.size and every at, heard in votes.heard {
    if heard { includes(record, directories[at].record) }
  }
}

pub spec fn voters_include(votes: Votes, directories: [Directory], record: Record) -> Bool {
  votes.heard.size == directories.size and every at, heard in votes.heard {
    if heard { includes(directories[at].record, record) }
  }
}

// A repair has confirmed this record.
pub spec fn is_under_repair(world: World, start: Start, record: Record) -> Bool {
  start.job is :repair(_)
    and is_fresh(start, record.version.tag)
    and record.version != no_version
    and is_settled(world, record)
}

pub spec fn survey_is_true(world: World, survey: Survey) -> Bool {
  survey.stored.size == world.layout.holders and every at, count in survey.stored {
    if count == survey.record.version.piece_count {
      at < world.holders.size and has_had(world.holders[at], survey.record.version)
    }
  }
}

pub spec fn verdict_is_true(world: World, version: Version, verdict: Verdict) -> Bool {
  match verdict {
    :nothing_written => version == no_version
    :safe(named) | :repaired(named) => version != no_version
      and are_enough(world, named, version)
      and are_listed(world.directories, version.tag, named)
    :replaced(newer) => version.tag < newer and is_published(world.directories, newer)
    :no_whole_copy | :too_few_holders => true
  }
}

pub spec fn client_is_sound(world: World, client: Client) -> Bool {
  world.starts.get(client.id) is some(start)
    and client.job == start.job
    and client.layout == world.layout
    and world.directories.size == world.layout.directories
    and phase_is_sound(world, client.id, client.phase)
}

pub spec fn phase_is_sound(world: World, client: Size, phase: Phase) -> Bool {
  start = world.starts.get(client) else return false
  match phase {
    :asking(Poll { votes, newest, backers, .. }) => is_stored(world, newest)
      and voters_had_at_most(votes, start.directories, newest.version.tag)
      and voters_are_included(votes, start.directories, newest)
      and voters_have_at_least(backers, world.directories, newest.version.tag)
    :confirming(votes, record) => is_newest(start, record.version.tag)
      and is_informed(start, record)
      and is_stored(world, record)
      and voters_have_at_least(votes, world.directories, record.version.tag)
      and voters_include(votes, world.directories, record)
    :uploading(upload) => is_fresh(start, upload.version.tag)
      and is_own(world, client, upload.version)
      and all_cover(world.holders, upload.complete, upload.version)
      and upload.stored.size == world.layout.holders
      and upload.complete.size <= world.layout.failures
    :advertising(votes, record) => is_fresh(start, record.version.tag)
      and is_stored(world, record)
      and is_own(world, client, record.version)
      and voters_have_at_least(votes, world.directories, record.version.tag)
    :downloading(download) => start.job is :read(_)
      and is_fresh(start, download.record.version.tag)
      and is_informed(start, download.record)
      and is_settled(world, download.record)
      and download.pieces.size < download.record.version.piece_count
      and are_genuine(world.starts, download.record.version, download.pieces)
    :ended(:read(version, pieces)) => start.job is :read(_)
      and is_fresh(start, version.tag)
      and is_published(world.directories, version.tag)
      and (version == no_version
        or (is_written(world.starts, version) and is_grounded(world, version.tag)))
      and pieces.size == version.piece_count
      and are_genuine(world.starts, version, pieces)
    :ended(:wrote(record)) => is_fresh(start, record.version.tag)
      and is_own(world, client, record.version)
      and is_settled(world, record)
    :ended(:overtaken(version, newer)) => is_fresh(start, version.tag)
      and is_own(world, client, version)
      and is_published(world.directories, version.tag)
      and version.tag < newer
      and is_published(world.directories, newer)
    :ended(:abandoned) => true
    :checking(survey) => is_under_repair(world, start, survey.record)
      and survey_is_true(world, survey)
      and are_listed(world.directories, survey.record.version.tag, survey.record.holders)
    :fetching(download, survey) => is_under_repair(world, start, survey.record)
      and survey_is_true(world, survey)
      and download.record.version == survey.record.version
      and download.record.holders.size <= world.layout.failures
      and survey.found_only(download.record.holders)
      and are_genuine(world.starts, download.record.version, download.pieces)
    :copying(upload, record, video) => is_under_repair(world, start, record)
      and upload.version == record.version
      and all_cover(world.holders, upload.complete, upload.version)
      and upload.stored.size == world.layout.holders
      and upload.complete.size <= world.layout.failures
      and are_genuine(world.starts, record.version, video)
    :extending(votes, record, whole) => is_under_repair(world, start, record)
      and are_enough(world, whole, record.version)
      and (every holder in whole { record.holders.has(holder) })
      and voters_include(votes, world.directories, record)
    :ended(:checked(version, verdict)) => start.job is :repair(_)
      and is_fresh(start, version.tag)
      and is_published(world.directories, version.tag)
      and (version == no_version
        or (is_written(world.starts, version) and is_grounded(world, version.tag)))
      and verdict_is_true(world, version, verdict)
  }
}

pub spec fn world_is_sound(world: World) -> Bool {
  world.directories.size == world.layout.directories
    and world.holders.size == world.layout.holders
    and (every directory in world.directories { is_stored(world, directory.record) })
    and (every holder in world.holders { holder_is_sound(world, holder) })
    and (every start in world.starts { start_is_sound(world, start) })
}

// Every step of the cluster changes the world only in this way.
pub spec fn grows(was: World, now: World) -> Bool {
  was.layout == now.layout
    and have_advanced(was.directories, now.directories)
    and was.starts.is_prefix_of(now.starts)
    and (every at in was.starts.size..now.starts.size {
      have_advanced(was.directories, now.starts[at].directories)
    })
    and was.holders.size == now.holders.size
    and every at in 0..was.holders.size {
      every version: Version {
        if has_had(was.holders[at], version) { has_had(now.holders[at], version) }
      }
    }
}

proof fn count_grows<A: Exact, B: Exact>(xs: [A], ys: [B], f: fn(A) -> Bool, g: fn(B) -> Bool) {
  require xs.size == ys.size,
    every at in 0..xs.size {
      if f(xs[at]) { g(ys[at]) }
    }

  claim xs.count(f) <= ys.count(g)
}

proof fn stays_published(was: [Directory], now: [Directory], tag: Tag) {
  require have_advanced(was, now)
  claim if is_published(was, tag) { is_published(now, tag) }
}

proof fn stays_listed(was: [Directory], now: [Directory], tag: Tag, holder: Size) {
  about have_advanced(was, now), is_listed(was, tag, holder)

  require have_advanced(was, now), is_listed(was, tag, holder)

  claim is_listed(now, tag, holder)

  count_grows(
    was,
    now,
    each => lists(each.record, tag, holder),
    each => lists(each.record, tag, holder),
  )
}

proof fn stays_within_reach(was: [Directory], now: [Directory], tag: Tag) {
  require have_advanced(was, now), is_within_reach(was, tag)
  claim is_within_reach(now, tag)
}

proof fn stays_grounded(was: World, now: World, tag: Tag) {
  about grows(was, now), is_grounded(was, tag)

  require grows(was, now), is_grounded(was, tag)

  claim is_grounded(now, tag)

  stays_within_reach(was.directories, now.directories, tag)
}

// Two records with one tag are of one version, so their holders can be pooled.
pub proof fn merged_is_stored(world: World, first: Record, second: Record, merged: Record) {
  about is_stored(world, first), is_stored(world, second), protocol.is_merger(first, second, merged)

  require is_stored(world, first),
    is_stored(world, second),
    protocol.is_merger(first, second, merged)

  claim is_stored(world, merged)
}

proof fn stays_stored(was: World, now: World, record: Record) {
  require grows(was, now)
  claim if is_stored(was, record) { is_stored(now, record) }
  claim if is_settled(was, record) { is_settled(now, record) }
}

pub proof fn message_stays_true(was: World, now: World, client: Size, message: Message) {
  require grows(was, now), is_true(was, client, message)
  claim is_true(now, client, message)
  prove every record: Record {
    if is_stored(was, record) { is_stored(now, record) }
  }
}

pub proof fn client_stays_sound(was: World, now: World, client: Client) {
  require grows(was, now), client_is_sound(was, client)
  claim client_is_sound(now, client)

  match client.phase {
    :asking(Poll { newest: record, .. })
      | :confirming(_, record)
      | :advertising(_, record)
      | :checking(Survey { record, .. })
      | :fetching(_, Survey { record, .. })
      | :copying(_, record, _)
      | :extending(_, record, _)
      | :ended(:wrote(record)) => stays_stored(was, now, record)
    :uploading(_) => {}
    :downloading(download) => stays_stored(was, now, download.record)
    :ended(_) => if result_of(client) is some(tag) {
      stays_published(was.directories, now.directories, tag)
    }
  }
}

// All but the node that has just changed, which has to be shown sound by itself.
pub proof fn all_stay_sound(was: World, now: World) {
  require grows(was, now), world_is_sound(was)
  claim every directory in was.directories { is_stored(now, directory.record) }
  claim every holder in was.holders { holder_is_sound(now, holder) }
  claim every start in was.starts { start_is_sound(now, start) }

  prove every holder in was.holders { is_settled(now, holder.referral) } by {
    stays_stored(was, now, holder.referral)
  }
}

proof fn majority_has(votes: Votes, directories: [Directory], tag: Tag) {
  about voters_have_at_least(votes, directories, tag)
  claim if votes.is_majority() and voters_have_at_least(votes, directories, tag) {
    is_published(directories, tag)
  }

  if voters_have_at_least(votes, directories, tag) {
    count_grows(votes.heard, directories, heard => heard, each => tag <= each.record.version.tag)
  }
}

proof fn majority_had(votes: Votes, start: Start, newest: Tag) {
  about voters_had_at_most(votes, start.directories, newest), is_newest(start, newest)

  require votes.is_majority(), voters_had_at_most(votes, start.directories, newest)

  claim is_newest(start, newest)

  count_grows(
    votes.heard,
    start.directories,
    heard => heard,
    each => each.record.version.tag <= newest,
  )
}

proof fn majority_lists(votes: Votes, directories: [Directory], record: Record) {
  about voters_include(votes, directories, record)

  require votes.is_majority(), voters_include(votes, directories, record)

  claim are_listed(directories, record.version.tag, record.holders)

  prove every holder in record.holders { is_listed(directories, record.version.tag, holder) } by {
    count_grows(
      votes.heard,
      directories,
      heard => heard,
      each => lists(each.record, record.version.tag, holder),
    )
  }
}

// The majority that lists a holder shares a directory with the one that answered.
proof fn majority_informs(votes: Votes, start: Start, record: Record) {
  about voters_are_included(votes, start.directories, record), is_informed(start, record)

  require votes.is_majority(), voters_are_included(votes, start.directories, record)

  claim is_informed(start, record)
}
