// What's true of every node and every letter, at every step. None of this is built.
//
// Each fact here stays true as the world grows, which is why a letter can be late or repeated.
// They all rest on versions being agreed. Only rules.stet needs the weaker "published".
import ./client { Client, Job, Phase, Verdict }
import ./directory { Directory }
import ./holder { Holder }
import ./poll { Poll }
import ./protocol { Layout, Message, Piece, Record, Tag, Version, no_version }
import ./survey { Survey }
import ./upload { Upload }
import ./votes { Votes }

// A client's job, and how things stood when it began.
pub spec data Start { job: Job, directories: List<Directory>, clients: List<Client> }

pub spec data World {
  layout: Layout,
  directories: List<Directory>,
  holders: List<Holder>,
  starts: List<Start>,
}

// The tag of the version that a client wrote, read or repaired, once it has ended with one.
pub spec fn result_of(client: Client) -> Tag? {
  match client.phase {
    :ended(:wrote(record)) => record.version.tag
    :ended(:overtaken(version, _) | :read(version, _) | :checked(version, _)) => version.tag
    else => none
  }
}

// The same, unless it's a write that was replaced, and then the version that replaced it.
pub spec fn last_known_to(client: Client) -> Tag? {
  if client.phase is :ended(:overtaken(_, newer)) { newer } else { result_of(client) }
}

// The client `other` was over by this start, whether it finished, gave up or was interrupted.
pub spec fn had_stopped(start: Start, other: Size) -> Bool {
  start.clients.get(other) is some(was) and was.phase is :ended(_)
}

// A client that was over at some start is over still.
pub spec fn stays_stopped(starts: [Start], client: Client) -> Bool {
  client.phase is :ended(_) or every start in starts { not had_stopped(start, client.id) }
}

// A majority of directories have noted this very version. No job ends with one before then, and
// none that begins afterwards can pass over it.
pub spec fn is_agreed(directories: [Directory], tag: Tag) -> Bool {
  2 * directories.count(directory => directory.noted.has(tag)) > directories.size
}

pub spec fn lists_or_is_newer(record: Record, tag: Tag, holder: Size) -> Bool {
  tag < record.version.tag or (tag == record.version.tag and record.holders.has(holder))
}

// A poll with this limit is about the version with this tag.
pub spec fn is_before(tag: Tag, limit: Tag?) -> Bool {
  if limit is some(newer) { tag < newer } else { true }
}

// Of what the directory has noted before the limit, nothing is newer than the record, or has a
// holder of that version that the record lacks.
pub spec fn includes(record: Record, directory: Directory, limit: Tag?) -> Bool {
  every tag: Tag {
    if directory.noted.has(tag) and is_before(tag, limit) {
      tag <= record.version.tag and every holder: Size {
        if directory.lists(tag, holder) { lists_or_is_newer(record, tag, holder) }
      }
    }
  }
}

pub spec fn is_listed(directories: [Directory], tag: Tag, holder: Size) -> Bool {
  2 * directories.count(directory => directory.lists(tag, holder)) > directories.size
}

pub spec fn are_listed(directories: [Directory], tag: Tag, holders: [Size]) -> Bool {
  every holder in holders { is_listed(directories, tag, holder) }
}

// The record lacks no holder that a majority of directories listed when the client began.
pub spec fn misses_no_listed_holder(start: Start, record: Record) -> Bool {
  every tag: Tag {
    every holder: Size {
      if is_listed(start.directories, tag, holder) { lists_or_is_newer(record, tag, holder) }
    }
  }
}

// If the client is a repair that has named holders, a majority of directories list each of them.
pub spec fn named_are_listed(directories: [Directory], client: Client) -> Bool {
  :ended(:checked(version, :safe(named) | :repaired(named))) = client.phase else return true
  are_listed(directories, version.tag, named)
}

// A version with the number before this tag's is agreed, or a later one. So a write that begins now
// gets at least this number.
pub spec fn is_within_reach(directories: [Directory], tag: Tag) -> Bool {
  any last: Tag {
    is_agreed(directories, last) and tag.number <= last.number + 1
  }
}

// The tag is within reach, and was whenever a client began after its writer had stopped.
pub spec fn is_grounded(world: World, tag: Tag) -> Bool {
  is_within_reach(world.directories, tag) and every start in world.starts {
    if had_stopped(start, tag.writer) { is_within_reach(start.directories, tag) }
  }
}

// No newer version was agreed when the client began.
pub spec fn misses_no_agreed_version(start: Start, tag: Tag) -> Bool {
  every other: Tag {
    if is_agreed(start.directories, other) { other <= tag }
  }
}

// A read or a repair keeps to the version that it finds, but a write has to go past its number.
pub spec fn may_follow(job: Job, found: Tag, tag: Tag) -> Bool {
  if job is :write(_) { found.number < tag.number } else { found <= tag }
}

// The job's result may have this tag, since it may follow each that was agreed when the job began.
pub spec fn may_end_with(start: Start, tag: Tag) -> Bool {
  every other: Tag {
    if is_agreed(start.directories, other) { may_follow(start.job, other, tag) }
  }
}

// The version's writer was given a video of this many pieces, and numbered it from an agreed one.
pub spec fn comes_from_a_write(world: World, version: Version) -> Bool {
  version.tag.writer < world.starts.size
    and world.starts[version.tag.writer].job is :write(video)
    and video.value.size == version.piece_count
    and version.tag.number > 0
    and is_grounded(world, version.tag)
}

// This client made the version.
pub spec fn is_own(world: World, client: Size, version: Version) -> Bool {
  version.tag.writer == client and comes_from_a_write(world, version)
}

// The version's writer was given this piece, at this index.
pub spec fn is_genuine(starts: [Start], version: Version, index: Int, piece: Piece) -> Bool {
  version.tag.writer < starts.size
    and starts[version.tag.writer].job is :write(video)
    and 0 <= index < video.value.size
    and video.value[index] == piece
}

pub spec fn are_genuine(starts: [Start], version: Version, pieces: [Piece]) -> Bool {
  every index, piece in pieces { is_genuine(starts, version, index, piece) }
}

// The holder once had all of this very version, and covers it.
pub spec fn has_had(holder: Holder, version: Version) -> Bool {
  holder.had_all.has(version) and holder.covers(version)
}

pub spec fn all_cover(holders: [Holder], listed: [Size], version: Version) -> Bool {
  every at in listed { at < holders.size and has_had(holders[at], version) }
}

// These are enough different holders, and they cover the version.
pub spec fn are_enough(world: World, listed: [Size], version: Version) -> Bool {
  listed.size > world.layout.failures
    and listed.all_distinct(at => at)
    and all_cover(world.holders, listed, version)
}

// Enough different holders cover the record's version.
pub spec fn has_enough_copies(world: World, record: Record) -> Bool {
  record.version == no_version
    or (comes_from_a_write(world, record.version)
      and are_enough(world, record.holders, record.version))
}

pub spec fn is_agreed_with_enough_copies(world: World, record: Record) -> Bool {
  has_enough_copies(world, record) and is_agreed(world.directories, record.version.tag)
}

// What a job knows of a record once it has confirmed it.
pub spec fn is_confirmed(world: World, start: Start, record: Record) -> Bool {
  is_agreed_with_enough_copies(world, record)
    and misses_no_agreed_version(start, record.version.tag)
}

pub spec fn directory_is_sound(world: World, directory: Directory) -> Bool {
  every _, record in directory.noted { has_enough_copies(world, record) }
}

pub spec fn holder_is_sound(world: World, holder: Holder) -> Bool {
  is_agreed_with_enough_copies(world, holder.referral) and every version, pieces in holder.copies {
    comes_from_a_write(world, version) and are_genuine(world.starts, version, pieces)
  }
}

// No directory has forgotten a version, or a holder.
pub spec fn have_advanced(was: [Directory], now: [Directory]) -> Bool {
  was.size == now.size and every at in 0..was.size { now[at].remembers(was[at]) }
}

pub spec fn start_is_sound(world: World, start: Start) -> Bool {
  have_advanced(start.directories, world.directories)
    and (every earlier in start.clients {
      if last_known_to(earlier) is some(tag) {
        is_agreed(start.directories, tag) and result_of(earlier) is some(own) and own <= tag
      }
    })
    and every earlier in start.clients { named_are_listed(start.directories, earlier) }
}

// The directory has noted this record, which is the newest that it had before the limit.
pub spec fn is_answer(world: World, start: Start, at: Size, limit: Tag?, record: Record) -> Bool {
  has_enough_copies(world, record)
    and start.directories.get(at) is some(was)
    and includes(record, was, limit)
    and at < world.directories.size
    and world.directories[at].noted.has(record.version.tag)
}

// What a message to or from this client says is true.
pub spec fn is_true(world: World, client: Size, message: Message) -> Bool {
  client < world.starts.size and match message {
    :to_directory(_, :ask | :ask_before(_)) | :to_holder(_, :fetch(_, _) | :check(_)) => true
    :to_directory(_, :advertise(record)) => has_enough_copies(world, record)
    :from_directory(at, :current(record)) =>
      is_answer(world, world.starts[client], at, none, record)
    :from_directory(at, :earlier(limit, record)) =>
      is_answer(world, world.starts[client], at, limit, record)
    :from_directory(at, :noted(record)) =>
      at < world.directories.size and world.directories[at].has_noted(record)
    :to_holder(_, :store(version, index, piece, news)) => comes_from_a_write(world, version)
      and is_genuine(world.starts, version, index, piece)
      and if news is some(record) {
        is_confirmed(world, world.starts[client], record)
      } else {
        index > 0
      }
    :from_holder(_, :piece(version, index, piece)) =>
      is_genuine(world.starts, version, index, piece)
    :to_holder(_, :agreed(record)) | :from_holder(_, :superseded(record)) =>
      is_agreed_with_enough_copies(world, record)
    :from_holder(at, :stored(version, count)) => at < world.holders.size
      and (count == 0 or count != version.piece_count or has_had(world.holders[at], version))
  }
}

pub spec fn are_true(world: World, client: Size, messages: [Message]) -> Bool {
  every message in messages { is_true(world, client, message) }
}

pub spec fn voters_have_noted(votes: Votes, directories: [Directory], record: Record) -> Bool {
  votes.heard.size == directories.size and every at, heard in votes.heard {
    if heard { directories[at].has_noted(record) }
  }
}

// The job has passed over no version that was agreed when it began.
pub spec fn passes_over_no_agreed_version(start: Start, limit: Tag?) -> Bool {
  every tag: Tag {
    if is_agreed(start.directories, tag) { is_before(tag, limit) }
  }
}

// What this directory has told the poll, if anything, is true.
pub spec fn vote_is_true(poll: Poll, at: Int, was: Directory, now: Directory) -> Bool {
  tag = poll.newest.version.tag
  heard = poll.votes.heard.get(at) == true
  (not heard or includes(poll.newest, was, poll.before))
    and if poll.backers.heard.get(at) == true {
      heard and now.noted.has(tag)
    } else {
      not (heard and was.noted.has(tag) and is_before(tag, poll.before))
    }
}

pub spec fn poll_is_sound(world: World, start: Start, poll: Poll) -> Bool {
  poll.layout.directories == world.directories.size
    and start.directories.size == world.directories.size
    and poll.votes.heard.size == world.directories.size
    and poll.backers.heard.size == world.directories.size
    and has_enough_copies(world, poll.newest)
    and passes_over_no_agreed_version(start, poll.before)
    and every at in 0..world.directories.size {
      vote_is_true(poll, at, start.directories[at], world.directories[at])
    }
}

// A repair has confirmed this record.
pub spec fn is_under_repair(world: World, start: Start, record: Record) -> Bool {
  start.job is :repair(_)
    and may_end_with(start, record.version.tag)
    and record.version != no_version
    and is_agreed_with_enough_copies(world, record)
}

// The client may upload and advertise this version. A repair's is agreed, and a write's is its own.
pub spec fn may_spread(world: World, client: Size, version: Version) -> Bool {
  start = world.starts.get(client) else return false
  may_end_with(start, version.tag)
    and comes_from_a_write(world, version)
    and if start.job is :repair(_) {
      is_agreed(world.directories, version.tag)
    } else {
      version.tag.writer == client
    }
}

pub spec fn survey_is_true(world: World, survey: Survey) -> Bool {
  survey.stored.size == world.layout.holders and every at, count in survey.stored {
    if count == survey.record.version.piece_count {
      at < world.holders.size and has_had(world.holders[at], survey.record.version)
    }
  }
}

pub spec fn verdict_is_true(world: World, version: Version, verdict: Verdict) -> Bool {
  match verdict {
    :nothing_written => version == no_version
    :safe(named) | :repaired(named) => version != no_version
      and are_enough(world, named, version)
      and are_listed(world.directories, version.tag, named)
    :replaced(newer) => version.tag < newer and is_agreed(world.directories, newer)
    :no_whole_copy | :too_few_holders => true
  }
}

pub spec fn client_is_sound(world: World, client: Client) -> Bool {
  world.starts.get(client.id) is some(start)
    and client.job == start.job
    and client.layout == world.layout
    and world.directories.size == world.layout.directories
    and phase_is_sound(world, client.id, client.phase)
}

pub spec fn phase_is_sound(world: World, client: Size, phase: Phase) -> Bool {
  start = world.starts.get(client) else return false
  match phase {
    :asking(poll) => poll_is_sound(world, start, poll)
    :confirming(votes, record) => misses_no_agreed_version(start, record.version.tag)
      and misses_no_listed_holder(start, record)
      and has_enough_copies(world, record)
      and voters_have_noted(votes, world.directories, record)
    :checking(survey) => is_under_repair(world, start, survey.record)
      and survey_is_true(world, survey)
      and are_listed(world.directories, survey.record.version.tag, survey.record.holders)
    :downloading(download, none) => start.job is :read(_)
      and may_end_with(start, download.record.version.tag)
      and misses_no_listed_holder(start, download.record)
      and is_agreed_with_enough_copies(world, download.record)
      and (if download.replacement is some(newer) {
        is_agreed_with_enough_copies(world, newer.record)
      } else {
        true
      })
      and download.pieces.size < download.record.version.piece_count
      and are_genuine(world.starts, download.record.version, download.pieces)
    :downloading(download, some(survey)) => is_under_repair(world, start, survey.record)
      and survey_is_true(world, survey)
      and download.record.version == survey.record.version
      and download.record.holders.size <= world.layout.failures
      and survey.found_only(download.record.holders)
      and download.replacement is none
      and are_genuine(world.starts, download.record.version, download.pieces)
    :uploading(upload) => is_confirmed(world, start, upload.news)
      and may_spread(world, client, upload.version)
      and (if start.job is :repair(_) {
        upload.news.version == upload.version
      } else {
        upload.news.version.tag < upload.version.tag
      })
      and all_cover(world.holders, upload.complete, upload.version)
      and upload.stored.size == world.layout.holders
      and upload.complete.size <= world.layout.failures
      and are_genuine(world.starts, upload.version, upload.video.value)
    :advertising(votes, record, whole) => may_spread(world, client, record.version)
      and has_enough_copies(world, record)
      and are_enough(world, whole, record.version)
      and (every holder in whole { record.holders.has(holder) })
      and voters_have_noted(votes, world.directories, record)
    :ended(:read(version, pieces)) => start.job is :read(_)
      and may_end_with(start, version.tag)
      and is_agreed(world.directories, version.tag)
      and (version == no_version or comes_from_a_write(world, version))
      and pieces.size == version.piece_count
      and are_genuine(world.starts, version, pieces)
    :ended(:wrote(record)) => may_end_with(start, record.version.tag)
      and is_own(world, client, record.version)
      and is_agreed_with_enough_copies(world, record)
    :ended(:overtaken(version, newer)) => may_end_with(start, version.tag)
      and is_own(world, client, version)
      and version.tag < newer
      and is_agreed(world.directories, newer)
    :ended(:abandoned) => true
    :ended(:checked(version, verdict)) => start.job is :repair(_)
      and may_end_with(start, version.tag)
      and is_agreed(world.directories, version.tag)
      and (version == no_version or comes_from_a_write(world, version))
      and verdict_is_true(world, version, verdict)
  }
}

pub spec fn world_is_sound(world: World) -> Bool {
  world.directories.size == world.layout.directories
    and world.holders.size == world.layout.holders
    and (every directory in world.directories { directory_is_sound(world, directory) })
    and (every holder in world.holders { holder_is_sound(world, holder) })
    and (every start in world.starts { start_is_sound(world, start) })
}

// Every step of the cluster changes the world only in this way.
pub spec fn grows(was: World, now: World) -> Bool {
  was.layout == now.layout
    and have_advanced(was.directories, now.directories)
    and was.starts.is_prefix_of(now.starts)
    and (every at in was.starts.size..now.starts.size {
      have_advanced(was.directories, now.starts[at].directories)
    })
    and was.holders.size == now.holders.size
    and every at in 0..was.holders.size {
      every version: Version {
        if has_had(was.holders[at], version) { has_had(now.holders[at], version) }
      }
    }
}

proof fn count_grows<A: Exact, B: Exact>(xs: [A], ys: [B], f: fn(A) -> Bool, g: fn(B) -> Bool) {
  require xs.size == ys.size,
    every at in 0..xs.size {
      if f(xs[at]) { g(ys[at]) }
    }

  claim xs.count(f) <= ys.count(g)
}

proof fn stays_agreed(was: [Directory], now: [Directory], tag: Tag) {
  about have_advanced(was, now), is_agreed(was, tag)

  require have_advanced(was, now), is_agreed(was, tag)

  claim is_agreed(now, tag)

  count_grows(was, now, each => each.noted.has(tag), each => each.noted.has(tag))
}

proof fn stays_listed(was: [Directory], now: [Directory], tag: Tag, holder: Size) {
  about have_advanced(was, now), is_listed(was, tag, holder)

  require have_advanced(was, now), is_listed(was, tag, holder)

  claim is_listed(now, tag, holder)

  count_grows(was, now, each => each.lists(tag, holder), each => each.lists(tag, holder))
}

proof fn stays_grounded(was: World, now: World, tag: Tag) {
  about grows(was, now), is_grounded(was, tag)

  require grows(was, now), is_grounded(was, tag)

  claim is_grounded(now, tag)
}

// Two records with one tag are of one version, so their holders can be pooled.
pub proof fn merger_has_enough_copies(world: World, first: Record, second: Record, merged: Record) {
  about has_enough_copies(world, first),
    has_enough_copies(world, second),
    protocol.is_merger(first, second, merged)

  require has_enough_copies(world, first),
    has_enough_copies(world, second),
    protocol.is_merger(first, second, merged)

  claim has_enough_copies(world, merged)
}

proof fn keeps_enough_copies(was: World, now: World, record: Record) {
  require grows(was, now)
  claim if has_enough_copies(was, record) { has_enough_copies(now, record) }
  claim if is_agreed_with_enough_copies(was, record) { is_agreed_with_enough_copies(now, record) }
}

pub proof fn message_stays_true(was: World, now: World, client: Size, message: Message) {
  require grows(was, now), is_true(was, client, message)
  claim is_true(now, client, message)
  prove every record: Record {
    if has_enough_copies(was, record) { has_enough_copies(now, record) }
  }
}

pub proof fn client_stays_sound(was: World, now: World, client: Client) {
  require grows(was, now), client_is_sound(was, client)
  claim client_is_sound(now, client)

  match client.phase {
    :asking(Poll { newest: record, .. })
      | :confirming(_, record)
      | :checking(Survey { record, .. })
      | :downloading(_, some(Survey { record, .. }))
      | :uploading(Upload { news: record, .. })
      | :advertising(_, record, _)
      | :ended(:wrote(record)) => keeps_enough_copies(was, now, record)
    :downloading(download, none) => keeps_enough_copies(was, now, download.record)
    :ended(_) => {}
  }
}

// All but the node that has just changed, which has to be shown sound by itself.
pub proof fn all_stay_sound(was: World, now: World) {
  require grows(was, now), world_is_sound(was)
  claim every directory in was.directories { directory_is_sound(now, directory) }
  claim every holder in was.holders { holder_is_sound(now, holder) }
  claim every start in was.starts { start_is_sound(now, start) }
}

proof fn majority_has(votes: Votes, directories: [Directory], record: Record) {
  about voters_have_noted(votes, directories, record)

  require votes.is_majority(), voters_have_noted(votes, directories, record)

  claim is_agreed(directories, record.version.tag)
  claim are_listed(directories, record.version.tag, record.holders)

  count_grows(votes.heard, directories, heard => heard, each => each.noted.has(record.version.tag))
  prove every holder in record.holders { is_listed(directories, record.version.tag, holder) } by {
    count_grows(
      votes.heard,
      directories,
      heard => heard,
      each => each.lists(record.version.tag, holder),
    )
  }
}

// The majority that has noted a version, or listed a holder, shares a directory with the one that
// answered.
proof fn majority_informs(world: World, start: Start, poll: Poll) {
  about poll_is_sound(world, start, poll)

  require poll_is_sound(world, start, poll), poll.votes.is_majority()

  claim misses_no_agreed_version(start, poll.newest.version.tag)
  claim misses_no_listed_holder(start, poll.newest)
  claim if poll.backers.is_majority() { is_agreed(world.directories, poll.newest.version.tag) }

  prove every tag: Tag {
    if is_agreed(start.directories, tag) { tag <= poll.newest.version.tag }
  }

  prove every tag: Tag {
    every holder: Size {
      if is_listed(start.directories, tag, holder) { lists_or_is_newer(poll.newest, tag, holder) }
    }
  }

  count_grows(
    poll.backers.heard,
    world.directories,
    heard => heard,
    each => each.noted.has(poll.newest.version.tag),
  )
}

// Only the backers and the silent can have noted it.
proof fn few_have_noted(heard: [Bool], backs: [Bool], directories: [Directory], tag: Tag) {
  require heard.size == directories.size, backs.size == directories.size
  require every at in 0..heard.size {
    if backs[at] { heard[at] } else { not (heard[at] and directories[at].noted.has(tag)) }
  }

  claim directories.count(each => each.noted.has(tag))
    <= directories.size - heard.count(each => each) + backs.count(each => each)

  if heard.size > 0 {
    spec last = heard.size - 1
    few_have_noted(heard[..last], backs[..last], directories[..last], tag)
  }
}

// It's safe to pass over a version that half of the directories have never had.
proof fn unread_is_not_agreed(world: World, start: Start, poll: Poll) {
  about poll_is_sound(world, start, poll)

  require poll_is_sound(world, start, poll), poll.votes.is_majority(), poll.is_unread()

  claim passes_over_no_agreed_version(start, poll.newest.version.tag)

  spec tag = poll.newest.version.tag
  if is_before(tag, poll.before) {
    few_have_noted(poll.votes.heard, poll.backers.heard, start.directories, tag)
  }
}
