// A client carries out one write, read or repair. Each method returns the messages to send.
//
// Each asks the directories for the newest record, and confirms it with a majority, since its
// writer may have told only a minority. It passes over an unfinished edit that has too few copies
// left. A read then downloads the record's version. A write uploads a version with the next number,
// and advertises that. Both tell their version's holders once it's agreed, which lets them clean
// up.
//
// A repair begins as a read does, and then checks who has the version. If too few have, it
// downloads it as a read would, and then uploads and advertises it as a write would. It never makes
// a tag.
import ./download { Download }
import ./facts { World }
import ./poll { Poll }
import ./protocol {
  DirectoryReply, HolderReply, Layout, Message, Piece, Record, Tag, Version, Video,
}
import ./survey { Survey }
import ./upload { Upload }
import ./votes { Votes }

pub type Job =
  | write(Frozen<Video>)
  | read(Size?)    // from this holder, if it has the version
  | repair(Size?)  // likewise

// How a repair ends.
pub type Verdict =
  | nothing_written
  | safe(List<Size>)  // on these holders
  | repaired(List<Size>)
  | no_whole_copy
  | too_few_holders
  | replaced(Tag)  // by this newer version

pub type Outcome =
  | wrote(Record)
  | overtaken(Version, Tag)  // A newer version was agreed first, so this one isn't needed.
  | read(Version, List<Piece>)
  | checked(Version, Verdict)
  | abandoned

// A job goes through these in order, and skips those that it has no use for.
pub type Phase =
  | asking(Poll)
  | confirming(Votes, Record)
  | checking(Survey)
  | downloading(Download, Survey?)  // with what a repair found when it checked
  | uploading(Upload)
  | advertising(Votes, Record, List<Size>)  // with the whole copies that the job found or made
  | ended(Outcome)

// The version that the job works on, once it has confirmed a record.
fn Phase.version(self) -> Version? {
  match self {
    :checking(survey) => survey.record.version
    :downloading(download, _) => download.record.version
    :uploading(upload) => upload.version
    :advertising(_, record, _) => record.version
    :asking(_) | :confirming(_, _) | :ended(_) => none
  }
}

// None of this is on disk, so a crash abandons the job.
pub type Client {
  pub readonly id: Size,
  pub readonly layout: Layout,
  pub readonly job: Job,
  pub readonly phase: Phase,
  // How many timeouts there have been since it last got anywhere, and how many it will put up with.
  timeouts: Size = 0,
  patience: Size,
}

// A client's `id` has to be higher than that of any that began before it.
pub fn Client.new(id: Size, layout: Layout, job: Job, patience: Size) -> Client {
  Client { id, layout, job, phase: :asking(Poll(layout, before: none)), patience }
}

pub fn Client.outcome(self) -> Outcome? {
  if @phase is :ended(outcome) { outcome } else { none }
}

// The requests that it's waiting to have answered.
pub fn Client.requests(self) -> List<Message> {
  claim every world: World {
    if facts.client_is_sound(world, self) { facts.are_true(world, @id, result) }
  }

  match @phase {
    :asking(poll) => poll.requests()
    :confirming(votes, record) | :advertising(votes, record, _) =>
      votes.requests(:advertise(record))
    :checking(survey) => survey.requests()
    :downloading(download, _) => [download.request()]
    :uploading(upload) => upload.requests()
    :ended(_) => []
  }
}

// In an upload, a holder that counts as being sent the piece that it needs really is.
spec fn sends_next_piece(phase: Phase, holder: Size, messages: [Message]) -> Bool {
  :uploading(upload) = phase else return true
  not upload.is_target(holder) or any message in messages {
    message is :to_holder(at, :store(version, index, _, _))
      and at == holder
      and version == upload.version
      and upload.stored.get(holder) == index
  }
}

// The holder was being sent the same piece before, so it needn't be sent it again.
spec fn awaits_same_piece(was: Phase, now: Phase, holder: Size) -> Bool {
  was is :uploading(before)
    and now is :uploading(after)
    and before.is_target(holder)
    and before.stored.get(holder) == after.stored.get(holder)
}

// In a download, the holder that counts as being asked really is sent a request.
spec fn asks_for_next_piece(phase: Phase, messages: [Message]) -> Bool {
  :downloading(download, _) = phase else return true
  messages.last() is some(:to_holder(holder, :fetch(version, index)))
    and holder == download.holder()
    and version == download.record.version
    and index == download.pieces.size
}

// The same holder was being asked for the same piece before, so it needn't be asked again.
spec fn awaits_same_answer(was: Phase, now: Phase) -> Bool {
  was is :downloading(before, _)
    and now is :downloading(after, _)
    and before.holder() == after.holder()
    and before.record.version == after.record.version
    and before.pieces.size == after.pieces.size
}

spec fn has_lost_pieces(was: Download, now: Phase) -> Bool {
  now is :downloading(download, _) and not was.pieces.is_prefix_of(download.pieces)
}

pub fn Client.hear_directory(edit self, directory: Size, reply: DirectoryReply) -> List<Message> {
  claim @id == old @id
  claim every world: World {
    if facts.client_is_sound(world, old self)
        and facts.stays_stopped(world.starts, old self)
        and facts.is_true(world, @id, :from_directory(directory, reply)) {
      facts.client_is_sound(world, self) and facts.are_true(world, @id, result)
    }
  }

  claim identical(@phase, old @phase) or asks_for_next_piece(@phase, result)
  claim every at: Size {
    awaits_same_piece(old @phase, @phase, at) or sends_next_piece(@phase, at, result)
  }

  match reply {
    :current(record) => return @hear_record(directory, none, record)
    :earlier(before, record) => return @hear_record(directory, before, record)
    // The tag isn't enough, as a late answer may be about a record with fewer holders.
    :noted(noted) => if edit @phase is :confirming(votes, record) | :advertising(votes, record, _)
        and noted == record {
      if votes.add(directory) { @timeouts = 0 }
      if votes.is_majority() {
        // A write leaves the cleanup until its own version is agreed.
        if @job is :write(_) and @phase is :confirming(_, _) { return @enter(@after_noted(record)) }

        notices = record.holders.map(holder => Message.to_holder(holder, :agreed(record)))
        return notices + @enter(@after_noted(record))
      }
    }
  }

  []
}

fn Client.hear_record(edit self, directory: Size, before: Tag?, record: Record) -> List<Message> {
  claim @id == old @id
  claim every world: World {
    if facts.client_is_sound(world, old self)
        and facts.stays_stopped(world.starts, old self)
        and facts.is_answer(world, world.starts[@id], directory, before, record) {
      facts.client_is_sound(world, self) and facts.are_true(world, @id, result)
    }
  }

  :asking(poll) = edit @phase else return []
  if not poll.note_record(directory, before, record) { return [] }
  @timeouts = 0
  has_heard_all = poll.votes.count() == @layout.directories
  if @after_asking(poll) is some(next) { return @enter(next) }

  // Another directory may yet settle it, so the holders wait for the last answer or for a timeout.
  if has_heard_all { @requests() } else { [] }
}

pub fn Client.hear_holder(edit self, holder: Size, reply: HolderReply) -> List<Message> {
  claim @id == old @id
  claim every world: World {
    if facts.client_is_sound(world, old self)
        and facts.stays_stopped(world.starts, old self)
        and facts.is_true(world, @id, :from_holder(holder, reply)) {
      facts.client_is_sound(world, self) and facts.are_true(world, @id, result)
    }
  }

  claim awaits_same_answer(old @phase, @phase) or asks_for_next_piece(@phase, result)
  claim every at: Size {
    awaits_same_piece(old @phase, @phase, at) or sends_next_piece(@phase, at, result)
  }

  // A download loses its pieces only when the last of its holders says that it's replaced.
  claim if old @phase is :downloading(was, _) and has_lost_pieces(was, @phase) {
    reply is :superseded(_) and every at in was.record.holders { at == holder or was.gone.has(at) }
  }

  match reply {
    :stored(version, count) => @hear_stored(holder, version, count)
    :piece(version, index, piece) => @hear_piece(version, index, piece)
    :superseded(newer) => @hear_superseded(holder, newer)
  }
}

fn Client.hear_stored(edit self, holder: Size, version: Version, count: Size) -> List<Message> {
  match edit @phase {
    :asking(poll) => if poll.note_stored(holder, version, count) {
      @timeouts = 0
      if @after_asking(poll) is some(next) { return @enter(next) }
    }
    :checking(survey) => {
      survey.note_stored(holder, version, count)
      if survey.is_over() { return @enter(@after_checking(survey)) }
    }
    :uploading(upload) => if version == upload.version and upload.note_stored(holder, count) {
      @timeouts = 0
      whole = upload.record(@layout) else return upload.requests(only: holder)
      return @enter(advertise(@layout, upload.news, whole))
    }
    :confirming(_, _) | :downloading(_, _) | :advertising(_, _, _) | :ended(_) => {}
  }

  []
}

fn Client.hear_piece(edit self, version: Version, index: Size, piece: Piece) -> List<Message> {
  :downloading(download, found) = edit @phase else return []
  if not download.note_piece(version, index, piece) { return [] }
  @timeouts = 0
  if not download.is_complete() { return [download.request()] }
  survey = found else return @enter(:ended(:read(version, download.pieces)))
  @enter(:uploading(Upload.resume(@layout, survey, Frozen<Video>.of(download.pieces))))
}

fn Client.hear_superseded(edit self, holder: Size, newer: Record) -> List<Message> {
  claim every world: World {
    if facts.client_is_sound(world, old self)
        and facts.stays_stopped(world.starts, old self)
        and facts.is_agreed_with_enough_copies(world, newer) {
      facts.client_is_sound(world, self) and facts.are_true(world, @id, result)
    }
  }

  if edit @phase is :asking(poll) and poll.note_replaced(newer) {
    @timeouts = 0
    if @after_asking(poll) is some(next) { return @enter(next) }
  }

  version = @phase.version() else return []
  if newer.tag() <= version.tag { return [] }
  match @job {
    :repair(_) => return @enter(:ended(:checked(version, :replaced(newer.tag()))))
    // Once a write is advertising, it has nothing to save by stopping.
    :write(_) => if @phase is :uploading(_) {
      return @enter(:ended(:overtaken(version, newer.tag())))
    }
    :read(_) => if edit @phase is :downloading(download, _) {
      was_asked = holder == download.holder()
      download.note_replaced(holder, newer)
      if @start_again(:crossed_off_holder) is some(next) { return @enter(next) }
      if was_asked { return @requests() }
    }
  }

  []
}

// Nothing has been heard for a while, so it asks again. It's safe to call this at any time.
pub fn Client.time_out(edit self) -> List<Message> {
  claim @id == old @id
  claim every world: World {
    if facts.client_is_sound(world, old self) and facts.stays_stopped(world.starts, old self) {
      facts.client_is_sound(world, self) and facts.are_true(world, @id, result)
    }
  }

  claim asks_for_next_piece(@phase, result)
  claim every at: Size { sends_next_piece(@phase, at, result) }

  // A download loses its pieces only for a newer version, after ten timeouts or all of its
  // patience.
  claim if old @phase is :downloading(was, _) and has_lost_pieces(was, @phase) {
    was.replacement is not none and (old @timeouts >= 9 or old @timeouts >= old @patience)
  }

  @timeouts += 1
  if @start_again(:timed_out) is some(next) { return @enter(next) }
  match edit @phase {
    :asking(poll) => if @after_asking(poll) is some(next) { return @enter(next) }
    :checking(survey) => {
      survey.note_timeout()
      if survey.is_over() { return @enter(@after_checking(survey)) }
    }
    :downloading(download, _) => download.note_timeout()
    :uploading(upload) => upload.note_timeout()
    :confirming(_, _) | :advertising(_, _, _) | :ended(_) => {}
  }

  @requests()
}

// How long a read holds out for its own version, once it knows of a newer one.
const timeouts_before_starting_again = 10

type Setback = crossed_off_holder | timed_out

// A read starts again here and nowhere else, and only once a holder has named a newer version.
// Another holder may have spared its own, which would save the pieces so far. So it holds out until
// there's nothing to save, or nobody left to ask, or it has waited too long.
fn Client.start_again(self, setback: Setback) -> Phase? {
  :downloading(download, _) = @phase else return none
  newer = try download.replacement
  is_due = match setback {
    :crossed_off_holder => download.pieces.is_empty() or download.is_gone_everywhere()
    :timed_out => @timeouts >= timeouts_before_starting_again
      or (@timeouts > @patience and download.has_asked_every_holder())
  }

  if not is_due { return none }

  // The newer record is agreed already, so it needn't be confirmed.
  :downloading(Download(newer.record, @own_holder_in(newer.record) else newer.holder), none)
}

// Whether it should be abandoned now, in place of another timeout.
pub fn Client.gives_up(self) -> Bool { @timeouts >= @patience and @may_give_up() }

// However long it has waited, a job can't give up on a holder that it hasn't asked. That might be
// the one that it needs. Nor does a read that knows of a newer version, as it can start on that.
pub fn Client.may_give_up(self) -> Bool {
  match @phase {
    :asking(poll) => poll.may_give_up(@timeouts)
    :checking(_) => false  // A survey ends by itself.
    :downloading(download, _) => download.has_asked_every_holder() and download.replacement is none
    :uploading(upload) => upload.has_asked_every_holder()
    :confirming(_, _) | :advertising(_, _, _) | :ended(_) => true
  }
}

// An abandoned write still takes effect if a directory has its record, and a reader finds it there.
pub fn Client.abandon(edit self) {
  if @phase is not :ended(_) { @phase = :ended(:abandoned) }
}

// The holder on the job's own machine, if it's one of the record's.
fn Client.own_holder_in(self, record: Record) -> Size? {
  if @job is :read(some(nearby)) | :repair(some(nearby)) and record.holders.has(nearby) {
    nearby
  } else {
    none
  }
}

fn Client.enter(edit self, take phase: Phase) -> List<Message> {
  @phase = phase
  @timeouts = 0
  @requests()
}

// The next phase, if the poll has come to a finding.
//
// A write that numbered itself from a record that only a minority has could outrank a later write,
// which missed them both. So it skips confirming only if a majority all answered with that record.
fn Client.after_asking(self, poll: Poll) -> Phase? {
  proved require @phase is :asking(own) and identical(own, poll)
  claim every world: World {
    if facts.client_is_sound(world, self)
        and facts.stays_stopped(world.starts, self)
        and result is some(phase) {
      facts.phase_is_sound(world, @id, phase)
    }
  }

  match poll.finding(@timeouts, needs_copy: @job is not :write(_)) {
    :go_on if @job is :write(_) and poll.is_unanimous() => @after_confirming(poll.newest)
    :go_on => :confirming(Votes(@layout), poll.newest)
    :pass_over => :asking(Poll(@layout, before: poll.newest.tag()))
    :wait => none
  }
}

fn Client.after_noted(self, record: Record) -> Phase {
  proved require @phase is :confirming(votes, noted) | :advertising(votes, noted, _)
    and noted == record
    and votes.is_majority()
  claim every world: World {
    if facts.client_is_sound(world, self) and facts.stays_stopped(world.starts, self) {
      facts.phase_is_sound(world, @id, result) and facts.is_agreed_with_enough_copies(world, record)
    }
  }

  :advertising(_, _, whole) = @phase else return @after_confirming(record)
  :ended(
    if @job is :repair(_) { :checked(record.version, :repaired(whole)) } else { :wrote(record) }
  )
}

fn Client.after_confirming(self, record: Record) -> Phase {
  proved require @phase is :asking(_) | :confirming(_, _)
  claim every world: World {
    if facts.client_is_sound(world, self)
        and facts.stays_stopped(world.starts, self)
        and facts.is_agreed_with_enough_copies(world, record)
        and facts.misses_no_agreed_version(world.starts[@id], record.version.tag)
        and facts.misses_no_listed_holder(world.starts[@id], record)
        and (@job is :write(_)
          or facts.are_listed(world.directories, record.version.tag, record.holders)) {
      facts.phase_is_sound(world, @id, result)
    }
  }

  match @job {
    :write(video) => {
      tag = Tag { number: record.tag().number + 1, writer: @id }
      :uploading(Upload(@layout, Version { tag, piece_count: video.value.size }, video, record))
    }
    :read(_) if record.version.piece_count == 0 => :ended(:read(record.version, []))
    :read(nearby) => :downloading(Download(record, nearby), none)
    :repair(_) if record.version.piece_count == 0 =>
      :ended(:checked(record.version, :nothing_written))
    :repair(_) => :checking(Survey(@layout, record))
  }
}

fn Client.after_checking(self, survey: Survey) -> Phase {
  claim every world: World {
    if facts.client_is_sound(world, self) and facts.phase_is_sound(world, @id, :checking(survey)) {
      facts.phase_is_sound(world, @id, result)
    }
  }

  version = survey.record.version
  on_record = survey.whole_on_record()
  if on_record.size > @layout.failures { return :ended(:checked(version, :safe(on_record))) }

  whole = Record { version, holders: survey.whole_copies() }
  if whole.holders.is_empty() { return :ended(:checked(version, :no_whole_copy)) }
  if survey.answer_count() <= @layout.failures {
    return :ended(:checked(version, :too_few_holders))
  }

  if whole.holders.size > @layout.failures { return advertise(@layout, survey.record, whole) }
  :downloading(Download(whole, @own_holder_in(whole)), survey)
}

// A write's `whole` copies are of a newer version, so they replace the record that it confirmed. A
// repair's are added to it, and it keeps its silent holders, which may only be switched off.
fn advertise(layout: Layout, take confirmed: Record, whole: Record) -> Phase {
  confirmed.merge(whole)
  :advertising(Votes(layout), confirmed, whole.holders)
}
