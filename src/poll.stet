// Asks the directories for their newest record, and judges whether a job may go on with it.
//
// If they disagree, it may be an unfinished edit whose holders have died since. Confirming that
// would replace the video with one that nobody can read, so the poll first asks the other
// directories, and the edit's holders.
import ./facts { Start, World }
import ./protocol { Layout, Message, Record, Tag, Version }
import ./votes { Votes }

// The client counts its timeouts since it last heard anything new. Its patience has no say here.
const timeouts_for_holders = 3
const timeouts_for_directories = 10

pub type Poll {
  pub readonly layout: Layout,
  // The edit that the job last passed over. This poll is about older versions only.
  pub readonly before: Tag?,
  pub readonly votes: Votes,
  // The newest record so far, and who answered with its tag. The other voters have never had it.
  pub readonly newest: Record = Record.blank(),
  pub readonly backers: Votes,
  // The holders that have said that they have all of it, and whether any has named a newer one.
  whole: Set<Size> = Set(),
  is_replaced: Bool = false,
}

pub type Finding = go_on | pass_over | wait

pub fn Poll.new(layout: Layout, before: Tag?) -> Poll {
  Poll { layout, before, votes: Votes(layout), backers: Votes(layout) }
}

// Returns whether this is the directory's first answer to this poll's question.
pub fn Poll.note_record(edit self, directory: Size, before: Tag?, record: Record) -> Bool {
  claim every world: World {
    every start: Start {
      if facts.poll_is_sound(world, start, old self)
          and facts.is_answer(world, start, directory, before, record) {
        facts.poll_is_sound(world, start, self)
      }
    }
  }

  if before != @before or not @votes.add(directory) { return false }
  if record.tag() > @newest.tag() {
    @backers = Votes(@layout)
    @whole.clear()
    @is_replaced = false
  }

  @newest.merge(record)
  if record.tag() == @newest.tag() { _ = @backers.add(directory) }
  true
}

// Returns whether this is the first that it has heard of that whole copy.
pub fn Poll.note_stored(edit self, holder: Size, version: Version, count: Size) -> Bool {
  if version != @newest.version or count != version.piece_count or @whole.has(holder) {
    return false
  }

  @whole.add(holder)
  true
}

// A holder has this version instead. Returns whether it's newer than the one in question.
pub fn Poll.note_replaced(edit self, newer: Record) -> Bool {
  if newer.tag() <= @newest.tag() { return false }
  @is_replaced = true
  true
}

pub fn Poll.is_unanimous(self) -> Bool { @backers == @votes }

// Too few directories are left for a majority to have had it, so nobody can have read it.
pub fn Poll.is_unread(self) -> Bool {
  2 * (@votes.count() - @backers.count()) >= @layout.directories
}

// A write needs no copy of the version that it follows.
pub fn Poll.finding(self, timeouts: Size, needs_copy: Bool) -> Finding {
  if not @votes.is_majority() { return :wait }
  if @backers.is_majority() or @is_replaced or @whole.size > @layout.failures { return :go_on }
  if @is_unread() {
    return if timeouts >= timeouts_for_holders { :pass_over } else { :wait }
  }

  // It may have been read, by way of a directory that's silent now, so nothing older will do. With
  // no copy, confirming it gains a reader nothing, and that directory may yet say that it lacks it.
  is_usable = not needs_copy or not @whole.is_empty()
  if is_usable and timeouts >= timeouts_for_directories { :go_on } else { :wait }
}

// Once a majority has answered, it can't be given up before it has had time for a finding.
pub fn Poll.may_give_up(self, timeouts: Size) -> Bool {
  not @votes.is_majority() or timeouts >= timeouts_for_directories
}

// The request for each directory that hasn't answered yet, and once a majority has, each holder.
pub fn Poll.requests(self) -> List<Message> {
  asks = @votes.requests(if @before is some(tag) { :ask_before(tag) } else { :ask })
  if not @votes.is_majority() { return asks }
  asks + @newest.holders
    .filter(holder => not @whole.has(holder))
    .map(holder => Message.to_holder(holder, :check(@newest.version)))
}
