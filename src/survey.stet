// Asks every holder how much it has of one version, so that a repair knows what's left to do.
import ./protocol { Layout, Message, Record, Version }

// These are counted in all, and not in a row. The job's patience has no say.
const max_timeouts = 10

pub type Survey {
  pub readonly record: Record,
  // How many pieces each holder has said that it has, if it has answered.
  pub readonly stored: List<Size?>,
  timeouts: Size = 0,
}

pub fn Survey.new(layout: Layout, record: Record) -> Survey {
  Survey { record, stored: List<Size?>.filled(layout.holders, none) }
}

// A repeated request can be answered twice, and in either order, so it keeps the higher count.
pub fn Survey.note_stored(edit self, holder: Size, version: Version, count: Size) {
  if version != @record.version { return }
  if @stored[holder] is some(before) and before >= count { return }
  @stored[holder] = count
}

pub fn Survey.note_timeout(edit self) { @timeouts += 1 }

pub fn Survey.is_over(self) -> Bool {
  @timeouts >= max_timeouts or @stored.all(count => count is not none)
}

// The request for each holder that hasn't answered yet.
pub fn Survey.requests(self) -> List<Message> {
  var messages = List<Message>()
  for holder, count in @stored {
    if count is none { messages.push(:to_holder(holder, :check(@record.version))) }
  }

  messages
}

pub fn Survey.has_answered(self, holder: Size) -> Bool { @stored[holder] is not none }

pub fn Survey.answer_count(self) -> Int { @stored.count(count => count is not none) }

pub fn Survey.is_whole(self, holder: Size) -> Bool {
  @stored[holder] == @record.version.piece_count
}

// No holder but these answered with a whole copy.
pub spec fn Survey.found_only(self, holders: [Size]) -> Bool {
  every holder, count in @stored {
    if count == @record.version.piece_count { holders.has(holder) }
  }
}

// The holders that answered with a whole copy: first the record's, and then any others, which a
// repair that was cut off may have left.
pub fn Survey.whole_copies(self) -> List<Size> {
  claim every holder in result {
    holder < @stored.size and @stored[holder] == @record.version.piece_count
  }

  claim @found_only(result)
  claim result.all_distinct(holder => holder)

  var found = List<Size>()
  for holder in @record.holders {
    if @is_whole(holder) { found.push_unique(holder) }
  }

  for holder in 0..@stored.size {
    if @is_whole(holder) { found.push_unique(holder) }
  }

  found
}

pub fn Survey.whole_on_record(self) -> List<Size> {
  claim every holder in result {
    @record.holders.has(holder)
      and holder < @stored.size
      and @stored[holder] == @record.version.piece_count
  }

  claim if @record.holders.all_distinct(holder => holder) { result.all_distinct(holder => holder) }

  @record.holders.filter(holder => @is_whole(holder))
}
