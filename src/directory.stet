// A directory remembers the records that it has been told of. It never sees any video.
import ./protocol { DirectoryReply, DirectoryRequest, Record, Tag, no_version }

// The records are on disk, so they survive a crash.
pub type Directory {
  // Each version's record. The newest may be an unfinished edit, and then a job has to know what
  // else this directory has noted, and what it hasn't.
  pub readonly noted: Map<Tag, Record> = Map.of_pairs([(no_version.tag, Record.blank())]),
  // The highest of those tags, so that it needn't search for it.
  pub readonly newest: Tag = no_version.tag,
}
  claim @noted.has(no_version.tag) and @noted.has(@newest)
  claim every tag, record in @noted { record.version.tag == tag and tag <= @newest }

pub spec fn Directory.lists(self, tag: Tag, holder: Size) -> Bool {
  @noted.get(tag) is some(record) and record.holders.has(holder)
}

pub spec fn Directory.has_noted(self, record: Record) -> Bool {
  @noted.has(record.version.tag)
    and every holder in record.holders { @lists(record.version.tag, holder) }
}

// It has every version that it had, and every holder of each.
pub spec fn Directory.remembers(self, was: Directory) -> Bool {
  (every tag: Tag {
    if was.noted.has(tag) { @noted.has(tag) }
  })
    and every tag: Tag {
      every holder: Size {
        if was.lists(tag, holder) { @lists(tag, holder) }
      }
    }
}

pub fn Directory.new() -> Directory { Directory {} }

// The record that it advertises.
pub fn Directory.record(self) -> read Record { @noted[@newest] }

pub fn Directory.answer(edit self, request: DirectoryRequest) -> DirectoryReply {
  // A directory never goes back to an older version, however late a message is.
  claim @newest >= old @newest

  // Nor does it forget a version, or a holder of one.
  claim @remembers(old self)
  claim if result is :noted(record) { @has_noted(record) }

  match request {
    :ask => :current(@record())
    :ask_before(tag) => :earlier(tag, @noted[@last_before(tag)])
    :advertise(record) => {
      @newest = max(@newest, record.tag())
      @noted.get_or_insert(record.tag(), record).merge(record)
      :noted(record)
    }
  }
}

fn Directory.last_before(self, limit: Tag) -> Tag {
  claim @noted.has(result)
  claim every tag, _ in @noted { tag <= result or tag >= limit }

  var last = no_version.tag
  for tag, _ in @noted {
    if last < tag < limit { last = tag }
  }

  last
}
