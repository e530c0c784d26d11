// The words that all nodes share: versions, the records that describe them, and messages.
//
// There are three kinds of node. Directories and holders only answer. A client, which is one read,
// write or repair, does all the asking. Each kind is numbered from 0.
//
// A version is *agreed* once a majority of directories have each noted that very version. Jobs go
// by that alone. It's *published* once a majority are at it or past it, so an agreed version is
// published, and so is every older one, even an unfinished edit. A holder goes by that to discard.

// How many nodes there are, and how many holders may fail without losing the video.
pub data Layout { directories: Size, holders: Size, failures: Size }
  where directories >= 1, failures < holders

pub fn Layout.copies(self) -> Size { @failures + 1 }

pub fn Layout.majority(self) -> Size { @directories / 2 + 1 }

// Orders the versions. Two writers may pick the same number, so the client's own number breaks
// ties.
pub data Tag { number: Size, writer: Size }

pub Tag is Ordered

pub Tag is Shown {
  fn text(self) -> Text { "v{@number}.{@writer}" }
}

pub data Version { tag: Tag, piece_count: Size }

// All that a directory knows of a version: what it's called, and who has it.
pub data Record { version: Version, holders: List<Size> }

pub fn Record.tag(self) -> Tag { @version.tag }

pub spec fn is_merger(first: Record, second: Record, merged: Record) -> Bool {
  if second.version.tag > first.version.tag { return merged == second }
  if second.version.tag < first.version.tag { return merged == first }
  merged.version == first.version
    and merged.holders.size >= first.holders.size
    and (every at in first.holders { merged.holders.has(at) })
    and (every at in second.holders { merged.holders.has(at) })
    and (every at in merged.holders { first.holders.has(at) or second.holders.has(at) })
    and (not first.holders.all_distinct(at => at) or merged.holders.all_distinct(at => at))
}

// The newer version wins. Two records of one version may each have holders that the other lacks, as
// repairs can overlap, so it keeps those of both.
pub fn Record.merge(edit self, other: Record) {
  claim is_merger(old self, other, self)

  if other.tag() > @tag() {
    self = other
  } else if other.tag() == @tag() and other.holders != @holders {
    for holder in other.holders { @holders.push_unique(holder) }
  }
}

// What every node starts with. It's older than anything that a writer makes.
pub const no_version = Version { tag: Tag { number: 0, writer: 0 }, piece_count: 0 }

pub fn Record.blank() -> Record { Record { version: no_version, holders: [] } }

// A slice of a video. The fingerprint stands in for its bytes, so that gigabytes can be simulated.
pub data Piece { size: Size, fingerprint: u64 }

pub type Video = List<Piece> where it.size > 0

pub type DirectoryRequest =
  | ask                // Which version is current?
  | ask_before(Tag)    // Which is the newest that you've noted before this one?
  | advertise(Record)  // This one is current, unless you know of a newer one.

pub type DirectoryReply =
  | current(Record)
  | earlier(Tag, Record)  // This is the newest that I've noted before that tag.
  | noted(Record)         // I'll remember this one.

pub type HolderRequest =
  // Here's the piece at this index. The first comes with the record that its job has confirmed.
  | store(Version, Size, Piece, Record?)
  | fetch(Version, Size)  // Send me the piece at this index.
  | check(Version)        // How many pieces do you have?
  | agreed(Record)        // A majority of directories have noted this record.

pub type HolderReply =
  | stored(Version, Size)        // I have this many pieces, counting from the first.
  | piece(Version, Size, Piece)  // Here's the piece at this index.
  | superseded(Record)           // This newer version is agreed.

// A message between a client and the directory or holder with this number.
pub type Message =
  | to_directory(Size, DirectoryRequest)
  | from_directory(Size, DirectoryReply)
  | to_holder(Size, HolderRequest)
  | from_holder(Size, HolderReply)

expect Tag { number: 1, writer: 9 } < Tag { number: 2, writer: 0 }
expect Tag { number: 2, writer: 0 } < Tag { number: 2, writer: 1 }
