// A directory remembers the newest record that it has been told of. It never sees any video.
import ./protocol { DirectoryReply, DirectoryRequest, Record }

// The record is on disk, so it survives a crash.
pub type Directory { pub readonly record: Record = Record.blank() }

pub fn Directory.new() -> Directory { Directory {} }

pub fn Directory.answer(edit self, request: DirectoryRequest) -> DirectoryReply {
  // A directory never goes back to an older version, however late a message is.
  claim @record.tag() >= (old @record).tag()

  // Nor does it forget a holder of the version that it's at.
  claim if @record.tag() == (old @record).tag() {
    every holder in old @record.holders { @record.holders.has(holder) }
  }

  match request {
    :ask => :current(@record)
    :advertise(record) => {
      @record.merge(record)
      :noted(record)
    }
  }
}
