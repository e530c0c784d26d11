// Fetches one copy of a version, a piece at a time, from one of its holders.
import ./protocol { Message, Piece, Record, Version }

// The next holder carries on from the same piece, so a switch costs little.
const timeouts_before_switch = 3

pub type Download {
  pub readonly record: Record,
  pub readonly pieces: List<Piece> = [],
  // The position in `record.holders` of the holder that's being asked.
  source: Size,
  timeouts: Size = 0,
}

// It starts with the `preferred` holder, if that's one of the record's.
pub fn Download.new(record: Record, preferred: Size?) -> Download {
  Download { record, source: record.holders.find_where(holder => preferred == holder) else 0 }
}

pub fn Download.is_complete(self) -> Bool { @pieces.size == @record.version.piece_count }

// Keeps a piece if it's the next one of this version, and returns whether it was.
pub fn Download.note_piece(edit self, version: Version, index: Size, piece: Piece) -> Bool {
  if version != @record.version or index != @pieces.size { return false }
  @pieces.push(piece)
  @timeouts = 0
  true
}

pub fn Download.note_timeout(edit self) {
  @timeouts += 1
  if @timeouts >= timeouts_before_switch {
    @source = (@source + 1) % @record.holders.size
    @timeouts = 0
  }
}

pub fn Download.request(self) -> Message {
  :to_holder(@record.holders[@source], :fetch(@record.version, @pieces.size))
}
