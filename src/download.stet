// Fetches one copy of a version, a piece at a time, from one of its holders.
import ./protocol { Message, Piece, Record, Version }

// The next holder carries on from the same piece, so a switch costs little.
const timeouts_before_switch = 3

// The newest version that any holder has named in place of this one, and the last to name it.
pub data Replacement { record: Record, holder: Size }

pub type Download {
  pub readonly record: Record,
  pub readonly pieces: List<Piece> = [],
  // The position in `record.holders` of the holder that's being asked.
  source: Size,
  timeouts: Size = 0,
  // The holders that have been asked for the next piece, and haven't sent it in time.
  pub readonly silent: Set<Size> = Set(),
  // The holders that have said that this version is replaced. They aren't asked again.
  pub readonly gone: Set<Size> = Set(),
  pub readonly replacement: Replacement? = none,
}
  claim @source < @record.holders.size
  claim if @replacement is some(newer) {
    newer.record.tag() > @record.tag()
  } else {
    @gone.is_empty()
  }
  // It asks no holder that has said that the version is replaced, unless they all have.
  claim not @gone.has(@record.holders[@source])
    or every holder in @record.holders { @gone.has(holder) }
  // A holder counts as silent only if it was the one being asked, and only for that piece.
  claim every method {
    every holder in @silent {
      @pieces == old @pieces and ((old @silent).has(holder) or holder == (old self).holder())
    }
  }

// It starts with the `preferred` holder, if that's one of the record's.
pub fn Download.new(record: Record, preferred: Size?) -> Download {
  require record.holders.size > 0
  claim result.silent.is_empty()

  Download { record, source: record.holders.find_where(holder => preferred == holder) else 0 }
}

pub fn Download.is_complete(self) -> Bool { @pieces.size == @record.version.piece_count }

// Keeps a piece if it's the next one of this version, and returns whether it was.
pub fn Download.note_piece(edit self, version: Version, index: Size, piece: Piece) -> Bool {
  if version != @record.version or index != @pieces.size { return false }
  @pieces.push(piece)
  @timeouts = 0
  @silent.clear()
  true
}

pub fn Download.note_timeout(edit self) {
  @silent.add(@holder())
  @timeouts += 1
  if @timeouts >= timeouts_before_switch {
    @source = next_source(@record.holders, @gone, @source)
    @timeouts = 0
  }
}

// The holder has this newer version instead.
pub fn Download.note_replaced(edit self, holder: Size, newer: Record) {
  proved require newer.tag() > @record.tag()

  was_asked = holder == @holder()
  @gone.add(holder)
  if was_asked {
    @source = next_source(@record.holders, @gone, @source)
    @timeouts = 0
  }

  if edit @replacement is some(known) {
    if newer.tag() >= known.record.tag() { known.holder = holder }
    known.record.merge(newer)
  } else {
    @replacement = Replacement { record: newer, holder }
  }
}

// The position of the next holder that isn't gone, going round. If they all are, it stays put.
fn next_source(holders: [Size], gone: Set<Size>, source: Size) -> Size {
  require source < holders.size
  claim result < holders.size
  claim not gone.has(holders[result]) or every holder in holders { gone.has(holder) }

  later = holders[source + 1..].find_where(holder => not gone.has(holder))
  if later is some(skipped) { return source + 1 + skipped }
  holders.find_where(holder => not gone.has(holder)) else source
}

pub fn Download.is_gone_everywhere(self) -> Bool {
  @record.holders.all(holder => @gone.has(holder))
}

// The holder that's being asked.
pub fn Download.holder(self) -> Size { @record.holders[@source] }

pub fn Download.has_asked_every_holder(self) -> Bool {
  @record.holders.all(holder => holder == @holder() or @silent.has(holder) or @gone.has(holder))
}

pub fn Download.request(self) -> Message {
  :to_holder(@holder(), :fetch(@record.version, @pieces.size))
}
