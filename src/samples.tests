// Small values that several modules' tests share.
import ./protocol { Piece, Record, Tag, Version, Video }

// More timeouts than any test waits for.
pub const patience = 1_000_000

// A version of two pieces.
pub fn version(number: Size) -> Version {
  Version { tag: Tag { number, writer: 0 }, piece_count: 2 }
}

pub fn record(number: Size) -> Record { held_by(number, [0, 1]) }

pub fn held_by(number: Size, holders: List<Size>) -> Record {
  Record { version: version(number), holders }
}

pub fn piece(fingerprint: u64) -> Piece { Piece { size: 10, fingerprint } }

// A version's two pieces.
pub fn video() -> Frozen<Video> { Frozen<Video>.of([piece(0), piece(1)]) }
