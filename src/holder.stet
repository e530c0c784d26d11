// A holder keeps copies of the video. It takes them and hands them out a piece at a time.
import ./protocol { HolderReply, HolderRequest, Piece, Record, Version, no_version }

// All of this is on disk, so an upload or a cleanup carries on after a crash.
pub type Holder {
  // The pieces that have arrived of each version, from the first on.
  pub readonly copies: Map<Version, List<Piece>> = Map(),
  // The newest version that it has all of, and knows to be published.
  pub readonly published: Record = Record.blank(),
  // The versions that someone has been fetching at any time since the last cleanup.
  in_use: Set<Version> = Set(),
}
  claim @published.version == no_version
    or (@copies.get(@published.version) is some(pieces)
      and pieces.size == @published.version.piece_count)

pub fn Holder.new() -> Holder { Holder {} }

pub fn Holder.has_all_of(self, version: Version) -> Bool {
  @copies.get(version) is some(pieces) and pieces.size == version.piece_count
}

// It has all of this version, and some or all of an older one.
pub fn Holder.can_replace_with(self, version: Version) -> Bool {
  @has_all_of(version) and @copies.any((other, _) => other.tag < version.tag)
}

fn Holder.is_superseded(self, version: Version) -> Bool { version.tag < @published.tag() }

// It has all of this version, or of a newer one to send readers on to. That stays true for good.
pub spec fn Holder.covers(self, version: Version) -> Bool {
  @has_all_of(version) or version.tag < @published.tag()
}

pub fn Holder.answer(edit self, request: HolderRequest) -> HolderReply? {
  claim every version: Version {
    if (old self).covers(version) { @covers(version) }
  }

  // No request makes it lose a piece.
  claim every version, pieces in old @copies {
    @copies.get(version) is some(now) and pieces.is_prefix_of(now)
  }

  // A reader of a version that it covers gets the piece, or is sent on to a newer version.
  claim if request is :fetch(version, index) and @covers(version) and index < version.piece_count {
    (result is some(:piece(sent_version, sent_index, _))
        and sent_version == version
        and sent_index == index)
      or (result is some(:superseded(newer)) and newer.tag() > version.tag)
  }

  match request {
    :store(version, index, piece) => @store(version, index, piece)
    :fetch(version, index) => @fetch(version, index)
    :published(record) => {
      if record.tag() > @published.tag() and @has_all_of(record.version) { @published = record }
      none
    }
  }
}

// Keeps the piece only if it's the next one, so a repeated or early piece does no harm.
fn Holder.store(edit self, version: Version, index: Size, piece: Piece) -> HolderReply {
  if @is_superseded(version) { return :superseded(@published) }
  edit pieces = @copies.get_or_insert(version, [])
  if index == pieces.size and index < version.piece_count { pieces.push(piece) }
  :stored(version, pieces.size)
}

fn Holder.fetch(edit self, version: Version, index: Size) -> HolderReply? {
  if @copies.get(version)?.get(index) is some(piece) {
    @in_use.add(version)
    return :piece(version, index, piece)
  }

  if @is_superseded(version) { :superseded(@published) } else { none }
}

pub fn Holder.needs_cleanup(self) -> Bool { @copies.any((version, _) => @is_superseded(version)) }

// Discards the superseded versions, and returns them. One that's being read is spared until the
// next cleanup, or else a slow reader would have to start again after every edit. One piece can
// outlast many cleanups, so that includes the versions that are `on_the_line` just now.
pub fn Holder.clean_up(edit self, on_the_line: [Version] = []) -> List<Version> {
  claim @published == old @published
  claim every version: Version {
    @copies.get(version) == if result.has(version) { none } else { (old @copies).get(version) }
  }

  claim every version in result { version.tag < @published.tag() }
  claim every version in on_the_line { not result.has(version) }

  @in_use.extend(on_the_line)
  discarded = @copies.keys().filter(version => @is_superseded(version) and not @in_use.has(version))
  @copies.retain((version, _) => not discarded.has(version))
  @in_use = Set.of(on_the_line)
  discarded
}
