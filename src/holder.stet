// A holder keeps copies of the video. It takes them and hands them out a piece at a time.
import ./protocol { HolderReply, HolderRequest, Piece, Record, Version, no_version }
import ./sparing { Sparing }

// Its copies, `published` and `referral` are on disk, so an upload or a cleanup carries on after a
// crash.
pub type Holder {
  // How many pieces its disk has room for, if there's a limit.
  pub readonly space: Size? = none,
  // How many are spoken for. A version takes up room for all of its pieces, from the first on.
  used: Size = 0,
  // The pieces that have arrived of each version, from the first on.
  pub readonly copies: Map<Version, List<Piece>> = Map(),
  // The newest version that it has all of, and knows to be published. It needn't be agreed itself.
  pub readonly published: Version = no_version,
  // The agreed record that it sends readers on to. It's of that version, or of a newer one.
  pub readonly referral: Record = Record.blank(),
  pub readonly sparing: Sparing = Sparing(),
  // Each version that it has ever had all of, even if it has been discarded since.
  pub readonly had_all: ProofOnly<List<Version>> = proof_only([]),
}
  claim every version, pieces in @copies {
    if pieces.size == version.piece_count { @had_all.has(version) }
  }
  claim every method {
    every version: Version {
      @had_all.has(version) == ((old @had_all).has(version) or @has_all_of(version))
    }
  }
  claim @published == no_version
    or (@copies.get(@published) is some(pieces) and pieces.size == @published.piece_count)
  claim @published.tag <= @referral.tag()
  claim @used == @room_taken()
  // Its versions fit in its space, and none has more pieces than it took up room for.
  claim if @space is some(space) { @room_taken() <= space }
  claim every version, pieces in @copies { pieces.size <= version.piece_count }
  claim every method { @space == old @space }
  // No superseded version is overlooked for good.
  claim every version, _ in @copies {
    if version.tag < @published.tag { @sparing.will_check(version) }
  }

// What versions take up, in pieces, counting those that haven't arrived yet.
spec fn room_for(versions: [Version]) -> Int { versions.sum(version => version.piece_count) }

spec fn Holder.room_taken(self) -> Int { room_for(@copies.keys()) }

spec fn Holder.has_free(self, pieces: Int) -> Bool {
  if @space is some(space) { @room_taken() + pieces <= space } else { true }
}

pub fn Holder.new(space: Size?) -> Holder { Holder { space } }

pub fn Holder.has_all_of(self, version: Version) -> Bool {
  @copies.get(version) is some(pieces) and pieces.size == version.piece_count
}

// It has all of this version, and some or all of an older one.
pub fn Holder.can_replace_with(self, version: Version) -> Bool {
  @has_all_of(version) and @copies.any((other, _) => other.tag < version.tag)
}

fn Holder.is_superseded(self, version: Version) -> Bool { version.tag < @published.tag }

// How many pieces have to go before this many more would fit.
fn Holder.shortfall(self, piece_count: Size) -> Int {
  if @space is some(space) { @used + piece_count - space } else { 0 }
}

// It would begin a copy of this version, but has too little free space.
fn Holder.lacks_room_for(self, version: Version) -> Bool {
  @shortfall(version.piece_count) > 0 and not @copies.has(version) and not @is_superseded(version)
}

// It has all of this version, or of a newer one to send readers on to. That stays true for good.
pub spec fn Holder.covers(self, version: Version) -> Bool {
  @has_all_of(version) or version.tag < @published.tag
}

// What a holder did about a first piece that didn't fit.
pub type Shortage =
  | made_room(List<Version>)  // by discarding these
  | turned_away(Version)

// The reply is for the client, and the shortage is for the report.
pub data Answer { reply: HolderReply?, shortage: Shortage? = none }

pub fn Holder.answer(edit self, request: HolderRequest) -> Answer {
  claim every version: Version {
    if (old self).covers(version) { @covers(version) }
  }

  // No request makes it lose a piece, but for the versions that make room for a first piece.
  claim every version, pieces in old @copies {
    (result.shortage is some(:made_room(discarded)) and discarded.has(version))
      or (@copies.get(version) is some(now) and pieces.is_prefix_of(now))
  }

  claim if result.shortage is some(:made_room(discarded)) {
    request is :store(_, 0, _, _) and every version in discarded {
      version.tag < @published.tag and not (old @sparing).is_on_the_line(version)
    }
  }

  // A reader of a version that it covers gets the piece, or is sent on to a newer version.
  claim if request is :fetch(version, index) and @covers(version) and index < version.piece_count {
    (result.reply is some(:piece(sent_version, sent_index, _))
        and sent_version == version
        and sent_index == index)
      or (result.reply is some(:superseded(newer)) and newer.tag() > version.tag)
  }

  // It takes a first piece if it has the free space or has made room, and then each next one
  // whatever has come since.
  claim if request is :store(version, index, piece, _)
      and version.tag >= @published.tag
      and index < version.piece_count
      and index == ((old @copies).get(version)?.size else 0)
      and (index > 0
        or (old self).has_free(version.piece_count)
        or result.shortage is some(:made_room(_))) {
    result.reply is some(:stored(stored, count))
      and stored == version
      and count == index + 1
      and @copies.get(version)?.get(index) == piece
  }

  // It leaves a piece unanswered only if that would begin a copy that doesn't fit.
  claim if request is :store(version, _, _, _) and result.reply is none {
    result.shortage == :turned_away(version)
      and @has_only_learned_since(old self)
      and not @has_free(version.piece_count)
      and not @copies.has(version)
      and version.tag >= @published.tag
  }

  // It turns a version away only once it has taken in the news, and if all that may go is too
  // little.
  claim if result.shortage is some(:turned_away(version)) {
    result.reply is none and not @has_free(version.piece_count - room_for(@may_go()))
  }

  claim if request is :store(_, _, _, some(news)) and result.reply is none { @has_caught_up(news) }

  // News that could set off a crash during cleanup leaves it something to discard.
  claim if request is :agreed(record) and @can_replace_with(record.version) { @needs_cleanup() }

  match request {
    :store(version, index, piece, news) => @store(version, index, piece, news)
    :fetch(version, index) => Answer { reply: @fetch(version, index) }
    :check(version) => Answer { reply: @check(version) }
    :agreed(record) => {
      if @has_all_of(record.version) { @note_published(record.version, record) }
      Answer { reply: none }
    }
  }
}

// The versions that it knows are replaced, and that aren't on the line.
spec fn Holder.may_go(self) -> [Version] {
  @copies.keys().filter(other => other.tag < @published.tag and not @sparing.is_on_the_line(other))
}

// Nothing has changed but what it knows to be published, and so what a cleanup has to check.
spec fn Holder.has_only_learned_since(self, was: Holder) -> Bool {
  identical(self, Holder { ..was, published: @published, referral: @referral, sparing: @sparing })
    and identical(@sparing.on_the_line, was.sparing.on_the_line)
    and identical(@sparing.in_use, was.sparing.in_use)
}

// It knows as much as if it had heard of every version up to the record's.
spec fn Holder.has_caught_up(self, news: Record) -> Bool {
  every version, _ in @copies {
    if @has_all_of(version) and version.tag <= news.tag() { version.tag <= @published.tag }
  }
}

// A first piece takes up the room for its whole version. The holder may have missed some notices,
// so if it's short of room, it takes in the news that came with the piece before it decides.
fn Holder.store(edit self, version: Version, index: Size, piece: Piece, news: Record?) -> Answer {
  claim @referral == old @referral
    or (news is some(record) and protocol.is_merger(old @referral, record, @referral))
  claim every other, pieces in @copies { other == version or (old @copies).get(other) == pieces }

  if index > 0 or not @lacks_room_for(version) {
    return Answer { reply: @keep(version, index, piece) }
  }

  if news is some(record) { @catch_up(record) }
  discarded = @make_room(version)
  if @lacks_room_for(version) {
    return Answer { reply: none, shortage: :turned_away(version) }
  }

  Answer { reply: @keep(version, index, piece), shortage: :made_room(discarded) }
}

// Keeps the piece only if it's the next one, so a repeated or early piece does no harm.
fn Holder.keep(edit self, version: Version, index: Size, piece: Piece) -> HolderReply {
  proved require index > 0 or not @lacks_room_for(version)

  if @is_superseded(version) { return :superseded(@referral) }
  if index == 0 and not @copies.has(version) {
    @copies[version] = []
    @used += version.piece_count
  }

  edit pieces = @copies.get(version) else return :stored(version, 0)
  if index == pieces.size and index < version.piece_count { pieces.push(piece) }
  count = pieces.size
  if count == version.piece_count { @had_all = proof_only(@had_all + [version]) }
  :stored(version, count)
}

// It has all of this version, and the record, which is no older, is agreed.
fn Holder.note_published(edit self, version: Version, record: Record) {
  proved require version == @published or @has_all_of(version)
  proved require version.tag <= record.tag()

  @referral.merge(record)
  if version.tag <= @published.tag { return }
  @published = version
  @sparing.check_all(@copies.keys())
}

// The record is agreed, so every version up to that one is published.
fn Holder.catch_up(edit self, news: Record) {
  claim @has_only_learned_since(old self)
  claim @published.tag >= old @published.tag
  claim @referral == old @referral or protocol.is_merger(old @referral, news, @referral)
  claim @has_caught_up(news)

  if news.tag() <= @published.tag { return }
  var newest = @published
  for other, pieces in @copies {
    if newest.tag < other.tag <= news.tag() and pieces.size == other.piece_count { newest = other }
  }

  @note_published(newest, news)
}

fn Holder.fetch(edit self, version: Version, index: Size) -> HolderReply? {
  if @copies.get(version)?.get(index) is some(piece) {
    @sparing.note_fetch(version)
    return :piece(version, index, piece)
  }

  if @is_superseded(version) { :superseded(@referral) } else { none }
}

// A version that it only spares for a reader isn't worth repairing, so it names the newer one.
fn Holder.check(self, version: Version) -> HolderReply {
  if @is_superseded(version) { return :superseded(@referral) }
  :stored(version, @copies.get(version)?.size else 0)
}

pub fn Holder.put_on_the_line(edit self, version: Version) { @sparing.put_on_the_line(version) }

pub fn Holder.take_off_the_line(edit self, version: Version) { @sparing.take_off_the_line(version) }

pub fn Holder.needs_cleanup(self) -> Bool { @copies.any((version, _) => @is_superseded(version)) }

// Discards the superseded versions that aren't being spared, and returns them.
pub fn Holder.clean_up(edit self) -> List<Version> {
  claim @published == old @published
  claim every version: Version {
    @copies.get(version) == if result.has(version) { none } else { (old @copies).get(version) }
  }

  claim every version in result { version.tag < @published.tag }
  claim every version in result { not @sparing.is_on_the_line(version) }
  claim every version, _ in @copies {
    if version.tag < @published.tag {
      @sparing.is_on_the_line(version) or (old @sparing).in_use.has(version)
    }
  }

  idle = @sparing.idle_before(@published.tag)
  discarded = @discard(@sparing.unused_among(idle))
  @sparing.note_cleanup(idle)
  discarded
}

// Discards just enough versions for this one to fit, oldest first, and returns them. If all that
// may go aren't enough, none does. A disk that's full is no reason to drop the current version, or
// to make a reader start again.
fn Holder.make_room(edit self, version: Version) -> List<Version> {
  claim @published == old @published and @sparing.on_the_line == old @sparing.on_the_line
  claim every other: Version {
    @copies.get(other) == if result.has(other) { none } else { (old @copies).get(other) }
  }

  claim every other in result { other.tag < @published.tag and other.tag < version.tag }
  claim every other in result { not @sparing.is_on_the_line(other) }

  // It discards nothing without need, and nothing in vain.
  claim if not result.is_empty() {
    not (old self).has_free(version.piece_count)
      and not @copies.has(version)
      and @has_free(version.piece_count)
  }

  // It goes oldest first, and couldn't have done without the last that it discards.
  claim every gone in result {
    every kept, _ in @copies { gone.tag <= kept.tag or @sparing.is_on_the_line(kept) }
  }

  claim if result.last() is some(last) { not @has_free(version.piece_count + last.piece_count) }

  // It's left without room only if all that may go wouldn't be enough.
  spec may_go = (old self).may_go()
  claim if not @copies.has(version)
      and version.tag >= @published.tag
      and (old self).has_free(version.piece_count - room_for(may_go)) {
    @has_free(version.piece_count)
  }

  if not @lacks_room_for(version) { return [] }
  candidates = @discardable()
  proof same_versions_take_same_room(may_go, candidates)
  count = count_to_free(candidates, @shortfall(version.piece_count)) else return []
  chosen = candidates[..count]
  unwanted = Set.of(chosen)
  proof same_versions_take_same_room(@copies.keys().filter(each => unwanted.has(each)), chosen)
  _ = @discard(unwanted)
  prove every kept, _ in @copies { not chosen.has(kept) and (old @copies).has(kept) }
  prove every gone in chosen {
    every other in candidates { chosen.has(other) or gone.tag <= other.tag }
  }

  chosen
}

// The versions that may go to make room, oldest first.
fn Holder.discardable(self) -> List<Version> {
  claim every version in result {
    @copies.has(version) and @is_superseded(version) and not @sparing.is_on_the_line(version)
  }

  claim every version, _ in @copies {
    if @is_superseded(version) and not @sparing.is_on_the_line(version) { result.has(version) }
  }

  claim result.all_distinct(version => version)
  claim every later in 0..result.size {
    every earlier in 0..later { result[earlier].tag <= result[later].tag }
  }

  @sparing.idle_before(@published.tag)
    .keys()
    .filter(version => @copies.has(version))
    .sorted_by(version => version.tag)
}

// How many of these versions, from the first on, it takes to free this many pieces.
fn count_to_free(versions: [Version], pieces: Int) -> Size? {
  require pieces > 0
  claim if result is some(count) {
    0 < count <= versions.size
      and room_for(versions[..count]) - versions[count - 1].piece_count
        < pieces
        <= room_for(versions[..count])
  } else {
    room_for(versions) < pieces
  }

  var freed = 0
  for at, version in versions {
    freed += version.piece_count
    if freed >= pieces { return at + 1 }
  }

  none
}

// Returns those of them that it had, in the order that they arrived.
fn Holder.discard(edit self, unwanted: Set<Version>) -> List<Version> {
  proved require every version in unwanted { @is_superseded(version) }
  claim identical(self, Holder { ..old self, copies: @copies, used: @used })
  claim result == (old @copies).keys().filter(version => unwanted.has(version))
  claim @used == old @used - room_for(result)
  claim every version: Version {
    @copies.get(version) == if unwanted.has(version) { none } else { (old @copies).get(version) }
  }

  if unwanted.is_empty() { return [] }
  discarded = @copies.keys().filter(version => unwanted.has(version))
  @copies.retain((version, _) => not unwanted.has(version))
  @used -= discarded.sum(version => version.piece_count)
  discarded
}

proof fn same_versions_take_same_room(these: [Version], those: [Version]) {
  require these.all_distinct(version => version), those.all_distinct(version => version)
  require every version in these { those.has(version) }
  require every version in those { these.has(version) }
  claim room_for(these) == room_for(those)

  if these.last() is some(last) and those.find(last) is some(at) {
    same_versions_take_same_room(these[..these.size - 1], those.without(at))
  }
}
