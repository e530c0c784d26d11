// Copies one version to just enough holders, with one piece on its way to each at a time.
import ./protocol { Layout, Message, Record, Version, Video }
import ./survey { Survey }

// A spare has to be sent the video from the start, so a few lost messages mustn't cause a switch.
const timeouts_before_switch = 10

type Target { holder: Size, timeouts: Size = 0 }

pub type Upload {
  pub readonly version: Version,
  pub readonly video: Frozen<Video>,
  // The record that the job has confirmed, for a full holder that hasn't heard of it.
  pub readonly news: Record,
  // How many pieces each holder has said that it has.
  pub readonly stored: List<Size>,
  // The holders that have said that they have them all.
  pub readonly complete: List<Size> = [],
  // The holders that are being sent pieces, and those next in line if one goes silent.
  targets: List<Target>,
  spares: List<Size>,
  // The holders that have been sent the piece that they need, and haven't answered in time.
  pub readonly silent: Set<Size> = Set(),
}
  // No holder is counted twice.
  claim @complete.all_distinct(holder => holder)
  claim every holder in @complete {
    @stored.get(holder) is some(count) and count >= @version.piece_count
  }
  claim every holder, count in @stored {
    if count == @version.piece_count and count > 0 { @complete.has(holder) }
  }
  // A holder counts as silent only if it was being sent a piece, and only for that piece.
  claim every method {
    every holder in @silent {
      @stored.get(holder) == (old @stored).get(holder)
        and ((old @silent).has(holder) or (old self).is_target(holder))
    }
  }

// The `last` version's holders are tried first, since only they can discard it.
pub fn Upload.new(layout: Layout, version: Version, video: Frozen<Video>, last: Record) -> Upload {
  claim result.silent.is_empty()

  var holders = List.filled_by(layout.holders, holder => Size(holder))
  holders.sort_by(holder => not last.holders.has(holder))
  spares = holders.split_off(layout.copies())
  Upload {
    version,
    video,
    news: last,
    stored: List.filled(layout.holders, Size(0)),
    targets: holders.map(holder => Target { holder }),
    spares,
  }
}

// Makes the copies that a survey found to be missing. The holders that answered are tried first,
// each from the pieces that it has.
pub fn Upload.resume(layout: Layout, survey: Survey, video: Frozen<Video>) -> Upload {
  claim result.silent.is_empty()
  claim result.version == survey.record.version and result.stored.size == survey.stored.size
  claim every holder in result.complete {
    holder < survey.stored.size and survey.stored[holder] == result.version.piece_count
  }

  claim every found: List<Size> {
    if survey.found_only(found) { result.complete.size <= found.size }
  }

  complete = survey.whole_copies()
  prove every found: List<Size> {
    if survey.found_only(found) { complete.size <= found.size }
  } by {
    pigeonhole(complete, holder => holder, found)
  }

  var holders = List.filled_by(layout.holders, holder => Size(holder))
  holders.retain(holder => not survey.is_whole(holder))
  holders.sort_by(holder => not survey.has_answered(holder))
  spares = holders.split_off(layout.copies() - complete.size)
  Upload {
    version: survey.record.version,
    video,
    news: survey.record,
    stored: survey.stored.map(count => count else 0),
    complete,
    targets: holders.map(holder => Target { holder }),
    spares,
  }
}

// The record to advertise, once enough holders have the whole version.
pub fn Upload.record(self, layout: Layout) -> Record? {
  if @complete.size < layout.copies() { return none }
  Record { version: @version, holders: @complete }
}

// Notes that a holder has `count` pieces, and returns whether that's news. Only news may be
// answered with a piece, or one duplicated message would double the rest of the upload.
pub fn Upload.note_stored(edit self, holder: Size, count: Size) -> Bool {
  if count <= @stored[holder] { return false }
  @stored[holder] = count
  @silent.swap_remove(holder)
  if count == @version.piece_count {
    @complete.push(holder)
    @targets.retain(target => target.holder != holder)
    @spares.retain(spare => spare != holder)
  }

  for edit target in @targets {
    if target.holder == holder { target.timeouts = 0 }
  }

  true
}

// A target that has been silent for too long goes to the back of the line.
pub fn Upload.note_timeout(edit self) {
  for edit target in @targets {
    @silent.add(target.holder)
    target.timeouts += 1
    if target.timeouts >= timeouts_before_switch {
      @spares.push(target.holder)
      target = Target { holder: @spares.remove(0) }
    }
  }
}

pub fn Upload.is_target(self, holder: Size) -> Bool {
  @targets.any(target => target.holder == holder)
}

// Each holder that lacks a whole copy has been sent the piece that it needs.
pub fn Upload.has_asked_every_holder(self) -> Bool {
  for holder, count in @stored {
    if count != @version.piece_count and not @silent.has(holder) and not @is_target(holder) {
      return false
    }
  }

  true
}

// The piece that each target needs next, or just the one for the holder `only`.
pub fn Upload.requests(self, only: Size? = none) -> List<Message> {
  @targets.filter(target => only is none or only == target.holder).map(target => {
    index = @stored[target.holder]
    news = if index == 0 { some(@news) } else { none }
    Message.to_holder(target.holder, :store(@version, index, @video.value[index], news))
  })
}
