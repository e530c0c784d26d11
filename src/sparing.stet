// Which of a holder's versions are being read, so that it can spare those. Otherwise a slow reader
// would have to start again after every edit.
//
// A version is *on the line* while a piece of it, or a request for one, is on its way. It can't be
// discarded then. A cleanup also spares one that has been in use since the cleanup before.
import ./protocol { Tag, Version }

pub type Sparing {
  // How many pieces of each version, and requests for them, are on their way. This stands for the
  // holder's open connections.
  pub readonly on_the_line: Map<Version, Int> = Map(),
  // The versions that have come on the line since the last cleanup.
  newly_on_the_line: Set<Version> = Set(),
  // Those that have been fetched since the last cleanup, or were on the line then and have come
  // off.
  pub readonly in_use: Set<Version> = Set(),
  // What the next cleanup has to look at. One piece can outlast many cleanups, and thousands of
  // versions can be waiting on a slow line, so those are left out until they come off it.
  to_check: Set<Version> = Set(),
}
  claim every _, count in @on_the_line { count > 0 }

pub fn Sparing.new() -> Sparing { Sparing {} }

pub fn Sparing.is_on_the_line(self, version: Version) -> Bool { @on_the_line.has(version) }

// A cleanup will look at this version: the next one, or the first after it comes off the line.
pub spec fn Sparing.will_check(self, version: Version) -> Bool {
  @to_check.has(version) or @on_the_line.has(version)
}

// A piece of this version, or a request for one, has set out.
pub fn Sparing.put_on_the_line(edit self, version: Version) {
  edit count = @on_the_line.get_or_insert(version, 0)
  count += 1
  if count == 1 { @newly_on_the_line.add(version) }
}

// It has arrived, or been lost.
pub fn Sparing.take_off_the_line(edit self, version: Version) {
  edit count = @on_the_line[version]
  count -= 1
  if count > 0 { return }
  @on_the_line.swap_remove(version)
  @to_check.add(version)
  if not @newly_on_the_line.has(version) { @in_use.add(version) }
}

pub fn Sparing.note_fetch(edit self, version: Version) { @in_use.add(version) }

// These are all of the holder's versions, and any of them may just have been replaced.
pub fn Sparing.check_all(edit self, versions: [Version]) { @to_check = Set.of(versions) }

// The versions older than this tag that aren't on the line. Some of them may be gone already.
pub fn Sparing.idle_before(self, tag: Tag) -> Set<Version> {
  @to_check.filter(version => version.tag < tag and not @is_on_the_line(version))
}

// Those of the `idle` versions that a cleanup may discard.
pub fn Sparing.unused_among(self, idle: Set<Version>) -> Set<Version> { idle.difference(@in_use) }

// A cleanup has discarded those. The rest wait for the next one.
pub fn Sparing.note_cleanup(edit self, idle: Set<Version>) {
  @to_check = idle.intersection(@in_use)
  @in_use = Set()
  @newly_on_the_line = Set()
}
