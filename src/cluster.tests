// An adversary schedules the cluster, and a watcher checks the rules in NOTES.md after every step.
// The watcher looks only at what the nodes have and send, and calls none of their rules.
import random
import ./protocol { Piece, Record, Tag, Video, no_version }
import ./samples { patience }

// --- The watcher, and its models ---

type Watched {
  cluster: Cluster,
  // Each holder that has ever had all of a version.
  had_all: Set<(Size, Tag)> = Set(),
  // The newest tag that any job has ended with, and what that was when each client started.
  newest_result: Tag = no_version.tag,
  newest_at_start: List<Tag> = [],
  // The same for the tags that any write has begun to upload, whatever became of it.
  newest_made: Tag = no_version.tag,
  made_at_start: List<Tag> = [],
  // The versions that each holder had on the line at its last cleanup, or has been asked for since.
  in_use: Set<(Size, Version)> = Set(),
  // The copies that repairs have named, and what those were when each client started.
  named: Set<(Size, Tag)> = Set(),
  named_at_start: List<Set<(Size, Tag)>> = [],
  // The holders that have told each repair of a whole copy, while it was checking.
  found: Map<Size, Set<Size>> = Map(),
  // The versions whose records have reached each directory.
  taken: Set<(Size, Tag)> = Set(),
  // The holders that each version's writer named.
  first_holders: Map<Tag, List<Size>> = Map(),
  // The newest version that was agreed when each client started.
  video_at_start: List<Tag> = [],
  // Each holder's limit, and how often a holder has made room or turned a piece away.
  spaces: List<Size?>,
  times_room_was_made: Int = 0,
  times_turned_away: Int = 0,
}

fn Watched.new(layout: Layout) -> Watched {
  Watched.with_spaces(layout, List<Size?>.filled(layout.holders, none))
}

fn Watched.with_spaces(layout: Layout, spaces: List<Size?>) -> Watched {
  Watched { cluster: Cluster(layout, spaces), spaces }
}

fn room_for(versions: [Version]) -> Int { versions.sum(version => video(version.tag.writer).size) }

// Each client writes a video of its own, of one to three pieces.
fn video(writer: Size) -> List<Piece> {
  List.filled_by(1 + writer % 3, index => Piece { size: 1, fingerprint: u64(writer * 10 + index) })
}

fn Watched.start(edit self, writes: Bool) -> Size {
  @start_job(
    if writes { :write(Frozen<Video>.of(video(@cluster.clients.size))) } else { :read(none) }
  )
}

fn Watched.start_job(edit self, job: Job) -> Size {
  @newest_at_start.push(@newest_result)
  @made_at_start.push(@newest_made)
  @named_at_start.push(@named)
  @video_at_start.push(@the_video())
  @cluster.start(job, patience)
}

fn Watched.is_published(self, tag: Tag) -> Bool {
  2 * @cluster.directories.count(each => each.record().version.tag >= tag)
    > @cluster.directories.size
}

fn Watched.lack(self, tag: Tag, directories: [Size]) -> Int {
  directories.count(at => not @taken.has((at, tag)))
}

// The newest version whose record has reached a majority of directories.
fn Watched.the_video(self) -> Tag {
  all = numbers_below(@cluster.directories.size)
  tags = @taken.keys().map(((_, tag)) => tag)
  tags.filter(tag => 2 * @lack(tag, all) < all.size).max() else no_version.tag
}

fn Watched.copies_on(self, tag: Tag, holders: [Size]) -> Int {
  holders.count(at => @had_all.has((at, tag)))
}

fn numbers_below(count: Size) -> List<Size> { List.filled_by(count, at => Size(at)) }

fn Watched.check_advertised(self, record: Record) {
  if record.version == no_version { return }
  expect Set.of(record.holders).size > @cluster.layout.failures
  expect record.holders.all(holder => @had_all.has((holder, record.version.tag)))
}

fn Watched.check(edit self) {
  for at, holder in @cluster.holders {
    if @spaces[at] is some(space) { expect room_for(holder.copies.keys()) <= space }
    for version, pieces in holder.copies {
      if pieces == video(version.tag.writer) { @had_all.add((at, version.tag)) }
    }
  }

  for directory in @cluster.directories { @check_advertised(directory.record()) }
  for _, letter in @cluster.letters {
    if letter.message is :to_directory(_, :advertise(record)) { @check_advertised(record) }
    if @cluster.clients[letter.client].job is :repair(_) {
      if letter.message is :to_holder(_, :store(_, _, _, _) | :fetch(_, _)) {
        expect 0 < @found[letter.client].size <= @cluster.layout.failures
      }
    } else if letter.message is :to_holder(_, :store(version, _, _, _)) {
      expect version.tag > @made_at_start[letter.client]
      @newest_made = max(@newest_made, version.tag)
    }
  }

  for id, client in @cluster.clients {
    match client.phase {
      :ended(:read(version, pieces)) => {
        expect version.tag >= @newest_at_start[id]
        expect pieces == if version == no_version { [] } else { video(version.tag.writer) }
        @newest_result = max(@newest_result, version.tag)
      }
      :ended(:wrote(Record { version, .. })) | :ended(:overtaken(version, _)) => {
        expect version.tag > @newest_at_start[id]
        @newest_result = max(@newest_result, version.tag)
      }
      :ended(:checked(version, verdict)) => {
        expect version.tag >= @newest_at_start[id]
        @newest_result = max(@newest_result, version.tag)
        if verdict is :safe(holders) | :repaired(holders) {
          @check_advertised(Record { version, holders })
          for holder in holders { @named.add((holder, version.tag)) }
          informed = @cluster.directories.count(each => {
            each.record().version.tag > version.tag
              or (each.record().version == version
                and Set.of(each.record().holders).has_all(Set.of(holders)))
          })

          expect 2 * informed > @cluster.directories.size
        }
      }
      :downloading(download, none) => for (holder, tag) in @named_at_start[id] {
        if tag == download.record.version.tag { expect download.record.holders.has(holder) }
      }
      else => {}
    }
  }
}

fn Watched.deliver(edit self, number: Size) {
  if @cluster.letters[number].message is :to_holder(at, :fetch(version, _)) {
    @in_use.add((at, version))
  }

  letter = @cluster.letters[number]
  if letter.message is :to_directory(at, :advertise(record)) {
    @taken.add((at, record.tag()))
    _ = @first_holders.get_or_insert(record.tag(), record.holders)
  }

  if letter.message is :from_holder(at, :stored(version, count))
      and count == version.piece_count
      and @cluster.clients[letter.client].phase is :checking(_) {
    @found.get_or_insert(letter.client, Set()).add(at)
  }

  if letter.message is :to_holder(at, :store(version, _, _, news)) {
    @deliver_piece(number, at, version, news?.tag() else no_version.tag)
  } else {
    expect @cluster.deliver(number) is none
  }
}

// The holder answers unless it has no room, and discards just what the model does.
fn Watched.deliver_piece(edit self, number: Size, holder: Size, version: Version, news: Tag) {
  before = @cluster.holders[holder].copies.keys()
  sent = @cluster.letters_sent
  room = @model_room(holder, version, news)
  expected = room else []
  expect @cluster.deliver(number) == match room {
    none => (holder, :turned_away(version))
    some([]) => none
    some(discarded) => (holder, :made_room(discarded))
  }

  expect @cluster.letters_sent - sent == if room is none { 0 } else { 1 }

  after = @cluster.holders[holder].copies.keys()
  expect after.filter(kept => before.has(kept)) == before.filter(had => not expected.has(had))
  if room is none {
    expect after == before
    @check_is_full(holder, version, @video_at_start[@cluster.letters[number].client])
    @times_turned_away += 1
  }

  if not expected.is_empty() {
    expect after.has(version)
    @times_room_was_made += 1
  }

  for discarded in expected { @check_replaced(holder, discarded) }
}

// Whatever the holder has heard, there'd be no room even if it knew that this tag is agreed.
fn Watched.check_is_full(self, holder: Size, version: Version, agreed: Tag) {
  held = @cluster.holders[holder].copies.keys()
  needed = held.filter(older => {
    @on_the_line(holder).has((holder, older)) or not held.any(newer => {
      older.tag < newer.tag <= agreed and @had_all.has((holder, newer.tag))
    })
  })

  expect @spaces[holder] is some(space) and room_for(needed + [version]) > space
}

// What has to go for a piece of this version to be answered, or none if there can't be room for it.
fn Watched.model_room(self, holder: Size, version: Version, news: Tag) -> List<Version>? {
  held = @cluster.holders[holder].copies.keys()
  published = @cluster.holders[holder].published.tag
  space = @spaces[holder] else return List<Version>()
  if held.has(version) or version.tag < published { return List<Version>() }

  known = held.map(other => other.tag).filter(tag => tag <= news and @had_all.has((holder, tag)))
  may_go = held
    .filter(other => other.tag < published or known.any(tag => other.tag < tag))
    .filter(other => not @on_the_line(holder).has((holder, other)))
    .sorted_by(other => other.tag)
  for count in 0..=may_go.size {
    kept = held.filter(other => not may_go[..count].has(other))
    if room_for(kept + [version]) <= space { return copy may_go[..count] }
  }

  none
}

fn Watched.on_the_line(self, holder: Size) -> List<(Size, Version)> {
  @cluster.letters.filter_map((_, letter) => match letter.message {
    :to_holder(at, :fetch(version, _)) | :from_holder(at, :piece(version, _, _)) if at == holder =>
      some((at, version))
    else => none
  })
}

// What a cleanup has to discard, found by looking at every letter and every copy.
fn Watched.model_cleanup(edit self, holder: Size) -> List<Version> {
  on_the_line = @on_the_line(holder)
  unused = @cluster.holders[holder].copies.keys().filter(version => {
    not @in_use.has((holder, version)) and not on_the_line.has((holder, version))
  })

  @in_use.retain(((at, _)) => at != holder)
  @in_use.extend(on_the_line)
  unused.filter(version => version.tag < @cluster.holders[holder].published.tag)
}

fn Watched.clean_up(edit self, holder: Size) {
  before = @cluster.holders[holder].copies.keys()
  expected = @model_cleanup(holder)
  expect @cluster.clean_up(holder) == expected
  after = @cluster.holders[holder].copies
  expect after.keys() == before.filter(version => not expected.has(version))
  for version in before.filter(version => not after.has(version)) {
    @check_replaced(holder, version)
  }
}

fn Watched.check_replaced(self, holder: Size, version: Version) {
  expect @cluster.holders[holder].copies.any((kept, pieces) => {
    kept.tag > version.tag and pieces == video(kept.tag.writer) and @is_published(kept.tag)
  })
}

fn Watched.read_tag(self, client: Size) -> Tag? {
  if @cluster.clients[client].phase is :ended(:read(version, _)) { version.tag } else { none }
}

// --- Reads and writes ---

// Delivers letters in order until there are none, and loses those that `gets_through` refuses.
fn Watched.settle(edit self, gets_through: fn(Message) -> Bool) {
  while @cluster.letters.keys().min() is some(number) {
    if gets_through(@cluster.letters[number].message) { @deliver(number) }
    @cluster.forget(number)
    @check()
  }
}

fn Watched.take_random_step(edit self, edit rng: random.Rng) {
  roll = rng.below(100)
  busy = @cluster.clients.filter(client => client.phase is not :ended(_)).map(client => client.id)
  if roll < 5 and busy.size < 4 {
    _ = @start(writes: rng.chance(0.4))
  } else if roll < 12 {
    @clean_up(Size(rng.below(@cluster.holders.size)))
  } else if roll < 18 and rng.choice(busy) is some(client) {
    if rng.chance(0.1) { @cluster.abandon(client) } else { @cluster.time_out(client) }
  } else if rng.choice(@cluster.letters.keys()) is some(number) {
    if rng.chance(0.85) { @deliver(number) }
    if rng.chance(0.9) { @cluster.forget(number) }
  }

  @check()
}

fn Watched.read_despite_failures(edit self, edit rng: random.Rng) {
  layout = @cluster.layout
  dead_holders = rng.sample(List.filled_by(layout.holders, at => at), layout.failures)
  dead_directories =
    rng.sample(List.filled_by(layout.directories, at => at), (layout.directories - 1) / 2)
  reader = @start(writes: false)
  for _ in 0..100 {
    @settle(message => match message {
      :to_holder(at, _) | :from_holder(at, _) => not dead_holders.has(at)
      :to_directory(at, _) | :from_directory(at, _) => not dead_directories.has(at)
    })

    @cluster.time_out(reader)
  }

  expect @read_tag(reader) is not none
}

test "the rules hold under any schedule, and the video can then be read despite failures" (
  seed: u32,
) {
  var rng = random.new(seed)
  holders = Size(rng.between(1, 5))
  layout = Layout { directories: rng.between(1, 5), holders, failures: rng.below(holders) }
  var watched = Watched(layout)
  for _ in 0..1000 { watched.take_random_step(edit rng) }
  watched.read_despite_failures(edit rng)
}

test "two writers that pick the same number leave one version" {
  var watched = Watched(Layout { directories: 3, holders: 2, failures: 1 })
  _ = watched.start(writes: true)
  second = watched.start(writes: true)
  watched.settle(_ => true)
  for holder in 0..2 {
    watched.clean_up(holder)
    expect watched.cluster.holders[holder].copies.keys().map(version => version.tag)
      == [Tag { number: 1, writer: second }]
  }
}

// --- Unfinished edits ---

// The other directories disagree, so it takes a timeout.
fn Watched.finish_without(edit self, job: Size, directory: Size) {
  for _ in 0..2 {
    @settle(message => not (message is :to_directory(at, _) and at == directory))
    @cluster.time_out(job)
  }
}

test "once a read has seen a half-advertised version, every later read sees it" {
  var watched = Watched(Layout { directories: 3, holders: 2, failures: 1 })
  writer = watched.start(writes: true)
  watched.settle(message => message is not :to_directory(1 | 2, :advertise(_)))
  watched.cluster.abandon(writer)

  missed = watched.start(writes: false)
  watched.settle(message => message is not :to_directory(0, _))
  expect watched.read_tag(missed) == no_version.tag

  found = watched.start(writes: false)
  watched.finish_without(found, directory: 2)
  expect watched.read_tag(found) == Tag { number: 1, writer }

  later = watched.start(writes: false)
  watched.finish_without(later, directory: 0)
  expect watched.read_tag(later) == Tag { number: 1, writer }
}

// Random schedules seldom cut off several jobs in a row. Here no two jobs overlap, so the order
// of the edits is plain without looking at their numbers.
test "when jobs take turns and many are cut off, a read never goes back to an earlier edit" (
  seed: u32,
) {
  var rng = random.new(seed)
  var watched = Watched(Layout { directories: rng.between(1, 5), holders: 2, failures: 1 })
  var latest_edit = 0
  for _ in 0..30 {
    job = watched.start(writes: rng.chance(0.7))
    is_asked = List.filled_by(watched.cluster.layout.directories, _ => rng.chance(0.7))
    is_told = List.filled_by(watched.cluster.layout.directories, _ => rng.chance(0.5))

    // If the directories disagree, it takes a timeout to get past a silent one.
    for round in 0..2 {
      if round > 0 { watched.cluster.time_out(job) }
      watched.settle(message => match message {
        :to_directory(at, :ask | :ask_before(_)) => is_asked[at]
        :to_directory(at, :advertise(_)) => is_told[at]
        else => true
      })
    }

    watched.cluster.abandon(job)
    if watched.cluster.clients[job].phase
        is :ended(:wrote(Record { version, .. }) | :overtaken(version, _) | :read(version, _)) {
      expect version.tag.writer >= latest_edit
      latest_edit = version.tag.writer
    }
  }
}

// Runs a job that hears from just these nodes, in any order, until it ends or has waited long
// enough. If it's a write, its own record reaches only the directories that are `told`.
fn Watched.run_job(
  edit self,
  edit rng: random.Rng,
  job: Size,
  directories: [Size],
  holders: [Size],
  told: [Size],
) {
  for _ in 0..60 {
    while rng.choice(@cluster.letters.keys()) is some(number) {
      gets_through = match @cluster.letters[number].message {
        :to_directory(at, :advertise(record)) if record.tag().writer == job => told.has(at)
        :to_directory(at, _) | :from_directory(at, _) => directories.has(at)
        :to_holder(at, _) | :from_holder(at, _) => holders.has(at)
      }

      if gets_through { @deliver(number) }
      @cluster.forget(number)
    }

    @check()
    if @cluster.clients[job].phase is :ended(_) { return }
    @cluster.time_out(job)
  }

  @cluster.abandon(job)
  @settle(_ => false)
}

// Most edits are cut off while they're advertised, and each job finds other holders switched off.
// Returns how many jobs had to leave an edit alone.
fn play_with_unfinished_edits(seed: u32) -> Int {
  var rng = random.new(seed)
  layout = Layout { directories: rng.between(2, 5), holders: 5, failures: rng.below(3) }
  var watched = Watched(layout), left_alone = 0
  _ = watched.start(writes: true)
  watched.settle(_ => true)
  for _ in 0..30 {
    directories = numbers_below(layout.directories).filter(_ => rng.chance(0.9))
    holders = numbers_below(layout.holders).filter(_ => rng.chance(0.7))
    was = watched.the_video()
    unfit = Set.of(watched.taken.keys().map(((_, tag)) => tag)).keys().filter(tag => {
      tag > was
        and watched.copies_on(tag, holders) <= layout.failures
        and 2 * watched.lack(tag, directories) > layout.directories
    })

    job = watched.start_job(match rng.below(3) {
      0 => :write(Frozen<Video>.of(video(watched.cluster.clients.size)))
      1 => :read(none)
      else => :repair(none)
    })

    told = directories.filter(_ => rng.chance(0.3))
    watched.run_job(edit rng, job, directories, holders, told)
    expect not unfit.has(watched.the_video())
    if not unfit.is_empty() { left_alone += 1 }

    // Doing nothing would pass that, so a read also has to get the video.
    if watched.cluster.clients[job].job is :read(_)
        and directories.size == layout.directories
        and holders.any(at => watched.first_holders[was].has(at)) {
      expect watched.read_tag(job) is some(tag) and tag >= was
    }
  }

  left_alone
}

test "an unfinished edit with too few live copies never displaces the video" (seed: u32) {
  _ = play_with_unfinished_edits(seed)
}

test "those schedules often have such an edit" {
  expect List.filled_by(20, seed => play_with_unfinished_edits(u32(seed))).sum() > 50
}

// --- Repairs ---

// Each repair is cut off from holders of its own, so that those that overlap make different copies.
fn play_with_repairs(seed: u32) -> Watched {
  var rng = random.new(seed)
  holders = Size(rng.between(4, 6))
  layout = Layout { directories: rng.between(1, 5), holders, failures: rng.below(3) }
  var watched = Watched(layout), cut_off = Set<(Size, Size)>()
  _ = watched.start(writes: true)
  watched.settle(_ => true)
  for _ in 0..2000 {
    busy = watched.cluster.clients.filter(each => each.phase is not :ended(_)).map(each => each.id)
    if busy.size < 3 and rng.chance(0.2) {
      repair = watched.start_job(:repair(none))
      for holder in 0..holders {
        if rng.chance(0.3) { cut_off.add((repair, holder)) }
      }
    }

    for number in watched.cluster.letters.keys() {
      letter = watched.cluster.letters[number]
      if letter.message is :to_holder(at, _) and cut_off.has((letter.client, at)) {
        watched.cluster.forget(number)
      }
    }

    for client in busy {
      if not watched.cluster.letters.any((_, letter) => letter.client == client) {
        watched.cluster.time_out(client)
      }
    }

    watched.take_random_step(edit rng)
  }

  watched.read_despite_failures(edit rng)
  watched
}

test "the rules hold under any schedule with repairs in it" (seed: u32) {
  _ = play_with_repairs(seed)
}

test "those schedules have repairs that end in every way" {
  phases = List
    .filled_by(40, seed => play_with_repairs(u32(seed)))
    .flat_map(watched => watched.cluster.clients.map(client => client.phase))
  expect phases.count(phase => phase is :ended(:checked(_, :repaired(_)))) > 40
  expect phases.any(phase => phase is :ended(:checked(_, :safe(_))))
  expect phases.any(phase => phase is :ended(:checked(_, :no_whole_copy)))
  expect phases.any(phase => phase is :ended(:checked(_, :too_few_holders)))
  expect phases.any(phase => phase is :ended(:checked(_, :replaced(_))))
}

// --- Limited space ---

// Most holders have room for just a few versions. Jobs often run to their end between two
// cleanups, so that the disks fill up.
fn play_with_small_disks(seed: u32) -> Watched {
  var rng = random.new(seed)
  holders = Size(rng.between(1, 5))
  layout = Layout { directories: rng.between(1, 3), holders, failures: rng.below(min(holders, 2)) }
  spaces = List<Size?>.filled_by(holders, _ => {
    if rng.chance(0.9) { some(Size(rng.between(1, 10))) } else { none }
  })

  var watched = Watched.with_spaces(layout, spaces)
  for _ in 0..50 {
    job = if rng.chance(0.2) {
      watched.start_job(:repair(none))
    } else {
      watched.start(writes: true)
    }

    for _ in 0..rng.below(40) { watched.take_random_step(edit rng) }
    if rng.chance(0.7) { watched.settle(_ => true) }
    if rng.chance(0.5) { watched.cluster.abandon(job) }
  }

  watched.read_despite_failures(edit rng)
  watched
}

test "the rules hold under any schedule when holders have little space" (seed: u32) {
  _ = play_with_small_disks(seed)
}

test "those schedules often have a holder make room, or turn a piece away" {
  runs = List.filled_by(40, seed => play_with_small_disks(u32(seed)))
  expect runs.sum(watched => watched.times_room_was_made) > 100
  expect runs.sum(watched => watched.times_turned_away) > 100
}
