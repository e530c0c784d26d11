// Rules 1 to 4, 10 and 11 in NOTES.md and parts of 5, 6, 7 and 12, proved for every state that a
// Cluster can reach. That covers any number of nodes and clients, and any order of delays, losses,
// repeats and interruptions.
import ./cluster { Cluster }
import ./directory { Directory }
import ./download { Download }
import ./facts { had_stopped, result_of }
import ./holder { Holder }
import ./protocol { Piece, Record, Tag, Version, no_version }
import ./simulation { Simulation }

// A majority of directories have this tag or a newer one.
spec fn is_published(directories: [Directory], tag: Tag) -> Bool {
  2 * directories.count(directory => tag <= directory.newest) > directories.size
}

// An agreed version is published, and so is each older one.
proof fn agreed_is_published(directories: [Directory], agreed: Tag, tag: Tag) {
  about facts.is_agreed(directories, agreed), is_published(directories, tag)

  require facts.is_agreed(directories, agreed), tag <= agreed

  claim is_published(directories, tag)
}

// These pieces are the whole video that the version's writer was given.
spec fn is_whole(cluster: Cluster, version: Version, pieces: [Piece]) -> Bool {
  cluster.clients.get(version.tag.writer) is some(writer)
    and writer.job is :write(video)
    and pieces == video.value
}

spec fn holds(cluster: Cluster, holder: Holder, version: Version) -> Bool {
  holder.copies.get(version) is some(pieces) and is_whole(cluster, version, pieces)
}

// The holder has all of a newer version, and a majority of directories have got at least that far.
spec fn holds_newer_published(cluster: Cluster, holder: Holder, version: Version) -> Bool {
  newer = holder.published
  version.tag < newer.tag
    and holds(cluster, holder, newer)
    and is_published(cluster.directories, newer.tag)
}

// More different holders than may fail each had the whole version, and have it still, or else a
// newer published one.
spec fn is_safe(cluster: Cluster, record: Record) -> Bool {
  record.holders.size > cluster.layout.failures
    and record.holders.all_distinct(at => at)
    and every at in record.holders {
      cluster.holders.get(at) is some(holder)
        and holder.had_all.has(record.version)
        and (holds(cluster, holder, record.version)
          or holds_newer_published(cluster, holder, record.version))
    }
}

proof fn enough_copies_are_safe(cluster: Cluster, record: Record) {
  about is_safe(cluster, record)

  require facts.has_enough_copies(cluster.world(), record), record.version != no_version

  claim is_safe(cluster, record)

  superseded_versions_are_replaced(cluster, record.version)
}

// Rule 1. A version is advertised only after enough holders have all of it.
pub proof fn advertised_versions_are_safe(cluster: Cluster) {
  claim every directory in cluster.directories {
    every _, record in directory.noted { record.version == no_version or is_safe(cluster, record) }
  }

  claim every _, letter in cluster.letters {
    if letter.message is :to_directory(_, :advertise(record)) {
      record.version == no_version or is_safe(cluster, record)
    }
  }
}

// Rule 1 again. What a write ends by telling its user is true, and stays true. The version is its
// own, and either it's published and safe on the holders named, or a newer one is published.
pub proof fn writes_tell_the_truth(cluster: Cluster) {
  claim every id, client in cluster.clients {
    if client.phase is :ended(:wrote(record)) {
      record.version.tag.writer == id
        and is_published(cluster.directories, record.version.tag)
        and is_safe(cluster, record)
    }
  }

  claim every id, client in cluster.clients {
    if client.phase is :ended(:overtaken(version, newer)) {
      version.tag.writer == id and version.tag < newer and is_published(cluster.directories, newer)
    }
  }
}

// Rule 2. A read's or a repair's version is no older than that of any job that had ended
// when it began, and a write's is newer. `earlier` is the client `other` as it was at that moment.
pub proof fn nothing_goes_back(cluster: Cluster, client: Size, other: Size) {
  require client < cluster.clients.size, other < cluster.starts[client].clients.size

  spec earlier = cluster.starts[client].clients[other]
  spec later = cluster.clients[client]
  claim if result_of(earlier) is some(was) and result_of(later) is some(now) {
    if later.job is :write(_) { was < now } else { was <= now }
  }
}

// A directory advertises this version, a holder discards others for it, or a job has ended with it.
spec fn has_come_out(cluster: Cluster, tag: Tag) -> Bool {
  (any directory in cluster.directories { directory.newest == tag })
    or (any holder in cluster.holders { holder.published.tag == tag })
    or (any client in cluster.clients { result_of(client) == tag })
}

// What "older" means in rules 2 and 3. A write can't be undone by one that was over before it
// began, even if that one was cut off and its version only comes out later.
pub proof fn earlier_writes_are_older(cluster: Cluster, client: Size, earlier: Tag) {
  require client < cluster.clients.size

  spec later = cluster.clients[client]
  claim if later.job is :write(_)
      and result_of(later) is some(now)
      and had_stopped(cluster.starts[client], earlier.writer)
      and has_come_out(cluster, earlier) {
    earlier < now
  }

  // An agreed version was at most one number short of the earlier tag when the later write began.
  // So that gets at least the same number, and it wins a tie.
  if later.job is :write(_)
      and result_of(later) is some(now)
      and had_stopped(cluster.starts[client], earlier.writer)
      and has_come_out(cluster, earlier) {
    spec start = cluster.starts[client]
    prove facts.may_end_with(start, now) and now.writer == client
    prove earlier == no_version.tag or facts.is_grounded(cluster.world(), earlier)
    prove earlier == no_version.tag or facts.is_within_reach(start.directories, earlier)
    prove earlier.writer < client
  }
}

// Rule 3. Cluster claims that no step takes a piece from a holder, unless its version is older than
// the holder's `published`. This is what that then means.
pub proof fn superseded_versions_are_replaced(cluster: Cluster, version: Version) {
  claim every holder in cluster.holders {
    if version.tag < holder.published.tag { holds_newer_published(cluster, holder, version) }
  }
}

// Rule 4. A read returns exactly what the version's writer wrote.
pub proof fn reads_are_whole(cluster: Cluster) {
  claim every client in cluster.clients {
    if client.phase is :ended(:read(version, pieces)) {
      if version == no_version { pieces.is_empty() } else { is_whole(cluster, version, pieces) }
    }
  }
}

// The holder has been asked for the next piece, and Holder.answer claims that such a holder replies
// with that piece or with a newer version.
spec fn was_asked_and_can_help(cluster: Cluster, download: Download, at: Size) -> Bool {
  (at == download.holder() or download.silent.has(at))
    and cluster.holders.get(at) is some(holder)
    and holder.covers(download.record.version)
    and download.pieces.size < download.record.version.piece_count
}

// Rule 5, as far as it's about holders. Whichever of them are `down`, a download can't be given up
// before it has asked one that's up and can help.
pub proof fn no_download_gives_up_early(cluster: Cluster, client: Size, down: [Size]) {
  require client < cluster.clients.size, down.size <= cluster.layout.failures

  spec reader = cluster.clients[client]
  claim if reader.job is :read(_)
      and reader.phase is :downloading(download, _)
      and reader.may_give_up() {
    any at in download.record.holders {
      not down.has(at) and was_asked_and_can_help(cluster, download, at)
    }
  }

  // There are more listed holders than could all be down.
  if reader.job is :read(_)
      and reader.phase is :downloading(download, _)
      and every at in download.record.holders { down.has(at) } {
    pigeonhole(download.record.holders, at => at, down)
  }
}

// Rule 7, as far as it's about holders. If enough of them are `up`, an upload can't be given up
// unless one of those has been sent the piece that it needs, and hasn't been heard to have it.
pub proof fn no_upload_gives_up_early(cluster: Cluster, client: Size, up: [Size]) {
  require client < cluster.clients.size, up.size > cluster.layout.failures
  require up.all_distinct(at => at), every at in up { at < cluster.holders.size }

  spec writer = cluster.clients[client]
  claim if writer.phase is :uploading(upload) and writer.may_give_up() {
    any at in up {
      not upload.complete.has(at) and (upload.is_target(at) or upload.silent.has(at))
    }
  }

  // If they all had the whole version, the upload would be over.
  if writer.phase is :uploading(upload) and every at in up { upload.complete.has(at) } {
    pigeonhole(up, at => at, upload.complete)
  }
}

// Rule 10. What a repair ends by telling its user is true, and stays true.
pub proof fn repairs_tell_the_truth(cluster: Cluster) {
  claim every client in cluster.clients {
    if client.phase is :ended(:checked(version, :safe(named) | :repaired(named))) {
      is_published(cluster.directories, version.tag)
        and is_safe(cluster, Record { version, holders: named })
    }
  }

  claim every client in cluster.clients {
    if client.phase is :ended(:checked(version, :replaced(newer))) {
      version.tag < newer and is_published(cluster.directories, newer)
    }
  }
}

// Rule 10. A read that begins after a repair has ended downloads a newer version, or knows of each
// holder that the repair named. So it needs just one of those, whatever has become of the others.
pub proof fn later_reads_know_of_repairs(cluster: Cluster, client: Size, other: Size) {
  require client < cluster.clients.size, other < cluster.starts[client].clients.size

  spec repair = cluster.starts[client].clients[other]
  spec reader = cluster.clients[client]
  claim if repair.phase is :ended(:checked(version, :safe(named) | :repaired(named)))
      and reader.job is :read(_)
      and reader.phase is :downloading(download, _) {
    every at in named {
      version.tag < download.record.version.tag
        or (version.tag == download.record.version.tag and download.record.holders.has(at))
    }
  }

  claim if repair.phase is :ended(:checked(version, :safe(named) | :repaired(named)))
      and reader.job is :read(_)
      and reader.phase is :downloading(download, _)
      and download.record.version == version
      and reader.may_give_up() {
    every at in named { was_asked_and_can_help(cluster, download, at) }
  }
}

// Rule 6, as far as it's about repairs. Take any holders that would be `enough`. If a repair is
// downloading, one of them didn't answer with a whole copy.
pub proof fn repairs_download_only_if_needed(cluster: Cluster, client: Size, enough: [Size]) {
  require client < cluster.clients.size, enough.size > cluster.layout.failures
  require enough.all_distinct(at => at), every at in enough { at < cluster.holders.size }

  spec repair = cluster.clients[client]
  claim if repair.job is :repair(_) and repair.phase is :downloading(download, found) {
    found is some(survey)
      and any at in enough { survey.stored[at] != download.record.version.piece_count }
  }

  // It's downloading from all that did, and those are too few.
  if repair.phase is :downloading(download, some(_))
      and every at in enough { download.record.holders.has(at) } {
    pigeonhole(enough, at => at, download.record.holders)
  }
}

// Rule 12. Each first piece brings a published record that's no older than any version that was
// agreed when its job began. Holder.answer claims what that tells a holder.
pub proof fn first_pieces_bring_the_news(cluster: Cluster, agreed: Tag) {
  claim every _, letter in cluster.letters {
    if letter.message is :to_holder(_, :store(_, 0, _, news)) {
      news is some(record)
        and is_published(cluster.directories, record.version.tag)
        and (agreed <= record.version.tag
          or not facts.is_agreed(cluster.starts[letter.client].directories, agreed))
    }
  }
}

// Rule 2 again, of any two lines of the history that the report prints.
pub proof fn no_later_job_goes_back(run: Simulation, first: Size, second: Size) {
  require first < second < run.history.size

  spec clients = run.cluster.clients
  claim if run.history[first].event is :finished(earlier)
      and run.history[second].event is :started(later)
      and result_of(clients[earlier]) is some(was)
      and result_of(clients[later]) is some(now) {
    if clients[later].job is :write(_) { was < now } else { was <= now }
  }

  if run.history[first].event is :finished(earlier)
      and run.history[second].event is :started(later) {
    nothing_goes_back(run.cluster, later, earlier)
  }
}

// Rule 3 again, of each discard in the history.
pub proof fn discards_are_replaced(run: Simulation) {
  claim every entry in run.history {
    if entry.event is :discarded(machine, version) | :made_room(machine, version) {
      any at in 0..run.cluster.holders.size {
        run.scenario.holders.get(at) == machine
          and holds_newer_published(run.cluster, run.cluster.holders[at], version)
      }
    }
  }
}

// Rule 11, in the scenario's own bytes. A megabyte for each piece of each version fits in the
// space.
pub proof fn versions_fit_their_space(run: Simulation) {
  claim every at, holder in run.cluster.holders {
    if run.scenario.machines[run.scenario.holders[at]].space is some(bytes) {
      1_000_000 * holder.copies.keys().sum(version => version.piece_count) <= bytes
    }
  }
}
