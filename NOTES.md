# Notes

## Rules that must always hold
README.md, the comments and the tests all use these numbers. Here f is the scenario's `survive` number.

1. A version is advertised only after enough holders have all of it. To survive f failures, that's f + 1.
   One of them may have swapped it for a newer published version by then, and sends readers on to that.
2. No read or repair ends with an older version than a job that finished before it began. A write is newer
   than every write that was over before it began, even one that didn't finish. So a repair never undoes an
   edit or brings back an older version, however it overlaps other jobs or is cut off.
3. A holder discards a version, whole or in part, only when it holds all of a newer one that it knows
   is published.
4. A read returns exactly what one writer wrote: never part of a video, or a mix of two.
5. With a majority of directories up, and no more than f holders down, the video can be read. That counts
   every machine that's down at any time during the read, and needs messages that get through. Lost ones,
   or machines that take turns to be down, can outlast a short patience.
6. When nothing fails, a write moves just enough copies, a read moves one, and directories get none. A holder
   that has no room counts as a failure for the job that it turns away, but not for a read. Whatever has
   failed, a repair that finds enough whole copies moves no video.
7. If a majority of directories, enough holders for all the copies, and the writer stay up, and no
   message is lost, a write finishes, whatever its patience. A holder that has no room for it counts as down.
8. A crash reported "during cleanup" happened while the holder concerned had something older to discard.
9. No job is turned away by an outage that has ended.
10. Each holder that a repair names had all of that version, and every read that begins afterwards and
    finds that version knows of it, even when repairs overlap. So the version outlives f more failures,
    counted from each holder's answer.
11. A holder's versions never take up more than its space. Each takes up its full size, rounded up to
    whole megabytes, from its first piece until it's discarded.
12. A holder never turns a version away if it has enough free space, or has taken its first piece. Nor does
    it do so just because it missed earlier news of a version that a majority of directories have each
    taken. Later unfinished edits don't make an earlier one count.
13. An unfinished edit with f or fewer live copies never displaces the video while a majority of
    directories that lack it keep answering. A directory that has only a newer one lacks it. That holds
    even if the video has no live copy, as its holders may only be switched off.
14. A download under way doesn't start again while a holder has its version and keeps answering.

## Other rules that a user would notice

### Reads and writes
- Jobs are numbered from 0, counting reads, writes and repairs. One that's due on a machine that's down, or a
  repair on a machine that's still repairing, is dropped and takes no number.
- Of two writes with the same version number, the later job wins. A write stops its upload early if a holder has
  a newer published version, and counts as written and replaced.
- Of two reads that overlap, the slow one may end later with the older version.
- A timeout comes 10 s after a job's last message has arrived or been lost. Only timeouts count against `patience`.
- Video goes in 1 MB pieces, and a transfer carries on from the last one that arrived.
- A write prefers the last version's holders, dead or not, and otherwise goes in the scenario's order. It
  moves to a spare after 10 timeouts in a row, so it takes 2f + 1 holders for writes to outlast f failures.
- A read prefers its own machine's copy, and moves to the next holder after 3 timeouts in a row.
- A read with no pieces yet starts on the newer version as soon as it hears that its own is replaced. One
  that starts again takes the newest that any holder has named. It asks its own machine, if that's one of
  the holders, or else the last one to name it. If its tenth timeout has passed before it hears of a newer
  version, it asks one more holder, and starts again at the next timeout.

### Unfinished edits
- A write that's interrupted after one directory took its record may appear in a later read, or never.
  Passing it over doesn't erase it. Its directory still advertises it, and until a write that began after the
  interruption has finished, a job takes it up if enough of its holders are back.
- If the directories disagree, a job asks the newest record's holders once every directory has answered,
  or at its first timeout. It passes over an edit at its third timeout since it heard anything new, and counts
  its ten for a silent directory in the same way. All of that is reported as `asking the directories`.

### Repairs
- A repair asks the silent holders until its tenth timeout in all, even if it has heard enough. So with any
  holder down, it takes at least 100 s.
- A repair downloads from its own machine's copy, or else goes through the whole copies in the record's
  order, and then those that aren't on it. It uploads to the holders that answered, in the scenario's
  order, from the pieces that they have. Its spares are the rest of those, and then the silent ones.
- A repair adds to the record every whole copy that it found, in the scenario's order, and then those that it
  made, as they were finished. Whoever hears of two records of one version keeps the holders of both, in the
  order that it heard of them. The report names them in the scenario's order.
- A repair may end `has repaired` for a version that was replaced meanwhile, if no holder tells it so.

### Discarding versions
- A holder cleans up 5 minutes after it hears that it can, or after it restarts, unless a cleanup is
  due sooner. It spares a version that was being fetched at any time since its last cleanup, and looks
  again in 5 minutes. A version is being fetched if a request for it arrives, or if a piece or a request
  is on its way at this cleanup or was at the last. So a slow reader keeps it, and a dead one doesn't.
- Making room spares less than that, so a read or a repair that's waiting for a timeout just then can lose its
  version. Its "oldest first" goes by the tags, and not by when the versions arrived.
- If a holder misses the news that a version is agreed, the next read or repair of that version tells it. A first
  piece brings it only if the piece doesn't fit. That sets off no cleanup, and no crash `during cleanup`, but the
  holder remembers it for its next cleanup, even if it couldn't make room.

### Crashes and the order of steps
- A crash loses the machine's jobs and the messages on their way to or from it, and keeps its disk. It restarts
  with nothing queued on its line. The other end learns of a lost message only when it would have arrived. Until
  then it takes up that end's line, and the job waits for it. At 1kB/s that's 17 minutes for each piece.
- A machine with overlapping outages is down until the last one ends.
- A piece that's turned away has still arrived. So a video of one piece can set off a crash `during upload`
  at a holder that has no room for it.
- Steps at the same time go in the file's order, and each that `repairs every` stands for has that line's place.
  A restart comes before any step that's still to be taken at that moment, on any machine, so a crash `for 0s` is
  over before the next step. With no step left, it waits its turn behind any message, timeout or cleanup that was
  set for that moment before the crash. So if an outage of 10 s or less ends just as a job asks again, that request
  can find the machine down.
- If a setting is given twice, the last one counts.

### Messages
- Each message takes from one to two times the latency, on top of its time on the slower line.
- A piece counts as its video's bytes, and any other message as 48 bytes plus 4 for each holder that it
  names. A directory's acknowledgement names none. Lost messages count in full. Those within a machine,
  or to one that's down, count nothing.
