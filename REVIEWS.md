# Reviews

## 2027-01-09, of commit 6aaab47

One bug, and five choices for the owner. Each was seen in the built program.

### What I tried
- 60,000 random scenarios that mix limited space with writes, reads, repairs, every kind of crash, loss
  and repeats. A separate script checked the reports for stale reads, too few copies, overfull disks,
  needless discards or refusals, and jobs that gave up with nothing wrong. It found none, and no panic.
- About 100 odd sizes, speeds, times, settings and titles. A file that's cut short, doubled, linked or
  has Windows line ends, a report fed back in, and output to a full disk. Nothing was wrong.
- 1TB with loss and repeats (1.4 s), ten years of hourly repairs with nightly outages (0.8 s), and ten
  years of daily repairs with the directories dead and `patience 7d` (8 s). The slowest is in choice 3.
- By hand, the gaps that README.md and NOTES.md name, and limited space beside each other rule.

### Bug: a holder that misses one notice stays full of old versions for good

    machine ann 1MB/s directory
    machine attic 1MB/s holder space 1GB
    machine garage 100kB/s holder
    machine cousin 1MB/s holder
    at 0h ann writes one 500MB
    at 10h ann writes two 500MB
    at 11h attic crashes for 1h      # it has all of two, but is off when that's published
    at 20h ann writes three 500MB
    at 30h ann reads
    at 40h ann repairs
    at 50h garage crashes
    at 60h ann repairs
    at 70h cousin crashes
    at 80h ann reads

**The right answer.** By 60h the attic has let `one` go, so it has room for `three`, and the last read
ends `has read three`. NOTES.md says "If a holder misses the news that a version is published, the next
read or repair tells it", and a read and two repairs have run. The attic has the room that README.md
advises, since no upload was cut off. It has all of `two`, which is published, so discarding `one` is safe.

**What the program did.** The attic is never told, and the video is lost:

    11:24:36  ann    has published two (v2.1), held by attic, garage
    20:00:01  attic  has no room for three (v3.2)
    21:35:58  ann    has published three (v3.2), held by garage, cousin
    61:14:40  ann    gives up uploading three (v3.2)
    81:00:10  ann    gives up downloading three (v3.2)

The attic ends up holding `one (v1.0), two (v2.1)`. The last read succeeds if you take out the attic's
crash or its `space`, or add `at 15h ann reads`. A writer's crash `during advertising` or `during cleanup`
can leave a holder stuck in the same way, and it then turns later edits away too.

### For the owner to decide
These follow the rules in NOTES.md, but could hurt a user. They use `survive 1`, and 1MB/s unless it says.

1. **One unfinished edit can end all editing.** Two holders have `space 10MB` and a 5MB video. The writer
   crashes during the upload of a 5MB edit. Its retry is turned away, and so is a 1B edit a year later.
   The open question in NOTES.md names that case, but it also happens when no machine or message fails:
   - Ann and Tim are those holders, and each writes a 5MB edit at the same moment. Each disk takes its
     own machine's edit, both writes give up, and a later 1B edit is turned away by both.
   - With `space 8MB` and `space 10MB`, a 5MB edit gives up, but stays on the larger disk. A 3MB edit,
     which would have fitted on both, then gives up too, and fills the smaller one.
2. **A slow reader can cost an edit.** Two holders have `space 100MB`, and Gran reads a 50MB video at
   1kB/s, which takes 14 hours. The second 50MB edit in that time gives up. It stays on the other holder,
   which is then full, as in 1.
3. **A repair with no spare that has room downloads the whole video every time, and then gives up.**
   With one holder dead, a 20GB video and a spare with `space 1GB`, ten years of daily repairs download
   73TB and repair nothing. That takes 21 s and 1.1GB of memory, and both grow with the video's size.
4. **A write can name a holder that's already dead.** The attic takes all of a 500MB video, and dies for
   good at 30m. The garage, at 100kB/s, finishes at 1:24:35, and the report says `held by attic, garage`,
   with a spare idle. One more failure loses the video. You accepted this for repairs, but NOTES.md
   doesn't say it of writes.
5. **A full holder is asked with a whole piece each time.** With two holders and one of them full, a 5MB
   edit uploads about 370MB in its hour of patience, and then gives up. The ticket asks for this.

## 2027-01-09, a second review, of commit 5b5d248

The code is the same as in the review above, so its bug still stands. This one found three more bugs, of
which the first loses the video, and one more choice for the owner. Each was seen in the built program.

### What I tried
- 5,000 random scenarios in which holders die one at a time between daily repairs, and writers crash for
  up to ten days. The last read failed in 74: 63 as in bug 1, and 11 that had most directories down.
- 5,000 random scenarios against the builds from before `space`, and as many against those from before
  repairs. Every report was the same. So it was on a second run, and with `space 100TB` on each holder.
- How run time grows with crashes that never strike (bug 2), and with backlogs of reads or writes. Ten
  years of hourly repairs on five machines with daily outages take 8 s. A backlog of 29,200 reads takes
  8 s too, and triples with each doubling. `invent --survive 5 --edits 1000` plays in 1.3 s.
- When cleanups fall around an outage (bug 3), and long reads on a line that loses messages (choice 6).
- About 60 odd lines and command lines, such as a byte order mark, UTF-16, control characters in a title,
  decimal commas and numbers at the ends of their range. Nothing was wrong.

### Bug 1: an interrupted edit comes back with no copies left, and a repaired video is lost

    machine ann 1MB/s directory
    machine tim 1MB/s directory
    machine gran 1MB/s directory
    machine attic 1MB/s holder
    machine garage 1MB/s holder
    machine cousin 1MB/s holder
    machine shed 1MB/s holder
    at 0d ann writes one 500MB
    at 1d ann crashes during advertising for 7d
    at 1d ann writes two 500MB
    at 2d attic crashes
    at 3d tim repairs
    at 4d garage crashes
    at 5d tim repairs
    at 6d gran reads
    at 9d ann repairs
    at 10d gran reads

**The right answer.** The last read returns a video. Each death was repaired before the next, and a
majority of directories was always up. Rule 10 in NOTES.md says that a repaired version "outlives f more
failures", and nothing at all fails after the repair on day 5. The cousin and the shed are up, and each
has all of `one`. NOTES.md lets an interrupted write "appear in a later read", but not take the video away.

**What the program did.** Ann's machine comes back, and no read succeeds after her repair:

     24:16:40  ann   is interrupted while advertising two (v2.1)
     72:20:50  tim   has repaired one (v1.0), held by garage, cousin
    120:20:50  tim   has repaired one (v1.0), held by cousin, shed
    144:10:35  gran  has read one (v1.0)
    192:16:40  ann   restarts
    216:01:40  ann   can't repair two (v2.1), as no whole copy answers
    241:00:10  gran  gives up downloading two (v2.1)

All three directories end up advertising `two`, which only the dead holders have. The read fails with
each of 100 seeds. It succeeds if Ann's crash is `during upload`, or if she never comes back. The video is
lost in the same way if the garage dies only after her restart, with no repair on day 5, which is just one
failure since a repair. So it is if her write `gives up advertising`, and she's then away for a week.

### Bug 2: crashes that never strike make a long run take minutes

Take a directory ann and five holders, all at 2MB/s. On each of 3,650 days, every holder
`crashes during upload for 1m`, ann writes 5GB, and she reads it 12 hours later. Only the first two holders
are ever sent video, so the other three's crashes never strike.

**The right answer.** About 17 s, which is what it takes without those three's crashes. The two reports
are the same, but for the `never` lines. README.md says that a run's time "grows with the video that moves
and the years that pass", and the owner had a run that grew like this one mended for backlogs of reads.

**What the program did.** It took 110 s, and 35 s for half as many days. With 2GB edits, 913, 1,825 and
3,650 days took 4, 12 and 49 s, where 1.4, 3 and 6 s would do.

### Bug 3, a small one: a notice that never arrived changes when a holder cleans up

    machine ann 1MB/s directory
    machine attic 1MB/s holder
    machine garage 1MB/s holder
    at 0h ann writes one 5MB
    at 1h attic crashes during cleanup for 1h
    at 1h ann writes two 5MB
    at 1h56m ann reads

**The right answer.** The attic restarts at 2:00:10, and discards `one` at 2:05:10, as it does without the
read. NOTES.md says that a holder cleans up "5 minutes after it hears that it can, or after it restarts,
unless a cleanup is due sooner". It was off for the whole read, so it heard nothing, and none was due.

**What the program did.** `2:01:00  attic  discards one (v1.0)`, which is 5 minutes after the read began.

### For the owner to decide
6. **A few lost messages make a slow reader throw away all that it has downloaded.** Ann and two holders
   are at 2MB/s, and she writes 20GB on each of 60 days. Gran, at 100kB/s, begins one read at 20h. With no
   loss, it takes 56 hours and moves 20GB. With `loss 3%`, it takes 26 days and moves 212GB. With
   `loss 5%`, it moves 476GB, and ends only after the edits have stopped. No machine fails. After three
   timeouts she asks the other holder, which has discarded her version, so she starts on the newer one,
   though the first holder has kept hers. Each step follows NOTES.md, but that also says that "a slow
   reader keeps it".
