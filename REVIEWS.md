# Reviews

## 2027-01-09, of commit 6aaab47

One bug, and five choices for the owner. Each was seen in the built program.

### What I tried
- 60,000 random scenarios that mix limited space with writes, reads, repairs, every kind of crash, loss
  and repeats. A separate script checked the reports for stale reads, too few copies, overfull disks,
  needless discards or refusals, and jobs that gave up with nothing wrong. It found none, and no panic.
- About 100 odd sizes, speeds, times, settings and titles. A file that's cut short, doubled, linked or
  has Windows line ends, a report fed back in, and output to a full disk. Nothing was wrong.
- 1TB with loss and repeats (1.4 s), ten years of hourly repairs with nightly outages (0.8 s), and ten
  years of daily repairs with the directories dead and `patience 7d` (8 s). The slowest is in choice 3.
- By hand, the gaps that README.md and NOTES.md name, and limited space beside each other rule.

### Bug: a holder that misses one notice stays full of old versions for good

    machine ann 1MB/s directory
    machine attic 1MB/s holder space 1GB
    machine garage 100kB/s holder
    machine cousin 1MB/s holder
    at 0h ann writes one 500MB
    at 10h ann writes two 500MB
    at 11h attic crashes for 1h      # it has all of two, but is off when that's published
    at 20h ann writes three 500MB
    at 30h ann reads
    at 40h ann repairs
    at 50h garage crashes
    at 60h ann repairs
    at 70h cousin crashes
    at 80h ann reads

**The right answer.** By 60h the attic has let `one` go, so it has room for `three`, and the last read
ends `has read three`. NOTES.md says "If a holder misses the news that a version is published, the next
read or repair tells it", and a read and two repairs have run. The attic has the room that README.md
advises, since no upload was cut off. It has all of `two`, which is published, so discarding `one` is safe.

**What the program did.** The attic is never told, and the video is lost:

    11:24:36  ann    has published two (v2.1), held by attic, garage
    20:00:01  attic  has no room for three (v3.2)
    21:35:58  ann    has published three (v3.2), held by garage, cousin
    61:14:40  ann    gives up uploading three (v3.2)
    81:00:10  ann    gives up downloading three (v3.2)

The attic ends up holding `one (v1.0), two (v2.1)`. The last read succeeds if you take out the attic's
crash or its `space`, or add `at 15h ann reads`. A writer's crash `during advertising` or `during cleanup`
can leave a holder stuck in the same way, and it then turns later edits away too.

### For the owner to decide
These follow the rules in NOTES.md, but could hurt a user. They use `survive 1`, and 1MB/s unless it says.

1. **One unfinished edit can end all editing.** Two holders have `space 10MB` and a 5MB video. The writer
   crashes during the upload of a 5MB edit. Its retry is turned away, and so is a 1B edit a year later.
   The open question in NOTES.md names that case, but it also happens when no machine or message fails:
   - Ann and Tim are those holders, and each writes a 5MB edit at the same moment. Each disk takes its
     own machine's edit, both writes give up, and a later 1B edit is turned away by both.
   - With `space 8MB` and `space 10MB`, a 5MB edit gives up, but stays on the larger disk. A 3MB edit,
     which would have fitted on both, then gives up too, and fills the smaller one.
2. **A slow reader can cost an edit.** Two holders have `space 100MB`, and Gran reads a 50MB video at
   1kB/s, which takes 14 hours. The second 50MB edit in that time gives up. It stays on the other holder,
   which is then full, as in 1.
3. **A repair with no spare that has room downloads the whole video every time, and then gives up.**
   With one holder dead, a 20GB video and a spare with `space 1GB`, ten years of daily repairs download
   73TB and repair nothing. That takes 21 s and 1.1GB of memory, and both grow with the video's size.
4. **A write can name a holder that's already dead.** The attic takes all of a 500MB video, and dies for
   good at 30m. The garage, at 100kB/s, finishes at 1:24:35, and the report says `held by attic, garage`,
   with a spare idle. One more failure loses the video. You accepted this for repairs, but NOTES.md
   doesn't say it of writes.
5. **A full holder is asked with a whole piece each time.** With two holders and one of them full, a 5MB
   edit uploads about 370MB in its hour of patience, and then gives up. The ticket asks for this.
