# Small quorums for big files

This program simulates a family that keeps re-editing a long video on a few slow machines, any of which
may crash. You describe the machines and what happens to them, and it reports which versions were read and
how many bytes moved.

It tries out a cheap way to keep such a video safe. A majority of small *directories* agree on which version
is current and who has it. The video itself goes to just enough *holders* to survive the chosen number of
failures, and a reader fetches one copy. The main safety rules are proved, such as that a read is always
whole and never goes back to an older version. That jobs finish is only tested.
[A later section](#whats-proved-and-whats-tested) has the details.

## A first run

Ann saves a video, one of its two holders dies, and Gran can still watch it. Run this in the project's folder:

```sh
stet build -o tmp/quorums
tmp/quorums run - <<'END'
survive 1
machine ann 2MB/s directory
machine tim 1MB/s directory
machine gran 200kB/s directory
machine attic 1MB/s holder
machine garage 1MB/s holder
at 0h ann writes picnic 600MB
at 1h attic crashes
at 2h gran reads
END
```

The second command prints this report:

```
Directories: 2 of 3 must agree. Holders: each version goes to 2 of 2.

What happened
     time  machine  event
  0:00:00  ann      starts to write picnic, 600.0 MB
  0:11:30  ann      has published picnic (v1.0), held by attic, garage
  1:00:00  attic    crashes for good
  2:00:00  gran     starts to read
  2:52:00  gran     has read picnic (v1.0)

Versions read
    began    ended  reader  version           moved
  2:00:00  2:52:00  gran    picnic (v1.0)  600.0 MB

Bytes moved
  kind                            sent  of which lost
  video uploaded         1,200,000,000              0
  video downloaded         600,000,000              0
  directory messages               816              0
  other holder messages         86,568              0
  total                  1,800,087,384              0

Machines at the end
  machine  state      sent  received  advertises     holds
  ann      up       1.2 GB   57.9 kB  picnic (v1.0)  -
  tim      up        200 B     208 B  picnic (v1.0)  -
  gran     up      29.2 kB  600.0 MB  picnic (v1.0)  -
  attic    down    28.8 kB  600.0 MB  -              picnic (v1.0)
  garage   up     600.0 MB  600.0 MB  -              picnic (v1.0)
```

There's only one video, and a title such as `picnic` just names a version of it. The tag `v1.0` means version
number 1, made by job 0. A *job* is one read, write or repair.

## Commands

`run` plays a scenario from a file, or from standard input if it's given `-`. `invent` prints a random scenario.

```sh
tmp/quorums run examples/wedding.txt
tmp/quorums invent --seed 3 --survive 2 --edits 8 | tmp/quorums run -
```

The first of those is a longer story, and prints [examples/wedding.report](examples/wedding.report). The exit
code is 1 for a mistake in the scenario, 2 for a bad command line or an unreadable file, and 3 for lost output.
A job that fails inside the simulation is just reported.

## How it works

Here f is the number of holders that may fail. A directory keeps a *record* of each version, which has its tag
and its holders.

- **A write** asks a majority of directories for the newest record, and confirms it with a majority if
  they disagree. It uploads a version with a higher tag to f + 1 holders, advertises its record to a
  majority, and tells those holders.
- **A read** asks a majority for the newest record, confirms it with a majority, tells its holders
  too, and downloads from one of them. If it has some pieces and hears that its version is replaced, it
  asks only the holders that haven't said so. It starts on the newer version once they all have, or at
  its tenth timeout since a piece arrived, or when it would otherwise give up.
- **A repair** begins as a read does, and asks every holder how much of that version it has. If f or
  fewer have it all, it downloads it and uploads it to just enough others. It adds the new holders to
  the record, with a majority. The version keeps its tag, and its record never loses a holder, even a silent one.
- **A holder** discards older versions once it has all of a newer one, and hears that a majority of directories
  have taken that. If its space is limited, it does so early to make room, and turns away a version that still
  wouldn't fit. One that later writes and repairs never pick keeps what it has, whole or not.

## Writing a scenario

A scenario has one machine, step or setting on each line, and `#` begins a comment. A machine's line has to
come before its steps, which may be in any order. There must be at least one directory, and f + 1 holders.

| Line | What it means |
|-|-|
| `machine ann 2MB/s directory holder` | Ann's machine has this speed. It may have either role, both or neither. |
| `machine tim 500kB/s holder space 20GB` | This holder has [limited space](#limited-space). |
| `at 0s ann writes picnic 800MB` | Ann saves a version with this title and size. |
| `at 3h ann reads` | Ann fetches the current version. |
| `at 4h tim repairs` | Tim [replaces any lost copies](#repairs). |
| `at 1d tim repairs every 1d until 365d` | He does so daily. A period is at least 1h, and the last repair may fall on the end itself. |
| `at 2h ann crashes` | Ann's machine goes down for good. |
| `at 2h ann crashes for 20m` | It restarts after that long. |
| `at 1h tim crashes during upload for 20m` | The crash [waits for that stage](#crashes). Without `for`, it's for good. |

Each setting is optional, and is shown here with its default:

| Setting | What it sets |
|-|-|
| `survive 1` | This is f. It counts only holders, and a majority of directories must be up whatever it is. |
| `latency 50ms` | A message between two machines takes at least this long. |
| `loss 0%` | This share of the messages is lost. |
| `repeats 0%` | This share of them arrives twice. |
| `seed 0` | The same seed gives the same delays, losses and repeats. |
| `patience 1h` | A job gives up when it has waited this long without progress. |

A job waits longer than its patience if it has to. A read waits until it has asked each of its version's
holders. An upload waits until each holder without a whole copy has been sent the piece that it needs, and
hasn't answered. A repair does both, but first waits up to ten timeouts for the holders to say what they have.
Any job waits out the timeouts under [Unfinished edits](#unfinished-edits).

Videos can be up to 1TB, speeds from 1kB/s, times up to 3650d, latency up to 1h and patience up to 7d.
Speeds are in bytes, so an 8 megabit line is `1MB/s`, and `8Mb/s` is refused. So is a scenario that
would run for more than 30,000 years. A run's time grows with the video that moves and the years
that pass. Two years of daily 2GB edits, all read at 1kB/s, take about 3 seconds, and ten
years of daily repairs take under one.

### Crashes

A crash strikes at once, unless it has `during`. Then it strikes the next time that the machine is at either
end of one of these stages:

| Stage | It crashes just after |
|-|-|
| `upload`, `download` | a piece from the second half of the video arrives |
| `advertising` | one directory takes a writer's own record, the one that a reader confirms, or the one that a repair ends with |
| `cleanup` | a holder is told that a majority has taken a version, if it has all of that and any of an older one |

Any job may bring the news that sets off `cleanup`, and it counts even if the older version
is being spared for a reader. A crash that's never set off is listed as `never`.

### Repairs

Only an edit or a repair replaces a dead holder's copy, and no repair runs unless the scenario has it. A machine
runs one repair at a time. A repair's video counts as downloaded and uploaded, but isn't listed under "Versions
read". Unless it gives up or is interrupted, it ends in one of these ways:

| It prints | When |
|-|-|
| `has nothing to repair` | no version has been written |
| `finds … safe, held by …` | more than f of the record's holders answered with a whole copy |
| `can't repair …, as no whole copy answers` | no holder did, on the record or off it |
| `can't repair …, as too few holders answer` | one did, but f or fewer answered at all |
| `has repaired …, held by …` | the record now has the whole copies that it found or made |
| `stops repairing …, as … has replaced it` | a holder answered with a newer published version |

Beware that **a write or a repair can name a holder that has since died.** Neither looks again at a copy
that's finished. So until the next repair, a version can have fewer copies than the report says.

### Limited space

A holder's line may end with `space SIZE`, from 1MB to 100TB. Without it, there's no limit. A version
takes up its full size, rounded up to whole megabytes, from its first piece until it's discarded. When
the first piece of one that doesn't fit arrives, the holder does one of two things:

| It prints | When |
|-|-|
| `discards … to make room` | It can free enough. It goes oldest first, and stops as soon as the new one fits. |
| `has no room for …` | It can't. It discards nothing and doesn't answer, so the job treats it as down. It decides afresh each time that it's asked, but prints this only once for each version, even if it restarts or another job brings it. |

A version may go only if the holder has all of a newer one that it knows is published, and no piece of
it, or request for one, is on its way. The first piece brings it any news that it has missed, at no cost
in time or bytes. So leave room for an edit beside the current version, and beside any upload that was
cut off since. Beware that:
- **An unfinished edit can fill a disk for good.** It keeps its full size until that holder has a newer
  published version, and none may fit beside it. Two writes at once can do that with nothing failing.
- **A slow reader can cost an edit.** A write can give up while she keeps the room that it needs.
- **A repair can download in vain.** It learns that no spare has room only once it has the whole video,
  and so does each later repair.
- **A full holder is sent whole pieces,** one at each timeout, and they all count as uploaded.

### Unfinished edits

A write that's cut off while it advertises can leave its record on just a few directories, and its holders
can die before anyone hears of it. So if the directories disagree, a job asks the rest of them, and the
newest record's holders, before it confirms anything:

| What it hears of the newest version | What it does |
|-|-|
| a majority of directories have it, more than f holders have all of it, or it's been replaced | goes on with it |
| or else, half of the directories or more have never had it | passes over it, and asks what came before |
| neither, as a directory is silent | waits ten timeouts, and goes on with it if any holder has all of it |

Beware that **an edit with too few copies is passed over even if the video has no live copy,** since the
video's holders may only be switched off. Reads then give up, though a live holder may have all of the edit.

In the table's last case the job can't tell whether anyone has read the edit, and reads mustn't go back. So
**while a directory is down, the video can still be lost:**
- An edit with just one live copy becomes current. If that holder dies before a repair has copied it,
  nothing can be read until the next edit, even if the older version is whole elsewhere.
- With no live copy, a read or a repair changes nothing, and gives up when its patience runs out. So the
  older version is neither read nor repaired until that directory is back, and its holders may die first.
- A write needs no copy, so it makes the edit current even then. If that write fails too, nothing can be
  read until one succeeds.

## What's proved, and what's tested

[NOTES.md](NOTES.md) gives the 14 rules that must always hold, and the list below goes by its numbers.
The proofs are of the real code, and are in src/rules.stet and the claims beside that code. They cover any
number of nodes and jobs, however messages are delayed, reordered, repeated or lost, and wherever a job is
cut off. They use these words:

- A version is *agreed* once a majority of directories have each taken it.
- It's *published* once a majority of directories are at it or past it. So an agreed version is published,
  and so is every older one.
- A holder *knows that a version is replaced* once it has all of a newer one, and has heard that the newer
  one is agreed, or one that's newer still.

The rules stand as follows:

1. **A version has enough copies.** It's proved that an advertised version's record names more holders than
   may fail. Each has all of that version, or had it and now has all of a newer published one. A write that
   ends as published has published its own version, and names such holders. If it ends as replaced, a newer
   version is published.
2. **Nothing goes back.** It's proved that no read returns, and no repair ends with, an older version than
   a job that finished before it began. A write's version is newer than those. Nor can it be replaced by a
   write that gave up or crashed before it began. No directory goes back to an older version. So a repair
   can't undo an edit, and passing over an unfinished one never takes a read back. In the history that the
   timeline is printed from, too, a job's version is no older than that of one which finished before it started.
3. **Only replaced versions are discarded.** It's proved that a holder loses no piece of a version unless it
   has all of a newer published one, and that whoever discards a version in the history has one at the end
   of the run. A holder also keeps a version while a piece of it, or a request for one, is on its way between
   that holder and a reader. A cleanup discards every other version that the holder knows is replaced, except
   those that it has marked as in use since the last cleanup. When it marks them, when it cleans up, and that
   old versions do get discarded are only tested.
4. **Reads are whole.** It's proved that a read returns exactly the pieces that its version's writer wrote,
   or nothing, which counts as the oldest version.
5. **The video can be read.** It's proved that with up to f holders down, a read doesn't give up its download
   until it has asked a live holder for the piece that it needs. That holder answers with the piece, or names
   a newer version. Carrying the request there and the answer back, waiting for it and acting on it are only
   tested, and so is that the read finishes.
6. **Just enough video moves.** It's proved that a repair downloads only if it has noted f or fewer whole
   copies. That it notes every answer, and uploads only after a download, is only tested. So is the number
   of copies that reads and writes move.
7. **Writes finish.** It's proved that with f + 1 holders up, a write or a repair doesn't give up its upload
   unless one of them has been sent its next piece, and hasn't been heard to have it. So a live holder with no
   room can make it fail. As with reads, the rest is only tested, including that a job moves on from such a holder.
8. **A crash during cleanup has something to interrupt.** This is only tested.
9. **An outage that has ended turns no job away.** This is only tested.
10. **A repair tells the truth.** It's proved that a repair that ends as safe or repaired names holders that
    are as in rule 1, for a published version. A read that begins afterwards and downloads that version knows
    of each of them, and doesn't give up before it has asked them all. If a repair ends as replaced, a newer
    version is published. Which holders it picks, how long it waits for them, and when it says that it can't
    repair are only tested.
11. **A holder's versions fit.** It's proved that they never take up more than its space, each counted at its
    full size. Its limit is the scenario's `space`, rounded down to whole megabytes, or else it has none. That
    a video has one piece for each megabyte, rounded up, is only tested.
12. **No version is turned away without need.** These are proved:
    - A holder takes a first piece if it has the free space or has made room, and then each next piece, unless
      it knows that the version is replaced. It leaves a piece unanswered only if that would begin a copy that
      doesn't fit.
    - To make room, it may discard only versions that it knows are replaced, and none with a piece or a request
      on its way. If those would free enough, it discards them oldest first, and stops as soon as the new one
      fits. Otherwise it discards none, and only then does it turn the new one away.
    - Each first piece brings news of a published version, no older than any that was agreed when its job began.
      A holder that turns the piece away knows by then that each of its whole versions up to that one is published.

    The order in which discards are printed, that `has no room` is printed once for each version, and that space
    which is never used up changes nothing in the report are only tested.
13. **An unfinished edit with too few copies doesn't displace the video.** This is only tested, and so is how
    long a job waits for the directories and for the edit's holders.
14. **A download isn't thrown away lightly.** It's proved that a read asks no holder that it has crossed off,
    unless it has crossed off them all. Once it has some pieces, a holder's answer makes it start again only if
    all the others are crossed off. A timeout does so only if it knows of a newer version, and is the tenth or has
    used up its patience. That it crosses off just those that say that its version is replaced, and does start
    again then, is only tested.

The byte counts are proved to add up, too. What the machines sent equals the totals by kind, and what they
received equals that less what was lost. The video moved by all jobs equals what was uploaded and downloaded.

The proofs stop here:
- They assume that disks survive crashes, so a holder "has" its copy even if it's down for good. A write
  or a repair can name a holder that died while the job ran.
- They don't say that a holder ever learns that a version is replaced. One that misses the news keeps
  its old versions until a later job tells it.
- They don't say that a job ever finishes, or that the program never panics: indexes and sums that
  aren't proved safe are checked as it runs.
- They assume that jobs are numbered in the order that they begin.
- A piece of video is a size and a fingerprint, not real bytes.
- They cover the history and the counts, but not the words that those are put into.

The rest of the simulator is only tested:
- A crash stops its machine's jobs, and the history leaves out no event.
- Run time grows in step with a backlog of reads or with crashes, and ten years of repairs are quick.
- The clock, a job's patience, the scenario reader, each message's size and route, and the job that its
  bytes count for all have tests.
- For the printed report, src/report.tests draws scenarios with extreme speeds, latencies and patience.
  It checks the text against the scenario and against rules 1 to 8, and its byte totals against each other.
  Rounded sizes are checked as far as their rounding allows. Scenarios with repairs are checked against rules
  1 to 4, 10 and the repairs' part of 6. Those with limited space are checked against rules 1 to 5, the reads'
  part of 6, and as much of 11 and 12 as the report shows.

## The code

`stet prove` checks the proofs. `stet test --scripts` runs the tests, and the scripts in test/, which try the
built program on its largest inputs.

| In src/ | What's there |
|-|-|
| protocol, directory, holder (with sparing), client (with votes, poll, survey, upload, download) | the rules that each node follows |
| cluster | all the nodes and the messages between them, with no clock |
| facts, rules | the proof |
| scenario, network, traps, simulation, report, invent, main | the simulator and its command |
| stories, printed (.tests) | helpers that draw scenarios and read reports back, for the report's tests |
| cases/ | the scenarios and whole reports that the owner has given, which cases.tests plays |
