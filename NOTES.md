# Notes

## Open questions about the spec
- **What is "an earlier completed read"?** We take it to be one that ended before this read began. Of two
  reads that overlap, the slow one may end later with the older version. No protocol can rule that
  out, since the last piece of a download can always be delayed.
- **Must the holders still have a version when it's advertised?** Each of them has had all of it by
  then. But with two writers at once, a holder may already have swapped it for a newer published
  version, as the spec's third rule allows. It then sends readers on to that one.
- **Do the "chosen number of failures" include directories?** We count holders only: to survive f
  failures, a version goes to f + 1 holders. Directories need a majority up, whatever f is.
- **Is half an upload "an old version"?** We treat it as one, which is the safer reading. So a holder
  that later writers never pick keeps what it has, whole or not.

## Rules that must always hold
1. A version is advertised only after enough holders have all of it.
2. No read returns an older version than a read or a write that ended before it began.
3. A holder discards a version only when it holds all of a newer one that it knows is published.
4. A read returns exactly what one writer wrote: never part of a video, or a mix of two.
5. With a majority of directories up, and no more than the chosen number of holders down, the video
   can be read.
6. When nothing fails, a write moves just enough copies, a read moves one, and directories get none.
