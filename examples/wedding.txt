# Ann and Tim keep re-editing the wedding video. It has to outlive any one holder.
survive 1

machine ann    2MB/s   directory
machine tim    1MB/s   directory
machine gran   200kB/s directory
machine attic  1MB/s   holder
machine garage 500kB/s holder
machine cousin 800kB/s holder

at 0h ann writes rough-cut 1.2GB
at 1h gran reads

# Tim's laptop dies halfway through an upload. Nobody ever sees that version.
at 3h tim crashes during upload for 30m
at 3h tim writes with-music 1.5GB
at 4h ann reads

# He tries again. The garage loses power before it can discard the old versions.
at 5h garage crashes during cleanup for 2h
at 5h tim writes speeches 1.5GB

# The attic's disk dies while Gran is fetching from it, so the next edit goes to the cousin.
at 9h attic crashes during download
at 9h gran reads
at 12h ann writes final 900MB
at 14h tim reads
