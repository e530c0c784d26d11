# What the scripts share. Each runs in an empty folder, with the built program in $PROGRAM.

# Plays standard input into the file $1, and prints the milliseconds of processor time that it took.
play() {
  local TIMEFORMAT=%3U
  { time "$PROGRAM" run - > "$1"; } 2> seconds || { cat seconds >&2; exit 1; }
  echo $((10#$(tr -d ., < seconds)))
}

# Fails unless exactly $1 lines of the file out match the pattern $2.
expect_lines() {
  local found=$(grep -cE -- "$2" out)
  [ "$found" = "$1" ] || { echo "expected $1 lines like '$2', but got $found"; tail -n 30 out; exit 1; }
}
