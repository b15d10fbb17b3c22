# What the scripts share. Each of them starts in an empty folder, with the built program in $PROGRAM.

# Says what went wrong, and ends the script.
fail() {
  echo "$*" >&2
  exit 1
}

# Runs the program on the files `rules` and `script`, with any further arguments, and saves what it
# prints in `out`. It has to succeed within this many seconds.
run_within() {
  seconds=$1
  shift
  timeout "$seconds" "$PROGRAM" rules script "$@" > out ||
    fail "expected success within $seconds seconds, but got exit code $?"
}

expect_same() { [ "$1" = "$2" ] || fail "expected '$2', but got '$1'"; }

# These three take a regular expression.
expect_line() { grep -q -- "$1" out || fail "expected a line that matches '$1'"; }
expect_count() { expect_same "$(grep -c -- "$1" out)" "$2"; }
expect_last_line() {
  tail -n 1 out | grep -q -- "$1" || fail "expected '$1', but the last line is '$(tail -n 1 out)'"
}

# Checks the numbers in the last table's `(all)` row.
expect_totals() { expect_same "$(tail -n 1 out | tr -s ' ')" " (all) $*"; }

# Prints the links of a town of 400 roofs, in a grid from r1_1 to r20_20.
town_links() {
  for i in $(seq 20); do
    echo link $(seq -f "r${i}_%g" 20)
    echo link $(seq -f "r%g_$i" 20)
  done
}
