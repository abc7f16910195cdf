# What the scripts in this folder share. Each writes the file `scenario`, runs it, and checks `out`.
set -eu

fail() {
  echo "$1"
  echo 'The scenario, but for its links:'
  grep -v '^link' scenario | cut -c -120
  echo 'The end of the output:'
  tail out | cut -c -120
  exit 1
}

# Prints the links of a square grid of this width, whose corner is m1-1.
print_grid() {
  awk -v width="$1" 'BEGIN {
    for (x = 1; x <= width; x++) for (y = 1; y < width; y++) {
      print "link m" x "-" y, "m" x "-" y + 1
      print "link m" y "-" x, "m" y + 1 "-" x
    }
  }'
}

# Takes the source and the lines that follow the links, which are in the file `links`.
write_scenario() {
  { echo "source $1"; cat links; printf '%b\n' "$2"; } > scenario
}

# Takes the exit code, the seconds allowed and the program's options.
expect_exit() {
  expected_code=$1 seconds=$2 code=0
  shift 2
  timeout "$seconds" "$PROGRAM" scenario "$@" > out || code=$?
  test "$code" != 124 || fail "The run took over $seconds s."
  test "$code" = "$expected_code" || fail "Expected exit code $expected_code, but got $code."
}

expect_line() {
  grep -qxF -- "$1" out || fail "Expected the line: $1"
}

# Takes a label of the summary, and how many meters are named on all of the lines that have it.
expect_named() {
  count=$(grep -F -- "  $1: " out | tr ',' '\n' | wc -l)
  test "$count" -eq "$2" || fail "Expected $2 meters under '$1', but got $count."
}
