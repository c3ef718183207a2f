#!/bin/sh
# Tests the output and exit codes of the built program, $PROGRAM. It runs in an empty folder.
set -eu

# Runs a command, saves what it prints in the files out and err, and checks its exit code.
expect_exit() {
  expected_code=$1
  shift
  code=0
  "$@" > out 2> err || code=$?
  if [ "$code" != "$expected_code" ]; then
    echo "$*: expected exit code $expected_code, but got $code: $(cat err)"
    exit 1
  fi
}

expect_text() {
  grep -qF -- "$2" "$1" || { echo "expected '$2' in $1, but got: $(cat "$1")"; exit 1; }
}

cat > in <<'CHART'
title Small
scale Roll (ft)
curves Altitude (ft)
tolerance 5
example 500 25
panel Temperature (C)
reference 15
columns 0 15 35
0 500 600 800
1000 600 800 1000
CHART
expect_exit 0 "$PROGRAM" in --out chart.svg
expect_text chart.svg '</svg>'
expect_text err 'Example: 800 ft'

expect_exit 2 "$PROGRAM" missing
expect_text err 'no such file or folder'

expect_exit 0 "$PROGRAM" --help
expect_text out usage

# Jagged curves are very long. These take under a second, so the limit allows for a slow machine.
awk 'BEGIN {
  printf "title T\nscale S\ncurves C\ntolerance 0\nexample 0 0\npanel P\nreference 0\ncolumns"
  for (column = 0; column < 400; column++) printf " %d", column
  for (row = 0; row < 8; row++) {
    printf "\n%d", row
    for (column = 0; column < 400; column++) printf " %d", 500 + 20 * row + column % 2 * 500
  }
}' > jagged
expect_exit 0 timeout 40 "$PROGRAM" jagged --out jagged.svg

# The longest search: four panels of 200 rows and 20 columns, which all stay flagged. A pair of curves
# matches every row up to a jump two thirds of the way along. It takes a second or two.
awk 'BEGIN {
  printf "title T\nscale S\ncurves C\ntolerance 5\nexample 1000 0 0 0 0"
  for (panel = 0; panel < 4; panel++) {
    printf "\npanel P\nreference 0\ncolumns"
    for (column = 0; column < 20; column++) printf " %d", column
    for (row = 0; row < 200; row++) {
      printf "\n%.3f", key = 1000 + 50.123 * row
      for (column = 0; column < 19; column++) printf " %.3f", key + 3 * column
      printf " %.3f", key + 57 + (row == 133) * 40 - (row == 134) * 10
    }
  }
}' > long
expect_exit 1 timeout 20 "$PROGRAM" long --out long.svg
[ "$(grep -c FLAGGED err)" = 4 ] || { echo "expected four flags, but got: $(cat err)"; exit 1; }

# Many questions, whose slip takes in most of the 40 curves in each panel. It takes about a second.
awk 'BEGIN {
  printf "title T\nscale S\ncurves C\ntolerance 5\nslip 1000\nexample 1000 0 0 0 0"
  for (question = 0; question < 10000; question++) printf "\nquestion %.1f 19 19 19 19 runway 9000", 1000 + question / 10
  for (panel = 0; panel < 4; panel++) {
    printf "\npanel P\nreference 0\ncolumns"
    for (column = 0; column < 20; column++) printf " %d", column
    for (row = 0; row < 40; row++) {
      printf "\n%d", key = 1000 + 50 * row
      for (column = 0; column < 20; column++) printf " %d", key + row % 2 * column
    }
  }
}' > quiz
expect_exit 0 timeout 40 "$PROGRAM" quiz --key
expect_text out '10000. 2,000 ->'
expect_exit 0 timeout 40 "$PROGRAM" quiz --solve 10000
expect_text out '>10000<'

# The same questions, with the least step and the greatest.
{ echo 'round 0.001'; cat quiz; } > fine
expect_exit 0 timeout 40 "$PROGRAM" fine --key
expect_text out '10000. 1,999.9'
{ echo 'round 1000000000'; cat quiz; } > coarse
expect_exit 0 timeout 40 "$PROGRAM" coarse --key
expect_text out '10000. 0 -> 0 -> 0 -> 0; accept 0 to 1,000,000,000'

# An exact distance grows with each panel, and here little cancels. It takes about a second.
awk 'BEGIN {
  printf "title T\nscale S\ncurves C\ntolerance 5\nround 0.001"
  for (line = 0; line <= 200; line++) {
    printf "\n%s 1000.001", line ? "question" : "example"
    for (panel = 0; panel < 300; panel++) printf " %d", panel < 299 ? 1 + line % 6 : 0
  }
  for (panel = 0; panel < 300; panel++) {
    printf "\npanel P\nreference 0\ncolumns 0 7\n0 0 0\n%.3f", top = 2000 + panel / 1000
    printf " %.3f %.3f", top, top - 0.001
  }
}' > wide
expect_exit 0 timeout 40 "$PROGRAM" wide --key
expect_text out 'the tables give 999.958'
