#!/bin/sh
# Tests the output and exit codes of the built program, $PROGRAM. It runs in an empty folder.
set -eu

# Runs a command, saves what it prints in the files out and err, and checks its exit code.
expect_exit() {
  expected_code=$1
  shift
  code=0
  "$@" > out 2> err || code=$?
  if [ "$code" != "$expected_code" ]; then
    echo "$*: expected exit code $expected_code, but got $code: $(cat err)"
    exit 1
  fi
}

expect_text() {
  grep -qF -- "$2" "$1" || { echo "expected '$2' in $1, but got: $(cat "$1")"; exit 1; }
}

cat > camera.json <<'END'
{"height_mm": 1500, "pitch_down_deg": 45, "roll_clockwise_deg": 0,
 "focal_length_px": 500, "principal_point_px": {"x": 960, "y": 540}}
END
printf 'time_s,chainage_m\n0,1000\n10,1200\n' > log.csv
printf 'frame,time_s,left,top,right,bottom\n1,5,950,500,970,540\n2,6,950,0,970,40\n' > found.csv

locate() {
  "$PROGRAM" --camera camera.json --log log.csv --lane 3650 --camera-offset 1800 "$@"
}

printf 'chainage_m,offset_mm,lane,frame,ahead_m,label\n1101.500,1800,1,1,1.500,\n' > expected
expect_exit 0 locate found.csv
diff expected out
expect_text err 'rejected: frame "2", pixel (960, 40): at or above the horizon'

cat found.csv | expect_exit 0 locate -
diff expected out

expect_exit 1 locate log.csv
expect_text err 'the header has no column named frame'

expect_exit 2 locate missing
expect_text err 'no such file or folder'

# A run that loses its rows or its rejections mustn't look like a success.
lose_rows() { locate found.csv > /dev/full; }
lose_rejections() { locate found.csv 2> /dev/full; }
if [ -w /dev/full ]; then
  expect_exit 3 lose_rows
  expect_exit 3 lose_rejections
fi

expect_exit 0 "$PROGRAM" --help
expect_text out usage
