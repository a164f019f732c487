#!/bin/sh
# Tests the output and exit codes of the built program, $PROGRAM. It runs in an empty folder.
set -eu

# Runs a command, saves what it prints in the files out and err, and checks its exit code.
expect_exit() {
  expected_code=$1
  shift
  code=0
  "$@" > out 2> err || code=$?
  if [ "$code" != "$expected_code" ]; then
    echo "$*: expected exit code $expected_code, but got $code: $(cat err)"
    exit 1
  fi
}

expect_text() {
  grep -qF -- "$2" "$1" || { echo "expected '$2' in $1, but got: $(cat "$1")"; exit 1; }
}

printf '12345678' > night.raw
echo 'start,end,kind,title' > plan.csv
expect_exit 0 "$PROGRAM" night.raw plan.csv --start '2027-01-07 22:00'
expect_text out '2 samples'

# Six seconds of silence give the same report from a file as from a pipe of seven-byte writes.
head -c 192000 /dev/zero > silent.raw
expect_exit 1 "$PROGRAM" silent.raw plan.csv --start '2027-01-07 22:00' --rate 8000
expect_text out 'dead air       (no show)  0-48000'
mv out from_file
dd if=silent.raw bs=7 2> /dev/null |
  expect_exit 1 "$PROGRAM" - plan.csv --start '2027-01-07 22:00' --rate 8000
diff from_file out

expect_exit 2 "$PROGRAM" missing plan.csv --start '2027-01-07 22:00'
expect_text err 'no such file or folder'

expect_exit 0 "$PROGRAM" --help
expect_text out usage
