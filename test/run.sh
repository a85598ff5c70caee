#!/bin/sh
# Tests the output and exit codes of the built program, $PROGRAM. It runs in an empty folder.
set -eu

# Runs a command, saves what it prints in the files out and err, and checks its exit code.
expect_exit() {
  expected_code=$1
  shift
  code=0
  "$@" > out 2> err || code=$?
  if [ "$code" != "$expected_code" ]; then
    echo "$*: expected exit code $expected_code, but got $code: $(cat err)"
    exit 1
  fi
}

expect_text() {
  grep -qF -- "$2" "$1" || { echo "expected '$2' in $1, but got: $(cat "$1")"; exit 1; }
}

# With no --on, the date comes from the real clock.
printf 'show,published,title\nTides,2001-01-01,One\nBirds,9999-01-01,One\n' > feeds.csv
expect_exit 0 "$PROGRAM" labels feeds.csv
expect_text out 'Tides  Too few releases'
test "$(wc -l < out)" -eq 2

printf 'show,published,title\nCaf\351,2026-01-05,One\n' > latin1.csv
expect_exit 1 "$PROGRAM" labels latin1.csv
expect_text err "aren't UTF-8"

expect_exit 2 "$PROGRAM" labels missing
expect_text err 'no such file or folder'

if [ -w /dev/full ]; then
  expect_exit 3 sh -c '"$PROGRAM" labels feeds.csv > /dev/full'
  expect_text err 'the output is incomplete'
fi

expect_exit 0 "$PROGRAM" --help
expect_text out usage

"$PROGRAM" sample > sample.csv
expect_exit 0 "$PROGRAM" labels sample.csv --on 2026-09-15
grep -q '^Summer Tides  *Monthly .*Weekly on Mondays, in season  *2026-09-21$' out
