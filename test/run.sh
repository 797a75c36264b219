#!/bin/sh
# Tests the output and exit codes of the built program, $PROGRAM. It runs in an empty folder.
set -eu

# Runs a command, saves what it prints in the files out and err, and checks its exit code.
expect_exit() {
  expected_code=$1
  shift
  code=0
  "$@" > out 2> err || code=$?
  if [ "$code" != "$expected_code" ]; then
    echo "$*: expected exit code $expected_code, but got $code: $(cat err)"
    exit 1
  fi
}

expect_text() {
  grep -qF -- "$2" "$1" || { echo "expected '$2' in $1, but got: $(cat "$1")"; exit 1; }
}

demo=$(dirname "$0")/../demo
expect_exit 1 "$PROGRAM" "$demo/tables.json" "$demo/history.jsonl" --at 2027-01-09T08:00:00Z
diff "$demo/report.txt" out

expect_exit 0 "$PROGRAM" "$demo/tables.json" - --at 2027-01-10T03:00:00Z --json < "$demo/history.jsonl"
expect_text out '"met": "2027-01-20T16:00:00.000Z"'

expect_exit 2 "$PROGRAM" "$demo/tables.json" missing
expect_text err 'no such file or folder'

expect_exit 0 "$PROGRAM" --help
expect_text out usage

# By the real clock, this stand-down is dated ahead.
echo '{"type": "stand_down", "at": "2999-01-05T08:00:00Z", "rescuer": "Ada"}' > ahead.jsonl
expect_exit 2 "$PROGRAM" "$demo/tables.json" ahead.jsonl
expect_text err 'line 1: its time, 2999-01-05T08:00:00Z, is later than the present'
[ ! -s out ]
