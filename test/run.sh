#!/bin/sh
# Tests the output and exit codes of the built program, $PROGRAM. It runs in an empty folder.
set -eu

# Runs a command, saves what it prints in the files out and err, and checks its exit code.
expect_exit() {
  expected_code=$1
  shift
  code=0
  "$@" > out 2> err || code=$?
  if [ "$code" != "$expected_code" ]; then
    echo "$*: expected exit code $expected_code, but got $code: $(cat err)"
    exit 1
  fi
}

expect_text() {
  grep -qF -- "$2" "$1" || { echo "expected '$2' in $1, but got: $(cat "$1")"; exit 1; }
}

expect_exit 0 "$PROGRAM" sample --out demo
expect_exit 2 "$PROGRAM" sample --out demo
expect_text err 'already exists'

expect_exit 0 "$PROGRAM" list demo/backup demo/log
expect_text out '"orders_2026" (was "orders"), dropped at'

expect_exit 0 "$PROGRAM" restore demo/backup demo/log orders
expect_text out 'serial,table_id,note'
expect_text err 'skipped'

expect_exit 0 "$PROGRAM" restore demo/backup demo/log --id 1
expect_exit 1 "$PROGRAM" restore demo/backup demo/log ''
expect_exit 2 "$PROGRAM" restore demo/backup demo/log

# The text of --null is printed byte for byte, even if it isn't UTF-8.
latin_1=$(printf 'n\351ant')
expect_exit 0 "$PROGRAM" restore demo/backup demo/log orders --null "$latin_1"
LC_ALL=C grep -q ",$latin_1\$" out

# A full disk is a failed write.
if [ -c /dev/full ]; then
  for command in 'restore demo/backup demo/log orders' 'list demo/backup demo/log' \
    'history demo/backup demo/log orders'; do
    expect_exit 2 sh -c "\"\$PROGRAM\" $command > /dev/full"
    expect_text err 'the disk is full'
  done
fi

rm "$(ls demo/log/*.wal | sed -n 4p)"
expect_exit 1 "$PROGRAM" restore demo/backup demo/log orders
expect_text err 'are missing from the log'
[ ! -s out ]

expect_exit 0 "$PROGRAM" --help
expect_text out usage
expect_text out --null
expect_exit 0 "$PROGRAM" restore --help
expect_text out '--null TEXT'
