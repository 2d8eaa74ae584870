#!/bin/sh
# Tests the output and exit codes of the built program, $PROGRAM. It runs in an empty folder.
set -eu

# Runs a command, saves what it prints in the files out and err, and checks its exit code.
expect_exit() {
  expected_code=$1
  shift
  code=0
  "$@" > out 2> err || code=$?
  if [ "$code" != "$expected_code" ]; then
    echo "$*: expected exit code $expected_code, but got $code: $(cat err)"
    exit 1
  fi
}

expect_text() {
  grep -qF -- "$2" "$1" || { echo "expected '$2' in $1, but got: $(cat "$1")"; exit 1; }
}

printf 'items gold, gem\nbuy gem: 10 gold -> 1 gem\nsell gem: 1 gem -> 8 gold\n' > game
expect_exit 0 "$PROGRAM" game
expect_text out 'No loop exists.'

expect_exit 3 sh -c '"$PROGRAM" game > /dev/full'
expect_text err 'the output is incomplete'

echo 'perk Haggler: sell yields +50%' >> game
expect_exit 1 "$PROGRAM" < game
expect_text out 'Each round gains'

for option in --fix --print-fixed; do
  expect_exit 0 "$PROGRAM" $option game
  expect_text out ' 7 gold'
  expect_exit 3 sh -c '"$PROGRAM" $0 game > /dev/full' $option
  expect_text err 'the output is incomplete'
done

expect_exit 2 "$PROGRAM" missing
expect_text err 'no such file or folder'

expect_exit 0 "$PROGRAM" --help
expect_text out usage
