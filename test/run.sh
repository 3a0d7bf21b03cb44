#!/bin/sh
# Tests the output and exit codes of the built program, $PROGRAM. It runs in an empty folder.
set -eu

# Runs a command, saves what it prints in the files out and err, and checks its exit code.
expect_exit() {
  expected_code=$1
  shift
  code=0
  "$@" > out 2> err || code=$?
  if [ "$code" != "$expected_code" ]; then
    echo "$*: expected exit code $expected_code, but got $code: $(cat err)"
    exit 1
  fi
}

expect_text() {
  grep -qF -- "$2" "$1" || { echo "expected '$2' in $1, but got: $(cat "$1")"; exit 1; }
}

echo 'hello: Hello there.' > script
{ head -c 8000 /dev/zero; yes | head -c 16000; head -c 8000 /dev/zero; } > raw

expect_exit 0 "$PROGRAM" raw script clips --rate 8000
test -s clips/hello.wav

mkdir empty
expect_exit 0 "$PROGRAM" --rate 8000 --quiet-db -50 raw script empty/
cmp clips/hello.wav empty/hello.wav

expect_exit 3 "$PROGRAM" raw script clips --rate 8000
expect_text err 'exists'

mkfifo pipe
expect_exit 2 "$PROGRAM" pipe script other --rate 8000
test ! -e other

expect_exit 0 "$PROGRAM" --help
expect_text out usage
