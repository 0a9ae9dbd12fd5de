#!/bin/sh
# Tests the output and exit codes of the built program, $PROGRAM. It runs in an empty folder.
set -eu

# Runs a command, saves what it prints in the files out and err, and checks its exit code.
expect_exit() {
  expected_code=$1
  shift
  code=0
  "$@" > out 2> err || code=$?
  if [ "$code" != "$expected_code" ]; then
    echo "$*: expected exit code $expected_code, but got $code: $(cat err)"
    exit 1
  fi
}

expect_text() {
  grep -qF -- "$2" "$1" || { echo "expected '$2' in $1, but got: $(cat "$1")"; exit 1; }
}

printf 'isolate n2\nput 1 tea\nrejoin n2\nrepair\nwait 10\nget 1\n' > script
echo 'Key 1: n0 has "tea", n1 has "tea", n2 has "tea"' > expected
expect_exit 0 "$PROGRAM" run script
diff expected out

expect_exit 2 "$PROGRAM" run missing
expect_text err 'no such file or folder'

printf 'put 1 \377\n' > script
expect_exit 2 "$PROGRAM" run script
expect_text err "isn't UTF-8"

expect_exit 0 "$PROGRAM" --help
expect_text out usage

to_full_disk() { "$PROGRAM" "$@" > /dev/full; }

# Whatever prints something says so if that's lost, and exits with 3.
echo status > script
for arguments in --help -h help 'help run' 'run --help' 'simulate --help' 'run script' simulate \
  'simulate --print-script'; do
  expect_exit 0 "$PROGRAM" $arguments
  [ -s out ] || { echo "$arguments printed nothing"; exit 1; }
  expect_exit 3 to_full_disk $arguments
  expect_text err 'the output is incomplete'
done
