#!/bin/sh
# Tests the output and exit codes of the built program, $PROGRAM.
set -eu
. "$(dirname "$0")/helpers.sh"

printf 'isolate n2\nput 1 tea\nrejoin n2\nrepair\nwait 10\nget 1\n' > script
echo 'Key 1: n0 has "tea", n1 has "tea", n2 has "tea"' > expected
expect_exit 0 run script
diff expected out

expect_exit 2 run missing
expect_text err 'no such file or folder'

printf 'put 1 \377\n' > script
expect_exit 2 run script
expect_text err "isn't UTF-8"

expect_exit 0 --help
expect_text out usage

# Whatever prints something says so if that's lost, and exits with 3.
echo status > script
for arguments in --help -h help 'help run' 'run --help' 'simulate --help' 'run script' simulate \
  'simulate --print-script'; do
  expect_exit 0 $arguments
  [ -s out ] || fail 'it printed nothing'
  (output=/dev/full; expect_exit 3 $arguments)
  expect_text err 'the output is incomplete'
done
