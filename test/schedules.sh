#!/bin/sh
# Runs the built program, $PROGRAM, on everyday schedules over a lot of data. Each run takes
# seconds, or minutes if each session or purge costs as much as all the data that's stored.
set -eu
. "$(dirname "$0")/helpers.sh"

run_script 'writing while an owner is down' <<'SCRIPT'
cluster keys=400000
schedule every=100
crash n2
put 0..400000 a
restart n2
wait 500
status
get 399999
SCRIPT
expect_text out 'Backlog: 0 keys' ' 0 overdue' \
  'n2    up     0         0           0        400000' \
  'Key 399999: n2 has "a", n0 has "a", n1 has "a"'

run_script 'waiting while an owner is down' <<'SCRIPT'
cluster keys=200000
put 0..200000 a
crash n2
schedule every=1000
wait 600000
status
SCRIPT
expect_text out 'Sessions: 0 committed, 3330 failed' 'Backlog: 200,000 keys'

run_script 'deleting repaired keys' <<'SCRIPT'
cluster keys=400000
put 0..400000 a
repair
wait 10
schedule every=100
delete 0..399999
wait 200
status
get 399998..400000
SCRIPT
expect_text out '1199997 markers purged' 'Backlog: 0 keys' \
  'Deletion markers: 0 of 0 ' 'Key 399998: n2 has nothing, n0 has nothing, n1 has nothing' \
  'Key 399999: n2 has "a", n0 has "a", n1 has "a"'

run_script 'occasional deletions' <<SCRIPT
cluster keys=200000
put 0..200000 a
repair
wait 10
schedule every=100
$(printf 'delete %s\nwait 100\n' $(seq 0 100 199999))
wait 100
status
get 100..102
SCRIPT
expect_text out '6000 markers purged' 'Deletion markers: 0 of 0 ' \
  'n0    up     0         0           0        198000' \
  'Key 100: n0 has nothing, n1 has nothing, n2 has nothing' \
  'Key 101: n0 has "a", n1 has "a", n2 has "a"'

run_script 'small pieces of a large backlog' <<'SCRIPT'
cluster keys=400000
put 0..400000 a
schedule every=10000 size=100
wait 17000
status
SCRIPT
expect_text out 'Sessions: 4002 committed, 0 failed' \
  'Backlog: 0 keys' '1       410000          0         0..100 due at 420000'

# A schedule keeps up with 200,000 keys, and then idles for a million ticks. That takes seconds, or
# minutes if the nodes read all their data each time they look for markers.
run_script 'keeping up and then idling' <<'SCRIPT'
cluster nodes=5 keys=200000
schedule every=1000 size=10000
put 0..200000 first
delete 0..100
wait 1000000
status
SCRIPT
expect_count 1 'Sessions: 24000 committed, 0 failed'
expect_count 5 'committed: compared'
expect_count 1 '300 markers purged'
expect_count 1 'Backlog: 0 keys to repair'
expect_count 1 'Schedule: every 1,000 ticks, 0 overdue'
