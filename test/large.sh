#!/bin/sh
# Runs the built program, $PROGRAM, on more data and for longer than the other tests can.
set -eu

expect_count() {
  count=$(grep -cF -- "$2" out) || true
  [ "$count" = "$1" ] || { echo "expected '$2' $1 times, but it's there $count times"; exit 1; }
}

# Once 200,000 keys are repaired, the next session compares only the 100 that have changed.
"$PROGRAM" run > out <<'SCRIPT'
cluster nodes=5 keys=200000
network drop=10 duplicate=5 delay=5
put 0..200000 first
wait 10
repair
wait 300
isolate n2
delete 0..100
rejoin n2
network
repair
wait 300
merge
markers
purge
wait 10
status
SCRIPT
expect_count 5 'committed: compared 40,000 keys'
expect_count 1 'committed: compared 100 keys'
expect_count 4 'committed: compared 0 keys'
expect_count 1 'Deletion markers: 100 of 100 can be purged'
expect_count 1 '300 markers purged'
expect_count 1 'Backlog: 0 keys to repair'

# Thousands of open sessions leave thousands of segments that can't be merged. Each kind of step
# has to cope with that. A run takes a few seconds, or over a minute if the steps search every
# segment for each entry.
amid_many_sessions() {
  {
    printf '%s\n' 'cluster nodes=1 keys=20000' 'put 0..20000 first' 'delete 0..1000'
    seq -f 'repair %g' 0 2499
    printf '%s\n' 'wait 1' 'get 0..2500' merge segments "$@" status
  } > script
  timeout 40 "$PROGRAM" run script > out || { echo "many sessions, $*: exit code $?"; exit 1; }
}

amid_many_sessions 'put 2490..2500 second' purge 'wait 10'
expect_count 1 'Sessions: 2500 committed'
expect_count 1 '1000 markers purged'

amid_many_sessions 'crash n0' 'restart n0' 'wait 10'
expect_count 1 'Sessions: 0 committed, 2500 failed'
expect_count 1 'Backlog: 20,000 keys to repair'

amid_many_sessions 'crash n0' "$(seq -f 'cancel n0#%g' 1 2500)"
expect_count 2500 'failed: cancelled'
expect_count 0 'still pending'
expect_count 1 'Backlog: 20,000 keys to repair'

# A schedule keeps up with 200,000 keys, and then idles for a million ticks. That takes seconds, or
# minutes if the nodes read all their data each time they look for markers.
timeout 40 "$PROGRAM" run > out <<'SCRIPT'
cluster nodes=5 keys=200000
schedule every=1000 size=10000
put 0..200000 first
delete 0..100
wait 1000000
status
SCRIPT
expect_count 1 'Sessions: 24000 committed, 0 failed'
expect_count 5 'committed: compared'
expect_count 1 '300 markers purged'
expect_count 1 'Backlog: 0 keys to repair'
expect_count 1 'Schedule: every 1,000 ticks, 0 overdue'

# The audit ends a run with 1 if a rule is ever broken.
for faults in '--drop 30 --duplicate 30' '--delay 60 --crashes 10' '--nodes 12 --owners 5' \
  '--schedule 1 --crashes 10'; do
  "$PROGRAM" simulate --steps 30000 --heal $faults > out
  expect_count 1 ' 0 undecided'
  expect_count 1 'Backlog: 0 keys to repair'
  expect_count 1 'Deletion markers: 0 of 0 can be purged'
done
