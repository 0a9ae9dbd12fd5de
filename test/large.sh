#!/bin/sh
# Runs the built program, $PROGRAM, on more data and for longer than the other tests can. The
# large scripts with a schedule are in schedules.sh.
set -eu
. "$(dirname "$0")/helpers.sh"

# Once 200,000 keys are repaired, the next session compares only the 100 that have changed.
run_script 'a second repair' <<'SCRIPT'
cluster nodes=5 keys=200000
network drop=10 duplicate=5 delay=5
put 0..200000 first
wait 10
repair
wait 300
isolate n2
delete 0..100
rejoin n2
network
repair
wait 300
merge
markers
purge
wait 10
status
SCRIPT
expect_count 5 'committed: compared 40,000 keys'
expect_count 1 'committed: compared 100 keys'
expect_count 4 'committed: compared 0 keys'
expect_count 1 'Deletion markers: 100 of 100 can be purged'
expect_count 1 '300 markers purged'
expect_count 1 'Backlog: 0 keys to repair'

# Thousands of open sessions leave thousands of segments that can't be merged. Each kind of step
# has to cope with that. A run takes a few seconds, or over a minute if the steps search every
# segment for each entry.
amid_many_sessions() {
  {
    printf '%s\n' 'cluster nodes=1 keys=20000' 'put 0..20000 first' 'delete 0..1000'
    seq -f 'repair %g' 0 2499
    printf '%s\n' 'wait 1' 'get 0..2500' merge segments "$@" status
  } > script
  run_script "many sessions, $*" < script
}

amid_many_sessions 'put 2490..2500 second' purge 'wait 10'
expect_count 1 'Sessions: 2500 committed'
expect_count 1 '1000 markers purged'

amid_many_sessions 'crash n0' 'restart n0' 'wait 10'
expect_count 1 'Sessions: 0 committed, 2500 failed'
expect_count 1 'Backlog: 20,000 keys to repair'

amid_many_sessions 'crash n0' "$(seq -f 'cancel n0#%g' 1 2500)"
expect_count 2500 'failed: cancelled'
expect_count 0 'still pending'
expect_count 1 'Backlog: 20,000 keys to repair'

# The audit ends a run with 1 if a rule is ever broken.
for faults in '--drop 30 --duplicate 30' '--delay 60 --crashes 10' '--nodes 12 --owners 5' \
  '--schedule 1 --crashes 10'; do
  expect_exit 0 simulate --steps 30000 --heal $faults
  expect_count 1 ' 0 undecided'
  expect_count 1 'Backlog: 0 keys to repair'
  expect_count 1 'Deletion markers: 0 of 0 can be purged'
done
