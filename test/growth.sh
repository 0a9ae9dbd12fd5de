#!/bin/bash
# Checks that a schedule's time grows in step with its data, for each mix of work, fault and
# schedule. One run of the built program, $PROGRAM, on 16 times the keys should take about as long
# as 16 small runs. It compares processor time, so the machine's speed and load matter little.
set -eu

small=3000
scale=16

# How many times longer than the small runs the large one may take. Quadratic work approaches 16.
# Scattered writes reach 2 to 3, since in a large store each has a leaf of its own to rebuild.
most=4

# scattered KEYS COUNT prints COUNT different keys below KEYS, in an order that jumps about.
scattered() { seq 0 $(($2 - 1)) | awk -v keys="$1" '{ print $1 * 7919 % keys }'; }

script() {
  local keys=$1 work=$2 fault=$3 schedule=$4
  echo "cluster keys=$keys"
  case $work in
    waiting) scattered "$keys" "$keys" | sed 's/.*/put & a/' ;;
    *deleting) printf '%s\n' "put 0..$keys a" repair 'wait 10' ;;
  esac

  printf '%s\n' "$fault" "schedule $schedule"
  case $work in
    waiting) echo "wait $((2 * keys))" ;;
    writing) echo "put 0..$keys a" ;;
    scattered-writing) scattered "$keys" "$keys" | sed 's/.*/put & a/' ;;
    deleting) echo "delete 0..$keys" ;;
    scattered-deleting) scattered "$keys" $((keys / 4)) | sed 's/^/delete /' ;;
    occasional-deleting) printf 'delete %s\nwait 50\n' $(scattered "$keys" $((keys / 50))) ;;
  esac

  printf '%s\n' 'restart n2' 'rejoin n2' "wait $((500 + keys / 4))" backlog markers
}

# Prints the milliseconds that this many runs of a script take. Each has to finish its repairs.
time_runs() {
  local runs=$1 TIMEFORMAT='%3U %3S'
  script "${@:2}" > script
  { time for _ in $(seq "$runs"); do "$PROGRAM" run script > out 2>&1 || break; done; } 2> time
  if ! grep -qF 'Backlog: 0 keys' out || ! grep -qF 'Deletion markers: 0 of 0 ' out; then
    echo "${*:2}: $(head -n 20 out)" >&2
    exit 1
  fi

  awk '{ printf "%d", 1000 * ($1 + $2) }' time
}

failed=0
for work in waiting writing scattered-writing deleting scattered-deleting occasional-deleting; do
  for fault in '# no fault' 'crash n2' 'isolate n2'; do
    for schedule in 'every=50' 'every=10 size=20'; do
      parts=$(time_runs "$scale" "$small" "$work" "$fault" "$schedule")
      whole=$(time_runs 1 $((scale * small)) "$work" "$fault" "$schedule")
      if [ "$whole" -gt $((most * parts)) ]; then
        echo "$work, $fault, $schedule: $whole ms in one run, against $parts ms in $scale"
        failed=1
      fi
    done
  done
done

exit "$failed"
