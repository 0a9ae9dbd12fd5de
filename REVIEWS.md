# Reviews

## 2027-01-08, at 4e5a49f
I found no lost write, wrong answer or panic. I found two schedules that take minutes where seconds
would do.

### What I tried
- 30,000 random scripts on 1 to 6 nodes, mixing every fault with skew, cancels and schedules. Once
  healed, each had no backlog, no markers and owners that agreed, whether by typed repairs or by the
  schedule alone. Cancels and their refusals matched `sessions`. In those without skew, the last
  write won, reads bore out `repaired as of`, and a marker shown as `yes` went in the next purge.
- Odd scripts: empty, a byte order mark, CRLF, invalid UTF-8, values such as `on` and `#x`, odd
  session names, and the largest keys, seeds and sizes. Also a folder, a missing file, a full disk,
  the edges of `simulate`'s options, and `--print-script` piped into `run`.
- Size: a million keys, 1,000 nodes, 100 owners, 1.2 million sessions, and 400,000 steps.

### Bugs
Both end with the right answer. The times are from `tmp/main run`, with other runs going on beside.

**1. A schedule with small pieces takes minutes to repair a large backlog.**

    cluster keys=300000
    put 0..300000 a
    schedule every=10000 size=100
    wait 15000
    status

It should take seconds: this is one round of 3,000 sessions, in which nothing is delivered. Without
`size=100` it takes 6 s. Pieces are meant for large arcs, and README.md gives no cost for them.

It took 266 s. It takes 19 s with 100,000 keys and 88 s with 200,000, so twice the data takes over
four times as long. Just 30,000 keys take 76 s with `every=100000 size=1` and `wait 160000`.

**2. Deleting repaired keys while a schedule is on takes minutes.**

    cluster keys=200000
    put 0..200000 a
    repair
    wait 10
    schedule every=100
    delete 0..200000
    wait 200
    status

It should take seconds. With `put 0..200000 b` in place of the `delete` it takes 7 s. With no
schedule, and a typed `repair`, `merge` and `purge` after the `delete`, it purges the same 600,000
markers in 8 s. README.md warns only of markers that wait for a crashed owner, and here all are up.

It took 150 s. It takes 2 s with 25,000 keys, 8 s with 50,000 and 36 s with 100,000.

### Known gaps, for the owner to decide
README.md or NOTES.md gives the rule behind each of these, so I don't count them as bugs.

**A fast clock makes later writes vanish, with no warning.** This ends with `nothing` on every
owner, though `new` was accepted 101 ticks after the deletion:

    skew n0 1000
    isolate n0
    delete 1 on n0
    wait 100
    put 1 new on n1
    rejoin n0
    repair
    wait 10
    get 1

The harm outlasts the skew, and spreads to other nodes and keys. This ends with `old` on every
owner, though neither writer was ever skewed, and n0 doesn't own the key:

    cluster nodes=5 keys=50
    skew n0 1000000
    delete 0
    skew n0 0
    repair
    wait 10
    isolate n2
    put 25 old on n2
    rejoin n2
    wait 500
    put 25 new on n3
    repair
    wait 10
    get 25

After that script's first six lines, n2 also refuses n3's copies on a faultless network, so it reads
stale values until each is repaired. Should a report show a clock that's far ahead?

**`cancel` can't free the keys of a committed session whose coordinator is down.** This is the open
question in NOTES.md, and it's one of the cases that the ticket wanted to cure. The cancel below
prints `Refused: n0#1 has committed`, and n2 stays pending until n0 restarts:

    put 1 a
    repair 1
    wait 3
    isolate n2
    wait 2
    crash n0
    rejoin n2
    wait 500
    cancel n0#1
    sessions

**Markers that wait for a crashed owner are slow to simulate.** This took 296 s. With 20,000 keys,
for which README.md says about half a minute, it took 47 s.

    cluster keys=100000
    delete 0..100000
    repair
    wait 10
    crash n2
    schedule every=1000
    wait 100000
    status

## 2027-01-08, second review, at d2bb4cc
I looked where the review above didn't, and again found no lost write, wrong answer or panic. I
found two more schedules that take minutes where seconds would do. The code hasn't changed, so that
review's bugs and gaps are still open.

### What I tried
- 8,000 random scripts with faults, skew and cancels, reading the reports after every tick and every
  command. A separate model of the schedule's ticket agreed on when each piece starts, on its
  retries, and on every row of `schedule`. Timeouts came at exactly 200 ticks, and markers went
  within the promised 50. `sessions`, `backlog` and `segments` agreed, and reports changed no run.
- Both tickets' promise that older scripts print what they did before: 8,000 random scripts each,
  against the builds from before `cancel` and before `schedule`. None differed.
- A script through a link or a pipe, or with its output appended to it. Closed input and output,
  signed numbers, control characters in values, long values, and writes at a node that owns only
  part of their range.
- Long outages with a backlog, occasional deletions, slow networks, many restarts, 1,000 stuck
  sessions, long waits, and purges with many owners.

### Bugs
Both end with the right answer. The times are from `tmp/main run`, with up to three other runs
beside it on four cores.

**1. Writing while a schedule is on and an owner is down takes minutes.**

    cluster keys=400000
    schedule every=100
    crash n2
    put 0..400000 a
    restart n2
    wait 500
    status

It should take seconds. It takes 6 s without the crash, and 5 s with the crash, no schedule, and a
typed `repair` after the restart. Writing through an outage is what the simulator is for. README.md
warns only of markers that wait for a crashed owner, and here nothing is deleted.

It took 189 s. It takes 2 s with 50,000 keys, 10 s with 100,000 and 45 s with 200,000, so twice the
data takes four times as long. Just waiting is slow too: after `cluster keys=100000`,
`put 0..100000 a`, `crash n2` and `schedule every=1000`, a `wait 1000000` took 147 s.

**2. On a schedule, each occasional deletion from a large repaired store takes a tenth of a second.**
This deletes 2,000 keys, one every 101 ticks, on a healthy cluster:

    {
      printf '%s\n' 'cluster keys=200000' 'put 0..200000 a' repair 'wait 10' 'schedule every=100'
      for key in $(seq 0 97 193903); do printf 'delete %s\nwait 100\n' "$key"; done
      echo status
    } | tmp/main run

It should take seconds: with `put %s b` in place of `delete %s`, it takes 3 s.

It took 224 s. This may be the earlier review's second bug again, but it needs no mass deletion:
just 1% of the keys go. A fix for that one should be timed on this one too.

### Known gaps, for the owner to decide
**Long waits take far longer than README.md suggests.** It says that billions of ticks take minutes.
An empty cluster takes 2 s for 10 million, but `simulate --delay 100000000 --heal` took 147 s for a
tenth of a billion. At that rate one billion takes 25 minutes, and the largest `--delay` nearly two
hours, with nothing printed. Idle nodes cost time too: with `cluster nodes=1000 keys=100000`,
writing each key once and repairing took 24 s.

**A slow network all but stops repair, though it loses nothing.** NOTES.md gives the limit of 200
ticks, and no script can raise it. Here 845 sessions fail and 4 commit. The report does show every
arc as overdue.

    network delay=300
    put 0..100 a
    schedule every=100
    wait 100000
    status

**Two more runs are slow, though they ask for a lot of work.**
- `simulate --keys 1000000` takes 25 s with `--steps 100000`, and 275 s with `--steps 300000`. The
  first takes 4 s with its script's `merge` lines taken out.
- With `cluster nodes=100 owners=100 keys=5000`, deleting, repairing and purging every key took
  115 s and 2.4 GB. With 1,000 keys it takes 17 s, or 1 s without the `purge`.
