# Reviews

## 2027-01-08, at 4e5a49f
I found no lost write, wrong answer or panic. I found two schedules that take minutes where seconds
would do.

### What I tried
- 30,000 random scripts on 1 to 6 nodes, mixing every fault with skew, cancels and schedules. Once
  healed, each had no backlog, no markers and owners that agreed, whether by typed repairs or by the
  schedule alone. Cancels and their refusals matched `sessions`. In those without skew, the last
  write won, reads bore out `repaired as of`, and a marker shown as `yes` went in the next purge.
- Odd scripts: empty, a byte order mark, CRLF, invalid UTF-8, values such as `on` and `#x`, odd
  session names, and the largest keys, seeds and sizes. Also a folder, a missing file, a full disk,
  the edges of `simulate`'s options, and `--print-script` piped into `run`.
- Size: a million keys, 1,000 nodes, 100 owners, 1.2 million sessions, and 400,000 steps.

### Bugs
Both end with the right answer. The times are from `tmp/main run`, with other runs going on beside.

**1. A schedule with small pieces takes minutes to repair a large backlog.**

    cluster keys=300000
    put 0..300000 a
    schedule every=10000 size=100
    wait 15000
    status

It should take seconds: this is one round of 3,000 sessions, in which nothing is delivered. Without
`size=100` it takes 6 s. Pieces are meant for large arcs, and README.md gives no cost for them.

It took 266 s. It takes 19 s with 100,000 keys and 88 s with 200,000, so twice the data takes over
four times as long. Just 30,000 keys take 76 s with `every=100000 size=1` and `wait 160000`.

**2. Deleting repaired keys while a schedule is on takes minutes.**

    cluster keys=200000
    put 0..200000 a
    repair
    wait 10
    schedule every=100
    delete 0..200000
    wait 200
    status

It should take seconds. With `put 0..200000 b` in place of the `delete` it takes 7 s. With no
schedule, and a typed `repair`, `merge` and `purge` after the `delete`, it purges the same 600,000
markers in 8 s. README.md warns only of markers that wait for a crashed owner, and here all are up.

It took 150 s. It takes 2 s with 25,000 keys, 8 s with 50,000 and 36 s with 100,000.

### Known gaps, for the owner to decide
README.md or NOTES.md gives the rule behind each of these, so I don't count them as bugs.

**A fast clock makes later writes vanish, with no warning.** This ends with `nothing` on every
owner, though `new` was accepted 101 ticks after the deletion:

    skew n0 1000
    isolate n0
    delete 1 on n0
    wait 100
    put 1 new on n1
    rejoin n0
    repair
    wait 10
    get 1

The harm outlasts the skew, and spreads to other nodes and keys. This ends with `old` on every
owner, though neither writer was ever skewed, and n0 doesn't own the key:

    cluster nodes=5 keys=50
    skew n0 1000000
    delete 0
    skew n0 0
    repair
    wait 10
    isolate n2
    put 25 old on n2
    rejoin n2
    wait 500
    put 25 new on n3
    repair
    wait 10
    get 25

After that script's first six lines, n2 also refuses n3's copies on a faultless network, so it reads
stale values until each is repaired. Should a report show a clock that's far ahead?

**`cancel` can't free the keys of a committed session whose coordinator is down.** This is the open
question in NOTES.md, and it's one of the cases that the ticket wanted to cure. The cancel below
prints `Refused: n0#1 has committed`, and n2 stays pending until n0 restarts:

    put 1 a
    repair 1
    wait 3
    isolate n2
    wait 2
    crash n0
    rejoin n2
    wait 500
    cancel n0#1
    sessions

**Markers that wait for a crashed owner are slow to simulate.** This took 296 s. With 20,000 keys,
for which README.md says about half a minute, it took 47 s.

    cluster keys=100000
    delete 0..100000
    repair
    wait 10
    crash n2
    schedule every=1000
    wait 100000
    status
