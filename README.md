# repairsim

A replicated store keeps each key on several machines, and their copies drift apart when messages
are lost or machines crash. Comparing all the data every night costs too much. repairsim simulates a
store that remembers what it has already repaired, and compares only what's new.

You give it a script of writes, repairs and faults. It tells you how each repair ended, what's left
to repair, and which deletions can safely be forgotten. The machines, their disks and their network
are all simulated, so each run starts with an empty cluster, and no data outlasts it.

## Terms
- A **node** is one machine. Nodes are named `n0`, `n1` and so on, and keys are numbers.
- The keys are cut into one range for each node, which is called an **arc**.
- An arc's **owners** are the nodes that store its keys. They are that arc's node and the next few,
  and they never change.
- A deletion is stored as a **marker**, which hides the key's older values. To **purge** a marker is
  to remove it for good. If that were done too soon, the deleted value could come back.
- An **entry** is a stored value or marker. Its **stamp** says when and where it was written.
- A node keeps its entries in sorted files called **segments**, which it merges from time to time.
  Each segment is labeled unrepaired, pending or repaired.
- A **session** is one attempt to repair some keys of one arc. The owners label their unrepaired
  entries for those keys pending, and each is sent the ones that it lacks. If the session
  **commits**, those entries become repaired. If it fails, they become unrepaired again.
- The node that runs a session is its **coordinator**. `n0#2` names the second session that n0 ran.
- The **backlog** is the keys that are still to be repaired.
- Simulated time is counted in **ticks**. On a healthy network, a message takes one.

## Running it
`stet build` builds the program as tmp/main. Its `run` command reads a script from a file, or else
from standard input. You can paste this one into a shell:

    tmp/main run <<'END'
    cluster nodes=3 keys=30
    put 0..10 tea
    repair 0..10
    wait 10

    # n2 misses a deletion, so the owners disagree.
    isolate n2
    delete 3
    wait 1
    rejoin n2
    get 3

    # A second repair brings it the marker.
    repair 0..10
    wait 10
    get 3
    sessions
    markers

    # Merging drops the old value, and then the marker can go.
    merge
    purge
    wait 10
    markers
    END

This is all that it prints:

    Key 3: n0 has nothing, n1 has nothing, n2 has "tea"
    Key 3: n0 has nothing, n1 has nothing, n2 has nothing
    Sessions: 2 committed, 0 failed, 0 undecided
      session  keys   started  outcome
      n0#1     0..10  10       committed: compared 10 keys, delivered 0
      n0#2     0..10  22       committed: compared 1 key, delivered 1
    Deletion markers: 0 of 1 can be purged
      key  deleted  held by   can be purged
      3    21       n0 n1 n2  no: n0 holds an older value
    Deletion markers: 0 of 0 can be purged

The second session compared just the one key that had changed, and not all ten. The marker then had
to stay until the owners had merged away the value under it.

examples/missed-deletion.txt is a longer script, in which a node also crashes during a session. The
`simulate` command makes up a script with random faults, runs it and reports how it ended.

    tmp/main run examples/missed-deletion.txt
    tmp/main simulate
    tmp/main simulate --seed 7 --drop 30 --heal  # End by healing the faults and repairing it all.
    tmp/main simulate --schedule 100             # The nodes also repair and purge by themselves.
    tmp/main simulate --seed 7 --print-script    # Print the script, to edit or keep.

The program exits with 1 if a run breaks one of the rules in NOTES.md, with 2 for a bad option or
script, and with 3 if output was lost. A closed pipe ends it with 141, and running out of memory
with 102.

## What you can rely on
These are proved for any number of nodes and any commands, whichever nodes crash and whichever
messages are lost, repeated or late:
- Data is called repaired only once every owner has had it on disk.
- A write that was accepted isn't lost. It goes only when a write or a deletion with a later stamp
  replaces it.
- Once a marker has been purged, no value that it hid ever comes back.
- What a node has repaired never returns to its backlog.
- Cancelling a session loses no data, and leaves the other sessions alone.

It's only tested that repairs and purges finish once the faults end, that no node panics, that
scripts are read correctly, and that the reports are right. The proofs also assume that no disk is
damaged and no message is forged. The last section of this page has the details.

## Scripts
A script has one command on each line, and a line that starts with `#` is a comment. KEYS is a
number, or a range such as `0..10`, which leaves out 10. A value is one word. Time passes only in
`wait` and in writes, which take one tick for each key.

| Command | What it does |
|-|-|
| `cluster nodes=3 owners=3 keys=100 seed=1` | Describes the cluster. It comes first, if at all, and these are the defaults |
| `put KEYS VALUE [on NODE]`, `delete KEYS [on NODE]` | Writes at that owner, or the first that's up |
| `get KEYS` | Prints what each owner has |
| `repair [KEYS] [on NODE]` | Starts a session for each arc that the keys touch |
| `cancel SESSION` | Fails a session, such as `n0#3`, and frees its keys at once |
| `merge [on NODE]` | Merges down to one segment for each label. Smaller merges happen by themselves |
| `purge [on NODE]` | Asks the owners about the repaired markers, in a poll, and purges those that they all allow |
| `schedule every=TICKS [size=KEYS]`, `schedule off` | Has the nodes repair, merge and purge by themselves, or ends that. Both numbers are from 1 to 4294967295 |
| `wait TICKS` | Lets time pass. On a healthy network, 10 is enough for a session or a purge |
| `crash NODE`, `restart NODE` | Stops a node, which loses its memory and keeps its disk, or starts it again |
| `isolate NODE`, `rejoin NODE` | Cuts a node off from the others, or connects it again |
| `network drop=0 duplicate=0 delay=1` | Sets two percentages and the longest delay. Any that's left out goes back to these |
| `skew NODE TICKS` | Sets how far ahead, or behind, the clock is that stamps a node's writes |
| `status` | Prints `sessions`, `backlog` and `markers`, which are commands too, and `schedule` while one is on |
| `schedule` | Prints how far each arc's rounds have got |
| `sessions all` | Lists every session. Of the scheduled ones, `sessions` lists only each arc's latest and any still pending on an owner |
| `segments` | Lists every segment |

## Writes that lose
Of two writes to a key, the one with the later stamp wins, and between equal times the higher
node's. Once `skew` has been used, that may be the one that was made first, even on nodes that were
never skewed, since a node's clock moves past the stamps that it sees. So if a `put` or a `delete`
is accepted while any owner's disk has a value or a marker for its key with a later stamp, it
prints:

    Warning: the write to key 25 on n3 loses to an earlier one with a later stamp

That names the node that accepted the new write. Owners that are down or isolated count too. A range
prints a line for each such key, in order among any refusals, and a refused write gets no warning.
The write is still stored and copied, and the exit code stays 0.

## Schedules
Each arc's first owner repairs it in rounds. A round is one pass over the arc, one session at a
time, in pieces of `size` keys or else whole. The first round is due TICKS after the command. A
round's time is when its first committed session started, and the next is due TICKS after that.
Missed rounds aren't made up.

A piece waits while its node is down or in an overlapping session. One that fails is due again after
10 ticks, then 20, 40, 80, and 160 from then on. All of that survives a crash. Setting or ending a
schedule drops unfinished rounds and their failures. Their sessions carry on and, like typed
repairs, count toward no round. The `schedule` command prints a report like this one:

    Schedule: every 100 ticks, 1 overdue
      keys  rounds  repaired as of  failures  state
      0..3  2       200             0         0..2 due at 300
      3..6  1       100             1         repairing 5..6
      6..9  0       never           0         n2 is down

`repaired as of` is the last finished round's time, and `failures` counts those in a row. An arc is
overdue when more than twice TICKS have passed since then, or since the schedule was set if that's
later.

Markers don't wait for rounds. With all its owners up and connected on a faultless network, a marker
that they've all repaired is gone within 50 ticks.

## Cancelling a session
A stuck session blocks every other repair of its keys. `cancel n0#3` has each owner label its pending
data unrepaired again, including what it delivered, so a new repair can start in the same tick. Like
`schedule`, it reaches every node at once, even one that's down or isolated. It takes no time, sends
no messages, and prints nothing when it works.

The session is listed as `failed: cancelled`, unless it had already failed for another reason.
Cancelling a schedule's running piece is one more failure of that piece, with the usual wait.

A cancel that's refused changes nothing, and the script goes on:

| It prints | If the session |
|-|-|
| `Refused: there's no session n0#3` | hasn't started |
| `Refused: n0#3 is over` | has ended, and is pending nowhere |
| `Refused: n0#3 has committed` | has committed, and is still pending on an owner. Others may have repaired the data, so that owner has to hear from the coordinator and do the same |

## How long a run takes
These times are from one machine, and vary with its load.
- Writing a million keys and repairing them takes about 8 s.
- Every tick is simulated on every node, even while nothing happens. The default cluster takes about
  1.4 s for 10 million ticks while it's empty, and more nodes or data take longer.
- `--heal` waits out the longest `--delay`, so `simulate --delay 10000000 --heal` takes about 12 s.
  At that rate, a billion ticks take 20 minutes.
- A schedule takes about twice as long to simulate for twice the data, with pieces of any size and
  even while an owner is down.
- The exception is markers that were already repaired when an owner went down. Each is asked about
  again every 200 ticks, so 100,000 of them that wait 100,000 ticks take 20 to 40 s.

## How it works
**A session** is a two-phase commit (src/session.stet, src/replica.stet). Each owner labels the
range's unrepaired entries pending, and offers their keys and stamps. The coordinator delivers what
each one lacks, and each confirms once that's on disk. The coordinator then saves its decision, and
the owners promote their pending data. If the session fails, they label it unrepaired again.

**A purge** needs no grace period (src/purge.stet). An owner that repairs a marker drops the
unrepaired values under it, and refuses late copies of them. Repaired values under it never travel,
and go in an ordinary merge. A node purges the marker once every owner says that it's done with both.

**A segment** is a tree of small leaves (src/run.stet). One that replaces others shares the leaves
that don't change, so splitting, merging, purging and auditing don't read or copy the rest.

src/cluster.stet is the simulator, and src/schedule.stet says which piece is due. src/node.stet has
a node's state, and each of its jobs is in a file beside it, such as src/node_purges.stet. The tests
that run whole scripts have a file for each subject, such as src/main_cancels.tests. `stet prove`
checks the proofs, and `stet test --scripts` runs all the tests.

## What's proved, in detail
The rules' numbers are those in NOTES.md. A node's buffer holds copies of other nodes' writes that
it hasn't saved yet.

**"Later" and "older" go by a write's stamp, and not by when it was made.** Once `skew` has been
used, a write can lose to a value or a deletion that was made before it, even on a node that was
never skewed. That's warned of, and no proof or check counts it as a lost write.

These are **proved of the whole cluster** (src/rules.stet), for any number of nodes, after any
commands and crashes, with or without a schedule, and whichever messages are lost, repeated or late:
- If a node has labeled an entry repaired, every owner has had that very entry on disk (rule 1).
- A write is saved on its writer's disk when it's accepted. An entry stays on a disk until a later
  write or deletion replaces it, or every owner has repaired a deletion that covers it (rule 3).
- When a marker is purged, every owner has repaired it, and none has an older value on disk or in
  its buffer (rule 4). None ever gets one again, or answers a read with one (rule 5).
- Once a node has repaired a write, no session brings it that write again, or an older one to the
  same key. Neither ever returns to the node's backlog (rule 6).
- Every write to an arc that was accepted by its `repaired as of` tick has been on every owner's
  disk, or a later write or deletion of its key has (rule 7, by the argument in src/coverage.stet).
- A cancel works exactly when its session is undecided, or has failed and is still pending on a node.
  An undecided session fails as cancelled, and a failed one keeps its reason. A refused cancel
  changes nothing.
- After a cancel that works, no node is ever in that session again, or has anything pending for it
  (rule 10).
- A cancel keeps every entry, on disk or buffered. It relabels only its own session's pending data,
  as unrepaired, and changes no other session's outcome or pending data (rules 3 and 10).
- The cluster finds a later stamp for a new write exactly when that write loses to one that was
  accepted before it, whatever has been merged or purged since (rule 11). Printing the warning is
  only tested.
- Two stored entries with the same stamp are the same write, so comparing stamps is enough.

They follow from one more rule, which is proved too: whatever a message promises is still true when
it arrives. A refusal, such as an objection to a purge, promises nothing. src/fact.stet has what
each message promises, and src/safety.stet has the argument.

These are **proved of one node**:
- Segments are sorted. A merge is refused if its segments' labels differ, gives no entry a new
  label, and keeps each key's newest entry under each label (rule 2).
- An owner that joins a session sets aside the range's unrepaired data and nothing else, and it
  offers just what's pending. A delivery has exactly the newest offered versions that its owner
  didn't offer, once each (rule 6). A node never has a key in two sessions.
- An owner confirms a delivery only when all of it is on disk. A commit is saved only when every
  owner has confirmed, and nothing but a commit labels data repaired. An owner that's told that a
  session failed keeps every entry.
- A session's saved outcome never changes (rule 9). A coordinator that restarts fails its undecided
  sessions.
- A crash keeps all that's on disk: the segments, the outcomes, which sessions the node has joined
  or left, the schedule's rounds, its clock, and the time up to which it refuses late copies. It
  loses the buffered copies, and its progress in the sessions and polls that it was running.
- A new write is the newest that its node has for the key, and its stamp isn't behind that node's
  clock.
- A node purges only repaired markers that its poll asked about and that every owner allowed. An
  owner objects exactly when it has an older value on disk, or still has that marker to repair.

**Where the proofs stop.** They take a node's step to be atomic, with its changes on disk before its
messages leave. No disk is damaged and no message is forged. They cover the steps that return, and
don't say that none panics or that a session or a poll ever finishes. They end at the cluster, so
they don't cover reading a script, passing its commands to the cluster, or what the reports say.

These are **checked at run time**:
- After every step that could change a segment or a buffer, src/audit.stet looks for a breach of
  rules 1 to 5 in what that step changed.
- A coordinator panics if an entry that it fetched isn't the version that it chose. The proofs about
  deliveries, and those of the whole cluster, rely on that check.
- A node panics if a scheduled piece starts before it's due, or ends before it started. The proof of
  rule 7 relies on those checks.

These are **only tested**:
- No node panics, and once the faults heal, every owner ends up with the winning writes.
- Requests are retried, time limits are kept, and a purge takes every marker that can go.
- Scripts are read correctly, and a repair of several arcs covers all its keys.
- The reports are right, including the backlog and which markers can be purged.
- The audit notices a breach, and the command then exits with 1.
- A schedule starts and retries its pieces on time. Once writes stop and faults heal, it alone
  empties the backlog and purges every marker (rule 8). On a healthy cluster, a marker that every
  owner has repaired goes within 50 ticks. A node with no repaired markers does no extra merging or
  polling.
- A write that loses gets its warning, in the right place, and a script without `skew` gets none.
- A schedule's time grows in step with its data (test/growth.sh).
- Lost output ends the command with 3, even if it's the help.
- A refused cancel gives the right reason. A cancel takes no time and sends no messages, and a new
  repair can start in the same tick.

The tests crash each node at each tick of a session, replay old messages, and run random faults
against a plain map of the writes.
