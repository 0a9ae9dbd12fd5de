// Scripts of typed repairs, and what the reports say of them.
import server/scenarios
import ./main { expect_in_output, expect_output }

test "each way for a session to end is reported" with scenarios {
  expect_output(
    [
      "repair 1", "repair 1 on n1", "wait 10", "repair 2", "crash n0", "restart n0",
      "repair 3 on n1", "crash n1", "repair 4", "wait 201", "sessions",
    ],
    [
      "Sessions: 1 committed, 3 failed, 1 undecided",
      "  session  keys  started  outcome",
      "  n0#1     1..2  0        committed: compared 0 keys, delivered 0",
      "  n1#1     1..2  0        failed: n0 was in another session",
      "  n0#2     2..3  10       failed: its coordinator crashed",
      "  n0#3     4..5  10       failed: no answer from n1",
      "  n1#2     3..4  10       undecided: n1 is down (still pending on n0 n2)",
    ],
  )
}

test "of two sessions for one key, one commits, and the status counts both" with scenarios {
  expect_output(
    ["cluster nodes=2 keys=4", "put 1 a", "repair 1", "repair 1 on n1", "wait 10", "status"],
    [
      "Tick 11: 9 messages sent, 0 dropped, 0 markers purged",
      "Sessions: 1 committed, 1 failed, 0 undecided",
      "  session  keys  started  outcome",
      "  n0#1     1..2  1        committed: compared 1 key, delivered 0",
      "  n1#1     1..2  1        failed: n0 was in another session",
      "Backlog: 0 keys to repair",
      "Keys on each node:",
      "  node  state  buffered  unrepaired  pending  repaired",
      "  n0    up     0         0           0        1",
      "  n1    up     0         0           0        1",
      "Deletion markers: 0 of 0 can be purged",
    ],
  )
}

test "a session splits its range out of a segment, and promotes just that" with scenarios {
  expect_output(
    [
      "cluster nodes=1 keys=10",
      "put 0..3 a",
      "repair 1..3",
      "wait 1",
      "segments",
      "wait 10",
      "segments",
    ],
    [
      "Segments: 2",
      "  node  segment  label         keys  entries",
      "  n0    1        unrepaired    0..1  1",
      "  n0    6        pending n0#1  1..3  2",
      "Segments: 2",
      "  node  segment  label       keys  entries",
      "  n0    1        unrepaired  0..1  1",
      "  n0    8        repaired    1..3  2",
    ],
  )
}

test "a session sends a lost request again, until its time is up" with scenarios {
  (ticks, outcome) = each((1, "committed: "), (189, "committed: "), (190, "no answer from n2"))
  expect_in_output(
    ["isolate n2", "repair 1", "wait {ticks}", "rejoin n2", "wait 15", "sessions"],
    outcome,
  )
}

test "a copy that arrives after its write was repaired isn't repaired again" with scenarios {
  expect_output(
    [
      "network delay=100", "put 1 tea", "network", "repair 1", "wait 110", "repair 1", "wait 10",
      "sessions",
    ],
    [
      "Sessions: 2 committed, 0 failed, 0 undecided",
      "  session  keys  started  outcome",
      "  n0#1     1..2  1        committed: compared 1 key, delivered 2",
      "  n0#2     1..2  111      committed: compared 0 keys, delivered 0",
    ],
  )
}

test "a key that's pending on every owner is still in the backlog" with scenarios {
  expect_in_output(["put 1 tea", "repair", "wait 1", "backlog"], "Backlog: 1 key to repair")
}
