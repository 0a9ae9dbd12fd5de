// Scripts that cancel sessions.
import server/scenarios { CommandResult, run_command }
import ./main { expect_output, with_tool }

test "a cancel frees the keys of a session whose coordinator is down" with scenarios {
  expect_output(
    [
      "cluster keys=9", "put 0..3 a", "wait 2", "repair 0..3", "wait 1", "crash n0", "wait 300",
      "sessions", "cancel n0#1", "sessions", "backlog", "restart n0", "repair 0..3 on n1",
      "wait 10", "sessions",
    ],
    [
      "Sessions: 0 committed, 0 failed, 1 undecided",
      "  session  keys  started  outcome",
      "  n0#1     0..3  5        undecided: n0 is down (still pending on n0 n1 n2)",
      "Sessions: 0 committed, 1 failed, 0 undecided",
      "  session  keys  started  outcome",
      "  n0#1     0..3  5        failed: cancelled",
      "Backlog: 3 keys to repair",
      "  keys  owners    to repair",
      "  0..3  n0 n1 n2  3",
      "Keys on each node:",
      "  node  state  buffered  unrepaired  pending  repaired",
      "  n0    down   0         3           0        0",
      "  n1    up     0         3           0        0",
      "  n2    up     0         3           0        0",
      "Sessions: 1 committed, 1 failed, 0 undecided",
      "  session  keys  started  outcome",
      "  n0#1     0..3  5        failed: cancelled",
      "  n1#1     0..3  306      committed: compared 3 keys, delivered 0",
    ],
  )
}

test "a cancelled session's late requests don't block a repair that starts in the same tick"
    with scenarios {
  expect_output(
    [
      "cluster keys=9", "put 0..3 a", "wait 2", "repair 0..3", "cancel n0#1", "repair 0..3 on n1",
      "wait 1", "sessions", "wait 10", "sessions",
    ],
    [
      "Sessions: 0 committed, 1 failed, 1 undecided",
      "  session  keys  started  outcome",
      "  n0#1     0..3  5        failed: cancelled",
      "  n1#1     0..3  5        undecided: running (still pending on n0 n1 n2)",
      "Sessions: 1 committed, 1 failed, 0 undecided",
      "  session  keys  started  outcome",
      "  n0#1     0..3  5        failed: cancelled",
      "  n1#1     0..3  5        committed: compared 3 keys, delivered 0",
    ],
  )
}

test "a cancel keeps what its session delivered, and leaves another session running"
    with scenarios {
  expect_output(
    [
      "cluster keys=9", "isolate n2", "put 1 a", "put 4 b", "wait 2", "rejoin n2", "repair 0..6",
      "wait 5", "cancel n0#1", "sessions", "backlog", "get 1", "wait 10", "repair 0..3", "wait 10",
      "sessions",
    ],
    [
      "Sessions: 0 committed, 1 failed, 1 undecided",
      "  session  keys  started  outcome",
      "  n0#1     0..3  4        failed: cancelled",
      "  n1#1     3..6  4        undecided: running (still pending on n1 n2 n0)",
      "Backlog: 2 keys to repair",
      "  keys  owners    to repair",
      "  0..3  n0 n1 n2  1",
      "  3..6  n1 n2 n0  1",
      "Keys on each node:",
      "  node  state  buffered  unrepaired  pending  repaired",
      "  n0    up     0         1           1        0",
      "  n1    up     0         1           1        0",
      "  n2    up     0         1           1        0",
      `Key 1: n0 has "a", n1 has "a", n2 has "a"`,
      "Sessions: 2 committed, 1 failed, 0 undecided",
      "  session  keys  started  outcome",
      "  n0#1     0..3  4        failed: cancelled",
      "  n1#1     3..6  4        committed: compared 1 key, delivered 1",
      "  n0#2     0..3  19       committed: compared 1 key, delivered 0",
    ],
  )
}

test "a cancel reaches an isolated owner, and a failed session keeps its first reason"
    with scenarios {
  expect_output(
    [
      "cluster keys=9", "put 0..3 a", "wait 2", "repair 0..3", "wait 1", "isolate n2", "wait 250",
      "sessions", "cancel n0#1", "sessions", "backlog",
    ],
    [
      "Sessions: 0 committed, 1 failed, 0 undecided",
      "  session  keys  started  outcome",
      "  n0#1     0..3  5        failed: no answer from n2 (still pending on n2)",
      "Sessions: 0 committed, 1 failed, 0 undecided",
      "  session  keys  started  outcome",
      "  n0#1     0..3  5        failed: no answer from n2",
      "Backlog: 3 keys to repair",
      "  keys  owners    to repair",
      "  0..3  n0 n1 n2  3",
      "Keys on each node:",
      "  node  state     buffered  unrepaired  pending  repaired",
      "  n0    up        0         3           0        0",
      "  n1    up        0         3           0        0",
      "  n2    isolated  0         3           0        0",
    ],
  )
}

test "a cancelled piece counts as a failure, and is tried again after the usual wait"
    with scenarios {
  expect_output(
    [
      "cluster nodes=2 keys=4",
      "schedule every=100",
      "wait 102",
      "cancel n0#1",
      "schedule",
      "wait 11",
      "cancel n0#2",
      "schedule",
      "wait 30",
      "schedule",
      "sessions all",
    ],
    [
      "Schedule: every 100 ticks, 0 overdue",
      "  keys  rounds  repaired as of  failures  state",
      "  0..2  0       never           1         0..2 due at 112",
      "  2..4  0       never           0         repairing 2..4",
      "Schedule: every 100 ticks, 0 overdue",
      "  keys  rounds  repaired as of  failures  state",
      "  0..2  0       never           2         0..2 due at 133",
      "  2..4  1       100             0         2..4 due at 200",
      "Schedule: every 100 ticks, 0 overdue",
      "  keys  rounds  repaired as of  failures  state",
      "  0..2  1       133             0         0..2 due at 233",
      "  2..4  1       100             0         2..4 due at 200",
      "Sessions: 2 committed, 2 failed, 0 undecided",
      "  session  keys  started  outcome",
      "  n0#1     0..2  100      failed: cancelled",
      "  n1#1     2..4  100      committed: compared 0 keys, delivered 0",
      "  n0#2     0..2  112      failed: cancelled",
      "  n0#3     0..2  133      committed: compared 0 keys, delivered 0",
    ],
  )
}

test "a piece that's cancelled while its node is down fails then, and not again at the restart"
    with scenarios {
  expect_output(
    [
      "cluster nodes=1 keys=2",
      "schedule every=10",
      "wait 11",
      "crash n0",
      "wait 4",
      "cancel n0#1",
      "wait 5",
      "restart n0",
      "schedule",
    ],
    [
      "Schedule: every 10 ticks, 0 overdue",
      "  keys  rounds  repaired as of  failures  state",
      "  0..2  0       never           1         0..2 due at 25",
    ],
  )
}

test "cancelling a piece that has already failed isn't another failure" with scenarios {
  expect_output(
    [
      "cluster nodes=1 keys=2",
      "schedule every=10",
      "wait 11",
      "crash n0",
      "restart n0",
      "cancel n0#1",
      "schedule",
    ],
    [
      "Schedule: every 10 ticks, 0 overdue",
      "  keys  rounds  repaired as of  failures  state",
      "  0..2  0       never           1         0..2 due at 21",
    ],
  )
}

test "a cancel is refused for a session that hasn't started, or is over" with scenarios {
  expect_output(
    [
      "cluster keys=9", "cancel n0#1", "put 1 a", "wait 2", "repair 0..3", "wait 10", "cancel n0#1",
      "cancel n1#1", "repair 0..3", "cancel n0#2", "cancel n0#2", "sessions",
    ],
    [
      "Refused: there's no session n0#1",
      "Refused: n0#1 is over",
      "Refused: there's no session n1#1",
      "Refused: n0#2 is over",
      "Sessions: 1 committed, 1 failed, 0 undecided",
      "  session  keys  started  outcome",
      "  n0#1     0..3  3        committed: compared 1 key, delivered 0",
      "  n0#2     0..3  13       failed: cancelled",
    ],
  )
}

test "a cancel is refused once its session has committed, and the last owner still repairs"
    with scenarios {
  expect_output(
    [
      "cluster nodes=2", "put 1 tea", "repair 1", "wait 4", "crash n1", "wait 1", "cancel n0#1",
      "sessions", "restart n1", "wait 15", "segments",
    ],
    [
      "Refused: n0#1 has committed",
      "Sessions: 1 committed, 0 failed, 0 undecided",
      "  session  keys  started  outcome",
      "  n0#1     1..2  1        committed: compared 1 key, delivered 0 (still pending on n1)",
      "Segments: 2",
      "  node  segment  label     keys  entries",
      "  n0    5        repaired  1..2  1",
      "  n1    5        repaired  1..2  1",
    ],
  )
}

test "a refusal names its session without leading zeros" with scenarios {
  expect_output(
    [
      "cluster nodes=2",
      "delete 1",
      "repair 1",
      "wait 4",
      "crash n1",
      "wait 1",
      "cancel n00#001",
      "markers",
      "restart n1",
      "wait 15",
      "cancel n0#1",
      "cancel n01#007",
      "cancel n0#99999999999999999999",
    ],
    [
      "Refused: n0#1 has committed",
      "Deletion markers: 0 of 1 can be purged",
      "  key  deleted  held by  can be purged",
      "  1    1        n0 n1    no: n1 hasn't repaired it",
      "Refused: n0#1 is over",
      "Refused: there's no session n1#7",
      "Refused: there's no session n0#99999999999999999999",
    ],
  )
}

test "a number that no session could reach is printed as it was typed" with scenarios {
  name = "n01#099999999999999999999"
  expect_output(["cancel {name}"], ["Refused: there's no session {name}"])
}

test "a session's number has no upper limit" with scenarios {
  name = each("n0#9223372036854775807", "n0#9223372036854775808")
  expect_output(["cancel {name}"], ["Refused: there's no session {name}"])
}

test "a mistake in a session's name stops the script before it prints" with scenarios {
  (name, problem) = each(
    ("n3#1", `expected a node from n0 to n2, not "n3"`),
    ("n0#0", `expected a session such as n0#1, not "n0#0"`),
  )
  with_tool(() => {
    expect run_command("run", input: "sessions\ncancel n0#1\ncancel {name}\n")
      == CommandResult { exit_code: 2, stderr: "repairsim: line 3: {problem}\n" }
  })
}
