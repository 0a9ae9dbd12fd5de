// Scripts in which the nodes repair on a schedule.
import server/scenarios { CommandResult, run_command }
import ./main { expect_in_output, expect_output, with_tool }

test "a schedule repairs each arc in pieces, and only its latest session is listed" with scenarios {
  expect_output(
    [
      "cluster keys=9",
      "schedule",
      "isolate n2",
      "put 0..3 tea",
      "rejoin n2",
      "schedule every=50 size=2",
      "schedule",
      "wait 57",
      "schedule",
      "wait 60",
      "schedule",
      "sessions",
      "sessions all",
      "get 2",
      "backlog",
    ],
    [
      "Schedule: off",
      "Schedule: every 50 ticks, 0 overdue",
      "  keys  rounds  repaired as of  failures  state",
      "  0..3  0       never           0         0..2 due at 53",
      "  3..6  0       never           0         3..5 due at 53",
      "  6..9  0       never           0         6..8 due at 53",
      "Schedule: every 50 ticks, 0 overdue",
      "  keys  rounds  repaired as of  failures  state",
      "  0..3  0       never           0         repairing 2..3",
      "  3..6  0       never           0         repairing 5..6",
      "  6..9  0       never           0         repairing 8..9",
      "Schedule: every 50 ticks, 0 overdue",
      "  keys  rounds  repaired as of  failures  state",
      "  0..3  2       103             0         0..2 due at 153",
      "  3..6  2       103             0         3..5 due at 153",
      "  6..9  2       103             0         6..8 due at 153",
      "Sessions: 12 committed, 0 failed, 0 undecided",
      "  session  keys  started  outcome",
      "  n0#4     2..3  107      committed: compared 0 keys, delivered 0",
      "  n1#4     5..6  107      committed: compared 0 keys, delivered 0",
      "  n2#4     8..9  107      committed: compared 0 keys, delivered 0",
      "Sessions: 12 committed, 0 failed, 0 undecided",
      "  session  keys  started  outcome",
      "  n0#1     0..2  53       committed: compared 2 keys, delivered 2",
      "  n1#1     3..5  53       committed: compared 0 keys, delivered 0",
      "  n2#1     6..8  53       committed: compared 0 keys, delivered 0",
      "  n1#2     5..6  57       committed: compared 0 keys, delivered 0",
      "  n2#2     8..9  57       committed: compared 0 keys, delivered 0",
      "  n0#2     2..3  59       committed: compared 1 key, delivered 1",
      "  n0#3     0..2  103      committed: compared 0 keys, delivered 0",
      "  n1#3     3..5  103      committed: compared 0 keys, delivered 0",
      "  n2#3     6..8  103      committed: compared 0 keys, delivered 0",
      "  n0#4     2..3  107      committed: compared 0 keys, delivered 0",
      "  n1#4     5..6  107      committed: compared 0 keys, delivered 0",
      "  n2#4     8..9  107      committed: compared 0 keys, delivered 0",
      `Key 2: n0 has "tea", n1 has "tea", n2 has "tea"`,
      "Backlog: 0 keys to repair",
      "Keys on each node:",
      "  node  state  buffered  unrepaired  pending  repaired",
      "  n0    up     0         0           0        3",
      "  n1    up     0         0           0        3",
      "  n2    up     0         0           0        3",
    ],
  )
}

test "a due piece waits for a typed repair, which counts toward no round" with scenarios {
  expect_output(
    [
      "cluster nodes=2 owners=2 keys=4",
      "put 0 tea",
      "schedule every=20",
      "wait 18",
      "repair 0 on n1",
      "wait 3",
      "schedule",
      "wait 10",
      "schedule",
      "sessions",
    ],
    [
      "Schedule: every 20 ticks, 0 overdue",
      "  keys  rounds  repaired as of  failures  state",
      "  0..2  0       never           0         0..2 due at 21",
      "  2..4  0       never           0         repairing 2..4",
      "Schedule: every 20 ticks, 0 overdue",
      "  keys  rounds  repaired as of  failures  state",
      "  0..2  1       24              0         0..2 due at 44",
      "  2..4  1       21              0         2..4 due at 41",
      "Sessions: 3 committed, 0 failed, 0 undecided",
      "  session  keys  started  outcome",
      "  n1#1     0..1  19       committed: compared 1 key, delivered 0",
      "  n1#2     2..4  21       committed: compared 0 keys, delivered 0",
      "  n0#1     0..2  24       committed: compared 0 keys, delivered 0",
    ],
  )
}

test "a due piece waits for a session that its node runs, but has not joined" with scenarios {
  // n0 is in n1's session when its own asks it to join, so it runs that one without being in it.
  expect_in_output(
    [
      "cluster nodes=2 keys=4",
      "schedule every=1 size=1",
      "repair 1 on n1",
      "repair 0..2",
      "wait 1",
      "schedule",
    ],
    "0..1 due at 1\n",
  )
}

test "arcs fall overdue while an owner is down, and catch up once it's back" with scenarios {
  expect_output(
    [
      "cluster nodes=3 owners=2 keys=6",
      "crash n2",
      "put 2 tea",
      "schedule every=100",
      "wait 200",
      "schedule",
      "wait 1",
      "schedule",
      "wait 104",
      "schedule",
      "wait 210",
      "schedule",
      "restart n2",
      "wait 30",
      "schedule",
      "sessions all",
      "get 2",
    ],
    [
      "Schedule: every 100 ticks, 0 overdue",
      "  keys  rounds  repaired as of  failures  state",
      "  0..2  1       101             0         repairing 0..2",
      "  2..4  0       never           0         repairing 2..4",
      "  4..6  0       never           0         n2 is down",
      "Schedule: every 100 ticks, 2 overdue",
      "  keys  rounds  repaired as of  failures  state",
      "  0..2  1       101             0         repairing 0..2",
      "  2..4  0       never           0         repairing 2..4",
      "  4..6  0       never           0         n2 is down",
      "Schedule: every 100 ticks, 2 overdue",
      "  keys  rounds  repaired as of  failures  state",
      "  0..2  3       301             0         0..2 due at 401",
      "  2..4  0       never           1         2..4 due at 311",
      "  4..6  0       never           0         n2 is down",
      "Schedule: every 100 ticks, 2 overdue",
      "  keys  rounds  repaired as of  failures  state",
      "  0..2  5       501             0         0..2 due at 601",
      "  2..4  0       never           2         2..4 due at 531",
      "  4..6  0       never           0         n2 is down",
      "Schedule: every 100 ticks, 0 overdue",
      "  keys  rounds  repaired as of  failures  state",
      "  0..2  5       501             0         0..2 due at 601",
      "  2..4  1       531             0         2..4 due at 631",
      "  4..6  1       517             0         4..6 due at 617",
      "Sessions: 7 committed, 2 failed, 0 undecided",
      "  session  keys  started  outcome",
      "  n0#1     0..2  101      committed: compared 0 keys, delivered 0",
      "  n1#1     2..4  101      failed: no answer from n2",
      "  n0#2     0..2  201      committed: compared 0 keys, delivered 0",
      "  n0#3     0..2  301      committed: compared 0 keys, delivered 0",
      "  n1#2     2..4  311      failed: no answer from n2",
      "  n0#4     0..2  401      committed: compared 0 keys, delivered 0",
      "  n0#5     0..2  501      committed: compared 0 keys, delivered 0",
      "  n2#1     4..6  517      committed: compared 0 keys, delivered 0",
      "  n1#3     2..4  531      committed: compared 1 key, delivered 1",
      `Key 2: n1 has "tea", n2 has "tea"`,
    ],
  )
}

test "a round survives a crash of its node" with scenarios {
  expect_output(
    [
      "cluster nodes=2 owners=2 keys=10",
      "put 0..5 tea",
      "schedule every=100 size=2",
      "wait 105",
      "crash n0",
      "schedule",
      "wait 3",
      "restart n0",
      "schedule",
      "wait 30",
      "schedule",
      "sessions all",
      "backlog",
    ],
    [
      "Schedule: every 100 ticks, 0 overdue",
      "  keys   rounds  repaired as of  failures  state",
      "  0..5   0       never           0         n0 is down",
      "  5..10  0       never           0         repairing 7..9",
      "Schedule: every 100 ticks, 0 overdue",
      "  keys   rounds  repaired as of  failures  state",
      "  0..5   0       never           1         2..4 due at 123",
      "  5..10  0       never           0         repairing 7..9",
      "Schedule: every 100 ticks, 0 overdue",
      "  keys   rounds  repaired as of  failures  state",
      "  0..5   1       105             0         0..2 due at 205",
      "  5..10  1       105             0         5..7 due at 205",
      "Sessions: 6 committed, 1 failed, 0 undecided",
      "  session  keys   started  outcome",
      "  n0#1     0..2   105      committed: compared 2 keys, delivered 0",
      "  n1#1     5..7   105      committed: compared 0 keys, delivered 0",
      "  n0#2     2..4   109      failed: its coordinator crashed",
      "  n1#2     7..9   109      committed: compared 0 keys, delivered 0",
      "  n0#3     2..4   123      committed: compared 2 keys, delivered 0",
      "  n1#3     9..10  123      committed: compared 0 keys, delivered 0",
      "  n0#4     4..5   127      committed: compared 1 key, delivered 0",
      "Backlog: 0 keys to repair",
      "Keys on each node:",
      "  node  state  buffered  unrepaired  pending  repaired",
      "  n0    up     0         0           0        5",
      "  n1    up     0         0           0        5",
    ],
  )
}

test "a piece that keeps failing is tried less and less often" with scenarios {
  expect_output(
    [
      "cluster nodes=2 owners=2 keys=2",
      "crash n1",
      "schedule every=10",
      "wait 1170",
      "schedule",
      "wait 360",
      "schedule",
      "sessions all",
    ],
    [
      "Schedule: every 10 ticks, 2 overdue",
      "  keys  rounds  repaired as of  failures  state",
      "  0..1  0       never           5         0..1 due at 1320",
      "  1..2  0       never           0         n1 is down",
      "Schedule: every 10 ticks, 2 overdue",
      "  keys  rounds  repaired as of  failures  state",
      "  0..1  0       never           6         0..1 due at 1680",
      "  1..2  0       never           0         n1 is down",
      "Sessions: 0 committed, 6 failed, 0 undecided",
      "  session  keys  started  outcome",
      "  n0#1     0..1  10       failed: no answer from n1",
      "  n0#2     0..1  220      failed: no answer from n1",
      "  n0#3     0..1  440      failed: no answer from n1",
      "  n0#4     0..1  680      failed: no answer from n1",
      "  n0#5     0..1  960      failed: no answer from n1",
      "  n0#6     0..1  1320     failed: no answer from n1",
    ],
  )
}

test "finished rounds outlast their schedule, and markers don't wait for a round" with scenarios {
  expect_output(
    [
      "cluster nodes=1 owners=1 keys=4",
      "schedule every=1 size=3",
      "wait 10",
      "schedule",
      "schedule off",
      "schedule",
      "wait 50",
      "sessions all",
      "schedule every=30",
      "schedule",
      "put 1 tea",
      "repair",
      "wait 10",
      "delete 1",
      "repair",
      "schedule every=900",
      "wait 60",
      "markers",
      "sessions",
    ],
    [
      "Schedule: every 1 tick, 1 overdue",
      "  keys  rounds  repaired as of  failures  state",
      "  0..4  1       1               0         repairing 0..3",
      "Schedule: off",
      "Sessions: 3 committed, 0 failed, 0 undecided",
      "  session  keys  started  outcome",
      "  n0#1     0..3  1        committed: compared 0 keys, delivered 0",
      "  n0#2     3..4  5        committed: compared 0 keys, delivered 0",
      "  n0#3     0..3  9        committed: compared 0 keys, delivered 0",
      "Schedule: every 30 ticks, 0 overdue",
      "  keys  rounds  repaired as of  failures  state",
      "  0..4  1       1               0         0..4 due at 90",
      "Deletion markers: 0 of 0 can be purged",
      "Sessions: 5 committed, 0 failed, 0 undecided",
      "  session  keys  started  outcome",
      "  n0#3     0..3  9        committed: compared 0 keys, delivered 0",
      "  n0#4     0..4  61       committed: compared 1 key, delivered 0",
      "  n0#5     0..4  72       committed: compared 1 key, delivered 0",
    ],
  )
}

test "an earlier scheduled session is listed while it's pending on an owner" with scenarios {
  expect_output(
    [
      "cluster nodes=1 keys=2",
      "schedule every=10 size=1",
      "wait 14",
      "sessions",
      "wait 1",
      "sessions",
    ],
    [
      "Sessions: 1 committed, 0 failed, 1 undecided",
      "  session  keys  started  outcome",
      "  n0#1     0..1  10       committed: compared 0 keys, delivered 0 (still pending on n0)",
      "  n0#2     1..2  14       undecided: running",
      "Sessions: 1 committed, 0 failed, 1 undecided",
      "  session  keys  started  outcome",
      "  n0#2     1..2  14       undecided: running (still pending on n0)",
    ],
  )
}

test "the status ends with the schedule only while there is one" with scenarios {
  with_tool(() => {
    plain = run_command("run", input: "status").stdout
    report = run_command("run", input: "schedule every=5\nschedule").stdout
    expect run_command("run", input: "schedule every=5\nstatus").stdout == plain + report
    expect run_command("run", input: "schedule every=5\nschedule off\nstatus").stdout == plain
  })
}

test "a mistake in a schedule stops the script before it prints" with scenarios {
  with_tool(() => {
    expect run_command("run", input: "schedule every=10\nget 1\nschedule every=10 size=0\n")
      == CommandResult {
        exit_code: 2,
        stderr: "repairsim: line 3: size has to be from 1 to 4294967295\n",
      }
  })
}
