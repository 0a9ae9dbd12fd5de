// These tests run the real main on a simulated machine.
import server/scenarios { CommandResult, run_command, start_command }
import ./cluster { damage_disk, forge, wipe_disk }
import ./message { Envelope }
import ./samples { value }

fn with_tool(scene: fn()) {
  scenarios.run(main, autostart: false, files: [("in", "put 1 tea\nget 1\n")], scene)
}

fn expect_output(commands: [Str], expected: [Str]) {
  with_tool(() => {
    expect run_command("run", input: commands.join("\n"))
      == CommandResult { stdout: expected.join("\n") + "\n" }
  })
}

fn expect_in_output(commands: [Str], expected: Str) {
  with_tool(() => {
    result = run_command("run", input: commands.join("\n"))
    expect result.exit_code == 0 and result.stdout.contains(expected)
  })
}

const example: [u8] = embed "../examples/missed-deletion.txt"

test "the example prints what README.md shows" with scenarios {
  expect_in_output(
    [example.utf8_lossy()],
    each(
      "  n0#2     0..10  21       failed: no answer from n2\n",
      "  n0#3     0..10  242      committed: compared 1 key, delivered 1\n",
      "  3    21       n0 n1 n2  no: n1 holds an older value\n",
    ),
  )
}

test "a deletion that a node missed reaches it, and stays deleted after the purge" with scenarios {
  expect_output(
    [
      "put 1 tea", "repair", "wait 10", "isolate n2", "delete 1", "merge", "purge", "wait 10",
      "get 1", "rejoin n2", "repair 1", "wait 10", "markers", "merge", "purge", "wait 10",
      "markers", "get 1",
    ],
    [
      `Key 1: n0 has nothing, n1 has nothing, n2 has "tea"`,
      "Deletion markers: 0 of 1 can be purged",
      "  key  deleted  held by   can be purged",
      "  1    12       n0 n1 n2  no: n0 holds an older value",
      "Deletion markers: 0 of 0 can be purged",
      "Key 1: n0 has nothing, n1 has nothing, n2 has nothing",
    ],
  )
}

test "a purge isn't stopped by the objections to an earlier one" with scenarios {
  expect_output(
    [
      "put 1 tea", "repair", "wait 10", "delete 1", "repair", "wait 10", "purge", "wait 1", "merge",
      "markers", "purge", "wait 10", "markers",
    ],
    [
      "Deletion markers: 1 of 1 can be purged",
      "  key  deleted  held by   can be purged",
      "  1    12       n0 n1 n2  yes",
      "Deletion markers: 0 of 0 can be purged",
    ],
  )
}

test "purges that follow each other faster than a round trip still purge" with scenarios {
  expect_output(
    ["delete 1", "repair", "wait 10", "purge", "wait 1", "purge", "wait 1", "markers"],
    ["Deletion markers: 0 of 0 can be purged"],
  )
}

test "a copy that arrives after its write was repaired isn't repaired again" with scenarios {
  expect_output(
    [
      "network delay=100", "put 1 tea", "network", "repair 1", "wait 110", "repair 1", "wait 10",
      "sessions",
    ],
    [
      "Sessions: 2 committed, 0 failed, 0 undecided",
      "  session  keys  started  outcome",
      "  n0#1     1..2  1        committed: compared 1 key, delivered 2",
      "  n0#2     1..2  111      committed: compared 0 keys, delivered 0",
    ],
  )
}

test "a session sends a lost request again, until its time is up" with scenarios {
  (ticks, outcome) = each((1, "committed: "), (189, "committed: "), (190, "no answer from n2"))
  expect_in_output(
    ["isolate n2", "repair 1", "wait {ticks}", "rejoin n2", "wait 15", "sessions"],
    outcome,
  )
}

test "a purge sends a lost question again, until its time is up" with scenarios {
  (ticks, holders) = each((1, "n1 n2"), (189, "n1 n2"), (190, "n0 n1 n2"))
  expect_in_output(
    [
      "delete 7",
      "repair",
      "wait 10",
      "isolate n2",
      "purge on n0",
      "wait {ticks}",
      "rejoin n2",
      "wait 15",
      "markers",
    ],
    "  7    1        {holders} ",
  )
}

test "a crash loses a node's copies until it has 16" with scenarios {
  (copies, kept) = each((15, "nothing"), (16, `"tea"`))
  expect_output(
    ["put 0..{copies} tea", "wait 1", "crash n1", "restart n1", "get 0"],
    ["Key 0: n0 has \"tea\", n1 has {kept}, n2 has \"tea\""],
  )
}

test "the later of two writes wins, unless its clock is behind" with scenarios {
  (skew, winner) = each((0, `"later"`), (5, `"later"`), (-5, `"earlier"`))
  warnings: List<Text> = if skew < 0 { [warning(1, "n0")] } else { [] }
  expect_output(
    [
      "cluster nodes=2",
      "wait 1000",
      "isolate n1",
      "skew n0 {skew}",
      "put 1 earlier on n1",
      "put 1 later on n0",
      "rejoin n1",
      "repair",
      "wait 10",
      "get 1",
    ],
    warnings + ["Key 1: n0 has {winner}, n1 has {winner}"],
  )
}

fn warning(key: Int, node: Str) -> Text {
  "Warning: the write to key {key} on {node} loses to an earlier one with a later stamp"
}

test "a write that loses is warned of, though neither writer was ever skewed" with scenarios {
  expect_output(
    [
      "cluster nodes=5 keys=50",
      "skew n0 1000000",
      "delete 0",
      "skew n0 0",
      "repair",
      "wait 10",
      "isolate n2",
      "put 25 old on n2",
      "rejoin n2",
      "wait 500",
      "put 25 new on n3",
      "repair",
      "wait 10",
      "get 25",
    ],
    [warning(25, "n3"), `Key 25: n2 has "old", n3 has "old", n4 has "old"`],
  )
}

test "a write that loses to an isolated owner's marker is still stored and copied" with scenarios {
  expect_output(
    [
      "skew n0 1000", "isolate n0", "delete 1 on n0", "wait 100", "put 1 new on n1", "wait 2",
      "get 1", "rejoin n0", "repair", "wait 10", "get 1", "put 1 again on n1", "wait 2", "get 1",
    ],
    [
      warning(1, "n1"),
      `Key 1: n0 has nothing, n1 has "new", n2 has "new"`,
      "Key 1: n0 has nothing, n1 has nothing, n2 has nothing",
      `Key 1: n0 has "again", n1 has "again", n2 has "again"`,
    ],
  )
}

test "between equal times, only the lower node's write is warned of" with scenarios {
  expect_output(
    [
      "skew n1 5", "isolate n1", "put 1 a on n1", "wait 3", "put 1 b on n0", "put 1 c on n0",
      "put 2 d on n1", "wait 4", "put 2 e on n2", "rejoin n1", "repair", "wait 10", "get 1..3",
    ],
    [
      warning(1, "n0"),
      warning(1, "n0"),
      `Key 1: n0 has "a", n1 has "a", n2 has "a"`,
      `Key 2: n0 has "e", n1 has "e", n2 has "e"`,
    ],
  )
}

test "a range's warnings come in key order among its refusals" with scenarios {
  expect_output(
    [
      "cluster owners=2 keys=9",
      "skew n2 100",
      "isolate n2",
      "put 4..8 a on n2",
      "crash n2",
      "delete 2..9 on n1",
      "put 7 b on n2",
      "put 7..9 c",
      "restart n2",
      "rejoin n2",
      "repair",
      "wait 10",
      "get 3..9",
    ],
    [
      warning(4, "n1"),
      warning(5, "n1"),
      "Refused for keys 6..9: n1 isn't an owner",
      "Refused for keys 7..8: n2 is down",
      warning(7, "n0"),
      "Key 3: n1 has nothing, n2 has nothing",
      `Key 4: n1 has "a", n2 has "a"`,
      `Key 5: n1 has "a", n2 has "a"`,
      `Key 6: n2 has "a", n0 has "a"`,
      `Key 7: n2 has "a", n0 has "a"`,
      `Key 8: n2 has "c", n0 has "c"`,
    ],
  )
}

test "a key that's pending on every owner is still in the backlog" with scenarios {
  expect_in_output(["put 1 tea", "repair", "wait 1", "backlog"], "Backlog: 1 key to repair")
}

test "a marker can't be purged while an owner is down" with scenarios {
  expect_in_output(["delete 1", "repair", "wait 10", "crash n1", "markers"], "no: n1 is down")
}

test "each way for a session to end is reported" with scenarios {
  expect_output(
    [
      "repair 1", "repair 1 on n1", "wait 10", "repair 2", "crash n0", "restart n0",
      "repair 3 on n1", "crash n1", "repair 4", "wait 201", "sessions",
    ],
    [
      "Sessions: 1 committed, 3 failed, 1 undecided",
      "  session  keys  started  outcome",
      "  n0#1     1..2  0        committed: compared 0 keys, delivered 0",
      "  n1#1     1..2  0        failed: n0 was in another session",
      "  n0#2     2..3  10       failed: its coordinator crashed",
      "  n0#3     4..5  10       failed: no answer from n1",
      "  n1#2     3..4  10       undecided: n1 is down (still pending on n0 n2)",
    ],
  )
}

test "a command goes to an owner that's up, or is refused" with scenarios {
  expect_output(
    [
      "cluster nodes=3 owners=2 keys=3",
      "put 0..2 a on n0",
      "crash n0",
      "put 0 b",
      "get 0",
      "put 0 c on n0",
      "merge on n0",
      "crash n1",
      "delete 0",
      "repair on n2",
      "sessions",
    ],
    [
      "Refused for keys 1..2: n0 isn't an owner",
      `Key 0: n0 is down, n1 has "b"`,
      "Refused for keys 0..1: n0 is down",
      "Refused: n0 is down",
      "Refused for keys 0..1: every owner is down",
      "Sessions: 0 committed, 0 failed, 2 undecided",
      "  session  keys  started  outcome",
      "  n2#1     1..2  2        undecided: running",
      "  n2#2     2..3  2        undecided: running",
    ],
  )
}

test "a script comes from a file, and one that can't be used exits with 2" with scenarios {
  with_tool(() => {
    expect run_command("run in")
      == CommandResult { stdout: "Key 1: n0 has \"tea\", n1 has nothing, n2 has nothing\n" }
    expect run_command("run x")
      == CommandResult { exit_code: 2, stderr: "repairsim: \"x\": no such file or folder\n" }
    expect run_command("run", input: "status\ncrash n9") == CommandResult {
      exit_code: 2,
      stderr: "repairsim: line 2: expected a node from n0 to n2, not \"n9\"\n",
    }
  })
}

fn expect_to_heal(options: Str) {
  with_tool(() => {
    result = run_command("simulate --heal --keys 10 --crashes 10 {options}")
    expect result.exit_code == 0 and not result.stdout.contains("Refused")
    for line in [" 0 undecided\n", "Backlog: 0 keys to repair\n", "Deletion markers: 0 of 0 "] {
      expect result.stdout.contains(line)
    }
  })
}

test "a simulation that heals leaves nothing to repair or purge" (seed: Int) with scenarios {
  expect_to_heal("--seed={seed}")
}

test "a scheduled simulation heals too" (seed: Int, interval: u8) with scenarios {
  expect_to_heal("--seed={seed} --schedule {Int(interval) + 1}")
}

test "a simulation's script runs again with the same result" with scenarios {
  with_tool(() => {
    printed = run_command("simulate --seed 7 --print-script").stdout
    expect run_command("run", input: printed) == run_command("simulate --seed 7")
    expect run_command("simulate --seed 8") != run_command("simulate --seed 7")
    expect run_command("simulate --nodes 2 --owners 3").exit_code == 2
  })
}

test "a reader that goes away ends the tool with 141" with scenarios {
  with_tool(() => {
    process = start_command("run in")
    process.close_output()
    expect process.wait_for_exit(1m) == 141
  })
}

test "a due piece waits for a typed repair, which counts toward no round" with scenarios {
  expect_output(
    [
      "cluster nodes=2 owners=2 keys=4",
      "put 0 tea",
      "schedule every=20",
      "wait 18",
      "repair 0 on n1",
      "wait 3",
      "schedule",
      "wait 10",
      "schedule",
      "sessions",
    ],
    [
      "Schedule: every 20 ticks, 0 overdue",
      "  keys  rounds  repaired as of  failures  state",
      "  0..2  0       never           0         0..2 due at 21",
      "  2..4  0       never           0         repairing 2..4",
      "Schedule: every 20 ticks, 0 overdue",
      "  keys  rounds  repaired as of  failures  state",
      "  0..2  1       24              0         0..2 due at 44",
      "  2..4  1       21              0         2..4 due at 41",
      "Sessions: 3 committed, 0 failed, 0 undecided",
      "  session  keys  started  outcome",
      "  n1#1     0..1  19       committed: compared 1 key, delivered 0",
      "  n1#2     2..4  21       committed: compared 0 keys, delivered 0",
      "  n0#1     0..2  24       committed: compared 0 keys, delivered 0",
    ],
  )
}

test "a due piece waits for a session that its node runs, but has not joined" with scenarios {
  // n0 is in n1's session when its own asks it to join, so it runs that one without being in it.
  expect_in_output(
    [
      "cluster nodes=2 keys=4",
      "schedule every=1 size=1",
      "repair 1 on n1",
      "repair 0..2",
      "wait 1",
      "schedule",
    ],
    "0..1 due at 1\n",
  )
}

test "the status ends with the schedule only while there is one" with scenarios {
  with_tool(() => {
    plain = run_command("run", input: "status").stdout
    report = run_command("run", input: "schedule every=5\nschedule").stdout
    expect run_command("run", input: "schedule every=5\nstatus").stdout == plain + report
    expect run_command("run", input: "schedule every=5\nschedule off\nstatus").stdout == plain
  })
}

test "a mistake in a schedule stops the script before it prints" with scenarios {
  with_tool(() => {
    expect run_command("run", input: "schedule every=10\nget 1\nschedule every=10 size=0\n")
      == CommandResult {
        exit_code: 2,
        stderr: "repairsim: line 3: size has to be from 1 to 4294967295\n",
      }
  })
}

test "a schedule repairs each arc in pieces, and only its latest session is listed" with scenarios {
  expect_output(
    [
      "cluster keys=9",
      "schedule",
      "isolate n2",
      "put 0..3 tea",
      "rejoin n2",
      "schedule every=50 size=2",
      "schedule",
      "wait 57",
      "schedule",
      "wait 60",
      "schedule",
      "sessions",
      "sessions all",
      "get 2",
      "backlog",
    ],
    [
      "Schedule: off",
      "Schedule: every 50 ticks, 0 overdue",
      "  keys  rounds  repaired as of  failures  state",
      "  0..3  0       never           0         0..2 due at 53",
      "  3..6  0       never           0         3..5 due at 53",
      "  6..9  0       never           0         6..8 due at 53",
      "Schedule: every 50 ticks, 0 overdue",
      "  keys  rounds  repaired as of  failures  state",
      "  0..3  0       never           0         repairing 2..3",
      "  3..6  0       never           0         repairing 5..6",
      "  6..9  0       never           0         repairing 8..9",
      "Schedule: every 50 ticks, 0 overdue",
      "  keys  rounds  repaired as of  failures  state",
      "  0..3  2       103             0         0..2 due at 153",
      "  3..6  2       103             0         3..5 due at 153",
      "  6..9  2       103             0         6..8 due at 153",
      "Sessions: 12 committed, 0 failed, 0 undecided",
      "  session  keys  started  outcome",
      "  n0#4     2..3  107      committed: compared 0 keys, delivered 0",
      "  n1#4     5..6  107      committed: compared 0 keys, delivered 0",
      "  n2#4     8..9  107      committed: compared 0 keys, delivered 0",
      "Sessions: 12 committed, 0 failed, 0 undecided",
      "  session  keys  started  outcome",
      "  n0#1     0..2  53       committed: compared 2 keys, delivered 2",
      "  n1#1     3..5  53       committed: compared 0 keys, delivered 0",
      "  n2#1     6..8  53       committed: compared 0 keys, delivered 0",
      "  n1#2     5..6  57       committed: compared 0 keys, delivered 0",
      "  n2#2     8..9  57       committed: compared 0 keys, delivered 0",
      "  n0#2     2..3  59       committed: compared 1 key, delivered 1",
      "  n0#3     0..2  103      committed: compared 0 keys, delivered 0",
      "  n1#3     3..5  103      committed: compared 0 keys, delivered 0",
      "  n2#3     6..8  103      committed: compared 0 keys, delivered 0",
      "  n0#4     2..3  107      committed: compared 0 keys, delivered 0",
      "  n1#4     5..6  107      committed: compared 0 keys, delivered 0",
      "  n2#4     8..9  107      committed: compared 0 keys, delivered 0",
      `Key 2: n0 has "tea", n1 has "tea", n2 has "tea"`,
      "Backlog: 0 keys to repair",
      "Keys on each node:",
      "  node  state  buffered  unrepaired  pending  repaired",
      "  n0    up     0         0           0        3",
      "  n1    up     0         0           0        3",
      "  n2    up     0         0           0        3",
    ],
  )
}

test "arcs fall overdue while an owner is down, and catch up once it's back" with scenarios {
  expect_output(
    [
      "cluster nodes=3 owners=2 keys=6",
      "crash n2",
      "put 2 tea",
      "schedule every=100",
      "wait 200",
      "schedule",
      "wait 1",
      "schedule",
      "wait 104",
      "schedule",
      "wait 210",
      "schedule",
      "restart n2",
      "wait 30",
      "schedule",
      "sessions all",
      "get 2",
    ],
    [
      "Schedule: every 100 ticks, 0 overdue",
      "  keys  rounds  repaired as of  failures  state",
      "  0..2  1       101             0         repairing 0..2",
      "  2..4  0       never           0         repairing 2..4",
      "  4..6  0       never           0         n2 is down",
      "Schedule: every 100 ticks, 2 overdue",
      "  keys  rounds  repaired as of  failures  state",
      "  0..2  1       101             0         repairing 0..2",
      "  2..4  0       never           0         repairing 2..4",
      "  4..6  0       never           0         n2 is down",
      "Schedule: every 100 ticks, 2 overdue",
      "  keys  rounds  repaired as of  failures  state",
      "  0..2  3       301             0         0..2 due at 401",
      "  2..4  0       never           1         2..4 due at 311",
      "  4..6  0       never           0         n2 is down",
      "Schedule: every 100 ticks, 2 overdue",
      "  keys  rounds  repaired as of  failures  state",
      "  0..2  5       501             0         0..2 due at 601",
      "  2..4  0       never           2         2..4 due at 531",
      "  4..6  0       never           0         n2 is down",
      "Schedule: every 100 ticks, 0 overdue",
      "  keys  rounds  repaired as of  failures  state",
      "  0..2  5       501             0         0..2 due at 601",
      "  2..4  1       531             0         2..4 due at 631",
      "  4..6  1       517             0         4..6 due at 617",
      "Sessions: 7 committed, 2 failed, 0 undecided",
      "  session  keys  started  outcome",
      "  n0#1     0..2  101      committed: compared 0 keys, delivered 0",
      "  n1#1     2..4  101      failed: no answer from n2",
      "  n0#2     0..2  201      committed: compared 0 keys, delivered 0",
      "  n0#3     0..2  301      committed: compared 0 keys, delivered 0",
      "  n1#2     2..4  311      failed: no answer from n2",
      "  n0#4     0..2  401      committed: compared 0 keys, delivered 0",
      "  n0#5     0..2  501      committed: compared 0 keys, delivered 0",
      "  n2#1     4..6  517      committed: compared 0 keys, delivered 0",
      "  n1#3     2..4  531      committed: compared 1 key, delivered 1",
      `Key 2: n1 has "tea", n2 has "tea"`,
    ],
  )
}

test "a round survives a crash of its node" with scenarios {
  expect_output(
    [
      "cluster nodes=2 owners=2 keys=10",
      "put 0..5 tea",
      "schedule every=100 size=2",
      "wait 105",
      "crash n0",
      "schedule",
      "wait 3",
      "restart n0",
      "schedule",
      "wait 30",
      "schedule",
      "sessions all",
      "backlog",
    ],
    [
      "Schedule: every 100 ticks, 0 overdue",
      "  keys   rounds  repaired as of  failures  state",
      "  0..5   0       never           0         n0 is down",
      "  5..10  0       never           0         repairing 7..9",
      "Schedule: every 100 ticks, 0 overdue",
      "  keys   rounds  repaired as of  failures  state",
      "  0..5   0       never           1         2..4 due at 123",
      "  5..10  0       never           0         repairing 7..9",
      "Schedule: every 100 ticks, 0 overdue",
      "  keys   rounds  repaired as of  failures  state",
      "  0..5   1       105             0         0..2 due at 205",
      "  5..10  1       105             0         5..7 due at 205",
      "Sessions: 6 committed, 1 failed, 0 undecided",
      "  session  keys   started  outcome",
      "  n0#1     0..2   105      committed: compared 2 keys, delivered 0",
      "  n1#1     5..7   105      committed: compared 0 keys, delivered 0",
      "  n0#2     2..4   109      failed: its coordinator crashed",
      "  n1#2     7..9   109      committed: compared 0 keys, delivered 0",
      "  n0#3     2..4   123      committed: compared 2 keys, delivered 0",
      "  n1#3     9..10  123      committed: compared 0 keys, delivered 0",
      "  n0#4     4..5   127      committed: compared 1 key, delivered 0",
      "Backlog: 0 keys to repair",
      "Keys on each node:",
      "  node  state  buffered  unrepaired  pending  repaired",
      "  n0    up     0         0           0        5",
      "  n1    up     0         0           0        5",
    ],
  )
}

test "a piece that keeps failing is tried less and less often" with scenarios {
  expect_output(
    [
      "cluster nodes=2 owners=2 keys=2",
      "crash n1",
      "schedule every=10",
      "wait 1170",
      "schedule",
      "wait 360",
      "schedule",
      "sessions all",
    ],
    [
      "Schedule: every 10 ticks, 2 overdue",
      "  keys  rounds  repaired as of  failures  state",
      "  0..1  0       never           5         0..1 due at 1320",
      "  1..2  0       never           0         n1 is down",
      "Schedule: every 10 ticks, 2 overdue",
      "  keys  rounds  repaired as of  failures  state",
      "  0..1  0       never           6         0..1 due at 1680",
      "  1..2  0       never           0         n1 is down",
      "Sessions: 0 committed, 6 failed, 0 undecided",
      "  session  keys  started  outcome",
      "  n0#1     0..1  10       failed: no answer from n1",
      "  n0#2     0..1  220      failed: no answer from n1",
      "  n0#3     0..1  440      failed: no answer from n1",
      "  n0#4     0..1  680      failed: no answer from n1",
      "  n0#5     0..1  960      failed: no answer from n1",
      "  n0#6     0..1  1320     failed: no answer from n1",
    ],
  )
}

test "an earlier scheduled session is listed while it's pending on an owner" with scenarios {
  expect_output(
    [
      "cluster nodes=1 keys=2",
      "schedule every=10 size=1",
      "wait 14",
      "sessions",
      "wait 1",
      "sessions",
    ],
    [
      "Sessions: 1 committed, 0 failed, 1 undecided",
      "  session  keys  started  outcome",
      "  n0#1     0..1  10       committed: compared 0 keys, delivered 0 (still pending on n0)",
      "  n0#2     1..2  14       undecided: running",
      "Sessions: 1 committed, 0 failed, 1 undecided",
      "  session  keys  started  outcome",
      "  n0#2     1..2  14       undecided: running (still pending on n0)",
    ],
  )
}

test "the schedule purges a marker once its last owner is back" with scenarios {
  expect_output(
    [
      "cluster keys=6", "put 0..2 tea", "repair", "wait 10", "isolate n2", "delete 1",
      "schedule every=100", "wait 250", "markers", "get 1", "rejoin n2", "wait 80", "markers",
      "get 0..2", "backlog",
    ],
    [
      "Deletion markers: 0 of 1 can be purged",
      "  key  deleted  held by  can be purged",
      "  1    13       n0 n1    no: it isn't repaired",
      `Key 1: n0 has nothing, n1 has nothing, n2 has "tea"`,
      "Deletion markers: 0 of 0 can be purged",
      `Key 0: n0 has "tea", n1 has "tea", n2 has "tea"`,
      "Key 1: n0 has nothing, n1 has nothing, n2 has nothing",
      "Backlog: 0 keys to repair",
      "Keys on each node:",
      "  node  state  buffered  unrepaired  pending  repaired",
      "  n0    up     0         0           0        1",
      "  n1    up     0         0           0        1",
      "  n2    up     0         0           0        1",
    ],
  )
}

test "finished rounds outlast their schedule, and markers don't wait for a round" with scenarios {
  expect_output(
    [
      "cluster nodes=1 owners=1 keys=4",
      "schedule every=1 size=3",
      "wait 10",
      "schedule",
      "schedule off",
      "schedule",
      "wait 50",
      "sessions all",
      "schedule every=30",
      "schedule",
      "put 1 tea",
      "repair",
      "wait 10",
      "delete 1",
      "repair",
      "schedule every=900",
      "wait 60",
      "markers",
      "sessions",
    ],
    [
      "Schedule: every 1 tick, 1 overdue",
      "  keys  rounds  repaired as of  failures  state",
      "  0..4  1       1               0         repairing 0..3",
      "Schedule: off",
      "Sessions: 3 committed, 0 failed, 0 undecided",
      "  session  keys  started  outcome",
      "  n0#1     0..3  1        committed: compared 0 keys, delivered 0",
      "  n0#2     3..4  5        committed: compared 0 keys, delivered 0",
      "  n0#3     0..3  9        committed: compared 0 keys, delivered 0",
      "Schedule: every 30 ticks, 0 overdue",
      "  keys  rounds  repaired as of  failures  state",
      "  0..4  1       1               0         0..4 due at 90",
      "Deletion markers: 0 of 0 can be purged",
      "Sessions: 5 committed, 0 failed, 0 undecided",
      "  session  keys  started  outcome",
      "  n0#3     0..3  9        committed: compared 0 keys, delivered 0",
      "  n0#4     0..4  61       committed: compared 1 key, delivered 0",
      "  n0#5     0..4  72       committed: compared 1 key, delivered 0",
    ],
  )
}

test "a node does no extra merging or polling without repaired markers, or a schedule"
    with scenarios {
  twice_repaired = "put 1 tea\nrepair\nwait 10\nput 1 jam\nrepair\nwait 10\ndelete 1"
  (before, after) =
    each(("", "wait 100\nschedule off"), ("repair\nwait 10", "schedule off\nwait 100"))
  with_tool(() => {
    results = ["", "schedule every=1000"].map(schedule => {
      run_command("run", input: "{twice_repaired}\n{before}\n{schedule}\n{after}\nstatus\nsegments")
    })

    expect results[0].exit_code == 0 and results[1] == results[0]
  })
}

test "a marker goes even if the owner with the older value has merged that marker away"
    with scenarios {
  // n1 has had one more small session than n0, so it alone merges the marker with the later value.
  expect_output(
    [
      "cluster nodes=3 owners=2 keys=30",
      "put 0..10 tea",
      "repair",
      "wait 10",
      "delete 1",
      "repair",
      "wait 10",
      "put 1 jam",
      "repair",
      "wait 10",
      "put 2 jam",
      "put 10 jam",
      "repair",
      "wait 20",
      "markers",
      "schedule every=1000",
      "wait 50",
      "markers",
      "get 1",
    ],
    [
      "Deletion markers: 0 of 1 can be purged",
      "  key  deleted  held by  can be purged",
      "  1    21       n0       no: n0 holds an older value",
      "Deletion markers: 0 of 0 can be purged",
      `Key 1: n0 has "jam", n1 has "jam"`,
    ],
  )
}

test "a slow and lossy network only delays a scheduled purge" with scenarios {
  expect_output(
    [
      "cluster nodes=12 owners=12",
      "delete 1",
      "repair",
      "wait 10",
      each("network delay=90", "network drop=60"),
      "schedule every=9999",
      "wait 600",
      "markers",
    ],
    ["Deletion markers: 0 of 0 can be purged"],
  )
}

test "--schedule adds two lines to a simulation's script" with scenarios {
  with_tool(() => {
    plain = run_command("simulate --heal --print-script").stdout
    expect run_command("simulate --heal --print-script --schedule 40").stdout
      == plain
        .replace("delay=5\n", "delay=5\nschedule every=40\n")
        .replace("\nnetwork\n", "\nschedule off\nnetwork\n")
    expect run_command("simulate --schedule 40").stdout.contains("Schedule: every 40 ticks, ")
    for bad in [0, 4294967296] {
      expect run_command("simulate --schedule {bad}").exit_code == 2
    }
  })
}

test "a cancel frees the keys of a session whose coordinator is down" with scenarios {
  expect_output(
    [
      "cluster keys=9", "put 0..3 a", "wait 2", "repair 0..3", "wait 1", "crash n0", "wait 300",
      "sessions", "cancel n0#1", "sessions", "backlog", "restart n0", "repair 0..3 on n1",
      "wait 10", "sessions",
    ],
    [
      "Sessions: 0 committed, 0 failed, 1 undecided",
      "  session  keys  started  outcome",
      "  n0#1     0..3  5        undecided: n0 is down (still pending on n0 n1 n2)",
      "Sessions: 0 committed, 1 failed, 0 undecided",
      "  session  keys  started  outcome",
      "  n0#1     0..3  5        failed: cancelled",
      "Backlog: 3 keys to repair",
      "  keys  owners    to repair",
      "  0..3  n0 n1 n2  3",
      "Keys on each node:",
      "  node  state  buffered  unrepaired  pending  repaired",
      "  n0    down   0         3           0        0",
      "  n1    up     0         3           0        0",
      "  n2    up     0         3           0        0",
      "Sessions: 1 committed, 1 failed, 0 undecided",
      "  session  keys  started  outcome",
      "  n0#1     0..3  5        failed: cancelled",
      "  n1#1     0..3  306      committed: compared 3 keys, delivered 0",
    ],
  )
}

test "a cancelled session's late requests don't block a repair that starts in the same tick"
    with scenarios {
  expect_output(
    [
      "cluster keys=9", "put 0..3 a", "wait 2", "repair 0..3", "cancel n0#1", "repair 0..3 on n1",
      "wait 1", "sessions", "wait 10", "sessions",
    ],
    [
      "Sessions: 0 committed, 1 failed, 1 undecided",
      "  session  keys  started  outcome",
      "  n0#1     0..3  5        failed: cancelled",
      "  n1#1     0..3  5        undecided: running (still pending on n0 n1 n2)",
      "Sessions: 1 committed, 1 failed, 0 undecided",
      "  session  keys  started  outcome",
      "  n0#1     0..3  5        failed: cancelled",
      "  n1#1     0..3  5        committed: compared 3 keys, delivered 0",
    ],
  )
}

test "a cancel keeps what its session delivered, and leaves another session running"
    with scenarios {
  expect_output(
    [
      "cluster keys=9", "isolate n2", "put 1 a", "put 4 b", "wait 2", "rejoin n2", "repair 0..6",
      "wait 5", "cancel n0#1", "sessions", "backlog", "get 1", "wait 10", "repair 0..3", "wait 10",
      "sessions",
    ],
    [
      "Sessions: 0 committed, 1 failed, 1 undecided",
      "  session  keys  started  outcome",
      "  n0#1     0..3  4        failed: cancelled",
      "  n1#1     3..6  4        undecided: running (still pending on n1 n2 n0)",
      "Backlog: 2 keys to repair",
      "  keys  owners    to repair",
      "  0..3  n0 n1 n2  1",
      "  3..6  n1 n2 n0  1",
      "Keys on each node:",
      "  node  state  buffered  unrepaired  pending  repaired",
      "  n0    up     0         1           1        0",
      "  n1    up     0         1           1        0",
      "  n2    up     0         1           1        0",
      `Key 1: n0 has "a", n1 has "a", n2 has "a"`,
      "Sessions: 2 committed, 1 failed, 0 undecided",
      "  session  keys  started  outcome",
      "  n0#1     0..3  4        failed: cancelled",
      "  n1#1     3..6  4        committed: compared 1 key, delivered 1",
      "  n0#2     0..3  19       committed: compared 1 key, delivered 0",
    ],
  )
}

test "a cancel reaches an isolated owner, and a failed session keeps its first reason"
    with scenarios {
  expect_output(
    [
      "cluster keys=9", "put 0..3 a", "wait 2", "repair 0..3", "wait 1", "isolate n2", "wait 250",
      "sessions", "cancel n0#1", "sessions", "backlog",
    ],
    [
      "Sessions: 0 committed, 1 failed, 0 undecided",
      "  session  keys  started  outcome",
      "  n0#1     0..3  5        failed: no answer from n2 (still pending on n2)",
      "Sessions: 0 committed, 1 failed, 0 undecided",
      "  session  keys  started  outcome",
      "  n0#1     0..3  5        failed: no answer from n2",
      "Backlog: 3 keys to repair",
      "  keys  owners    to repair",
      "  0..3  n0 n1 n2  3",
      "Keys on each node:",
      "  node  state     buffered  unrepaired  pending  repaired",
      "  n0    up        0         3           0        0",
      "  n1    up        0         3           0        0",
      "  n2    isolated  0         3           0        0",
    ],
  )
}

test "a cancelled piece counts as a failure, and is tried again after the usual wait"
    with scenarios {
  expect_output(
    [
      "cluster nodes=2 keys=4",
      "schedule every=100",
      "wait 102",
      "cancel n0#1",
      "schedule",
      "wait 11",
      "cancel n0#2",
      "schedule",
      "wait 30",
      "schedule",
      "sessions all",
    ],
    [
      "Schedule: every 100 ticks, 0 overdue",
      "  keys  rounds  repaired as of  failures  state",
      "  0..2  0       never           1         0..2 due at 112",
      "  2..4  0       never           0         repairing 2..4",
      "Schedule: every 100 ticks, 0 overdue",
      "  keys  rounds  repaired as of  failures  state",
      "  0..2  0       never           2         0..2 due at 133",
      "  2..4  1       100             0         2..4 due at 200",
      "Schedule: every 100 ticks, 0 overdue",
      "  keys  rounds  repaired as of  failures  state",
      "  0..2  1       133             0         0..2 due at 233",
      "  2..4  1       100             0         2..4 due at 200",
      "Sessions: 2 committed, 2 failed, 0 undecided",
      "  session  keys  started  outcome",
      "  n0#1     0..2  100      failed: cancelled",
      "  n1#1     2..4  100      committed: compared 0 keys, delivered 0",
      "  n0#2     0..2  112      failed: cancelled",
      "  n0#3     0..2  133      committed: compared 0 keys, delivered 0",
    ],
  )
}

test "a cancel is refused for a session that hasn't started, or is over" with scenarios {
  expect_output(
    [
      "cluster keys=9", "cancel n0#1", "put 1 a", "wait 2", "repair 0..3", "wait 10", "cancel n0#1",
      "cancel n1#1", "repair 0..3", "cancel n0#2", "cancel n0#2", "sessions",
    ],
    [
      "Refused: there's no session n0#1",
      "Refused: n0#1 is over",
      "Refused: there's no session n1#1",
      "Refused: n0#2 is over",
      "Sessions: 1 committed, 1 failed, 0 undecided",
      "  session  keys  started  outcome",
      "  n0#1     0..3  3        committed: compared 1 key, delivered 0",
      "  n0#2     0..3  13       failed: cancelled",
    ],
  )
}

test "a cancel is refused once its session has committed, and the last owner still repairs"
    with scenarios {
  expect_output(
    [
      "cluster nodes=2", "put 1 tea", "repair 1", "wait 4", "crash n1", "wait 1", "cancel n0#1",
      "sessions", "restart n1", "wait 15", "segments",
    ],
    [
      "Refused: n0#1 has committed",
      "Sessions: 1 committed, 0 failed, 0 undecided",
      "  session  keys  started  outcome",
      "  n0#1     1..2  1        committed: compared 1 key, delivered 0 (still pending on n1)",
      "Segments: 2",
      "  node  segment  label     keys  entries",
      "  n0    5        repaired  1..2  1",
      "  n1    5        repaired  1..2  1",
    ],
  )
}

test "a piece that's cancelled while its node is down fails then, and not again at the restart"
    with scenarios {
  expect_output(
    [
      "cluster nodes=1 keys=2",
      "schedule every=10",
      "wait 11",
      "crash n0",
      "wait 4",
      "cancel n0#1",
      "wait 5",
      "restart n0",
      "schedule",
    ],
    [
      "Schedule: every 10 ticks, 0 overdue",
      "  keys  rounds  repaired as of  failures  state",
      "  0..2  0       never           1         0..2 due at 25",
    ],
  )
}

test "cancelling a piece that has already failed isn't another failure" with scenarios {
  expect_output(
    [
      "cluster nodes=1 keys=2",
      "schedule every=10",
      "wait 11",
      "crash n0",
      "restart n0",
      "cancel n0#1",
      "schedule",
    ],
    [
      "Schedule: every 10 ticks, 0 overdue",
      "  keys  rounds  repaired as of  failures  state",
      "  0..2  0       never           1         0..2 due at 21",
    ],
  )
}

test "a session's number has no upper limit" with scenarios {
  name = each("n0#9223372036854775807", "n0#9223372036854775808")
  expect_output(["cancel {name}"], ["Refused: there's no session {name}"])
}

test "a mistake in a session's name stops the script before it prints" with scenarios {
  (name, problem) = each(
    ("n3#1", `expected a node from n0 to n2, not "n3"`),
    ("n0#0", `expected a session such as n0#1, not "n0#0"`),
  )
  with_tool(() => {
    expect run_command("run", input: "sessions\ncancel n0#1\ncancel {name}\n")
      == CommandResult { exit_code: 2, stderr: "repairsim: line 3: {problem}\n" }
  })
}

// A cluster with two owners for every key, after these commands.
fn cluster_after(commands: [Str]) -> Cluster {
  parsed = script.parse("cluster nodes=2\n{commands.join("\n")}") catch _ { panic("a bad script") }
  var cluster = Cluster(parsed.ring, parsed.seed)
  for line in parsed.lines {
    _ = driver.perform(edit cluster, line.command) catch _ { panic("a rule was broken too early") }
  }

  cluster
}

// A script is checked against the ring that it describes, so its cluster has to have that ring.
fn run_tool_on(damaged: Cluster) -> u8 {
  run_tool((ring, seed) => if ring == damaged.ring { damaged } else { Cluster(ring, seed) })
}

// The command has to end the run, so that the `status` after it prints nothing.
fn expect_breach(damaged: Cluster, command: Str, breach: Str) {
  scenarios.run(() => run_tool_on(damaged), autostart: false, () => {
    expect run_command("run", input: "cluster nodes=2\n{command}\nstatus") == CommandResult {
      exit_code: 1,
      stderr: "repairsim: line 2: a rule was broken at {breach}\n",
    }
  })
}

test "a merge that mixes labels exits with 1" with scenarios {
  var cluster = cluster_after(["put 1 tea", "repair", "wait 10", "put 2 jam"])
  damage_disk(edit cluster, 0, :relabel(:repaired))
  expect_breach(cluster, "merge", "tick 12: on n0, key 2 was moved to another label by a merge")
}

test "a background merge that loses an entry exits with 1" with scenarios {
  var cluster = cluster_after(["put 0..4 tea"])
  damage_disk(edit cluster, 0, :lose(3))
  expect_breach(cluster, "wait 10", "tick 8: on n0, key 3 was lost")
}

test "data that's repaired too soon exits with 1, at its node's next step" with scenarios {
  command = each("wait 1", "put 2 jam", "repair", "purge", "crash n0", "restart n0")
  var cluster = cluster_after(["isolate n1", "put 1 tea"])
  if command == "restart n0" { cluster.crash(0) }
  damage_disk(edit cluster, 0, :relabel(:repaired))
  tick = if command is "wait 1" | "put 2 jam" { 2 } else { 1 }
  expect_breach(
    cluster,
    command,
    "tick {tick}: on n0, key 1 was labeled repaired before every owner had received it",
  )
}

test "a marker that goes while another owner has the value exits with 1" with scenarios {
  var cluster = cluster_after([
    "put 1 tea", "repair", "wait 10", "delete 1", "repair", "wait 10", "merge on n0",
  ])
  wipe_disk(edit cluster, 0)
  expect_breach(
    cluster,
    "wait 1",
    "tick 23: on n0, key 1 was purged while an owner still held an older value",
  )
}

test "a deleted value that comes back in a buffer exits with 1" with scenarios {
  var cluster = cluster_after(["put 1 v1", "delete 1", "repair", "wait 10", "purge", "wait 10"])
  wipe_disk(edit cluster, 1)
  forge(edit cluster, Envelope { from: 0, to: 1, message: :write(value(1, 1)) })
  expect_breach(
    cluster,
    "wait 1",
    "tick 23: on n1, key 1 was brought back after its marker was purged",
  )
}
