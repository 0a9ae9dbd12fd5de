// Scripts of writes: where they go, what a crash loses, and which are warned of.
import server/scenarios
import ./main { expect_output }

fn warning(key: Int, node: Str) -> Text {
  "Warning: the write to key {key} on {node} loses to an earlier one with a later stamp"
}

test "a command goes to an owner that's up, or is refused" with scenarios {
  expect_output(
    [
      "cluster nodes=3 owners=2 keys=3",
      "put 0..2 a on n0",
      "crash n0",
      "put 0 b",
      "get 0",
      "put 0 c on n0",
      "merge on n0",
      "crash n1",
      "delete 0",
      "repair on n2",
      "sessions",
    ],
    [
      "Refused for keys 1..2: n0 isn't an owner",
      `Key 0: n0 is down, n1 has "b"`,
      "Refused for keys 0..1: n0 is down",
      "Refused: n0 is down",
      "Refused for keys 0..1: every owner is down",
      "Sessions: 0 committed, 0 failed, 2 undecided",
      "  session  keys  started  outcome",
      "  n2#1     1..2  2        undecided: running",
      "  n2#2     2..3  2        undecided: running",
    ],
  )
}

test "a range is refused only in the arcs where no owner can take it" with scenarios {
  expect_output(
    [
      "cluster nodes=3 owners=2 keys=6",
      "crash n0",
      "crash n1",
      "put 0..6 a",
      "merge on n0",
      "purge on n1",
      "repair 0..2 on n2",
      "repair on n2",
      "sessions",
      "get 3..5",
    ],
    [
      "Refused for keys 0..2: every owner is down",
      "Refused: n0 is down",
      "Refused: n1 is down",
      "Refused for keys 0..2: n2 isn't an owner",
      "Sessions: 0 committed, 0 failed, 2 undecided",
      "  session  keys  started  outcome",
      "  n2#1     2..4  4        undecided: running",
      "  n2#2     4..6  4        undecided: running",
      `Key 3: n1 is down, n2 has "a"`,
      `Key 4: n2 has "a", n0 is down`,
    ],
  )
}

test "a crash loses a node's copies until it has 16" with scenarios {
  (copies, kept) = each((15, "nothing"), (16, `"tea"`))
  expect_output(
    ["put 0..{copies} tea", "wait 1", "crash n1", "restart n1", "get 0"],
    ["Key 0: n0 has \"tea\", n1 has {kept}, n2 has \"tea\""],
  )
}

test "the later of two writes wins, unless its clock is behind" with scenarios {
  (skew, winner) = each((0, `"later"`), (5, `"later"`), (-5, `"earlier"`))
  warnings: List<Text> = if skew < 0 { [warning(1, "n0")] } else { [] }
  expect_output(
    [
      "cluster nodes=2",
      "wait 1000",
      "isolate n1",
      "skew n0 {skew}",
      "put 1 earlier on n1",
      "put 1 later on n0",
      "rejoin n1",
      "repair",
      "wait 10",
      "get 1",
    ],
    warnings + ["Key 1: n0 has {winner}, n1 has {winner}"],
  )
}

test "a write that loses is warned of, though neither writer was ever skewed" with scenarios {
  expect_output(
    [
      "cluster nodes=5 keys=50",
      "skew n0 1000000",
      "delete 0",
      "skew n0 0",
      "repair",
      "wait 10",
      "isolate n2",
      "put 25 old on n2",
      "rejoin n2",
      "wait 500",
      "put 25 new on n3",
      "repair",
      "wait 10",
      "get 25",
    ],
    [warning(25, "n3"), `Key 25: n2 has "old", n3 has "old", n4 has "old"`],
  )
}

test "a write that loses to an isolated owner's marker is still stored and copied" with scenarios {
  expect_output(
    [
      "skew n0 1000", "isolate n0", "delete 1 on n0", "wait 100", "put 1 new on n1", "wait 2",
      "get 1", "rejoin n0", "repair", "wait 10", "get 1", "put 1 again on n1", "wait 2", "get 1",
    ],
    [
      warning(1, "n1"),
      `Key 1: n0 has nothing, n1 has "new", n2 has "new"`,
      "Key 1: n0 has nothing, n1 has nothing, n2 has nothing",
      `Key 1: n0 has "again", n1 has "again", n2 has "again"`,
    ],
  )
}

test "between equal times, only the lower node's write is warned of" with scenarios {
  expect_output(
    [
      "skew n1 5", "isolate n1", "put 1 a on n1", "wait 3", "put 1 b on n0", "put 1 c on n0",
      "put 2 d on n1", "wait 4", "put 2 e on n2", "rejoin n1", "repair", "wait 10", "get 1..3",
    ],
    [
      warning(1, "n0"),
      warning(1, "n0"),
      `Key 1: n0 has "a", n1 has "a", n2 has "a"`,
      `Key 2: n0 has "e", n1 has "e", n2 has "e"`,
    ],
  )
}

test "a range's warnings come in key order among its refusals" with scenarios {
  expect_output(
    [
      "cluster owners=2 keys=9",
      "skew n2 100",
      "isolate n2",
      "put 4..8 a on n2",
      "crash n2",
      "delete 2..9 on n1",
      "put 7 b on n2",
      "put 7..9 c",
      "restart n2",
      "rejoin n2",
      "repair",
      "wait 10",
      "get 3..9",
    ],
    [
      warning(4, "n1"),
      warning(5, "n1"),
      "Refused for keys 6..9: n1 isn't an owner",
      "Refused for keys 7..8: n2 is down",
      warning(7, "n0"),
      "Key 3: n1 has nothing, n2 has nothing",
      `Key 4: n1 has "a", n2 has "a"`,
      `Key 5: n1 has "a", n2 has "a"`,
      `Key 6: n2 has "a", n0 has "a"`,
      `Key 7: n2 has "a", n0 has "a"`,
      `Key 8: n2 has "c", n0 has "c"`,
    ],
  )
}
