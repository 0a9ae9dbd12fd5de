// Scripts of deletions and typed purges.
import server/scenarios
import ./main { expect_in_output, expect_output }

const example: [u8] = embed "../examples/missed-deletion.txt"

test "the longer example has a failed session, and a marker that has to wait" with scenarios {
  expect_in_output(
    [example.utf8_lossy()],
    each(
      "  n0#2     0..10  21       failed: no answer from n2\n",
      "  n0#3     0..10  242      committed: compared 1 key, delivered 1\n",
      "  3    21       n0 n1 n2  no: n1 holds an older value\n",
    ),
  )
}

test "a deletion that a node missed reaches it, and stays deleted after the purge" with scenarios {
  expect_output(
    [
      "put 1 tea", "repair", "wait 10", "isolate n2", "delete 1", "merge", "purge", "wait 10",
      "get 1", "rejoin n2", "repair 1", "wait 10", "markers", "merge", "purge", "wait 10",
      "markers", "get 1",
    ],
    [
      `Key 1: n0 has nothing, n1 has nothing, n2 has "tea"`,
      "Deletion markers: 0 of 1 can be purged",
      "  key  deleted  held by   can be purged",
      "  1    12       n0 n1 n2  no: n0 holds an older value",
      "Deletion markers: 0 of 0 can be purged",
      "Key 1: n0 has nothing, n1 has nothing, n2 has nothing",
    ],
  )
}

test "a marker's report follows it from the deletion to the last owner's purge" with scenarios {
  expect_output(
    [
      "cluster nodes=2 keys=4",
      "put 1 tea",
      "repair",
      "wait 10",
      "delete 1",
      "wait 1",
      "markers",
      "repair",
      "wait 10",
      "markers",
      "merge on n0",
      "markers",
      "merge",
      "isolate n1",
      "markers",
      "rejoin n1",
      "crash n1",
      "markers",
      "restart n1",
      "markers",
      "purge on n0",
      "wait 10",
      "markers",
      "purge",
      "wait 10",
      "markers",
      "get 1",
    ],
    [
      "Deletion markers: 0 of 1 can be purged",
      "  key  deleted  held by  can be purged",
      "  1    12       n0       no: it isn't repaired",
      "Deletion markers: 0 of 1 can be purged",
      "  key  deleted  held by  can be purged",
      "  1    12       n0 n1    no: n0 holds an older value",
      "Deletion markers: 0 of 1 can be purged",
      "  key  deleted  held by  can be purged",
      "  1    12       n0 n1    no: n1 holds an older value",
      "Deletion markers: 0 of 1 can be purged",
      "  key  deleted  held by  can be purged",
      "  1    12       n0 n1    no: n1 is isolated",
      "Deletion markers: 0 of 1 can be purged",
      "  key  deleted  held by  can be purged",
      "  1    12       n0 n1    no: n1 is down",
      "Deletion markers: 1 of 1 can be purged",
      "  key  deleted  held by  can be purged",
      "  1    12       n0 n1    yes",
      "Deletion markers: 1 of 1 can be purged",
      "  key  deleted  held by  can be purged",
      "  1    12       n1       yes",
      "Deletion markers: 0 of 0 can be purged",
      "Key 1: n0 has nothing, n1 has nothing",
    ],
  )
}

test "a marker can't be purged while an owner is down" with scenarios {
  expect_in_output(["delete 1", "repair", "wait 10", "crash n1", "markers"], "no: n1 is down")
}

test "a purge isn't stopped by the objections to an earlier one" with scenarios {
  expect_output(
    [
      "put 1 tea", "repair", "wait 10", "delete 1", "repair", "wait 10", "purge", "wait 1", "merge",
      "markers", "purge", "wait 10", "markers",
    ],
    [
      "Deletion markers: 1 of 1 can be purged",
      "  key  deleted  held by   can be purged",
      "  1    12       n0 n1 n2  yes",
      "Deletion markers: 0 of 0 can be purged",
    ],
  )
}

test "purges that follow each other faster than a round trip still purge" with scenarios {
  expect_output(
    ["delete 1", "repair", "wait 10", "purge", "wait 1", "purge", "wait 1", "markers"],
    ["Deletion markers: 0 of 0 can be purged"],
  )
}

test "a purge sends a lost question again, until its time is up" with scenarios {
  (ticks, holders) = each((1, "n1 n2"), (189, "n1 n2"), (190, "n0 n1 n2"))
  expect_in_output(
    [
      "delete 7",
      "repair",
      "wait 10",
      "isolate n2",
      "purge on n0",
      "wait {ticks}",
      "rejoin n2",
      "wait 15",
      "markers",
    ],
    "  7    1        {holders} ",
  )
}
