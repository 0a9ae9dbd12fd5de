// Scripts in which the nodes merge and purge on a schedule.
import server/scenarios { run_command }
import ./main { expect_output, with_tool }

test "the schedule purges a marker once its last owner is back" with scenarios {
  expect_output(
    [
      "cluster keys=6", "put 0..2 tea", "repair", "wait 10", "isolate n2", "delete 1",
      "schedule every=100", "wait 250", "markers", "get 1", "rejoin n2", "wait 80", "markers",
      "get 0..2", "backlog",
    ],
    [
      "Deletion markers: 0 of 1 can be purged",
      "  key  deleted  held by  can be purged",
      "  1    13       n0 n1    no: it isn't repaired",
      `Key 1: n0 has nothing, n1 has nothing, n2 has "tea"`,
      "Deletion markers: 0 of 0 can be purged",
      `Key 0: n0 has "tea", n1 has "tea", n2 has "tea"`,
      "Key 1: n0 has nothing, n1 has nothing, n2 has nothing",
      "Backlog: 0 keys to repair",
      "Keys on each node:",
      "  node  state  buffered  unrepaired  pending  repaired",
      "  n0    up     0         0           0        1",
      "  n1    up     0         0           0        1",
      "  n2    up     0         0           0        1",
    ],
  )
}

test "a node does no extra merging or polling without repaired markers, or a schedule"
    with scenarios {
  twice_repaired = "put 1 tea\nrepair\nwait 10\nput 1 jam\nrepair\nwait 10\ndelete 1"
  (before, after) =
    each(("", "wait 100\nschedule off"), ("repair\nwait 10", "schedule off\nwait 100"))
  with_tool(() => {
    results = ["", "schedule every=1000"].map(schedule => {
      run_command("run", input: "{twice_repaired}\n{before}\n{schedule}\n{after}\nstatus\nsegments")
    })

    expect results[0].exit_code == 0 and results[1] == results[0]
  })
}

test "a marker goes even if the owner with the older value has merged that marker away"
    with scenarios {
  // n1 has had one more small session than n0, so it alone merges the marker with the later value.
  expect_output(
    [
      "cluster nodes=3 owners=2 keys=30",
      "put 0..10 tea",
      "repair",
      "wait 10",
      "delete 1",
      "repair",
      "wait 10",
      "put 1 jam",
      "repair",
      "wait 10",
      "put 2 jam",
      "put 10 jam",
      "repair",
      "wait 20",
      "markers",
      "schedule every=1000",
      "wait 50",
      "markers",
      "get 1",
    ],
    [
      "Deletion markers: 0 of 1 can be purged",
      "  key  deleted  held by  can be purged",
      "  1    21       n0       no: n0 holds an older value",
      "Deletion markers: 0 of 0 can be purged",
      `Key 1: n0 has "jam", n1 has "jam"`,
    ],
  )
}

test "a slow and lossy network only delays a scheduled purge" with scenarios {
  expect_output(
    [
      "cluster nodes=12 owners=12",
      "delete 1",
      "repair",
      "wait 10",
      each("network delay=90", "network drop=60"),
      "schedule every=9999",
      "wait 600",
      "markers",
    ],
    ["Deletion markers: 0 of 0 can be purged"],
  )
}
