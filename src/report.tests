import ./ring { KeyRange, Ring }

const first_arc = KeyRange { from: 0, to: 5 }

// Key 1 has a repaired value, and an unrepaired deletion marker.
fn cluster_with_deletion() -> Cluster {
  var cluster = Cluster(Ring { nodes: 2, owners_per_key: 2, keys: 10 }, 1)
  _ = cluster.write(0, 1, "tea")
  cluster.start_repair(0, first_arc)
  cluster.wait(10)
  _ = cluster.write(0, 1, none)
  cluster
}

test "the status has the sessions, the backlog and the markers" {
  var cluster = cluster_with_deletion()
  cluster.wait(1)
  expect status(cluster) == """
    Tick 13: 7 messages sent, 0 dropped, 0 markers purged
    Sessions: 1 committed, 0 failed, 0 undecided
      session  keys  started  outcome
      n0#1     0..5  1        committed: compared 1 key, delivered 0
    Backlog: 1 key to repair
      keys  owners  to repair
      0..5  n0 n1   1
    Keys on each node:
      node  state  buffered  unrepaired  pending  repaired
      n0    up     0         1           0        1
      n1    up     1         0           0        1
    Deletion markers: 0 of 1 can be purged
      key  deleted  held by  can be purged
      1    12       n0       no: it isn't repaired

    """
}

test "a marker's verdict names what it's waiting for" {
  var cluster = cluster_with_deletion()
  cluster.start_repair(0, first_arc)
  expect sessions(cluster).contains("undecided: running")
  cluster.wait(4)
  cluster.crash(1)
  cluster.wait(1)
  cluster.merge_all(0)
  expect sessions(cluster).contains("(still pending on n1)")
  expect segments(cluster).contains("pending n0#2  1..2  1")
  expect markers(cluster).contains("no: n1 hasn't repaired it")
  expect read(cluster, 1) == "Key 1: n0 has nothing, n1 is down\n"

  cluster.restart(1)
  cluster.wait(15)
  expect markers(cluster).contains("no: n1 holds an older value")

  cluster.merge_all(1)
  cluster.isolate(1)
  expect markers(cluster).contains("no: n1 is isolated")

  cluster.rejoin(1)
  expect markers(cluster).contains("1 of 1 can be purged")
}
