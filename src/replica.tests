import ./samples { marker, value }

const first = SessionId { coordinator: 0, number: 1 }
const second = SessionId { coordinator: 1, number: 1 }
const low_keys = KeyRange { from: 0, to: 10 }

test "a crash loses buffered copies, but not the node's own writes" {
  var replica = Replica(0)
  _ = replica.write(1, 1, "mine")
  replica.accept_copy(value(2, 2))
  expect replica.read(2) == "v2"
  replica.crash()
  expect replica.read(1) == "mine" and replica.read(2) is none
}

test "a write wins over what the node has seen, even if its clock is behind" {
  var replica = Replica(0)
  replica.accept_copy(value(1, 100))
  expect replica.write(5, 1, none).stamp.time == 101
  expect replica.read(1) is none
}

test "a range is in one session at a time" {
  var replica = Replica(0)
  expect replica.join(first, low_keys) and replica.join(first, low_keys)
  expect not replica.join(second, KeyRange { from: 9, to: 20 })
  replica.abort(first)
  expect replica.join(second, KeyRange { from: 9, to: 20 })
}

test "joining again doesn't take in later writes" {
  var replica = Replica(0)
  replica.accept_copy(value(1, 1))
  expect replica.join(first, low_keys)
  _ = replica.write(2, 2, "later")
  expect replica.join(first, low_keys)
  expect replica.store.pending(first).entries() == [value(1, 1)]
}

test "a late message doesn't reopen a session" {
  var replica = Replica(0)
  if each(true, false) { expect replica.join(first, low_keys) }
  replica.abort(first)
  expect not replica.join(first, low_keys) and not replica.receive(first, [value(1, 1)])
  expect replica.store.segments.is_empty()
}

test "a value that a repaired marker covers is dropped, whenever its copy arrives" {
  var replica = Replica(0)
  expect replica.join(first, low_keys) and replica.receive(first, [marker(1, 5)])
  replica.accept_copy(value(1, 3))
  replica.commit(first)
  replica.accept_copy(value(1, 4))
  replica.flush()
  expect replica.store.segments.flat_map(segment => segment.run.entries()) == [marker(1, 5)]
}
