import ./samples { marker, value }

fn Store.contents(self) -> List<(Label, List<Entry>)> {
  @segments.map(segment => (segment.label, segment.run.entries()))
}

test "a read finds the newest entry in any segment" {
  var store = Store {}
  store.add_unrepaired([value(1, 5), value(2, 1)])
  store.add_unrepaired([value(1, 3), marker(2, 2)])
  expect store.newest(1) == value(1, 5) and store.newest(2) == marker(2, 2)
  expect store.newest(3) is none
}

test "a merge drops older entries, and keeps deletion markers" {
  var store = Store {}
  store.add_unrepaired([value(1, 1), value(2, 2)])
  store.add_unrepaired([value(3, 3)])
  store.add_unrepaired([marker(1, 4)])
  expect store.merge([1, 3])
  expect store.contents()
    == [(:unrepaired, [value(3, 3)]), (:unrepaired, [marker(1, 4), value(2, 2)])]
}

test "a merge is refused once one of its segments has been replaced" {
  var store = Store {}
  for time in 1..=3 { store.add_unrepaired([value(1, time)]) }
  expect store.merge([1, 2])
  expect not store.merge([2, 3])
  expect store.segments.size == 2
}

const first = SessionId { coordinator: 0, number: 1 }
const second = SessionId { coordinator: 1, number: 1 }

// Keys 1 and 2 are pending for the first session, key 5 for the second, and key 9 is unrepaired.
fn store_in_two_sessions() -> Store {
  var store = Store {}
  store.add_unrepaired([value(1, 1), marker(2, 6), value(5, 3), value(9, 4)])
  store.split_out(first, KeyRange { from: 0, to: 5 })
  store.split_out(second, KeyRange { from: 5, to: 9 })
  store
}

test "a session splits out just its range" {
  expect store_in_two_sessions().contents() == [
    (:unrepaired, [value(9, 4)]),
    (:pending(first), [value(1, 1), marker(2, 6)]),
    (:pending(second), [value(5, 3)]),
  ]
}

test "segments with different labels aren't merged, even if both are pending" {
  var store = store_in_two_sessions()
  ids = store.segments.map(segment => segment.id)
  expect not store.merge([ids[0], ids[1]]) and not store.merge([ids[1], ids[2]])
}

test "a failed session gives back its own data and what it received" {
  var store = store_in_two_sessions()
  store.add_pending(first, [value(3, 7)])
  store.give_back(first)
  expect store.contents() == [
    (:unrepaired, [value(9, 4)]),
    (:unrepaired, [value(1, 1), marker(2, 6)]),
    (:pending(second), [value(5, 3)]),
    (:unrepaired, [value(3, 7)]),
  ]
}

test "promotion keeps newer writes unrepaired, and drops obsolete ones" {
  var store = store_in_two_sessions()
  store.add_pending(first, [value(1, 7)])
  store.add_unrepaired([value(1, 8), value(2, 5)])
  store.promote(first)
  expect store.contents() == [
    (:unrepaired, [value(9, 4)]),
    (:pending(second), [value(5, 3)]),
    (:unrepaired, [value(1, 8)]),
    (:repaired, [value(1, 7), marker(2, 6)]),
  ]
}

test "a marker can be purged once it's repaired, and the value under it is merged away" {
  all_keys = KeyRange { from: 0, to: 10 }
  deletion = marker(1, 2).version()
  var store = Store {}
  store.add_unrepaired([value(1, 1), value(2, 1)])
  store.split_out(first, all_keys)
  store.promote(first)

  store.add_unrepaired([marker(1, 2)])
  store.split_out(second, all_keys)
  expect store.objection(deletion) == :not_repaired and store.repaired_markers(all_keys).is_empty()

  store.promote(second)
  expect store.objection(deletion) == :older_value
  store.purge([deletion])
  expect store.repaired_markers(all_keys) == [deletion]

  expect store.merge(store.segments.map(segment => segment.id))
  expect store.objection(deletion) is none
  store.purge([deletion, value(2, 1).version()])
  expect store.contents() == [(:repaired, [value(2, 1)])]
}
