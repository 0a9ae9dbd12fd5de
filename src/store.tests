import ./samples { marker, value }

fn Store.contents(self) -> List<(Label, List<Entry>)> {
  @segments.map(segment => (segment.label, segment.run.entries))
}

test "a read finds the newest entry in any segment" {
  var store = Store {}
  store.add_unrepaired([value(1, 5), value(2, 1)])
  store.add_unrepaired([value(1, 3), marker(2, 2)])
  expect store.newest(1) == value(1, 5) and store.newest(2) == marker(2, 2)
  expect store.newest(3) is none
}

test "a merge drops older entries, and keeps deletion markers" {
  var store = Store {}
  store.add_unrepaired([value(1, 1), value(2, 2)])
  store.add_unrepaired([value(3, 3)])
  store.add_unrepaired([marker(1, 4)])
  expect store.merge([1, 3])
  expect store.contents()
    == [(:unrepaired, [value(3, 3)]), (:unrepaired, [marker(1, 4), value(2, 2)])]
}

test "a merge is refused once one of its segments has been replaced" {
  var store = Store {}
  for time in 1..=3 { store.add_unrepaired([value(1, time)]) }
  expect store.merge([1, 2])
  expect not store.merge([2, 3])
  expect store.segments.size == 2
}
