import ./entry { Stamp }
import ./samples { marker, value }

test "a run is sorted, and keeps the newest entry for each key" {
  run = Run.of([value(7, 1), marker(2, 5), value(7, 3), value(2, 4), value(7, 2)])
  expect run.entries == [marker(2, 5), value(7, 3)]
  expect run.get(7) == value(7, 3)
  expect run.get(each(0, 3, 8)) is none
}

test "the writer breaks a tie between equal times" {
  rival = Entry { key: 1, stamp: Stamp { time: 4, writer: 2 }, value: none }
  expect Run.of([rival, value(1, 4)]).entries == [rival]
  expect Run.of([value(1, 4), rival]).entries == [rival]
}

test "a run covers its own writes and earlier ones" {
  run = Run.of([marker(2, 5)])
  expect run.covers(marker(2, 5)) and run.covers(value(2, 4))
  expect not run.covers(value(2, 6)) and not run.covers(value(3, 1))
  expect run.without(entry => entry.is_marker()).entries.is_empty()
}

test "a run lists just the markers that it keeps" {
  run = Run.of([marker(7, 1), value(7, 2), marker(4, 3), marker(2, 5)])
  expect run.markers == [marker(2, 5).version(), marker(4, 3).version()]
  expect run.without(entry => entry.key == 2).markers == [marker(4, 3).version()]
}
