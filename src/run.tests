import random
import ./entry { Stamp }
import ./samples { marker, value }

test "a run is sorted, and keeps the newest entry for each key" {
  run = Run.of([value(7, 1), marker(2, 5), value(7, 3), value(2, 4), value(7, 2)])
  expect run.entries() == [marker(2, 5), value(7, 3)]
  expect run.get(7) == value(7, 3)
  expect run.get(each(0, 3, 8)) is none
}

test "the writer breaks a tie between equal times" {
  rival = Entry { key: 1, stamp: Stamp { time: 4, writer: 2 }, value: none }
  expect Run.of([rival, value(1, 4)]).entries() == [rival]
  expect Run.of([value(1, 4), rival]).entries() == [rival]
}

test "a range takes in its first key, and leaves out its end" {
  run = Run.of([value(1, 1), value(2, 1), marker(4, 1), value(5, 1)])
  expect run.within(KeyRange { from: 2, to: 5 }).entries() == [value(2, 1), marker(4, 1)]
}

test "a run covers its own writes and earlier ones" {
  run = Run.of([marker(2, 5)])
  expect run.covers(marker(2, 5)) and run.covers(value(2, 4))
  expect not run.covers(value(2, 6)) and not run.covers(value(3, 1))
  expect run.without([Run.of([marker(2, 5)])]).entries().is_empty()
}

test "a run lists just the markers that it keeps" {
  run = Run.of([marker(7, 1), value(7, 2), marker(4, 3), marker(2, 5)])
  expect run.markers() == [marker(2, 5).version(), marker(4, 3).version()]
  expect run.without([run.between(2, 2)]).markers() == [marker(4, 3).version()]
}

// Enough entries for many leaves, with keys that are dense, sparse or as large as a key can be.
fn random_entries(edit rng: random.Rng) -> List<Entry> {
  (lowest, spread) =
    [(0, 80), (0, 500), (1000, 100_000), (Int.max_value() - 300, 300)][rng.below(4)]
  List.filled_by(rng.below(400), _ => {
    (key, time) = (lowest + rng.between(0, spread), rng.below(4))
    if time == 2 { marker(key, time) } else { value(key, time) }
  })
}

// The newest entry for each key, in order.
fn plain_run(entries: [Entry]) -> List<Entry> {
  by_key =
    Map.of_pairs(entries.sorted_by(entry => entry.stamp.time).map(entry => (entry.key, entry)))
  by_key.values().sorted_by(entry => entry.key)
}

fn expect_entries(run: Run, expected: [Entry]) {
  expect run.entries() == expected and run.size == expected.size
  expect run.markers() == expected.filter(entry => entry.is_marker()).map(entry => entry.version())
  for entry in expected { expect run.get(entry.key) == entry }
  if not expected.is_empty() {
    expect run.first == expected[0].key and run.last == expected[expected.size - 1].key
  }
}

test "a run of many leaves is like a plain sorted list" (seed: Int) {
  var rng = random.new(seed)
  entries = random_entries(edit rng)
  expect_entries(Run.of(entries), plain_run(entries))
}

test "runs are cut, merged and taken from each other as plain lists are" (seed: Int) {
  var rng = random.new(seed), runs = List.filled_by(3, _ => Run.of(random_entries(edit rng)))

  // Later steps take up the results of earlier ones, so that their runs share branches.
  for _ in 0..12 {
    run = runs[rng.below(runs.size)]
    others = List.filled_by(rng.between(1, 3), _ => runs[rng.below(runs.size)])
    (own, theirs) = (run.entries(), others.flat_map(other => other.entries()))
    (first, last) = (rng.choice(own)?.key else 0, rng.choice(theirs)?.key else 0)
    wanted = Set.of(theirs.map(entry => entry.version()))
    (made, expected) = match rng.below(5) {
      0 => (run.between(first, last), own.filter(entry => first <= entry.key <= last))
      1 => (Run.merged(others), plain_run(theirs))
      2 => (run.without(others), own.filter(entry => not wanted.has(entry.version())))
      3 => (run.covered_by(others[0]), own.filter(entry => others[0].covers(entry)))
      else => (
        run.only_markers(wanted),
        own.filter(entry => entry.is_marker() and wanted.has(entry.version())),
      )
    }

    expect_entries(made, expected)

    // A run's shape depends only on its entries, so it never gets deeper as it's edited.
    expect made == Run.of(expected)
    runs.push(made)
  }
}

test "a run finds the markers that a search of every entry does" (seed: Int) {
  var rng = random.new(seed)
  (run, other) = (Run.of(random_entries(edit rng)), Run.of(random_entries(edit rng)))
  marked = run.entries().filter(entry => entry.is_marker()).map(entry => entry.key)
  expect run.marks_key_in(other) == marked.any(key => other.get(key) is not none)
  for entry in run.entries() + other.entries() {
    expect run.next_marked_key(entry.key) == marked.first_where(key => key >= entry.key)
    expect run.marks_key_in(Run.of([entry])) == marked.has(entry.key)
  }
}
