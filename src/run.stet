// A sorted run of entries, which is what a segment contains. Nothing can change one once it's made.
//
// A run is a tree of small leaves. One that's made from others shares the parts that it leaves
// alone, so cutting, merging or comparing runs costs only as much as what changes.
//
// Comparing is that cheap because `==` doesn't look inside a Frozen that both sides share.
// `Run.without` and `Store.remove` rely on that for their speed, and test/growth.sh checks it.
import ./entry { Entry, Key, Version }
import ./ring { KeyRange }

const leaf_capacity = 64

type Body = leaf(List<Entry>) | fork(low: Run, high: Run)

pub type Run {
  pub readonly size: Size,
  // Its lowest and highest keys, unless it's empty.
  pub readonly first: Key,
  pub readonly last: Key,
  // This lets a node look for deletion markers without reading all its data.
  pub readonly has_markers: Bool,
  body: Frozen<Body>,
}
  // The entries are in order of key, with one for each key.
  claim match @body {
    :leaf(entries) => is_in_order(entries)
    :fork(low, high) => low.last < high.first
  }
  claim every a: Entry, b: Entry {
    if @has(a) and @has(b) and a.key == b.key { a == b }
  }
  claim @first <= @last
  claim every entry: Entry {
    if @has(entry) {
      @size > 0 and @first <= entry.key <= @last and (@has_markers or not entry.is_marker())
    }
  }

pub spec fn Run.has(self, entry: Entry) -> Bool {
  opaque
  match @body {
    :leaf(entries) => entries.has(entry)
    :fork(low, high) => low.has(entry) or high.has(entry)
  }
}

// It has this write, or a later one to the same key.
pub spec fn Run.keeps(self, entry: Entry) -> Bool {
  any own: Entry { @has(own) and own.covers(entry) }
}

pub spec fn any_has(runs: [Run], entry: Entry) -> Bool {
  any run in runs { run.has(entry) }
}

spec fn is_in_order(entries: [Entry]) -> Bool {
  every j in 0..entries.size {
    every i in 0..j { entries[i].key < entries[j].key }
  }
}

// Keeps the newest entry for each key.
pub fn Run.of(take entries: List<Entry>) -> Run {
  claim every kept: Entry {
    if result.has(kept) { (old entries).has(kept) }
  }

  claim every given in old entries { result.keeps(given) }

  // A leaf takes the list, where a tree has to copy it.
  newest = newest_in_order(entries)
  if newest.size <= leaf_capacity { leaf(newest) } else { tree(newest) }
}

// Keeps the newest entry for each key. A branch whose keys no other run reaches is shared whole.
pub fn Run.merged(runs: [Run]) -> Run {
  claim every kept: Entry {
    if result.has(kept) { any_has(runs, kept) }
  }

  claim every given: Entry {
    if any_has(runs, given) { result.keeps(given) }
  }

  parts = runs.filter(run => not run.is_empty())
  prove every entry: Entry { any_has(runs, entry) == any_has(parts, entry) }
  if parts is [only] { return only }
  if parts.all(part => part.size <= leaf_capacity) {
    return Run.of(parts.flat_map(part => part.entries()))
  }

  middle = middle_of(parts)
  (lows, highs) = (all_between(parts, 0, middle - 1), all_between(parts, middle, Int.max_value()))
  prove every entry: Entry {
    any_has(parts, entry) == (any_has(lows, entry) or any_has(highs, entry))
  }

  join(Run.merged(lows), Run.merged(highs))
}

// Where the runs' keys divide, taken all together.
fn middle_of(runs: [Run]) -> Key {
  var first = runs[0].first, last = runs[0].last
  for run in runs { (first, last) = (min(first, run.first), max(last, run.last)) }
  fork_key(first, last)
}

// Each run's entries from `first` to `last`, including both.
fn all_between(runs: [Run], first: Int, last: Int) -> List<Run> {
  claim every entry: Entry {
    any_has(result, entry) == (any_has(runs, entry) and first <= entry.key <= last)
  }

  runs.map(run => run.between(first, last))
}

pub fn Run.is_empty(self) -> Bool { @size == 0 }

pub fn Run.entries(self) -> List<Entry> {
  claim is_in_order(result) and every entry: Entry { result.has(entry) == @has(entry) }

  match @body {
    :leaf(entries) => entries
    :fork(low, high) => low.entries() + high.entries()
  }
}

pub fn Run.markers(self) -> List<Version> {
  claim every marker: Version { result.has(marker) == @has(marker.marker()) }

  if not @has_markers { return [] }
  match @body {
    :leaf(entries) => entries.filter(entry => entry.is_marker()).map(entry => entry.version())
    :fork(low, high) => low.markers() + high.markers()
  }
}

// The lowest key from this one on that has a deletion marker.
pub fn Run.next_marked_key(self, from: Key) -> Key? {
  if not @has_markers or @last < from { return none }
  match @body {
    :leaf(entries) => entries.first_where(entry => entry.key >= from and entry.is_marker())?.key
    :fork(low, high) => low.next_marked_key(from) else high.next_marked_key(from)
  }
}

// Whether the other run has an entry for a key that has a deletion marker in this one.
pub fn Run.marks_key_in(self, other: Run) -> Bool {
  if not @has_markers { return false }
  near = other.branch_for(@first, @last) else return false
  match @body {
    :leaf(entries) => entries.any(entry => entry.is_marker() and near.get(entry.key) is not none)
    :fork(low, high) => low.marks_key_in(near) or high.marks_key_in(near)
  }
}

pub fn Run.get(self, key: Key) -> read Entry? {
  claim if result is some(found) { found.key == key and @has(found) }
  claim every entry: Entry {
    if @has(entry) and entry.key == key { result == entry }
  }

  if key < @first or key > @last { return none }
  match @body {
    :leaf(entries) => {
      found = try entries.get(entries.partition_point(entry => entry.key < key))
      if found.key == key { found } else { none }
    }
    :fork(low, high) => if key <= low.last { low.get(key) } else { high.get(key) }
  }
}

// Whether the run has this write, or a later one to the same key.
pub fn Run.covers(self, entry: Entry) -> Bool {
  claim result == @keeps(entry)

  @get(entry.key) is some(own) and own.covers(entry)
}

pub fn Run.within(self, range: KeyRange) -> Run {
  claim every entry: Entry { result.has(entry) == (@has(entry) and range.has(entry.key)) }

  @between(range.from, range.to - 1)
}

// The entries whose keys are from `first` to `last`, including both. Inside this module a cut may
// have to take in the largest Int, as no KeyRange can.
fn Run.between(self, first: Int, last: Int) -> Run {
  claim every entry: Entry {
    result.has(entry) == (@has(entry) and first <= entry.key <= last)
  }

  if first <= @first and @last <= last { return self }
  if last < @first or @last < first { return leaf([]) }
  match @body {
    :leaf(entries) => leaf(entries.filter(entry => first <= entry.key <= last))
    :fork(low, high) => join(low.between(first, last), high.between(first, last))
  }
}

// The entries for which the other run has the same write, or a later one.
pub fn Run.covered_by(self, other: Run) -> Run {
  claim every entry: Entry { result.has(entry) == (@has(entry) and other.keeps(entry)) }

  tree(@between(other.first, other.last).entries().filter(entry => other.covers(entry)))
}

// Those of these deletion markers that the run has.
pub fn Run.only_markers(self, wanted: Set<Version>) -> Run {
  claim every entry: Entry {
    result.has(entry) == (@has(entry) and entry.is_marker() and wanted.has(entry.version()))
  }

  if not @has_markers { return leaf([]) }
  match @body {
    :leaf(entries) =>
      leaf(entries.filter(entry => entry.is_marker() and wanted.has(entry.version())))
    :fork(low, high) => join(low.only_markers(wanted), high.only_markers(wanted))
  }
}

// The entries that none of the others has.
pub fn Run.without(self, others: [Run]) -> Run {
  claim every entry: Entry {
    result.has(entry) == (@has(entry) and not any_has(others, entry))
  }

  near = others.filter_map(other => other.branch_for(@first, @last))
  if near.is_empty() { return self }

  // This doesn't read the branches that the runs share.
  if near.has(self) { return leaf([]) }
  match @body {
    :leaf(entries) =>
      leaf(entries.filter(entry => not near.any(other => other.get(entry.key) == entry)))
    :fork(low, high) => join(low.without(near), high.without(near))
  }
}

// The smallest branch that has all the run's entries from `first` to `last`, if it has any.
fn Run.branch_for(self, first: Key, last: Key) -> Run? {
  claim every entry: Entry {
    if first <= entry.key <= last {
      @has(entry) == (result is some(branch) and branch.has(entry))
    }
  }

  if last < @first or @last < first { return none }
  match @body {
    :fork(low, high) if last < high.first => low.branch_for(first, last)
    :fork(low, high) if low.last < first => high.branch_for(first, last)
    :leaf(entries) if not entries.any(entry => first <= entry.key <= last) => none
    else => self
  }
}

fn newest_in_order(take entries: List<Entry>) -> List<Entry> {
  claim is_in_order(result)
  claim every kept in result { (old entries).has(kept) }
  claim every given in old entries { result.any(kept => kept.covers(given)) }

  entries.sort_by(entry => entry.key)
  spec ordered = entries
  var newest = List<Entry>()
  for at, entry in take entries {
    invariant every kept in newest { ordered[..at].has(kept) }
    invariant every given in ordered[..at] { newest.any(kept => kept.covers(given)) }

    last = newest.size - 1
    if last < 0 or newest[last].key != entry.key {
      newest.push(entry)
    } else if entry.covers(newest[last]) {
      newest[last] = entry
    }
  }

  newest
}

fn tree(entries: [Entry]) -> Run {
  proved require is_in_order(entries)
  claim every entry: Entry { result.has(entry) == entries.has(entry) }

  if entries.size <= leaf_capacity { return leaf(entries) }
  middle = fork_key(entries[0].key, entries[entries.size - 1].key)
  at = entries.partition_point(entry => entry.key < middle)
  join(tree(entries[..at]), tree(entries[at..]))
}

// Where the keys from `first` to `last` divide: at the one after `first` that's roundest in binary.
// So a tree needs no balancing, and any two runs fork at the same keys.
fn fork_key(first: Key, last: Key) -> Key {
  require first < last

  low_bits = (first ^ last).bit_width() - 1
  (last >> low_bits) << low_bits
}

fn leaf(take entries: List<Entry>) -> Run {
  proved require is_in_order(entries)
  claim every entry: Entry { result.has(entry) == (old entries).has(entry) }

  Run {
    size: entries.size,
    first: entries.first()?.key else 0,
    last: entries.last()?.key else 0,
    has_markers: entries.any(entry => entry.is_marker()),
    body: Frozen.of(Body.leaf(entries)),
  }
}

fn join(low: Run, high: Run) -> Run {
  require low.is_empty() or high.is_empty() or low.last < high.first
  claim every entry: Entry { result.has(entry) == (low.has(entry) or high.has(entry)) }

  if low.is_empty() { return high }
  if high.is_empty() { return low }
  if low.size + high.size <= leaf_capacity { return leaf(low.entries() + high.entries()) }
  Run {
    size: low.size + high.size,
    first: low.first,
    last: high.last,
    has_markers: low.has_markers or high.has_markers,
    body: Frozen.of(Body.fork(low, high)),
  }
}
