// A sorted run of entries, which is what a segment contains. Nothing can change one once it's made.
import ./entry { Entry, Key, Version }

pub type Run {
  pub readonly entries: List<Entry>,
  // The deletion markers among them, so that a node can look for those without reading all its
  // data.
  pub readonly markers: List<Version>,
}
  // The entries are in order of key, with one for each key.
  claim every j in 0..@entries.size {
    every i in 0..j { @entries[i].key < @entries[j].key }
  }
  claim every marker: Version { @markers.has(marker) == @entries.has(marker.marker()) }

// Keeps the newest entry for each key.
pub fn Run.of(entries: [Entry]) -> Run {
  claim every kept in result.entries { entries.has(kept) }
  claim every given in entries { result.entries.any(kept => kept.covers(given)) }

  ordered = entries.sorted_by(entry => entry.key)
  var newest = List<Entry>()
  for at, entry in ordered {
    invariant every kept in newest { ordered[..at].has(kept) }
    invariant every given in ordered[..at] { newest.any(kept => kept.covers(given)) }

    last = newest.size - 1
    if last < 0 or newest[last].key != entry.key {
      newest.push(entry)
    } else if entry.covers(newest[last]) {
      newest[last] = entry
    }
  }

  Run { markers: markers_in(newest), entries: newest }
}

pub fn Run.get(self, key: Key) -> read Entry? {
  claim if result is some(found) { found.key == key and @entries.has(found) }
  claim every entry in @entries {
    if entry.key == key { result == entry }
  }

  found = try @entries.get(@entries.partition_point(entry => entry.key < key))
  if found.key == key { found } else { none }
}

// Whether the run has this write, or a later one to the same key.
pub fn Run.covers(self, entry: Entry) -> Bool {
  claim result == @entries.any(own => own.covers(entry))

  @get(entry.key) is some(own) and own.covers(entry)
}

pub fn Run.without(self, is_removed: fn(Entry) -> Bool) -> Run {
  claim result.entries == @entries.filter(entry => not is_removed(entry))

  entries = @entries.filter(entry => not is_removed(entry))
  Run { markers: markers_in(entries), entries }
}

fn markers_in(entries: [Entry]) -> List<Version> {
  claim every marker: Version { result.has(marker) == entries.has(marker.marker()) }

  entries.filter(entry => entry.is_marker()).map(entry => entry.version())
}
