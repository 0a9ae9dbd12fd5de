// One node's segments. Each method is one atomic change to the disk, as when a real engine writes
// its new files and then switches its manifest to them.
import ./entry { Entry, Key }
import ./run { Run }
import ./segment { Label, Segment, SegmentId, holds, keeps }

pub type Store { pub readonly segments: List<Segment> = [], last_id: SegmentId = 0 }

// The newest entry for a key, whatever its label.
pub fn Store.newest(self, key: Key) -> Entry? {
  claim if result is some(found) {
    found.key == key and @segments.any(segment => segment.run.entries.has(found))
  }

  claim every label: Label, entry: Entry {
    if holds(@segments, label, entry) and entry.key == key {
      result is some(found) and found.covers(entry)
    }
  }

  Run.of(@segments.filter_map(segment => segment.run.get(key))).get(key)
}

// Saves new data, which no session has seen.
pub fn Store.add_unrepaired(edit self, entries: [Entry]) {
  claim every entry in entries { keeps(@segments, :unrepaired, entry) }
  claim (old @segments).is_prefix_of(@segments)

  @add(:unrepaired, Run.of(entries))
}

// Replaces the segments with one that has their newest entries. A merge takes time, so it's
// refused if one of them has been replaced since they were chosen. It's also refused if their
// labels differ.
pub fn Store.merge(edit self, ids: [SegmentId]) -> Bool {
  // No entry gets a label that it didn't have, and no label loses a key's newest entry.
  claim every label: Label, entry: Entry {
    if holds(@segments, label, entry) { holds(old @segments, label, entry) }
  }

  claim every label: Label, entry: Entry {
    if holds(old @segments, label, entry) { keeps(@segments, label, entry) }
  }

  // Segments with different labels are never merged.
  claim every a in old @segments {
    every b in old @segments {
      if ids.has(a.id) and ids.has(b.id) and a.label != b.label { not result }
    }
  }

  claim result or @segments == old @segments

  inputs = @segments.filter(segment => ids.has(segment.id))
  if inputs.is_empty() or inputs.size != ids.size { return false }
  label = inputs[0].label
  if inputs.any(input => input.label != label) { return false }

  merged = Run.of(inputs.flat_map(input => input.run.entries))
  prove every input in inputs {
    every entry in input.run.entries { merged.covers(entry) }
  }

  @segments.retain(segment => not ids.has(segment.id))
  @add(label, merged)
  true
}

fn Store.add(edit self, label: Label, take run: Run) {
  claim every other: Label, entry: Entry {
    holds(@segments, other, entry)
      == (holds(old @segments, other, entry) or (other == label and (old run).entries.has(entry)))
  }

  claim (old @segments).is_prefix_of(@segments)

  if run.entries.is_empty() { return }
  @last_id += 1
  @segments.push(Segment { id: @last_id, label, run: Frozen.of(run) })
}
