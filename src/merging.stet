// Chooses which segments to merge. This only proposes: the store refuses a merge that isn't safe.
import ./segment { Label, Segment, SegmentId }

const fan_in = 4

// The largest group of segments with one label and a similar size, if it's worth merging. Going by
// size means that a large segment isn't rewritten for the sake of a small one.
pub fn choose(segments: [Segment]) -> List<SegmentId>? {
  if segments.size < fan_in { return none }

  var groups = Map<(Label, Int), List<SegmentId>>()
  for segment in segments {
    groups.get_or_insert((segment.label, tier(segment.run.size)), []).push(segment.id)
  }

  largest = try groups.values().max_by(group => group.size)
  if largest.size >= fan_in { largest } else { none }
}

// The merges that leave one segment for each label.
pub fn choose_all(segments: [Segment]) -> List<List<SegmentId>> {
  var groups = Map<Label, List<SegmentId>>()
  for segment in segments { groups.get_or_insert(segment.label, []).push(segment.id) }
  groups.values().filter(group => group.size > 1)
}

// The repaired segments that share a key for which one of them has a marker. Merging them drops
// each value that's under a marker, and each marker that's under a later write.
pub fn choose_for_purge(segments: [Segment]) -> List<SegmentId>? {
  var inputs = Set<SegmentId>()
  for holder in segments {
    if holder.label != :repaired or not holder.run.has_markers { continue }
    for other in segments {
      if other.label != :repaired or other.id == holder.id { continue }
      if holder.run.marks_key_in(other.run) { inputs.extend([holder.id, other.id]) }
    }
  }

  if inputs.is_empty() { none } else { inputs.keys() }
}

fn tier(size: Int) -> Int {
  if size < fan_in { 0 } else { 1 + tier(size / fan_in) }
}
