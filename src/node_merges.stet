// When a node merges its segments. src/merging.stet chooses which.
part of node

// This is in ticks.
const merge_time = 3

type Merge { inputs: List<SegmentId>, done_at: Int }

// Call this for every tick. If a session takes one of a merge's inputs meanwhile, the session wins,
// and the merge is dropped.
pub fn Node.merge_in_background(edit self, now: Int) {
  if @is_purge_due(now) and merging.choose_for_purge(@replica.store.segments) is some(inputs) {
    _ = @replica.merge(inputs)
  }

  if @merge is some(merge) {
    if now < merge.done_at { return }
    _ = @replica.merge(merge.inputs)
  }

  @merge = merging.choose(@replica.store.segments)
    .map(inputs => Merge { inputs, done_at: now + merge_time })
}

// Leaves one segment for each label, at once.
pub fn Node.merge_all(edit self) {
  for inputs in merging.choose_all(@replica.store.segments) { _ = @replica.merge(inputs) }
}
