// Checks the rules that span nodes. It sees each disk and buffer after every step that could change
// them, and nothing else: no message, and nothing that a node believes.
import ./entry { Entry, Key, NodeId, Stamp, Version }
import ./ring { Ring }
import ./segment { Label, Segment }

pub table Breach    | text: Str {
  repaired_too_soon | "labeled repaired before every owner had received it"
  mixed_labels      | "moved to another label by a merge"
  lost              | "lost"
  purged_too_soon   | "purged before every owner had repaired its marker"
  purged_over_value | "purged while an owner still held an older value"
  came_back         | "brought back after its marker was purged"
}

pub data Violation { breach: Breach, node: NodeId, key: Key }

type Disk {
  segments: List<Segment> = [],
  // Every write that has ever been on this disk.
  received: Set<Version> = Set(),
  // Every deletion marker that has ever been repaired on it.
  repaired_markers: Set<Version> = Set(),
}

pub type Audit {
  ring: Ring,
  disks: List<Disk>,
  // The copies that each node has in memory, which a read sees too.
  buffers: List<List<Entry>>,
  // The newest marker that any node has purged, for each key.
  purged: Map<Key, Stamp> = Map(),
  // How many times a node has purged a marker.
  pub readonly purges: Int = 0,
}

pub fn Audit.new(ring: Ring) -> Audit {
  Audit {
    ring,
    disks: List.filled(ring.nodes, Disk {}),
    buffers: List.filled(ring.nodes, List<Entry>()),
  }
}

// Call this before `observe`, so that a purge is judged by what's buffered now.
pub fn Audit.observe_buffer(edit self, node: NodeId, buffer: [Entry]) fails Violation {
  edit seen = @buffers[node]
  if buffer.first_items(seen.size) != seen { seen.clear() }
  for entry in buffer[seen.size..] {
    if is_deleted(@purged, entry) { fail Violation { breach: :came_back, node, key: entry.key } }
    seen.push(entry)
  }
}

// Checks any step of a node but a merge. It passes over an entry that has only moved to another
// segment, unless that repairs it or undoes its repair, since it was checked when it arrived.
pub fn Audit.observe(edit self, node: NodeId, segments: [Segment]) fails Violation {
  (removed, added) = @record(node, segments) else return
  for segment in added {
    alike = removed.filter(other => is_equally_repaired(other, segment))
    for entry in not_in(alike, segment) { @check_arrival(node, segment.label, entry) }
  }

  // An entry that's replaced has nearly always given way to one in a new segment, and there may be
  // thousands of others, so the new ones are searched first.
  for segment in removed {
    alike = added.filter(other => is_equally_repaired(other, segment))
    for entry in not_in(alike, segment) {
      if segment.label == :repaired {
        @check_purge(node, entry)
      } else if not has_as_new(added, entry) and not has_as_new(segments, entry) {
        fail Violation { breach: :lost, node, key: entry.key }
      }
    }
  }
}

// Checks a step in which a node may only have merged segments.
pub fn Audit.observe_merge(edit self, node: NodeId, segments: [Segment]) fails Violation {
  (inputs, outputs) = @record(node, segments) else return
  for input in inputs {
    alike = outputs.filter(output => output.label == input.label)
    for entry in not_in(alike, input) {
      if has_as_new(alike, entry) { continue }
      fail Violation {
        breach: if has_as_new(outputs, entry) { :mixed_labels } else { :lost },
        node,
        key: entry.key,
      }
    }
  }

  for output in outputs {
    alike = inputs.filter(input => input.label == output.label)
    if not_in(alike, output).first() is some(entry) {
      fail Violation { breach: :mixed_labels, node, key: entry.key }
    }
  }
}

fn Audit.check_arrival(edit self, node: NodeId, label: Label, entry: Entry) fails Violation {
  if is_deleted(@purged, entry) { fail Violation { breach: :came_back, node, key: entry.key } }

  @disks[node].received.add(entry.version())
  if label != :repaired { return }
  if not @all_owners(entry.key, disk => disk.received.has(entry.version())) {
    fail Violation { breach: :repaired_too_soon, node, key: entry.key }
  }

  if entry.value is none { @disks[node].repaired_markers.add(entry.version()) }
}

// Outside a merge, a purge is the only way for a repaired entry to go.
fn Audit.check_purge(edit self, node: NodeId, marker: Entry) fails Violation {
  key = marker.key
  if marker.value is not none { fail Violation { breach: :lost, node, key } }
  if not @all_owners(key, disk => disk.repaired_markers.has(marker.version())) {
    fail Violation { breach: :purged_too_soon, node, key }
  }

  for owner in @ring.owners(key) {
    is_on_disk = @disks[owner].segments.any(
      segment => segment.run.get(key) is some(own) and is_older_value(own, marker.stamp)
    )
    is_buffered = @buffers[owner].any(own => own.key == key and is_older_value(own, marker.stamp))
    if is_on_disk or is_buffered { fail Violation { breach: :purged_over_value, node, key } }
  }

  @purges += 1
  edit newest = @purged.get_or_insert(key, marker.stamp)
  if rank(newest) < rank(marker.stamp) { newest = marker.stamp }
}

// Returns the segments that have gone from a disk and those that are new, or none if it's the same.
fn Audit.record(edit self, node: NodeId, segments: [Segment]) -> (List<Segment>, List<Segment>)? {
  before = @disks[node].segments
  if before.size == segments.size and every i, segment in segments { is_same(segment, before[i]) } {
    return none
  }

  changes = (missing_from(segments, before), missing_from(before, segments))
  @disks[node].segments = copy segments
  changes
}

fn Audit.all_owners(self, key: Key, test: fn(Disk) -> Bool) -> Bool {
  @ring.owners(key).all(owner => test(@disks[owner]))
}

// Runs are immutable, so there's no need to compare their entries.
fn is_same(a: Segment, b: Segment) -> Bool { a.id == b.id and a.label == b.label }

fn missing_from(others: [Segment], segments: [Segment]) -> List<Segment> {
  known = Set.of(others.map(other => (other.id, other.label)))
  segments.filter(segment => not known.has((segment.id, segment.label)))
}

// The audit has its own order of stamps, so that it doesn't share a slip in the nodes'.
fn rank(stamp: Stamp) -> (Int, Int) { (stamp.time, stamp.writer) }

fn has_as_new(segments: [Segment], entry: Entry) -> Bool {
  segments.any(
    segment => segment.run.get(entry.key) is some(own) and rank(own.stamp) >= rank(entry.stamp)
  )
}

// The segment's entries that none of the others has. This doesn't read the parts that they share.
fn not_in(others: [Segment], segment: Segment) -> List<Entry> {
  segment.run.without(others.map(other => other.run)).entries()
}

fn is_equally_repaired(a: Segment, b: Segment) -> Bool {
  (a.label == :repaired) == (b.label == :repaired)
}

fn is_deleted(purged: Map<Key, Stamp>, entry: Entry) -> Bool {
  purged.get(entry.key) is some(deletion) and is_older_value(entry, deletion)
}

fn is_older_value(entry: Entry, than: Stamp) -> Bool {
  entry.value is not none and rank(entry.stamp) < rank(than)
}
