// Checks the rules that span nodes. It sees every disk after every step, and nothing else: no
// message, and nothing that a node believes.
import ./entry { Entry, Key, NodeId, Stamp, Version }
import ./ring { Ring }
import ./segment { Segment }

pub table Breach    | text: Str {
  repaired_too_soon | "labeled repaired before every owner had received it"
  mixed_labels      | "moved to another label by a merge"
  lost              | "lost"
}

pub data Violation { breach: Breach, node: NodeId, key: Key }

type Disk {
  segments: List<Segment> = [],
  // Every write that has ever been on this disk.
  received: Set<Version> = Set(),
}

pub type Audit { ring: Ring, disks: List<Disk> }

pub fn Audit.new(ring: Ring) -> Audit { Audit { ring, disks: List.filled(ring.nodes, Disk {}) } }

// Checks any step of a node but a merge.
pub fn Audit.observe(edit self, node: NodeId, segments: [Segment]) fails Violation {
  (removed, added) = @record(node, segments) else return
  for segment in added {
    for entry in segment.run.entries {
      @disks[node].received.add(entry.version())
      if segment.label == :repaired
          and not @all_owners(entry.key, disk => disk.received.has(entry.version())) {
        fail Violation { breach: :repaired_too_soon, node, key: entry.key }
      }
    }
  }

  for segment in removed {
    // Repaired data never goes back to another label.
    heirs =
      segments.filter(heir => segment.label != :repaired or heir.label == :repaired).reversed()
    for entry in segment.run.entries {
      if not has_as_new(heirs, entry) { fail Violation { breach: :lost, node, key: entry.key } }
    }
  }
}

// Checks a step in which a node may only have merged segments.
pub fn Audit.observe_merge(edit self, node: NodeId, segments: [Segment]) fails Violation {
  (inputs, outputs) = @record(node, segments) else return
  for input in inputs {
    alike = outputs.filter(output => output.label == input.label)
    for entry in input.run.entries {
      if has_as_new(alike, entry) { continue }
      fail Violation {
        breach: if has_as_new(outputs, entry) { :mixed_labels } else { :lost },
        node,
        key: entry.key,
      }
    }
  }

  for output in outputs {
    alike = inputs.filter(input => input.label == output.label)
    for entry in output.run.entries {
      if not alike.any(input => input.run.get(entry.key) == entry) {
        fail Violation { breach: :mixed_labels, node, key: entry.key }
      }
    }
  }
}

// Returns the segments that have gone from a disk and those that are new, or none if it's the same.
fn Audit.record(edit self, node: NodeId, segments: [Segment]) -> (List<Segment>, List<Segment>)? {
  before = @disks[node].segments
  if before.size == segments.size and every i, segment in segments { is_same(segment, before[i]) } {
    return none
  }

  changes = (missing_from(segments, before), missing_from(before, segments))
  @disks[node].segments = copy segments
  changes
}

fn Audit.all_owners(self, key: Key, test: fn(Disk) -> Bool) -> Bool {
  @ring.owners(key).all(owner => test(@disks[owner]))
}

// Runs are immutable, so there's no need to compare their entries.
fn is_same(a: Segment, b: Segment) -> Bool { a.id == b.id and a.label == b.label }

fn missing_from(others: [Segment], segments: [Segment]) -> List<Segment> {
  known = Set.of(others.map(other => (other.id, other.label)))
  segments.filter(segment => not known.has((segment.id, segment.label)))
}

// The audit has its own order of stamps, so that it doesn't share a slip in the nodes'.
fn rank(stamp: Stamp) -> (Int, Int) { (stamp.time, stamp.writer) }

fn has_as_new(segments: [Segment], entry: Entry) -> Bool {
  segments.any(
    segment => segment.run.get(entry.key) is some(own) and rank(own.stamp) >= rank(entry.stamp)
  )
}
