// Segments, their labels, and the terms in which the claims about them are written.
import ./entry { Entry, NodeId, Version }
import ./run { Run }

pub data SessionId { coordinator: NodeId, number: Int }

pub SessionId is Shown {
  fn text(self) -> Text { "n{@coordinator}#{@number}" }
}

// Each session's pending data has a label of its own, since one may commit while another fails.
pub type Label = unrepaired | pending(SessionId) | repaired

pub type SegmentId = Int

// A segment is never changed, only replaced by one with a new id. Copies of it share its run.
pub data Segment { id: SegmentId, label: Label, run: Run }

// Some segment with this label has exactly this entry.
pub spec fn holds(segments: [Segment], label: Label, entry: Entry) -> Bool {
  opaque
  any segment in segments { segment.label == label and segment.run.has(entry) }
}

// Some segment with this label has this entry, or a later one for its key.
pub spec fn keeps(segments: [Segment], label: Label, entry: Entry) -> Bool {
  any own: Entry { holds(segments, label, own) and own.covers(entry) }
}

// Some segment, whatever its label, has a value that this deletion marker hides.
pub spec fn has_older_value(segments: [Segment], marker: Version) -> Bool {
  any label: Label, entry: Entry { holds(segments, label, entry) and marker.hides(entry) }
}

// Some segment that isn't repaired has this very marker.
pub spec fn awaits_repair(segments: [Segment], marker: Version) -> Bool {
  any label: Label, entry: Entry {
    holds(segments, label, entry) and label != :repaired and entry.version() == marker
  }
}

// Some segment, whatever its label, has this entry or a later one for its key.
pub spec fn survives(segments: [Segment], entry: Entry) -> Bool {
  any label: Label, own: Entry { holds(segments, label, own) and own.covers(entry) }
}

// Each entry from before is still there, or has given way to a later one for its key.
pub spec fn loses_nothing(before: [Segment], after: [Segment]) -> Bool {
  every label: Label, entry: Entry {
    if holds(before, label, entry) { survives(after, entry) }
  }
}

pub spec fn repairs_nothing(before: [Segment], after: [Segment]) -> Bool {
  every entry: Entry {
    if holds(after, :repaired, entry) { holds(before, :repaired, entry) }
  }
}

// The newest of these entries are added with this label, and nothing else changes.
pub spec fn adds(before: [Segment], after: [Segment], label: Label, entries: [Entry]) -> Bool {
  (every entry in entries { keeps(after, label, entry) }) and every other: Label, entry: Entry {
    if holds(before, other, entry) {
      holds(after, other, entry)
    } else {
      not holds(after, other, entry) or (other == label and entries.has(entry))
    }
  }
}
