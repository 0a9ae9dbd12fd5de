// Segments, their labels, and the terms in which the claims about them are written.
import ./entry { Entry, NodeId }
import ./run { Run }

pub data SessionId { coordinator: NodeId, number: Int }

pub SessionId is Shown {
  fn text(self) -> Text { "n{@coordinator}#{@number}" }
}

// Each session's pending data has a label of its own, since one may commit while another fails.
pub type Label = unrepaired | pending(SessionId) | repaired

pub type SegmentId = Int

// A segment is never changed, only replaced by one with a new id. Copies of it share its run.
pub data Segment { id: SegmentId, label: Label, run: Frozen<Run> }

// Some segment with this label has exactly this entry.
pub spec fn holds(segments: [Segment], label: Label, entry: Entry) -> Bool {
  any segment in segments { segment.label == label and segment.run.entries.has(entry) }
}

// Some segment with this label has this entry, or a later one for its key.
pub spec fn keeps(segments: [Segment], label: Label, entry: Entry) -> Bool {
  any segment in segments {
    segment.label == label and segment.run.entries.any(own => own.covers(entry))
  }
}
