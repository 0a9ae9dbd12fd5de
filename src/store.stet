// One node's segments. Each method is one atomic change to the disk, as when a real engine writes
// its new files and then switches its manifest to them.
import ./entry { Entry, Key, Version }
import ./ring { KeyRange }
import ./run { Run, any_has }
import ./segment {
  Label, Segment, SegmentId, SessionId, adds, awaits_repair, has_older_value, holds, keeps,
  loses_nothing, repairs_nothing,
}

// Why an owner doesn't agree to a deletion marker being purged yet.
pub type Objection = not_repaired | older_value

pub type Store {
  pub readonly segments: List<Segment> = [],
  last_id: SegmentId = 0,
  // The segments as they were before each change.
  pub readonly past: ProofOnly<List<Segment>> = proof_only([]),
}
  // A segment that changes gets an id that none has had. The audit finds changes that way.
  claim every segment in @segments { segment.id <= @last_id }
  claim every method {
    @last_id >= old @last_id
      and every segment in @segments { (old @segments).has(segment) or segment.id > old @last_id }
  }
  claim every pub method {
    every label: Label, entry: Entry {
      @has_held(label, entry)
        == ((old self).has_held(label, entry) or holds(@segments, label, entry))
    }
  }

// The entry is on this disk with this label, or once was.
pub spec fn Store.has_held(self, label: Label, entry: Entry) -> Bool {
  opaque

  claim if holds(@segments, label, entry) { result }

  holds(@segments, label, entry) or holds(@past, label, entry)
}

pub spec fn Store.has_had(self, session: SessionId, version: Version) -> Bool {
  any entry: Entry {
    @has_held(:pending(session), entry) and entry.version() == version
  }
}

// Of all that has been pending for the session, this is the newest entry for its key.
pub spec fn Store.was_newest(self, session: SessionId, entry: Entry) -> Bool {
  opaque
  @has_held(:pending(session), entry) and every other: Entry {
    if @has_held(:pending(session), other) and other.key == entry.key { entry.covers(other) }
  }
}

// This write, or a later one to its key, has been repaired here. That may be a deletion marker that
// has since been purged.
pub spec fn Store.is_obsolete(self, version: Version) -> Bool {
  any own: Entry {
    @has_held(:repaired, own) and own.key == version.key and not own.stamp.is_before(version.stamp)
  }
}

pub spec fn has_same_pending(a: Store, b: Store) -> Bool {
  every session: SessionId {
    if a.pending(session) returns in_a {
      if b.pending(session) returns in_b { in_a == in_b }
    }
  }
}

pub fn Store.new() -> Store {
  claim every label: Label, entry: Entry { not result.has_held(label, entry) }

  Store {}
}

// The newest entry for a key, whatever its label.
pub fn Store.newest(self, key: Key) -> Entry? {
  claim if result is some(found) {
    found.key == key and any segment in @segments { holds(@segments, segment.label, found) }
  }

  claim every label: Label, entry: Entry {
    if holds(@segments, label, entry) and entry.key == key {
      result is some(found) and found.covers(entry)
    }
  }

  Run.of(@segments.filter_map(segment => segment.run.get(key))).get(key)
}

// Whether a repaired segment has this write, or a later one to its key.
pub fn Store.repaired_covers(self, entry: Entry) -> Bool {
  claim result == keeps(@segments, :repaired, entry)

  @segments.any(segment => segment.label == :repaired and segment.run.covers(entry))
}

// Saves new data, which no session has seen.
pub fn Store.add_unrepaired(edit self, entries: [Entry]) {
  claim adds(old @segments, @segments, :unrepaired, entries)
  claim has_same_pending(old self, self)
  claim (old @segments).is_prefix_of(@segments)
  claim repairs_nothing(old @segments, @segments)

  @add(:unrepaired, Run.of(entries))
}

// Replaces the segments with one that has their newest entries. A merge takes time, so it's
// refused if one of them has been replaced since they were chosen. It's also refused if their
// labels differ.
pub fn Store.merge(edit self, ids: [SegmentId]) -> Bool {
  // No entry gets a label that it didn't have, and no label loses a key's newest entry.
  claim every label: Label, entry: Entry {
    if holds(@segments, label, entry) { holds(old @segments, label, entry) }
  }

  claim every label: Label, entry: Entry {
    if holds(old @segments, label, entry) { keeps(@segments, label, entry) }
  }

  // Segments with different labels are never merged.
  claim every a in old @segments {
    every b in old @segments {
      if ids.has(a.id) and ids.has(b.id) and a.label != b.label { not result }
    }
  }

  claim result or @segments == old @segments

  inputs = @segments.filter(segment => ids.has(segment.id))
  if inputs.is_empty() or inputs.size != ids.size { return false }
  label = inputs[0].label
  if inputs.any(input => input.label != label) { return false }

  merged = Run.merged(inputs.map(input => input.run))
  @remember()
  @segments.retain(segment => not ids.has(segment.id))
  @add(label, merged)
  true
}

// The newest entries that are pending for a session.
pub fn Store.pending(self, session: SessionId) -> Run {
  claim every entry: Entry {
    if result.has(entry) { holds(@segments, :pending(session), entry) }
  }

  claim every entry: Entry {
    if holds(@segments, :pending(session), entry) { result.keeps(entry) }
  }

  claim every kept: Entry, entry: Entry {
    if result.has(kept) and keeps(@segments, :pending(session), entry) and entry.key == kept.key {
      kept.covers(entry)
    }
  }

  Run.merged(@runs(:pending(session)))
}

// Splits the range's unrepaired entries out of their segments, and labels them pending.
pub fn Store.split_out(edit self, session: SessionId, range: KeyRange) {
  // Those entries move, and nothing else does. So repaired data never enters a session.
  claim every label: Label, entry: Entry {
    if label == :unrepaired and range.has(entry.key) {
      not holds(@segments, label, entry)
    } else if label == :pending(session)
        and range.has(entry.key)
        and holds(old @segments, :unrepaired, entry) {
      keeps(@segments, label, entry)
    } else {
      holds(@segments, label, entry) == holds(old @segments, label, entry)
    }
  }

  @remember()
  inside = @runs(:unrepaired).map(run => run.within(range))
  @remove(:unrepaired, inside)
  @add(:pending(session), Run.merged(inside))
}

// Saves what a session brought from the other owners.
pub fn Store.add_pending(edit self, session: SessionId, entries: [Entry]) {
  claim adds(old @segments, @segments, :pending(session), entries)
  claim (old @segments).is_prefix_of(@segments)

  @add(:pending(session), Run.of(entries))
}

// Labels a failed session's data unrepaired again.
pub fn Store.give_back(edit self, session: SessionId) {
  // A failed session loses nothing.
  claim every label: Label, entry: Entry {
    if holds(old @segments, label, entry) {
      holds(@segments, if label == :pending(session) { :unrepaired } else { label }, entry)
    }
  }

  claim every label: Label, entry: Entry {
    if holds(@segments, label, entry) {
      holds(old @segments, label, entry)
        or (label == :unrepaired and holds(old @segments, :pending(session), entry))
    }
  }

  // It leaves nothing pending, and repairs nothing.
  claim every entry: Entry { not holds(@segments, :pending(session), entry) }
  claim every entry: Entry {
    holds(@segments, :repaired, entry) == holds(old @segments, :repaired, entry)
  }

  @remember()
  for edit segment in @segments {
    if segment.label == :pending(session) {
      @last_id += 1
      segment = Segment { id: @last_id, label: :unrepaired, run: segment.run }
    }
  }
}

// Labels a committed session's data repaired. Only each key's newest entry is promoted, since the
// other owners were never sent the older ones.
//
// Unrepaired entries that arrived during the session are dropped if it has made them obsolete.
// Otherwise a later session could spread a value whose deletion marker had been purged.
pub fn Store.promote(edit self, session: SessionId) {
  claim loses_nothing(old @segments, @segments)

  // What's repaired is what was before, and the session's newest entries.
  claim every entry: Entry {
    holds(@segments, :repaired, entry)
      == (holds(old @segments, :repaired, entry) or (old self).pending(session).has(entry))
  }

  // An unrepaired entry stays unless one of those covers it.
  claim every entry: Entry {
    holds(@segments, :unrepaired, entry)
      == (holds(old @segments, :unrepaired, entry) and not (old self).pending(session).keeps(entry))
  }

  // No other session's data moves.
  claim every other: SessionId, entry: Entry {
    holds(@segments, :pending(other), entry)
      == (other != session and holds(old @segments, :pending(other), entry))
  }

  agreed = @pending(session)
  obsolete = @runs(:unrepaired).map(run => run.covered_by(agreed))
  @remember()
  @remove(:pending(session), @runs(:pending(session)))
  @remove(:unrepaired, obsolete)
  @add(:repaired, agreed)
}

pub fn Store.repaired_markers(self, range: KeyRange) -> List<Version> {
  claim every marker in result {
    range.has(marker.key) and holds(@segments, :repaired, marker.marker())
  }

  var found = List<Version>()
  for segment in @segments {
    if segment.label != :repaired { continue }
    found.append(segment.run.within(range).markers())
  }

  found
}

// The lowest key from this one on that has a repaired deletion marker.
pub fn Store.next_marked_key(self, from: Key) -> Key? {
  @runs(:repaired).filter_map(run => run.next_marked_key(from)).min()
}

// Only ask about a marker that's repaired on some node. Its session then committed, so this owner
// has it pending until it hears that. If it's nowhere here, it was purged or overwritten.
pub fn Store.objection(self, marker: Version) -> Objection? {
  claim (result is none)
    == not (awaits_repair(@segments, marker) or has_older_value(@segments, marker))

  if @segments.any(
    segment => segment.label != :repaired
      and segment.run.get(marker.key) is some(own)
      and own.stamp == marker.stamp
  ) {
    return :not_repaired
  }

  if @segments.any(
    segment => segment.run.get(marker.key) is some(own)
      and not own.is_marker()
      and own.stamp.is_before(marker.stamp)
  ) {
    return :older_value
  }

  none
}

// Removes these deletion markers, apart from any that this node itself objects to.
pub fn Store.purge(edit self, markers: [Version]) {
  claim every label: Label, entry: Entry {
    if holds(@segments, label, entry) { holds(old @segments, label, entry) }
  }

  // Only repaired markers that were asked for go, and none that was hiding a value.
  claim every label: Label, entry: Entry {
    if holds(old @segments, label, entry) and not holds(@segments, label, entry) {
      label == :repaired
        and entry.value is none
        and markers.has(entry.version())
        and not has_older_value(old @segments, entry.version())
    }
  }

  // Each one goes unless there's an objection.
  claim every marker in markers {
    if (old self).objection(marker) is none { not holds(@segments, :repaired, marker.marker()) }
  }

  doomed = Set.of(markers.filter(marker => @objection(marker) is none))
  found = @runs(:repaired).map(run => run.only_markers(doomed))
  prove every entry: Entry {
    any_has(found, entry)
      == (holds(@segments, :repaired, entry) and entry.is_marker() and doomed.has(entry.version()))
  }

  @remember()
  @remove(:repaired, found)
}

fn Store.remember(edit self) {
  claim @segments == old @segments and @last_id == old @last_id
  claim every label: Label, entry: Entry {
    holds(@past, label, entry) == (old self).has_held(label, entry)
  }

  @past = proof_only(@past + @segments)
}

fn Store.runs(self, label: Label) -> List<Run> {
  claim every entry: Entry { any_has(result, entry) == holds(@segments, label, entry) }

  @segments.filter(segment => segment.label == label).map(segment => segment.run)
}

// Replaces the segments with this label that have any of the entries, and leaves the rest alone.
fn Store.remove(edit self, label: Label, removed: [Run]) {
  claim every other: Label, entry: Entry {
    holds(@segments, other, entry)
      == (holds(old @segments, other, entry) and not (other == label and any_has(removed, entry)))
  }

  spec before = @segments
  for at, edit segment in @segments {
    invariant every i in 0..at { @segments[i].label == before[i].label }
    invariant every i in 0..at {
      every entry: Entry {
        @segments[i].run.has(entry)
          == (before[i].run.has(entry)
            and not (before[i].label == label and any_has(removed, entry)))
      }
    }

    if segment.label != label { continue }
    rest = segment.run.without(removed)

    // This is quick only because comparing runs skips the branches that they share.
    if rest != segment.run {
      @last_id += 1
      segment = Segment { id: @last_id, label, run: rest }
    }
  }

  @segments.retain(segment => not segment.run.is_empty())
}

fn Store.add(edit self, label: Label, take run: Run) {
  claim every other: Label, entry: Entry {
    holds(@segments, other, entry)
      == (holds(old @segments, other, entry) or (other == label and (old run).has(entry)))
  }

  claim (old @segments).is_prefix_of(@segments)

  if run.is_empty() { return }
  @last_id += 1
  @segments.push(Segment { id: @last_id, label, run: run })
}
