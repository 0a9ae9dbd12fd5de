// What the nodes store: values and deletion markers, each stamped with when it was written.

pub type Key = Int where it >= 0
pub type NodeId = Size

// The writer breaks ties, and never uses a time twice, so no two writes have the same stamp.
pub data Stamp { time: Int, writer: NodeId }

pub fn Stamp.is_before(self, other: Stamp) -> Bool {
  claim result == ((@time, @writer) < (other.time, other.writer))

  @time < other.time or (@time == other.time and @writer < other.writer)
}

// Names one write, without its value.
pub data Version { key: Key, stamp: Stamp }

// Whether this is later than the stamp that a plan or an offer has for its key, or that has none.
pub spec fn Version.is_newer_than(self, known: Stamp?) -> Bool {
  if known is some(stamp) { stamp.is_before(@stamp) } else { true }
}

// An entry with no value is a deletion marker.
pub data Entry { key: Key, stamp: Stamp, value: Text? }

pub fn Entry.version(self) -> Version { Version { key: @key, stamp: @stamp } }

pub fn Entry.is_marker(self) -> Bool { @value is none }

// Whether this is the same write as `other`, or a later one to the same key.
pub fn Entry.covers(self, other: Entry) -> Bool {
  // The code and its claims share this test, so it has a claim of its own.
  claim result
    == (@key == other.key
      and (@stamp.time, @stamp.writer) >= (other.stamp.time, other.stamp.writer))

  @key == other.key and not @stamp.is_before(other.stamp)
}

// Whether this is a write to the same key as `other`, with a later stamp.
pub spec fn Entry.beats(self, other: Entry) -> Bool {
  @key == other.key and other.stamp.is_before(@stamp)
}

// Whether the entry is an older value, which a deletion marker with this version hides.
pub spec fn Version.hides(self, entry: Entry) -> Bool {
  entry.key == @key and entry.value is not none and entry.stamp.is_before(@stamp)
}

pub spec fn Version.marker(self) -> Entry { Entry { key: @key, stamp: @stamp, value: none } }
