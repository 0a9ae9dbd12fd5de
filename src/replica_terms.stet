// The terms in which the claims about an owner are written.
part of replica

pub spec fn Replica.has(self, entry: Entry) -> Bool {
  @buffer.has(entry) or any label: Label { holds(@store.segments, label, entry) }
}

spec fn Replica.has_unrepaired(self, entry: Entry) -> Bool {
  @buffer.has(entry) or holds(@store.segments, :unrepaired, entry)
}

pub spec fn Replica.is_newest(self, entry: Entry) -> Bool {
  @has(entry) and every other: Entry {
    if @has(other) and other.key == entry.key { entry.covers(other) }
  }
}

// No entry that has ever been on this disk has a later stamp, whatever its key.
pub spec fn Replica.has_had_nothing_after(self, stamp: Stamp) -> Bool {
  every label: Label, entry: Entry {
    if @store.has_held(label, entry) { not stamp.is_before(entry.stamp) }
  }
}

pub spec fn Replica.has_heard(self, fact: Fact) -> Bool { any_states(@heard, fact) }

pub spec fn Replica.knows(self, fact: Fact) -> Bool { @has_heard(fact) or @attests(fact) }

// The fact is about this owner, and it's true.
pub spec fn Replica.attests(self, fact: Fact) -> Bool {
  fact.source() == @id and match fact {
    :written(entry) => @written.has(entry)
    :joined(_, session) => @has_met(session)
    :had(_, session, version) => @store.has_had(session, version)
    :lacked(_, session, version) => @has_met(session)
      and (not @store.has_had(session, version) or @has_heard(:chosen(session, version)))
    :stored(_, session) => @has_saved_delivery(session)
    :cleared(_, marker) => @has_repaired(marker) and not has_older_value(@store.segments, marker)
    else => false
  }
}

pub spec fn Replica.has_repaired(self, marker: Version) -> Bool {
  @store.has_held(:repaired, marker.marker())
}

pub spec fn Replica.has_met(self, session: SessionId) -> Bool {
  @joined.has(session) or @closed.has(session)
}

// For each key, it was told that it needs nothing, or it has saved the version that was chosen.
pub spec fn Replica.has_saved_delivery(self, session: SessionId) -> Bool {
  every key: Key {
    @has_heard(:up_to_date(@id, session, key)) or any chosen: Entry, own: Entry {
      chosen.key == key
        and @has_heard(:chosen(session, chosen.version()))
        and @store.has_held(:pending(session), own)
        and own.covers(chosen)
    }
  }
}

// What an owner takes on trust about an entry in a delivery.
pub spec fn Replica.may_receive(self, session: SessionId, entry: Entry) -> Bool {
  if @joined.get(session) is some(range) {
    range.has(entry.key) and not @store.is_obsolete(entry.version())
  }
}

// The clock and the fence never go back. A session stays joined until it's closed, which is final,
// and until then nothing in its range is repaired.
pub spec fn moves_forward(before: Replica, after: Replica) -> Bool {
  after.clock >= before.clock
    and after.fence >= before.fence
    and (every session in before.closed { after.closed.has(session) })
    and every session, range in before.joined {
      after.closed.has(session)
        or (after.joined.get(session) == range and every entry: Entry {
          if range.has(entry.key) and after.store.has_held(:repaired, entry) {
            before.store.has_held(:repaired, entry)
          }
        })
    }
}

pub spec fn joins_nothing(before: Replica, after: Replica) -> Bool {
  every session, _ in after.joined { before.joined.has(session) }
}

// A session that's just been joined has left nothing unrepaired in its range.
pub spec fn joins_with_everything(before: Replica, after: Replica) -> Bool {
  every session, range in after.joined {
    before.joined.has(session) or every entry: Entry {
      if holds(after.store.segments, :unrepaired, entry) { not range.has(entry.key) }
    }
  }
}

// Every entry is still there and none is new. Only this session's can have a new label, which is
// unrepaired, and no other session has been joined or left.
pub spec fn gives_back_only(before: Replica, after: Replica, session: SessionId) -> Bool {
  opaque
  after.buffer == before.buffer
    and (every other: SessionId {
      other == session or after.joined.get(other) == before.joined.get(other)
    })
    and (every label: Label, entry: Entry {
      if holds(before.store.segments, label, entry) {
        holds(after.store.segments, label, entry)
          or (label == :pending(session) and holds(after.store.segments, :unrepaired, entry))
      }
    })
    and every label: Label, entry: Entry {
      if holds(after.store.segments, label, entry) {
        holds(before.store.segments, label, entry)
          or (label == :unrepaired and holds(before.store.segments, :pending(session), entry))
      }
    }
}

pub spec fn is_same_on_disk(a: Replica, b: Replica) -> Bool {
  identical(a.store, b.store)
    and identical(a.joined, b.joined)
    and identical(a.closed, b.closed)
    and a.clock == b.clock
    and a.fence == b.fence
}
