// A node's part as an owner of keys: it takes writes, and holds ranges for repair sessions.
// Every field is on disk except `buffer`.
part replica_terms

import ./entry { Entry, Key, NodeId, Stamp, Version }
import ./fact { Fact, any_states, states }
import ./message { Envelope }
import ./ring { KeyRange }
import ./run { Run }
import ./segment {
  Label, SegmentId, SessionId, adds, awaits_repair, has_older_value, holds, keeps, loses_nothing,
  repairs_nothing, survives,
}
import ./store { Store, has_same_pending }

const buffer_capacity = 16

pub type Replica {
  pub readonly id: NodeId,
  pub readonly store: Store = Store(),
  // Copies of other nodes' writes, which nobody has been promised. A crash loses them.
  pub readonly buffer: List<Entry> = [],
  // The latest time in any stamp that has been saved here.
  pub readonly clock: Int = 0,
  // The time of the latest deletion marker that has been repaired here. Copies from that time or
  // earlier are refused, since the marker that covers one may be gone. Their writers still have
  // them, so a session brings over those that matter.
  pub readonly fence: Int = 0,
  // The sessions that this node has joined, and whose outcome it hasn't heard.
  pub readonly joined: Map<SessionId, KeyRange> = Map(),
  // The sessions whose outcome it has heard. A late message mustn't reopen one.
  pub readonly closed: Set<SessionId> = Set(),
  // Every message that it has been handed, write that it has taken and marker that it has purged.
  pub readonly heard: ProofOnly<List<Envelope>> = proof_only([]),
  pub readonly written: ProofOnly<List<Entry>> = proof_only([]),
  pub readonly purged: ProofOnly<List<Version>> = proof_only([]),
}
  // An entry only ever gives way to a newer one, or goes with a marker that's purged.
  claim every label: Label, entry: Entry {
    if @store.has_held(label, entry) {
      survives(@store.segments, entry) or any marker in @purged { marker.marker().covers(entry) }
    }
  }
  claim every entry in @written { @store.has_held(:unrepaired, entry) }
  // No stamp is used twice.
  claim every entry in @written { entry.stamp.time <= @clock }
  claim every a in @written {
    every b in @written { a.stamp != b.stamp or a == b }
  }
  // No entry is made up.
  claim every entry in @buffer { @has_heard(:written(entry)) }
  claim every label: Label, entry: Entry {
    if @store.has_held(label, entry) { @knows(:written(entry)) }
  }
  // No key is in two sessions at once.
  claim every a, a_range in @joined {
    every b, b_range in @joined { a == b or not a_range.overlaps(b_range) }
  }
  claim every session in @closed { not @joined.has(session) }
  // It joins only when it's invited, and leaves only when it's told the outcome.
  claim every session, range in @joined { @has_heard(:invited(@id, session, range)) }
  claim every session in @closed {
    @has_heard(:committed(session)) or @has_heard(:failed(session))
  }
  // Data is pending only during its session and in its range, and is kept until the session ends.
  claim every session: SessionId, entry: Entry {
    if holds(@store.segments, :pending(session), entry) { @joined.has(session) }
  }
  claim every session: SessionId, entry: Entry {
    if @store.has_held(:pending(session), entry) {
      if @joined.get(session) is some(range) {
        range.has(entry.key) and keeps(@store.segments, :pending(session), entry)
      } else {
        @closed.has(session) and any range: KeyRange {
          @has_heard(:invited(@id, session, range)) and range.has(entry.key)
        }
      }
    }
  }
  // An entry is repaired only as the newest of its key in a session that committed.
  claim every entry: Entry {
    if @store.has_held(:repaired, entry) {
      any session: SessionId {
        @has_heard(:committed(session))
          and @closed.has(session)
          and @store.was_newest(session, entry)
      }
    }
  }
  // A session that commits here repairs the newest entry of each of its keys.
  claim every session: SessionId, entry: Entry {
    if @closed.has(session) and @store.has_held(:pending(session), entry) {
      @has_heard(:failed(session)) or any own: Entry {
        @store.has_held(:pending(session), own)
          and @store.has_held(:repaired, own)
          and own.covers(entry)
      }
    }
  }
  // Once an entry is repaired, whatever it covers is repaired too or gone, and so is never sent.
  claim every label: Label, entry: Entry {
    if holds(@store.segments, label, entry) and label != :repaired {
      not @store.is_obsolete(entry.version())
    }
  }
  claim every entry in @buffer { not @store.is_obsolete(entry.version()) }
  // The clock keeps new writes from going under it. Copies are checked against the repaired
  // segments, and the fence stands in for whatever has been purged from those.
  claim every label: Label, entry: Entry {
    if @store.has_held(label, entry) { entry.stamp.time <= @clock }
  }
  claim every entry: Entry {
    if @store.has_held(:repaired, entry) and entry.is_marker() { entry.stamp.time <= @fence }
  }
  claim every entry: Entry {
    if @store.has_held(:repaired, entry) {
      keeps(@store.segments, :repaired, entry) or entry.stamp.time <= @fence
    }
  }
  claim every method { moves_forward(old self, self) }
  claim every method except [join] { joins_nothing(old self, self) }
  // Just one method adds to each of the lists that proofs keep.
  claim every method except [hear] { identical(@heard, old @heard) }
  claim every method except [write] { @written == old @written }
  claim every method except [purge] { @purged == old @purged }
  // What's true of an owner stays true.
  claim every method {
    @id == old @id and every fact: Fact {
      if (old self).attests(fact) { @attests(fact) }
    }
  }
  claim every method {
    every marker: Version {
      if (old self).has_repaired(marker) { @has_repaired(marker) }
    }
  }

pub fn Replica.new(id: NodeId) -> Replica { Replica { id } }

pub fn Replica.hear(edit self, envelope: ProofOnly<Envelope>) {
  claim every fact: Fact {
    @has_heard(fact) == ((old self).has_heard(fact) or states(envelope, fact))
  }

  @heard = proof_only(@heard + [envelope])
}

pub fn Replica.read(self, key: Key) -> Text? {
  // It gives the newest entry's value, and nothing if there's no entry.
  claim result is none or any entry: Entry { @has(entry) and entry.key == key }
  claim every entry: Entry {
    if @has(entry) and entry.key == key {
      any newest: Entry {
        @is_newest(newest) and newest.key == key and newest.value == result
      }
    }
  }

  var found = @buffer.filter(entry => entry.key == key)
  if @store.newest(key) is some(saved) { found.push(saved) }
  prove every entry: Entry {
    if @has(entry) and entry.key == key {
      any own in found { own.covers(entry) }
    }
  }

  newest = Run.of(found)
  prove if newest.get(key) is some(entry) { @is_newest(entry) }
  newest.get(key)?.value
}

// Whether the disk has a value or a marker for this write's key with a later stamp. Unless a clock
// has been skewed, the clock alone shows that it hasn't.
pub fn Replica.has_later(self, entry: Entry) -> Bool {
  claim result
    == any label: Label, own: Entry { holds(@store.segments, label, own) and own.beats(entry) }

  entry.stamp.time <= @clock
    and @store.newest(entry.key) is some(own)
    and entry.stamp.is_before(own.stamp)
}

// Saves a client's write, or with no value its deletion. The stamp is later than any that this
// node has saved, even if `now` is behind.
pub fn Replica.write(edit self, now: Int, key: Key, take value: Text?) -> Entry {
  claim result.key == key and result.value == old value
  claim holds(@store.segments, :unrepaired, result)
  claim result.stamp.time > old @clock and @attests(:written(result))

  // It loses to nothing that's here already, or that was stamped before `now` anywhere else.
  claim @is_newest(result) and result.stamp.time >= now and @has_had_nothing_after(result.stamp)
  claim loses_nothing(old @store.segments, @store.segments)
  claim repairs_nothing(old @store.segments, @store.segments)

  @flush()
  @clock = max(now, @clock + 1)
  entry = Entry { key, stamp: Stamp { time: @clock, writer: @id }, value }
  @written = proof_only(@written + [entry])
  @store.add_unrepaired([entry])
  entry
}

pub fn Replica.accept_copy(edit self, take entry: Entry) {
  proved require @has_heard(:written(entry))
  claim if (old entry).stamp.time <= old @fence or (old @store).is_obsolete((old entry).version()) {
    identical(self, old self)
  } else {
    @buffer.has(old entry) or keeps(@store.segments, :unrepaired, old entry)
  }

  claim loses_nothing(old @store.segments, @store.segments)
  claim repairs_nothing(old @store.segments, @store.segments)

  if entry.stamp.time <= @fence or @store.repaired_covers(entry) { return }
  @buffer.push(entry)
  if @buffer.size >= buffer_capacity { @flush() }
}

pub fn Replica.flush(edit self) {
  claim (old @store.segments).is_prefix_of(@store.segments)
  claim @clock >= old @clock and @buffer.is_empty()
  claim has_same_pending(old @store, @store)
  claim adds(old @store.segments, @store.segments, :unrepaired, old @buffer)
  claim repairs_nothing(old @store.segments, @store.segments)

  @clock = latest_time(@clock, @buffer)
  @store.add_unrepaired(@buffer)
  @buffer.clear()
}

pub fn Replica.merge(edit self, ids: [SegmentId]) -> Bool { @store.merge(ids) }

pub fn Replica.purge(edit self, markers: [Version]) {
  claim @purged == old @purged + markers
  claim every label: Label, entry: Entry {
    if holds(old @store.segments, label, entry) and not holds(@store.segments, label, entry) {
      label == :repaired and entry.is_marker() and markers.has(entry.version())
    }
  }

  claim repairs_nothing(old @store.segments, @store.segments)

  @store.purge(markers)
  @purged = proof_only(@purged + markers)
}

pub fn Replica.crash(edit self) {
  claim is_same_on_disk(old self, self) and @buffer.is_empty()

  @buffer.clear()
}

// Sets the range's unrepaired data aside for a session. Returns false if another session has part
// of the range, or this one is over. Asking again changes nothing.
pub fn Replica.join(edit self, session: SessionId, range: KeyRange) -> Bool {
  proved require @has_heard(:invited(@id, session, range))

  // The session gets all of the range's unrepaired data, and nothing else.
  claim if result and not (old @joined).has(session) {
    every entry: Entry {
      if range.has(entry.key) and (old self).has_unrepaired(entry) {
        keeps(@store.segments, :pending(session), entry)
      }
    }
  }

  claim every entry: Entry {
    if holds(@store.segments, :pending(session), entry) {
      holds(old @store.segments, :pending(session), entry)
        or (range.has(entry.key) and (old self).has_unrepaired(entry))
    }
  }

  claim result == @joined.has(session)
  claim joins_with_everything(old self, self)
  claim result or @closed.has(session) or any _, held in @joined { held.overlaps(range) }
  claim loses_nothing(old @store.segments, @store.segments)
  claim repairs_nothing(old @store.segments, @store.segments)

  if @joined.has(session) { return true }
  if @closed.has(session) or @joined.any((_, held) => held.overlaps(range)) { return false }

  @flush()
  @store.split_out(session, range)
  @joined[session] = range
  true
}

// Saves a session's entries. Returns false if this node isn't in the session.
pub fn Replica.receive(edit self, session: SessionId, entries: [Entry]) -> Bool {
  proved require every entry in entries {
    @has_heard(:written(entry))
      and @has_heard(:chosen(session, entry.version()))
      and @may_receive(session, entry)
  }

  claim result == @joined.has(session)
  claim if result {
    every entry in entries { keeps(@store.segments, :pending(session), entry) }
  }

  claim loses_nothing(old @store.segments, @store.segments)
  claim repairs_nothing(old @store.segments, @store.segments)

  if not @joined.has(session) { return false }
  pending = @store.pending(session)
  @clock = latest_time(@clock, entries)
  @store.add_pending(session, entries.filter(entry => not pending.covers(entry)))

  // Its offer stays true, since all that's new here is what the session chose.
  prove every other: SessionId, version: Version {
    if @store.has_had(other, version) {
      (old @store).has_had(other, version) or @has_heard(:chosen(other, version))
    }
  }

  // So does any confirmation that it has sent.
  prove every other: SessionId {
    if (old self).has_saved_delivery(other) { @has_saved_delivery(other) }
  }

  true
}

pub fn Replica.commit(edit self, session: SessionId) {
  proved require @has_heard(:committed(session))
  claim @closed.has(session)

  // From here on, no copy that one of the session's markers covers is accepted.
  claim if (old @joined).has(session) {
    every entry: Entry {
      if (old @store).pending(session).has(entry) and entry.is_marker() {
        entry.stamp.time <= @fence
      }
    }
  }

  claim loses_nothing(old @store.segments, @store.segments)

  if not @joined.has(session) { return @closed.add(session) }
  @fence = latest_time(@fence, @store.pending(session).entries().filter(entry => entry.is_marker()))

  // Buffered copies got in ahead of the fence, so promotion has to see them.
  @flush()
  @promote(session)
}

fn Replica.promote(edit self, session: SessionId) {
  proved require @has_heard(:committed(session)), @joined.has(session), @buffer.is_empty()
  proved require if @store.pending(session) returns pending {
    every entry: Entry {
      if pending.has(entry) and entry.is_marker() { entry.stamp.time <= @fence }
    }
  }

  claim @closed.has(session)
  claim loses_nothing(old @store.segments, @store.segments)

  @store.promote(session)
  spec agreed = (old @store).pending(session)
  prove every entry: Entry {
    if agreed.has(entry) { (old @store).was_newest(session, entry) }
  }

  prove every entry: Entry {
    if agreed.has(entry) {
      every other, range in @joined { range.has(entry.key) == (other == session) }
    }
  }

  prove every entry: Entry {
    @store.has_held(:repaired, entry)
      == ((old @store).has_held(:repaired, entry) or agreed.has(entry))
  }

  prove every other: SessionId, entry: Entry {
    @store.has_held(:pending(other), entry) == (old @store).has_held(:pending(other), entry)
  }

  prove every other: SessionId, entry: Entry {
    @store.was_newest(other, entry) == (old @store).was_newest(other, entry)
  }

  prove every label: Label, entry: Entry {
    if holds(@store.segments, label, entry) and label != :repaired {
      holds(old @store.segments, label, entry) and not agreed.keeps(entry)
    }
  } by {
    cases label
  }

  _ = @joined.swap_remove(session)
  @closed.add(session)
}

pub fn Replica.abort(edit self, session: SessionId) {
  proved require @has_heard(:failed(session))
  claim @closed.has(session)
  claim gives_back_only(old self, self, session)
  claim every label: Label, entry: Entry {
    if holds(old @store.segments, label, entry) {
      holds(@store.segments, label, entry) or holds(@store.segments, :unrepaired, entry)
    }
  }

  claim loses_nothing(old @store.segments, @store.segments)
  claim repairs_nothing(old @store.segments, @store.segments)

  if @joined.swap_remove(session) is not none { @store.give_back(session) }
  @closed.add(session)
}

fn latest_time(at_least: Int, entries: [Entry]) -> Int {
  claim result >= at_least and every entry in entries { result >= entry.stamp.time }

  max(at_least, entries.map(entry => entry.stamp.time).max() else at_least)
}
