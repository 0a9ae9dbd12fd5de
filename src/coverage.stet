// Why a session that commits has covered every write that was accepted by the tick when it started.
//
// A message takes at least a tick, so the writer joins the session only after that write. It then
// offers the write or a later one, unless an earlier session has repaired it.
import ./entry { Entry, NodeId }
import ./node { Node, Record, starts_only_at }
import ./replica { joins_nothing, joins_with_everything }
import ./ring { Ring }
import ./safety { an_offer_reaches_every_owner, is_step, is_true, is_truthful, step_is_truthful }
import ./segment { Label, SessionId, holds }

pub data Accepted { entry: Entry, tick: Int }

pub spec fn record_of(nodes: [Node], id: SessionId) -> Record? {
  if id.coordinator < nodes.size { nodes[id.coordinator].history.get(id) } else { none }
}

pub spec fn all_started_by(nodes: [Node], tick: Int) -> Bool {
  every id: SessionId {
    if record_of(nodes, id) is some(record) { record.started <= tick }
  }
}

// The node is in the session, or was until it committed.
spec fn takes_part(nodes: [Node], node: NodeId, id: SessionId) -> Bool {
  opaque
  node < nodes.size
    and (nodes[node].replica.joined.has(id)
      or (is_true(nodes, :committed(id)) and nodes[id.coordinator].has_invited(node, id)))
}

// The writer has had this write or a later one pending, in this session or in one that committed.
spec fn was_offered(nodes: [Node], id: SessionId, entry: Entry) -> Bool {
  opaque
  any session: SessionId, own: Entry {
    own.covers(entry)
      and is_true(nodes, :had(entry.stamp.writer, session, own.version()))
      and (session == id or is_true(nodes, :committed(session)))
  }
}

spec fn joined_after_start(nodes: [Node], now: Int, node: NodeId, id: SessionId) -> Bool {
  if takes_part(nodes, node, id) {
    record_of(nodes, id) is some(record) and record.started < now
  }
}

spec fn is_covered(nodes: [Node], write: Accepted, id: SessionId) -> Bool {
  if takes_part(nodes, write.entry.stamp.writer, id)
      and record_of(nodes, id) is some(record)
      and record.range.has(write.entry.key)
      and write.tick <= record.started {
    was_offered(nodes, id, write.entry)
  }
}

// What every step keeps.
pub spec fn misses_nothing(nodes: [Node], writes: [Accepted], now: Int) -> Bool {
  opaque

  claim if result { all_started_by(nodes, now) }

  all_started_by(nodes, now)
    and (every write in writes { is_true(nodes, :written(write.entry)) })
    and (every node: NodeId, id: SessionId { joined_after_start(nodes, now, node, id) })
    and every write in writes {
      every id: SessionId { is_covered(nodes, write, id) }
    }
}

// A session commits only after each owner has joined it.
proof fn only_joining_takes_part(
  ring: Ring,
  before: [Node],
  after: [Node],
  stepper: NodeId,
  node: NodeId,
  id: SessionId,
) {
  require is_truthful(ring, before), is_step(before, after, stepper)
  claim if takes_part(after, node, id) {
    record_of(before, id) is some(was)
      and record_of(after, id) is some(record)
      and record.started == was.started
      and record.range == was.range
      and (takes_part(before, node, id)
        or (node == stepper
          and not before[node].replica.joined.has(id)
          and after[node].replica.joined.get(id) == record.range))
  }

  step_is_truthful(ring, before, after, stepper)
  if not takes_part(after, node, id) { return }
  if after[node].replica.joined.get(id) is some(range) {
    prove is_true(before, :invited(node, id, range))
  } else {
    prove is_true(before, :joined(node, id))
    prove not is_true(before, :failed(id))
  }
}

// The write is no longer unrepaired, and no other session can have its key.
proof fn joining_offers_it(ring: Ring, nodes: [Node], id: SessionId, entry: Entry) {
  require is_truthful(ring, nodes), is_true(nodes, :written(entry))
  require nodes[entry.stamp.writer].replica.joined.get(id) is some(range) and range.has(entry.key)
  require every own: Entry {
    if holds(nodes[entry.stamp.writer].replica.store.segments, :unrepaired, own) {
      own.key != entry.key
    }
  }

  claim was_offered(nodes, id, entry)

  store = nodes[entry.stamp.writer].replica.store
  prove any label: Label, own: Entry {
    own.covers(entry)
      and store.has_held(label, own)
      and (label == :repaired or label == :pending(id))
  }
}

pub proof fn step_misses_nothing(
  ring: Ring,
  before: [Node],
  after: [Node],
  stepper: NodeId,
  writes: [Accepted],
  now: Int,
) {
  require is_truthful(ring, before), is_step(before, after, stepper)
  require misses_nothing(before, writes, now)
  require starts_only_at(before[stepper].history, after[stepper].history, now)
  require joins_nothing(before[stepper].replica, after[stepper].replica)
    or (all_started_by(before, now - 1)
      and joins_with_everything(before[stepper].replica, after[stepper].replica))
  claim misses_nothing(after, writes, now)

  step_is_truthful(ring, before, after, stepper)
  prove every node: NodeId, id: SessionId { joined_after_start(after, now, node, id) } by {
    only_joining_takes_part(ring, before, after, stepper, node, id)
  }

  prove every write: Accepted, id: SessionId {
    if writes.has(write) { is_covered(after, write, id) }
  } by {
    writer = write.entry.stamp.writer
    only_joining_takes_part(ring, before, after, stepper, writer, id)

    // No step takes an offer back.
    prove if was_offered(before, id, write.entry) { was_offered(after, id, write.entry) }
    if after[writer].replica.joined.get(id) is some(range)
        and range.has(write.entry.key)
        and not before[writer].replica.joined.has(id) {
      joining_offers_it(ring, after, id, write.entry)
    }
  }
}

// No node has yet joined a session that started at this tick.
pub proof fn new_write_is_not_missed(nodes: [Node], writes: [Accepted], write: Accepted) {
  require misses_nothing(nodes, writes, write.tick), is_true(nodes, :written(write.entry))
  claim misses_nothing(nodes, writes + [write], write.tick)
}

pub proof fn a_commit_spreads_the_write(
  ring: Ring,
  nodes: [Node],
  writes: [Accepted],
  now: Int,
  write: Accepted,
  id: SessionId,
  owner: NodeId,
) {
  require is_truthful(ring, nodes), misses_nothing(nodes, writes, now), writes.has(write)
  require ring.owns(write.entry.stamp.writer, write.entry.key), ring.owns(owner, write.entry.key)
  require is_true(nodes, :committed(id))
  require record_of(nodes, id) is some(record)
    and record.range.has(write.entry.key)
    and write.tick <= record.started
  claim any label: Label, own: Entry {
    nodes[owner].replica.store.has_held(label, own) and own.covers(write.entry)
  }

  writer = write.entry.stamp.writer
  prove takes_part(nodes, writer, id)
  prove was_offered(nodes, id, write.entry)
  prove every session: SessionId, offered: Entry {
    if is_true(nodes, :committed(session))
        and nodes[writer].replica.store.has_held(:pending(session), offered)
        and offered.key == write.entry.key {
      any own: Entry {
        nodes[owner].replica.store.has_held(:pending(session), own) and own.covers(offered)
      }
    }
  } by {
    an_offer_reaches_every_owner(ring, nodes, session, offered, writer, owner)
  }
}
