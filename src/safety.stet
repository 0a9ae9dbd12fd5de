// Why the rules in src/rules.stet follow from what's proved of each node alone.
//
// Every step keeps `is_sound`, which has two parts. The first is that all that a node has heard is
// true. From that alone, the owners of a committed session promote the same entries. The second is
// that no session brings an owner a write that it has already repaired, or an older one.
import ./entry { Entry, NodeId, Version }
import ./fact { Fact, states }
import ./message { Envelope }
import ./node { Node, is_later }
import ./ring { Ring }
import ./segment { Label, SessionId, awaits_repair, holds, keeps }

pub spec fn is_true(nodes: [Node], fact: Fact) -> Bool {
  fact.source() < nodes.size and nodes[fact.source()].attests(fact)
}

// All that any node has heard is true.
pub spec fn is_truthful(ring: Ring, nodes: [Node]) -> Bool {
  opaque
  nodes.size == ring.nodes
    and (every id in 0..nodes.size { nodes[id].id == id and nodes[id].ring == ring })
    and every id: NodeId, fact: Fact {
      if id < nodes.size and nodes[id].replica.has_heard(fact) { is_true(nodes, fact) }
    }
}

pub proof fn was_written(ring: Ring, nodes: [Node], holder: NodeId, label: Label, entry: Entry) {
  require is_truthful(ring, nodes), holder < nodes.size
  require nodes[holder].replica.store.has_held(label, entry)
  claim is_true(nodes, :written(entry))
}

// Some owner offered it, and had been told the range.
proof fn chosen_is_in_range(ring: Ring, nodes: [Node], id: SessionId, version: Version) {
  require is_truthful(ring, nodes), is_true(nodes, :chosen(id, version))
  claim nodes[id.coordinator].history.get(id) is some(record) and record.range.has(version.key)
}

// Whatever an owner has had pending, it either offered something as new, or was sent it.
proof fn nothing_is_newer_than_the_plan(
  ring: Ring,
  nodes: [Node],
  id: SessionId,
  owner: NodeId,
  entry: Entry,
) {
  require is_truthful(ring, nodes), owner < nodes.size
  require nodes[owner].replica.store.has_held(:pending(id), entry)
  claim id.coordinator < nodes.size and nodes[id.coordinator].has_invited(owner, id)
  claim ring.owns(owner, entry.key)
  claim if nodes[id.coordinator].plans.get(id) is some(plan) {
    not entry.version().is_newer_than(plan.get(entry.key))
  }

  version = entry.version()
  prove nodes[owner].replica.store.has_had(id, version)
  prove id.coordinator < nodes.size and nodes[id.coordinator].has_invited(owner, id)
  if nodes[id.coordinator].plans.get(id) is some(plan)
      and version.is_newer_than(plan.get(entry.key)) {
    prove nodes[id.coordinator].replica.has_heard(:lacked(owner, id, version))
    prove is_true(nodes, :lacked(owner, id, version))
    prove is_true(nodes, :chosen(id, version))
  }
}

// Each owner either offered the version, or confirmed a delivery that had it.
proof fn every_owner_had_it(
  ring: Ring,
  nodes: [Node],
  id: SessionId,
  version: Version,
  owner: NodeId,
) {
  require is_truthful(ring, nodes), ring.owns(owner, version.key)
  require is_true(nodes, :committed(id)), is_true(nodes, :chosen(id, version))
  claim is_true(nodes, :had(owner, id, version))

  chosen_is_in_range(ring, nodes, id, version)
  prove is_true(nodes, :stored(owner, id))
  prove every own: Entry {
    if nodes[owner].replica.store.has_held(:pending(id), own) and own.key == version.key {
      not version.stamp.is_before(own.stamp)
    }
  } by {
    nothing_is_newer_than_the_plan(ring, nodes, id, owner, own)
  }
}

// Whatever one owner had pending in a committed session, each has had that or a later write.
pub proof fn an_offer_reaches_every_owner(
  ring: Ring,
  nodes: [Node],
  id: SessionId,
  entry: Entry,
  holder: NodeId,
  owner: NodeId,
) {
  require is_truthful(ring, nodes), holder < nodes.size, ring.owns(owner, entry.key)
  require is_true(nodes, :committed(id)), nodes[holder].replica.store.has_held(:pending(id), entry)
  claim any own: Entry {
    nodes[owner].replica.store.has_held(:pending(id), own) and own.covers(entry)
  }

  nothing_is_newer_than_the_plan(ring, nodes, id, holder, entry)
  chosen = Version { key: entry.key, stamp: nodes[id.coordinator].plans[id][entry.key] }
  every_owner_had_it(ring, nodes, id, chosen, owner)
}

// So all the owners of a committed session have the same entries to promote.
pub proof fn owners_agree(
  ring: Ring,
  nodes: [Node],
  id: SessionId,
  entry: Entry,
  holder: NodeId,
  owner: NodeId,
) {
  require is_truthful(ring, nodes), holder < nodes.size, ring.owns(owner, entry.key)
  require is_true(nodes, :committed(id)), nodes[holder].replica.store.was_newest(id, entry)
  claim nodes[owner].replica.store.was_newest(id, entry)

  nothing_is_newer_than_the_plan(ring, nodes, id, holder, entry)
  chosen = Version { key: entry.key, stamp: nodes[id.coordinator].plans[id][entry.key] }
  every_owner_had_it(ring, nodes, id, chosen, holder)
  prove chosen == entry.version()
  every_owner_had_it(ring, nodes, id, chosen, owner)
  was_written(ring, nodes, holder, :pending(id), entry)
  prove every own: Entry {
    if nodes[owner].replica.store.has_held(:pending(id), own) and own.version() == chosen {
      own == entry
    }
  } by {
    was_written(ring, nodes, owner, :pending(id), own)
  }

  prove every own: Entry {
    if nodes[owner].replica.store.has_held(:pending(id), own) and own.key == entry.key {
      entry.covers(own)
    }
  } by {
    nothing_is_newer_than_the_plan(ring, nodes, id, owner, own)
  }
}

// An owner that hasn't repaired it yet is still waiting to hear of the commit.
proof fn is_repaired_or_pending(
  ring: Ring,
  nodes: [Node],
  entry: Entry,
  holder: NodeId,
  owner: NodeId,
) {
  require is_truthful(ring, nodes), holder < nodes.size, ring.owns(owner, entry.key)
  require nodes[holder].replica.store.has_held(:repaired, entry)
  claim nodes[owner].replica.store.has_held(:repaired, entry) or any id: SessionId {
    nodes[holder].replica.closed.has(id)
      and holds(nodes[owner].replica.store.segments, :pending(id), entry)
  }

  store = nodes[owner].replica.store
  prove every id: SessionId {
    if nodes[holder].replica.has_heard(:committed(id))
        and nodes[holder].replica.store.was_newest(id, entry) {
      store.has_held(:repaired, entry) or holds(store.segments, :pending(id), entry)
    }
  } by {
    owners_agree(ring, nodes, id, entry, holder, owner)
    prove not nodes[owner].replica.has_heard(:failed(id))
    was_written(ring, nodes, holder, :repaired, entry)
    prove every own: Entry {
      if store.has_held(:pending(id), own) and own.covers(entry) { own == entry }
    } by {
      was_written(ring, nodes, owner, :pending(id), own)
    }

    prove store.has_held(:pending(id), entry)
  }
}

// Each version in the plan is still pending on the owner that offered it. That owner has left any
// earlier session for the key, so it has repaired the same entries and dropped what's under them.
proof fn new_plan_is_fresh(
  ring: Ring,
  nodes: [Node],
  id: SessionId,
  version: Version,
  node: NodeId,
) {
  require is_truthful(ring, nodes), is_true(nodes, :chosen(id, version)), node < nodes.size
  require every other: NodeId {
    if other < nodes.size { not nodes[other].replica.closed.has(id) }
  }

  claim not nodes[node].replica.store.is_obsolete(version)

  prove any source: NodeId { is_true(nodes, :had(source, id, version)) }
  prove every source: NodeId, entry: Entry {
    if source < nodes.size
        and nodes[source].replica.store.has_held(:pending(id), entry)
        and entry.version() == version {
      not nodes[node].replica.store.is_obsolete(version)
    }
  } by {
    store = nodes[source].replica.store
    nothing_is_newer_than_the_plan(ring, nodes, id, source, entry)
    prove keeps(store.segments, :pending(id), entry)
    prove every own: Entry {
      if holds(store.segments, :pending(id), own) and own.covers(entry) { own.version() == version }
    } by {
      nothing_is_newer_than_the_plan(ring, nodes, id, source, own)
    }

    prove not store.is_obsolete(version)
    prove nodes[source].replica.joined.get(id) is some(range) and range.has(version.key)
    prove every other: SessionId, own: Entry {
      if holds(store.segments, :pending(other), own) and own.key == version.key { other == id }
    }

    prove every own: Entry {
      if nodes[node].replica.store.has_held(:repaired, own) and own.key == version.key {
        store.has_held(:repaired, own)
      }
    } by {
      is_repaired_or_pending(ring, nodes, own, node, source)
    }
  }
}

// What every step keeps. All that's been heard is true, and no session is about to bring an owner
// a write that it has already repaired, or an older one.
pub spec fn is_sound(ring: Ring, nodes: [Node]) -> Bool {
  opaque

  claim if result { is_truthful(ring, nodes) }

  is_truthful(ring, nodes)
    and every node: NodeId, id: SessionId, version: Version { is_fresh(nodes, node, id, version) }
}

spec fn is_fresh(nodes: [Node], node: NodeId, id: SessionId, version: Version) -> Bool {
  if node < nodes.size
      and nodes[node].replica.joined.has(id)
      and is_true(nodes, :chosen(id, version)) {
    not nodes[node].replica.store.is_obsolete(version)
  }
}

// One node takes a step, in which it hears nothing that isn't true.
pub spec fn is_step(before: [Node], after: [Node], id: NodeId) -> Bool {
  id < before.size
    and after.size == before.size
    and (every other in 0..before.size { other == id or identical(after[other], before[other]) })
    and is_later(before[id], after[id])
    and every fact: Fact {
      if after[id].replica.has_heard(fact) {
        before[id].replica.has_heard(fact) or is_true(before, fact)
      }
    }
}

pub proof fn step_is_sound(ring: Ring, before: [Node], after: [Node], stepper: NodeId) {
  require is_sound(ring, before), is_step(before, after, stepper)
  claim every fact: Fact {
    if is_true(before, fact) { is_true(after, fact) }
  }

  claim is_sound(ring, after)

  step_is_truthful(ring, before, after, stepper)
  prove every node: NodeId, id: SessionId, version: Version {
    is_fresh(after, node, id, version)
  } by {
    plan_stays_fresh(ring, before, after, node, id, version)
  }
}

// Time has passed on every node, and each has heard only what was true before.
spec fn follows(before: [Node], after: [Node]) -> Bool {
  after.size == before.size
    and (every node: NodeId {
      if node < before.size { is_later(before[node], after[node]) }
    })
    and every node: NodeId, fact: Fact {
      if node < after.size and after[node].replica.has_heard(fact) { is_true(before, fact) }
    }
}

pub proof fn step_is_truthful(ring: Ring, before: [Node], after: [Node], stepper: NodeId) {
  require is_truthful(ring, before), is_step(before, after, stepper)
  claim every fact: Fact {
    if is_true(before, fact) { is_true(after, fact) }
  }

  claim follows(before, after)
  claim is_truthful(ring, after)
}

proof fn plan_stays_fresh(
  ring: Ring,
  before: [Node],
  after: [Node],
  node: NodeId,
  id: SessionId,
  version: Version,
) {
  require is_truthful(ring, before), is_truthful(ring, after), follows(before, after)
  require is_fresh(before, node, id, version)
  claim is_fresh(after, node, id, version)

  if node < after.size
      and after[node].replica.joined.get(id) is some(range)
      and is_true(after, :chosen(id, version)) {
    prove is_later(before[id.coordinator], after[id.coordinator])
    if is_true(before, :chosen(id, version)) {
      // The node had joined already, so it has repaired nothing in the range since.
      chosen_is_in_range(ring, after, id, version)
      prove is_true(after, :invited(node, id, range))
      prove before[id.coordinator].has_invited(node, id)
      prove is_true(before, :joined(node, id))
      prove is_later(before[node], after[node])
      prove before[node].replica.joined.get(id) == range
    } else {
      // The session was undecided, so nobody can have heard its outcome.
      prove before[id.coordinator].outcome(id) is none
      new_plan_is_fresh(ring, after, id, version, node)
    }
  }
}

pub proof fn may_be_received(ring: Ring, nodes: [Node], envelope: Envelope) {
  require is_sound(ring, nodes)
  require every fact: Fact {
    if states(envelope, fact) { is_true(nodes, fact) }
  }

  claim if envelope.to < nodes.size { nodes[envelope.to].may_receive(envelope.message) }

  if envelope.to >= nodes.size { return }
  if envelope.message is :request(id, :deliver(entries)) {
    prove every entry in entries { nodes[envelope.to].replica.may_receive(id, entry) } by {
      prove states(envelope, :chosen(id, entry.version()))
      chosen_is_in_range(ring, nodes, id, entry.version())
    }
  }

  if envelope.message is :ask_purge(_, _, markers) {
    replica = nodes[envelope.to].replica
    prove every marker in markers {
      replica.has_repaired(marker) or awaits_repair(replica.store.segments, marker)
    } by {
      prove is_true(nodes, :asked(envelope.from, envelope.to, marker))
      is_repaired_or_pending(ring, nodes, marker.marker(), envelope.from, envelope.to)
    }
  }
}
