// Why the rules in src/rules.stet follow from what's proved of each node alone.
import ./differences { is_newer }
import ./entry { Entry, NodeId, Version }
import ./fact { Fact, states }
import ./message { Envelope }
import ./node { Node, is_later }
import ./ring { Ring }
import ./segment { Label, SessionId }

pub spec fn is_true(nodes: [Node], fact: Fact) -> Bool {
  fact.source() < nodes.size and nodes[fact.source()].attests(fact)
}

// What every step keeps: all that any node has heard is true.
pub spec fn is_sound(ring: Ring, nodes: [Node]) -> Bool {
  opaque
  nodes.size == ring.nodes
    and (every id in 0..nodes.size { nodes[id].id == id and nodes[id].ring == ring })
    and every id: NodeId, fact: Fact {
      if id < nodes.size and nodes[id].replica.has_heard(fact) { is_true(nodes, fact) }
    }
}

// One node takes a step, in which it hears nothing that isn't true.
pub proof fn step_is_sound(ring: Ring, before: [Node], after: [Node], id: NodeId) {
  require is_sound(ring, before), id < before.size, after.size == before.size
  require every other in 0..before.size { other == id or identical(after[other], before[other]) }
  require is_later(before[id], after[id])
  require every fact: Fact {
    if after[id].replica.has_heard(fact) {
      before[id].replica.has_heard(fact) or is_true(before, fact)
    }
  }

  claim every fact: Fact {
    if is_true(before, fact) { is_true(after, fact) }
  }

  claim is_sound(ring, after)
}

pub proof fn was_written(ring: Ring, nodes: [Node], holder: NodeId, label: Label, entry: Entry) {
  require is_sound(ring, nodes), holder < nodes.size
  require nodes[holder].replica.store.has_held(label, entry)
  claim is_true(nodes, :written(entry))
}

// Some owner offered it, and had been told the range.
proof fn chosen_is_in_range(ring: Ring, nodes: [Node], id: SessionId, version: Version) {
  require is_sound(ring, nodes), is_true(nodes, :chosen(id, version))
  claim nodes[id.coordinator].history.get(id) is some(record) and record.range.has(version.key)
}

// Whatever an owner has had pending, it either offered something as new, or was sent it.
proof fn nothing_is_newer_than_the_plan(
  ring: Ring,
  nodes: [Node],
  id: SessionId,
  owner: NodeId,
  entry: Entry,
) {
  require is_sound(ring, nodes), owner < nodes.size
  require nodes[owner].replica.store.has_held(:pending(id), entry)
  claim id.coordinator < nodes.size and nodes[id.coordinator].has_invited(owner, id)
  claim ring.owns(owner, entry.key)
  claim if nodes[id.coordinator].plans.get(id) is some(plan) { not is_newer(entry.version(), plan) }

  version = entry.version()
  prove nodes[owner].replica.store.has_had(id, version)
  prove id.coordinator < nodes.size and nodes[id.coordinator].has_invited(owner, id)
  if nodes[id.coordinator].plans.get(id) is some(plan) and is_newer(version, plan) {
    prove nodes[id.coordinator].replica.has_heard(:lacked(owner, id, version))
    prove is_true(nodes, :lacked(owner, id, version))
    prove is_true(nodes, :chosen(id, version))
  }
}

// Each owner either offered the version, or confirmed a delivery that had it.
proof fn every_owner_had_it(
  ring: Ring,
  nodes: [Node],
  id: SessionId,
  version: Version,
  owner: NodeId,
) {
  require is_sound(ring, nodes), ring.owns(owner, version.key)
  require is_true(nodes, :committed(id)), is_true(nodes, :chosen(id, version))
  claim is_true(nodes, :had(owner, id, version))

  chosen_is_in_range(ring, nodes, id, version)
  prove is_true(nodes, :stored(owner, id))
  prove every own: Entry {
    if nodes[owner].replica.store.has_held(:pending(id), own) and own.key == version.key {
      not version.stamp.is_before(own.stamp)
    }
  } by {
    nothing_is_newer_than_the_plan(ring, nodes, id, owner, own)
  }

  cases nodes[owner].replica.has_heard(:up_to_date(owner, id, version.key))
}

// So all the owners of a committed session have the same entries to promote.
pub proof fn owners_agree(
  ring: Ring,
  nodes: [Node],
  id: SessionId,
  entry: Entry,
  holder: NodeId,
  owner: NodeId,
) {
  require is_sound(ring, nodes), holder < nodes.size, ring.owns(owner, entry.key)
  require is_true(nodes, :committed(id)), nodes[holder].replica.store.was_newest(id, entry)
  claim nodes[owner].replica.store.was_newest(id, entry)

  nothing_is_newer_than_the_plan(ring, nodes, id, holder, entry)
  chosen = Version { key: entry.key, stamp: nodes[id.coordinator].plans[id][entry.key] }
  every_owner_had_it(ring, nodes, id, chosen, holder)
  prove chosen == entry.version()
  every_owner_had_it(ring, nodes, id, chosen, owner)
  prove nodes[holder].replica.store.has_held(:pending(id), entry)
  was_written(ring, nodes, holder, :pending(id), entry)
  prove every own: Entry {
    if nodes[owner].replica.store.has_held(:pending(id), own) and own.version() == chosen {
      own == entry
    }
  } by {
    was_written(ring, nodes, owner, :pending(id), own)
  }

  prove nodes[owner].replica.store.has_held(:pending(id), entry)
  prove every own: Entry {
    if nodes[owner].replica.store.has_held(:pending(id), own) and own.key == entry.key {
      entry.covers(own)
    }
  } by {
    nothing_is_newer_than_the_plan(ring, nodes, id, owner, own)
  }
}

pub proof fn may_be_received(ring: Ring, nodes: [Node], envelope: Envelope) {
  require is_sound(ring, nodes)
  require every fact: Fact {
    if states(envelope, fact) { is_true(nodes, fact) }
  }

  claim if envelope.to < nodes.size { nodes[envelope.to].may_receive(envelope.message) }

  if envelope.to >= nodes.size { return }
  if envelope.message is :request(id, :deliver(entries)) {
    prove every entry in entries { nodes[envelope.to].replica.may_receive(id, entry) } by {
      prove states(envelope, :chosen(id, entry.version()))
      chosen_is_in_range(ring, nodes, id, entry.version())
    }
  }
}
