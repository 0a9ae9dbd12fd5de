// Why the rules in src/rules.stet follow from what's proved of each node alone.
import ./entry { Entry, NodeId }
import ./fact { Fact }
import ./node { Node, is_later }
import ./ring { Ring }

pub spec fn is_true(nodes: [Node], fact: Fact) -> Bool {
  fact.source() < nodes.size and nodes[fact.source()].attests(fact)
}

// What every step keeps: all that any node has heard is true.
pub spec fn is_sound(ring: Ring, nodes: [Node]) -> Bool {
  opaque
  nodes.size == ring.nodes
    and (every id in 0..nodes.size { nodes[id].id == id and nodes[id].ring == ring })
    and every id: NodeId, fact: Fact {
      if id < nodes.size and nodes[id].replica.has_heard(fact) { is_true(nodes, fact) }
    }
}

// One node takes a step, in which it hears nothing that isn't true.
pub proof fn step_is_sound(ring: Ring, before: [Node], after: [Node], id: NodeId) {
  require is_sound(ring, before), id < before.size, after.size == before.size
  require every other in 0..before.size { other == id or identical(after[other], before[other]) }
  require is_later(before[id], after[id])
  require every fact: Fact {
    if after[id].replica.has_heard(fact) {
      before[id].replica.has_heard(fact) or is_true(before, fact)
    }
  }

  claim every fact: Fact {
    if is_true(before, fact) { is_true(after, fact) }
  }

  claim is_sound(ring, after)
}
