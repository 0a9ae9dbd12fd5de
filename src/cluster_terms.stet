// The terms in which the claims about a cluster are written, and the lemma that each step cites.
part of cluster

// One node has taken a step, which has left the nodes as `after`. All that Cluster claims of its
// nodes still holds, by the arguments in src/safety.stet and src/coverage.stet.
proof fn step_keeps_the_rules(before: Cluster, after: [Node], stepper: NodeId) {
  require is_step(before.nodes, after, stepper)
  require starts_only_at(before.nodes[stepper].history, after[stepper].history, before.now)
  require joins_nothing(before.nodes[stepper].replica, after[stepper].replica)
    or (all_started_by(before.nodes, before.now - 1)
      and joins_with_everything(before.nodes[stepper].replica, after[stepper].replica))
  claim is_sound(before.ring, after) and misses_nothing(after, before.writes, before.now)
  claim every fact: Fact {
    if is_true(before.nodes, fact) { is_true(after, fact) }
  }

  step_is_sound(before.ring, before.nodes, after, stepper)
  step_misses_nothing(before.ring, before.nodes, after, stepper, before.writes, before.now)
}

// The session has started, and each of its owners has heard its outcome.
pub spec fn is_closed(nodes: [Node], id: SessionId) -> Bool {
  record_of(nodes, id) is not none and every owner in 0..nodes.size {
    if nodes[id.coordinator].has_invited(owner, id) { nodes[owner].replica.closed.has(id) }
  }
}

spec fn have_closed(nodes: [Node], owners: [NodeId], id: SessionId) -> Bool {
  every owner in owners { owner < nodes.size and nodes[owner].replica.closed.has(id) }
}

// No entry is lost, and every other session has the same outcome and the same pending data.
spec fn changes_only(before: [Node], after: [Node], id: SessionId) -> Bool {
  after.size == before.size
    and (every other: SessionId {
      other == id or record_of(after, other) == record_of(before, other)
    })
    and every node in 0..before.size {
      gives_back_only(before[node].replica, after[node].replica, id)
    }
}

// This is so of a write that has just been accepted: its writer owns the key, and has never had a
// later stamp.
pub spec fn Cluster.is_latest_write_of_an_owner(self, entry: Entry) -> Bool {
  @ring.owns(entry.stamp.writer, entry.key)
    and @nodes.get(entry.stamp.writer) is some(writer)
    and writer.replica.has_had_nothing_after(entry.stamp)
}
