// The terms in which the claims about a node are written.
part of node

pub spec fn Node.knows(self, fact: Fact) -> Bool { @replica.has_heard(fact) or @attests(fact) }

// The fact is about this node, and it's true.
pub spec fn Node.attests(self, fact: Fact) -> Bool {
  match fact {
    :invited(owner, id, range) => @has_invited(owner, id) and @history.get(id)?.range == range
    :chosen(id, version) => @has_chosen(id, version)
    :up_to_date(owner, id, key) => @plans.get(id) is some(plan)
      and if plan.get(key) is some(stamp) {
        @replica.has_heard(:had(owner, id, Version { key, stamp }))
      }
    :committed(id) => @outcome(id) is some(:committed(_))
    :failed(id) => @outcome(id) is some(:failed(_))
    :asked(node, owner, marker) =>
      node == @id and @replica.has_repaired(marker) and @ring.owns(owner, marker.key)
    else => @replica.attests(fact)
  }
}

pub spec fn Node.outcome(self, id: SessionId) -> Outcome? { @history.get(id)?.outcome }

pub spec fn Node.has_invited(self, owner: NodeId, id: SessionId) -> Bool {
  @history.get(id) is some(record) and @ring.owns(owner, record.range.from)
}

pub spec fn Node.has_chosen(self, id: SessionId, version: Version) -> Bool {
  @plans.get(id) is some(plan) and plan.get(version.key) == version.stamp
}

spec fn Node.is_confirmed(self, id: SessionId) -> Bool {
  @plans.has(id) and every owner: NodeId {
    if @has_invited(owner, id) { @replica.has_heard(:stored(owner, id)) }
  }
}

// What a node takes on trust about a message. It depends on the other nodes, so src/safety.stet
// proves it.
pub spec fn Node.may_receive(self, message: Message) -> Bool {
  match message {
    :request(id, :deliver(entries)) => every entry in entries { @replica.may_receive(id, entry) }
    :ask_purge(_, _, markers) => every marker in markers {
      @replica.has_repaired(marker) or awaits_repair(@replica.store.segments, marker)
    }
    else => true
  }
}

// It's the same node, what was true of it still is, and a decided session has chosen nothing more.
pub spec fn is_later(before: Node, after: Node) -> Bool {
  after.id == before.id
    and after.ring == before.ring
    and keeps_records(before.history, after.history)
    and (every id: SessionId, version: Version {
      if after.has_chosen(id, version) {
        before.has_chosen(id, version) or before.outcome(id) is none
      }
    })
    and moves_forward(before.replica, after.replica)
    and every fact: Fact {
      if before.attests(fact) { after.attests(fact) }
    }
}

// No session is forgotten, and a saved outcome never changes.
spec fn keeps_records(before: Map<SessionId, Record>, after: Map<SessionId, Record>) -> Bool {
  every id, was in before {
    after.get(id) is some(record)
      and record.range == was.range
      and record.started == was.started
      and (was.outcome is none or record.outcome == was.outcome)
  }
}

pub spec fn starts_only_at(
  before: Map<SessionId, Record>,
  after: Map<SessionId, Record>,
  tick: Int,
) -> Bool {
  every id, record in after { before.has(id) or record.started == tick }
}

// A session for this key started at this tick or later, and committed.
pub spec fn has_committed_since(history: Map<SessionId, Record>, key: Key, tick: Int) -> Bool {
  any _, record in history {
    record.range.has(key) and tick <= record.started and record.outcome is some(:committed(_))
  }
}

spec fn is_for(session: Session, ring: Ring, range: KeyRange) -> Bool {
  (every node: NodeId { session.owners.has(node) == ring.owns(node, range.from) })
    and every _, request in session.unanswered {
      if request is :prepare(asked) { asked == range }
    }
}

spec fn asks_owners(ring: Ring, poll: Poll) -> Bool {
  every marker in poll.markers {
    every node: NodeId { poll.owners.has(node) == ring.owns(node, marker.key) }
  }
}

// An answer takes only repaired markers that the poll asked about, and that every owner has
// allowed.
spec fn takes_only_approved(
  before: Node,
  after: Node,
  from: NodeId,
  arc: KeyRange,
  answer: [Version],
) -> Bool {
  every label: Label, entry: Entry {
    if holds(before.replica.store.segments, label, entry)
        and not holds(after.replica.store.segments, label, entry) {
      label == :repaired
        and entry.is_marker()
        and after.replica.purged.has(entry.version())
        and before.polls.get(arc) is some(polling)
        and polling.poll.is_approved_with(from, answer, entry.version())
    }
  }
}
