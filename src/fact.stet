// What messages mean. Only proofs use this.
//
// Each fact is about one node, its source, and stays true once it is. A node says only what it
// knows of itself or has heard, so whatever a node hears is true, however late it arrives.
import ./differences { Offer }
import ./entry { Entry, Key, NodeId, Version }
import ./message { Envelope }
import ./ring { KeyRange }
import ./segment { SessionId }
import ./session { Reply, Request }

// `Replica.attests` and `Node.attests` say exactly when each one is true.
pub spec type Fact =
  | written(Entry)  // A client made this write.
  // These are about an owner.
  | joined(NodeId, SessionId)
  | had(NodeId, SessionId, Version)        // It has had this pending.
  | lacked(NodeId, SessionId, Version)     // It can only get this from the session.
  | stored(NodeId, SessionId)              // It has saved its delivery.
  | asked(NodeId, owner: NodeId, Version)  // It has repaired this marker, whose key `owner` owns.
  | cleared(NodeId, Version)               // It has repaired this marker, and has no older value.
  // These are about a session's coordinator.
  | invited(NodeId, SessionId, KeyRange)   // That's the session's range, and this node owns it.
  | chosen(SessionId, Version)             // That's the newest of all the offers for its key.
  | up_to_date(NodeId, SessionId, Key)     // This owner needs no delivery of the key.
  | committed(SessionId)
  | failed(SessionId)

pub spec fn Fact.source(self) -> NodeId {
  match self {
    :written(entry) => entry.stamp.writer
    :joined(owner, _) | :had(owner, _, _) | :lacked(owner, _, _) | :stored(owner, _) => owner
    :asked(node, _, _) | :cleared(node, _) => node
    :invited(_, id, _) | :chosen(id, _) | :up_to_date(_, id, _) => id.coordinator
    :committed(id) | :failed(id) => id.coordinator
  }
}

pub spec fn states(envelope: Envelope, fact: Fact) -> Bool {
  match envelope.message {
    :write(entry) => fact == :written(entry)
    :request(id, request) => request_states(envelope.to, id, request, fact)
    :reply(id, reply) => reply_states(envelope.from, id, reply, fact)
    :ask_outcome(_) => false
    :commit(id) => fact == :committed(id)
    :abort(id) => fact == :failed(id)
    :ask_purge(_, _, markers) => fact is :asked(node, owner, marker)
      and node == envelope.from
      and owner == envelope.to
      and markers.has(marker)
    :allow_purge(_, _, markers) =>
      fact is :cleared(owner, marker) and owner == envelope.from and markers.has(marker)
  }
}

pub spec fn request_states(to: NodeId, id: SessionId, request: Request, fact: Fact) -> Bool {
  match request {
    :prepare(range) => fact == :invited(to, id, range)
    :fetch(_) => false
    :deliver(entries) => match fact {
      :written(entry) => entries.has(entry)
      :chosen(session, version) => session == id
        and any entry in entries { entry.version() == version }
      :up_to_date(owner, session, key) => owner == to
        and session == id
        and every entry in entries { entry.key != key }
      else => false
    }
  }
}

pub spec fn reply_states(from: NodeId, id: SessionId, reply: Reply, fact: Fact) -> Bool {
  match reply {
    :offer(offer) => fact.source() == from and offer_states(id, offer, fact)
    :busy => false
    :entries(entries) => fact is :written(entry) and entries.has(entry)
    :stored => fact == :stored(from, id)
  }
}

// What an offer says of the owner that made it.
pub spec fn offer_states(id: SessionId, offer: Offer, fact: Fact) -> Bool {
  match fact {
    :joined(_, session) => session == id
    :had(_, session, version) => session == id and offer.get(version.key) == version.stamp
    :lacked(_, session, version) => session == id and version.is_newer_than(offer.get(version.key))
    else => false
  }
}

pub spec fn any_states(envelopes: [Envelope], fact: Fact) -> Bool {
  opaque
  any envelope in envelopes { states(envelope, fact) }
}
