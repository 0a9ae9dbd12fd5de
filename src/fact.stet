// What messages mean. Only proofs use this.
//
// Each fact is about one node, its source, and stays true once it is. A node says only what it
// knows of itself or has heard, so whatever a node hears is true, however late it arrives.
import ./entry { Entry, NodeId }
import ./message { Envelope }
import ./segment { SessionId }
import ./session { Reply, Request }

// `Replica.attests` and `Node.attests` say exactly when each one is true.
pub spec type Fact =
  | written(Entry)  // A client made this write.

pub spec fn Fact.source(self) -> NodeId {
  match self {
    :written(entry) => entry.stamp.writer
  }
}

pub spec fn states(envelope: Envelope, fact: Fact) -> Bool {
  match envelope.message {
    :write(entry) => fact == :written(entry)
    :request(session, request) => request_states(envelope.to, session, request, fact)
    :reply(session, reply) => reply_states(envelope.from, session, reply, fact)
    else => false
  }
}

pub spec fn request_states(_to: NodeId, _session: SessionId, request: Request, fact: Fact) -> Bool {
  request is :deliver(entries) and fact is :written(entry) and entries.has(entry)
}

pub spec fn reply_states(_from: NodeId, _session: SessionId, reply: Reply, fact: Fact) -> Bool {
  reply is :entries(entries) and fact is :written(entry) and entries.has(entry)
}

pub spec fn any_states(envelopes: [Envelope], fact: Fact) -> Bool {
  opaque
  any envelope in envelopes { states(envelope, fact) }
}
