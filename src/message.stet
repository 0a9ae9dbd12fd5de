// What nodes send each other. Any message may be lost, repeated or late.
import ./entry { Entry, NodeId, Version }
import ./ring { KeyRange }
import ./segment { SessionId }
import ./session { Reply, Request }

pub type Message =
  | write(Entry)  // A copy of a client's write, which is sent once and never acknowledged.
  | request(SessionId, Request)
  | reply(SessionId, Reply)
  | ask_outcome(SessionId)
  | commit(SessionId)
  | abort(SessionId)
  | ask_purge(arc: KeyRange, poll_started: Int, markers: List<Version>)
  | allow_purge(arc: KeyRange, poll_started: Int, markers: List<Version>)

pub data Envelope { from: NodeId, to: NodeId, message: Message }
