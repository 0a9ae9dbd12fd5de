// The rules that each node follows. A node uses no clock or network of its own: it's told the time
// and handed messages, and what it sends waits in its outbox until its changes are on disk.
//
// This file has a node's state, and hands each message and tick to the job that it concerns. Each
// job has a part of its own.
part node_coordinator, node_owner, node_purges, node_schedule, node_merges, node_terms

import ./differences { Offer, Versions }
import ./entry { Entry, Key, NodeId, Version }
import ./fact { Fact, any_states, reply_states, request_states, states }
import ./merging
import ./message { Envelope, Message }
import ./purge { Poll }
import ./replica {
  Replica, gives_back_only, is_same_on_disk, joins_nothing, joins_with_everything, moves_forward,
}
import ./ring { KeyRange, Ring }
import ./schedule { Rounds, Schedule }
import ./segment {
  Label, SegmentId, SessionId, awaits_repair, has_older_value, holds, keeps, loses_nothing,
  repairs_nothing,
}
import ./session { Outcome, Reply, Request, Session }

// These are in ticks.
pub const retry_interval = 10
pub const time_limit = 200

pub type Node {
  pub readonly id: NodeId,
  pub readonly ring: Ring,
  pub readonly replica: Replica,
  // The scheduled repairs of the arc whose first owner this is. They're on disk.
  pub readonly rounds: Rounds,
  // The sessions that this node has coordinated. This is on disk, and the fields below it aren't.
  pub readonly history: Map<SessionId, Record> = Map(),
  running: Map<SessionId, Running> = Map(),
  polls: Map<KeyRange, Polling> = Map(),
  merge: Merge? = none,
  outbox: List<Envelope> = [],
  // The versions that each session settled on, once it had every offer. Proofs remember these
  // after the session has ended, or been lost in a crash.
  pub readonly plans: ProofOnly<SpecMap<SessionId, Versions>> = proof_only(SpecMap()),
}
  claim @replica.id == @id
  // No step, not even a crash, changes a saved outcome or takes back what the node has said.
  claim every method { keeps_records(old @history, @history) }
  claim every method { is_later(old self, self) }
  // Nothing but a message takes any data away, or labels any repaired.
  claim every pub method except [receive] {
    loses_nothing(old @replica.store.segments, @replica.store.segments)
      and repairs_nothing(old @replica.store.segments, @replica.store.segments)
  }
  // Only a message makes it join a session, and no message starts one.
  claim every method except [receive] { joins_nothing(old @replica, @replica) }
  claim every method except [start_repair, start_due_piece, tick] {
    every id, _ in @history { (old @history).has(id) }
  }
  // A node remembers only what it has heard, and says only what it knows.
  claim every id, running in @running {
    every fact: Fact {
      if running.session.recalls(id, fact) { @replica.has_heard(fact) }
    }
  }
  claim every fact: Fact {
    if any_states(@outbox, fact) { @knows(fact) }
  }
  claim every method except [receive, hear] { identical(@replica.heard, old @replica.heard) }
  // A poll asks all the owners of its markers.
  claim every _, polling in @polls { asks_owners(@ring, polling.poll) }
  claim every _, polling in @polls {
    every marker in polling.poll.markers { @replica.has_repaired(marker) }
  }
  claim every _, polling in @polls {
    every owner: NodeId, marker: Version {
      if polling.poll.has_allowed(owner, marker) { @replica.has_heard(:cleared(owner, marker)) }
    }
  }
  // It has purged only markers that every owner allowed.
  claim every marker in @replica.purged {
    @replica.has_repaired(marker) and every owner: NodeId {
      if @ring.owns(owner, marker.key) { @replica.has_heard(:cleared(owner, marker)) }
    }
  }
  // No session's number is used again.
  claim every id, _ in @history { id.coordinator == @id and id.number <= @history.size }
  claim every _, record in @history { @ring.has_same_owners(record.range) }
  // A session runs until it's decided, with all the owners of its range.
  claim every id, running in @running {
    @history.get(id) is some(record)
      and record.outcome is none
      and is_for(running.session, @ring, record.range)
  }
  claim every id, running in @running {
    if @plans.get(id) is some(plan) {
      running.session.has_every_offer() and identical(plan, running.session.newest)
    } else {
      not running.session.has_every_offer()
    }
  }
  // Every owner made an offer for a plan, and the plan has the newest versions of those offers.
  claim every id, _ in @plans { @history.has(id) }
  claim every id: SessionId, owner: NodeId {
    if @plans.get(id) is some(plan) and @has_invited(owner, id) {
      @replica.has_heard(:joined(owner, id)) and every version: Version {
        if version.is_newer_than(plan.get(version.key)) {
          @replica.has_heard(:lacked(owner, id, version))
        }
      }
    }
  }
  claim every id: SessionId, version: Version {
    if @has_chosen(id, version) {
      any owner: NodeId { @replica.has_heard(:had(owner, id, version)) }
    }
  }
  // A commit is saved only once every owner has confirmed its delivery.
  claim every id: SessionId {
    if @outcome(id) is some(:committed(_)) { @is_confirmed(id) }
  }
  // The rounds vouch only for what committed sessions have done.
  claim every key: Key, tick: Int {
    if @rounds.vouches_for(key, tick) { has_committed_since(@history, key, tick) }
  }
  claim if @rounds.current is some(round) and round.running is some(attempt) {
    @history.get(attempt.session) is some(record)
      and record.range == round.piece
      and record.started == attempt.started
  }

pub fn Node.new(id: NodeId, ring: Ring) -> Node {
  claim result.id == id and result.ring == ring
  claim every fact: Fact { not result.replica.has_heard(fact) }

  Node { id, ring, replica: Replica(id), rounds: Rounds(ring.arc_led_by(id)) }
}

pub fn Node.receive(edit self, now: Int, from: NodeId, take message: Message) {
  proved require @may_receive(message)

  claim joins_with_everything(old @replica, @replica)

  // Only a commit labels anything repaired, and only the answer to a poll takes anything away.
  claim old message is :commit(_)
    or repairs_nothing(old @replica.store.segments, @replica.store.segments)
  claim old message is :allow_purge(_, _, _)
    or loses_nothing(old @replica.store.segments, @replica.store.segments)
  claim if old message is :allow_purge(arc, _, markers) {
    takes_only_approved(old self, self, from, arc, markers)
  }

  claim if old message is :abort(id) {
    @replica.closed.has(id)
      and gives_back_only(old @replica, @replica, id)
      and identical(@history, old @history)
  }

  claim every fact: Fact {
    if @replica.has_heard(fact) {
      (old @replica).has_heard(fact)
        or states(Envelope { from, to: @id, message: old message }, fact)
    }
  }

  @hear(proof_only(Envelope { from, to: @id, message }))
  match take message {
    :write(entry) => @replica.accept_copy(entry)
    :request(id, request) => if answer(edit @replica, id, request) is some(reply) {
      @send(from, :reply(id, reply))
    }
    :reply(id, reply) => @receive_reply(now, from, id, reply)
    :ask_outcome(id) => @tell_outcome(id, from)
    :commit(id) => @replica.commit(id)
    :abort(id) => @replica.abort(id)
    :ask_purge(arc, poll_started, markers) =>
      @send(from, :allow_purge(arc, poll_started, allowed(@replica, markers)))
    :allow_purge(arc, poll_started, markers) => @receive_allowed(from, arc, poll_started, markers)
  }

  // So whatever was in the outbox already is still known.
  prove every fact: Fact {
    if (old self).knows(fact) { @knows(fact) }
  }
}

// Only proofs see what this changes.
fn Node.hear(edit self, envelope: ProofOnly<Envelope>) {
  claim is_same_on_disk(old @replica, @replica) and identical(@polls, old @polls)
  claim every fact: Fact {
    @replica.has_heard(fact) == ((old @replica).has_heard(fact) or states(envelope, fact))
  }

  @replica.hear(envelope)
}

// Sends again whatever hasn't been answered, gives up on what has taken too long, and starts what
// the schedule has due. Call this after the tick's messages.
pub fn Node.tick(edit self, now: Int) {
  claim starts_only_at(old @history, @history, now)

  @tick_sessions(now)
  @tick_polls(now)
  @ask_for_outcomes(now)
  @start_due_piece(now)
}

// Loses everything that isn't on disk.
pub fn Node.crash(edit self) {
  claim is_same_on_disk(old @replica, @replica) and identical(@history, old @history)
  claim @rounds == old @rounds
  claim @replica.buffer.is_empty() and @running.is_empty() and @polls.is_empty()

  @replica.crash()
  self = Node {
    id: @id,
    ring: @ring,
    replica: @replica,
    rounds: @rounds,
    history: @history,
    plans: @plans,
  }
}

fn Node.send(edit self, to: NodeId, take message: Message) {
  proved require every fact: Fact {
    if states(Envelope { from: @id, to, message }, fact) { @knows(fact) }
  }

  @outbox.push(Envelope { from: @id, to, message })
}

pub fn Node.take_outbox(edit self) -> List<Envelope> {
  claim every fact: Fact {
    if any_states(result, fact) { @knows(fact) }
  }

  replace(edit @outbox, [])
}
