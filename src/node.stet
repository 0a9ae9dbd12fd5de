// The rules that each node follows. A node uses no clock or network of its own: it's told the time
// and handed messages, and what it sends waits in its outbox until its changes are on disk.
part node_terms

import ./differences { Offer, Versions, is_newer }
import ./entry { Entry, Key, NodeId, Version }
import ./fact { Fact, any_states, reply_states, request_states, states }
import ./merging
import ./message { Envelope, Message }
import ./purge { Poll }
import ./replica {
  Replica, gives_back_only, is_same_on_disk, joins_nothing, joins_with_everything, moves_forward,
}
import ./ring { KeyRange, Ring }
import ./schedule { Rounds, Schedule }
import ./segment {
  Label, SegmentId, SessionId, awaits_repair, has_older_value, holds, keeps, loses_nothing,
  repairs_nothing,
}
import ./session { Outcome, Reply, Request, Session }

// These are in ticks.
pub const retry_interval = 10
pub const time_limit = 200
const merge_time = 3
const purge_interval = 10

// What a coordinator saves about a session. Once it has an outcome, that never changes.
pub data Record { range: KeyRange, started: Int, is_scheduled: Bool, outcome: Outcome? = none }

type Running { session: Session, resend_at: Int }
type Polling { poll: Poll, resend_at: Int }
type Merge { inputs: List<SegmentId>, done_at: Int }

pub type Node {
  pub readonly id: NodeId,
  pub readonly ring: Ring,
  pub readonly replica: Replica,
  // The scheduled repairs of the arc whose first owner this is. They're on disk.
  pub readonly rounds: Rounds,
  // The sessions that this node has coordinated. This is on disk, and the fields below it aren't.
  pub readonly history: Map<SessionId, Record> = Map(),
  running: Map<SessionId, Running> = Map(),
  polls: Map<KeyRange, Polling> = Map(),
  merge: Merge? = none,
  outbox: List<Envelope> = [],
  // The versions that each session settled on, once it had every offer. Proofs remember these
  // after the session has ended, or been lost in a crash.
  pub readonly plans: ProofOnly<SpecMap<SessionId, Versions>> = proof_only(SpecMap()),
}
  claim @replica.id == @id
  // No step, not even a crash, changes a saved outcome or takes back what the node has said.
  claim every method { keeps_records(old @history, @history) }
  claim every method { is_later(old self, self) }
  // Nothing but a message takes any data away, or labels any repaired.
  claim every pub method except [receive] {
    loses_nothing(old @replica.store.segments, @replica.store.segments)
      and repairs_nothing(old @replica.store.segments, @replica.store.segments)
  }
  // Only a message makes it join a session, and no message starts one.
  claim every method except [receive] { joins_nothing(old @replica, @replica) }
  claim every method except [start_repair, start_due_piece, tick] {
    every id, _ in @history { (old @history).has(id) }
  }
  // A node remembers only what it has heard, and says only what it knows.
  claim every id, running in @running {
    every fact: Fact {
      if running.session.recalls(id, fact) { @replica.has_heard(fact) }
    }
  }
  claim every fact: Fact {
    if any_states(@outbox, fact) { @knows(fact) }
  }
  claim every method except [receive, hear] { identical(@replica.heard, old @replica.heard) }
  // A poll asks all the owners of its markers.
  claim every _, polling in @polls { asks_owners(@ring, polling.poll) }
  claim every _, polling in @polls {
    every marker in polling.poll.markers { @replica.has_repaired(marker) }
  }
  claim every _, polling in @polls {
    every owner: NodeId, marker: Version {
      if polling.poll.has_allowed(owner, marker) { @replica.has_heard(:cleared(owner, marker)) }
    }
  }
  // It has purged only markers that every owner allowed.
  claim every marker in @replica.purged {
    @replica.has_repaired(marker) and every owner: NodeId {
      if @ring.owns(owner, marker.key) { @replica.has_heard(:cleared(owner, marker)) }
    }
  }
  // No session's number is used again.
  claim every id, _ in @history { id.coordinator == @id and id.number <= @history.size }
  claim every _, record in @history { @ring.has_same_owners(record.range) }
  // A session runs until it's decided, with all the owners of its range.
  claim every id, running in @running {
    @history.get(id) is some(record)
      and record.outcome is none
      and is_for(running.session, @ring, record.range)
  }
  claim every id, running in @running {
    if @plans.get(id) is some(plan) {
      running.session.has_every_offer() and identical(plan, running.session.newest)
    } else {
      not running.session.has_every_offer()
    }
  }
  // Every owner made an offer for a plan, and the plan has the newest versions of those offers.
  claim every id, _ in @plans { @history.has(id) }
  claim every id: SessionId, owner: NodeId {
    if @plans.get(id) is some(plan) and @has_invited(owner, id) {
      @replica.has_heard(:joined(owner, id)) and every version: Version {
        if is_newer(version, plan) { @replica.has_heard(:lacked(owner, id, version)) }
      }
    }
  }
  claim every id: SessionId, version: Version {
    if @has_chosen(id, version) {
      any owner: NodeId { @replica.has_heard(:had(owner, id, version)) }
    }
  }
  // A commit is saved only once every owner has confirmed its delivery.
  claim every id: SessionId {
    if @outcome(id) is some(:committed(_)) { @is_confirmed(id) }
  }
  // The rounds vouch only for what committed sessions have done.
  claim every key: Key, tick: Int {
    if @rounds.vouches_for(key, tick) { has_committed_since(@history, key, tick) }
  }
  claim if @rounds.current is some(round) and round.running is some(attempt) {
    @history.get(attempt.session) is some(record)
      and record.range == round.piece
      and record.started == attempt.started
  }

pub fn Node.new(id: NodeId, ring: Ring) -> Node {
  claim result.id == id and result.ring == ring
  claim every fact: Fact { not result.replica.has_heard(fact) }

  Node { id, ring, replica: Replica(id), rounds: Rounds(ring.arc_led_by(id)) }
}

pub fn Node.take_outbox(edit self) -> List<Envelope> {
  claim every fact: Fact {
    if any_states(result, fact) { @knows(fact) }
  }

  replace(edit @outbox, [])
}

// Saves a write or a deletion, and sends the other owners a copy.
pub fn Node.write(edit self, wall_time: Int, key: Key, take value: Text?) -> Entry {
  claim result.key == key and result.value == old value
  claim holds(@replica.store.segments, :unrepaired, result)
  claim @attests(:written(result)) and result.stamp.time >= wall_time
  claim @ring.owns(@id, key) and @replica.has_had_nothing_after(result.stamp)

  owners = @ring.owners(key)
  if not owners.has(@id) { panic("a write goes to one of its key's owners") }

  entry = @replica.write(wall_time, key, value)
  for owner in owners {
    if owner != @id { @send(owner, :write(entry)) }
  }

  entry
}

pub fn Node.start_repair(
  edit self,
  now: Int,
  range: KeyRange,
  is_scheduled: Bool = false,
) -> SessionId {
  claim @history.get(result) == Record { range, started: now, is_scheduled }
  claim starts_only_at(old @history, @history, now)

  if not @ring.is_in_one_arc(range) { panic("a session's range is in one arc") }

  // The record is saved before anything is sent, so a restart can't use the number again.
  id = SessionId { coordinator: @id, number: @history.size + 1 }
  @history[id] = Record { range, started: now, is_scheduled }
  @running[id] = Running { session: Session(range, @ring.owners(range.from)), resend_at: now }
  @send_requests(now, id)
  id
}

pub fn Node.set_schedule(edit self, now: Int, schedule: Schedule?) {
  @rounds.set_schedule(now, schedule)
}

fn Node.start_due_piece(edit self, now: Int) {
  piece = @rounds.due_piece(now) else return
  if @is_in_session(piece) { return }

  id = @start_repair(now, piece, is_scheduled: true)
  @rounds.start_piece(now, id)
}

// Whether this node is running a session for any of these keys, or is still pending in one.
fn Node.is_in_session(self, keys: KeyRange) -> Bool {
  @running.any((id, _) => @history[id].range.overlaps(keys))
    or @replica.joined.any((_, range) => range.overlaps(keys))
}

// Polls the owners of each arc in which this node has repaired markers.
pub fn Node.start_purge(edit self, now: Int) {
  for arc in @arcs_with_markers() { @start_poll(now, arc) }
}

// The arcs in which this node has repaired markers, in order.
fn Node.arcs_with_markers(self) -> List<KeyRange> {
  claim every arc in result { @ring.has_same_owners(arc) }

  var arcs = List<KeyRange>()
  while @replica.store.next_marked_key(arcs.last()?.to else 0) is some(key) {
    arcs.push(@ring.arc_around(key))
  }

  arcs
}

fn Node.start_poll(edit self, now: Int, arc: KeyRange) {
  proved require @ring.has_same_owners(arc)

  markers = @replica.store.repaired_markers(arc)
  @polls[arc] = Polling { poll: Poll(now, @ring.owners(arc.from), markers), resend_at: now }
  @send_poll(now, arc)
}

// Every node merges and polls at the same ticks, so an owner has merged by the time it's asked.
fn Node.is_purge_due(self, now: Int) -> Bool {
  @rounds.current is not none and now % purge_interval == 0
}

// A poll that's under way isn't restarted, or on a slow network it might never have every answer.
fn Node.purge_on_schedule(edit self, now: Int) {
  arcs = @arcs_with_markers()
  @polls.retain((arc, _) => arcs.has(arc))
  for arc in arcs {
    if not @polls.has(arc) { @start_poll(now, arc) }
  }
}

pub fn Node.receive(edit self, now: Int, from: NodeId, take message: Message) {
  proved require @may_receive(message)

  claim joins_with_everything(old @replica, @replica)

  // Only a commit labels anything repaired, and only the answer to a poll takes anything away.
  claim old message is :commit(_)
    or repairs_nothing(old @replica.store.segments, @replica.store.segments)
  claim old message is :allow_purge(_, _, _)
    or loses_nothing(old @replica.store.segments, @replica.store.segments)
  claim if old message is :allow_purge(arc, _, markers) {
    takes_only_approved(old self, self, from, arc, markers)
  }

  claim if old message is :abort(id) {
    @replica.closed.has(id)
      and gives_back_only(old @replica, @replica, id)
      and identical(@history, old @history)
  }

  claim every fact: Fact {
    if @replica.has_heard(fact) {
      (old @replica).has_heard(fact)
        or states(Envelope { from, to: @id, message: old message }, fact)
    }
  }

  @hear(proof_only(Envelope { from, to: @id, message }))
  match take message {
    :write(entry) => @replica.accept_copy(entry)
    :request(id, request) => if answer(edit @replica, id, request) is some(reply) {
      @send(from, :reply(id, reply))
    }
    :reply(id, reply) => @receive_reply(now, from, id, reply)
    :ask_outcome(id) => @tell_outcome(id, from)
    :commit(id) => @replica.commit(id)
    :abort(id) => @replica.abort(id)
    :ask_purge(arc, poll_started, markers) =>
      @send(from, :allow_purge(arc, poll_started, allowed(@replica, markers)))
    :allow_purge(arc, poll_started, markers) => @receive_allowed(from, arc, poll_started, markers)
  }

  // So whatever was in the outbox already is still known.
  prove every fact: Fact {
    if (old self).knows(fact) { @knows(fact) }
  }
}

// Only proofs see what this changes.
fn Node.hear(edit self, envelope: ProofOnly<Envelope>) {
  claim is_same_on_disk(old @replica, @replica) and identical(@polls, old @polls)
  claim every fact: Fact {
    @replica.has_heard(fact) == ((old @replica).has_heard(fact) or states(envelope, fact))
  }

  @replica.hear(envelope)
}

// Sends again whatever hasn't been answered, gives up on what has taken too long, and starts what
// the schedule has due. Call this after the tick's messages.
pub fn Node.tick(edit self, now: Int) {
  claim starts_only_at(old @history, @history, now)

  for id in @running.keys() {
    if now - @history[id].started >= time_limit {
      @decide(now, id, :failed(:timed_out(@running[id].session.unanswered.keys().sorted())))
    } else if now >= @running[id].resend_at {
      @send_requests(now, id)
    }
  }

  @polls.retain((_, polling) => now - polling.poll.started < time_limit)
  if @is_purge_due(now) { @purge_on_schedule(now) }
  for arc in @polls.keys() {
    if now >= @polls[arc].resend_at { @send_poll(now, arc) }
  }

  // An owner never gives up on a session by itself, since the coordinator may have committed it.
  if now % retry_interval == 0 {
    for id in @replica.joined.keys() { @send(id.coordinator, :ask_outcome(id)) }
  }

  @start_due_piece(now)
}

// Call this for every tick. If a session takes one of a merge's inputs meanwhile, the session wins,
// and the merge is dropped.
pub fn Node.merge_in_background(edit self, now: Int) {
  if @is_purge_due(now) and merging.choose_for_purge(@replica.store.segments) is some(inputs) {
    _ = @replica.merge(inputs)
  }

  if @merge is some(merge) {
    if now < merge.done_at { return }
    _ = @replica.merge(merge.inputs)
  }

  @merge = merging.choose(@replica.store.segments)
    .map(inputs => Merge { inputs, done_at: now + merge_time })
}

// Leaves one segment for each label, at once.
pub fn Node.merge_all(edit self) {
  for inputs in merging.choose_all(@replica.store.segments) { _ = @replica.merge(inputs) }
}

// Loses everything that isn't on disk.
pub fn Node.crash(edit self) {
  claim is_same_on_disk(old @replica, @replica) and identical(@history, old @history)
  claim @rounds == old @rounds
  claim @replica.buffer.is_empty() and @running.is_empty() and @polls.is_empty()

  @replica.crash()
  self = Node {
    id: @id,
    ring: @ring,
    replica: @replica,
    rounds: @rounds,
    history: @history,
    plans: @plans,
  }
}

// No owner can have promoted a session that has no saved outcome, so it's safe to fail those.
pub fn Node.restart(edit self, now: Int) {
  claim every id, was in old @history {
    if was.outcome is none { @history.get(id)?.outcome == :failed(:coordinator_crashed) }
  }

  ids = @history.keys()
  for at, id in ids {
    invariant keeps_records(old @history, @history)
    invariant every other, was in old @history {
      if was.outcome is none {
        @history.get(other)?.outcome == :failed(:coordinator_crashed)
          or (@history.get(other) == was and not ids[..at].has(other))
      }
    }

    if @history[id].outcome is none { @decide(now, id, :failed(:coordinator_crashed)) }
  }
}

// Fails a session of this node's, unless it has an outcome already. The caller tells the owners.
pub fn Node.cancel(edit self, now: Int, id: SessionId) {
  claim @outcome(id) == ((old self).outcome(id) else :failed(:cancelled))
  claim every other: SessionId {
    other == id or @history.get(other) == (old @history).get(other)
  }

  claim identical(@replica, old @replica)

  if @history[id].outcome is none { @save_outcome(now, id, :failed(:cancelled)) }
}

// An owner's answer to a coordinator, or none if the session is already over here.
fn answer(edit replica: Replica, id: SessionId, request: Request) -> Reply? {
  proved require if request is :deliver(entries) {
    every entry in entries { replica.may_receive(id, entry) }
  }

  proved require every fact: Fact {
    if request_states(replica.id, id, request, fact) { replica.has_heard(fact) }
  }

  claim every fact: Fact {
    if result is some(reply) and reply_states(replica.id, id, reply, fact) { replica.knows(fact) }
  }

  // An owner confirms a delivery only when all of it is on disk.
  claim if result is some(:stored) {
    request is :deliver(entries)
      and every entry in entries { keeps(replica.store.segments, :pending(id), entry) }
  }

  // It offers just what's pending for the session.
  claim if result is some(:offer(offer)) {
    every key: Key { offer.get(key) == replica.store.pending(id).get(key)?.stamp }
  }

  claim joins_with_everything(old replica, replica)

  // The rest passes on what every method of Replica claims.
  claim loses_nothing(old replica.store.segments, replica.store.segments)
  claim repairs_nothing(old replica.store.segments, replica.store.segments)
  claim moves_forward(old replica, replica) and replica.id == old replica.id
  claim identical(replica.heard, old replica.heard) and replica.purged == old replica.purged
  claim every fact: Fact {
    if (old replica).attests(fact) { replica.attests(fact) }
  }

  claim every marker: Version {
    if (old replica).has_repaired(marker) { replica.has_repaired(marker) }
  }

  match request {
    :prepare(range) => {
      if not replica.join(id, range) { return :busy }
      :offer(Offer.of(replica.store.pending(id)))
    }
    :fetch(keys) => {
      if not replica.joined.has(id) { return none }
      pending = replica.store.pending(id)
      :entries(keys.map(key => pending.get(key) else panic("only offered keys are fetched")))
    }
    :deliver(entries) => if replica.receive(id, entries) { :stored } else { none }
  }
}

fn Node.receive_reply(edit self, now: Int, from: NodeId, id: SessionId, take reply: Reply) {
  proved require every fact: Fact {
    if reply_states(from, id, reply, fact) { @replica.has_heard(fact) }
  }

  claim identical(@replica, old @replica)

  edit running = @running.get(id) else return
  progress = running.session.receive(from, reply)
  spec session = running.session
  prove every version: Version {
    if session.newest.get(version.key) == version.stamp {
      any owner, _ in session.offers { session.recalls(id, :had(owner, id, version)) }
    }
  }

  @plans = proof_only(
    if session.has_every_offer() { @plans.with_entry(id, session.newest) } else { @plans }
  )
  match progress {
    :waiting => {}
    :next_round => @send_requests(now, id)
    :ended(outcome) => @decide(now, id, outcome)
  }
}

fn Node.send_requests(edit self, now: Int, id: SessionId) {
  @running[id].resend_at = now + retry_interval
  for owner, request in @running[id].session.unanswered {
    @outbox.push(Envelope { from: @id, to: owner, message: :request(id, request) })
  }
}

// The owners are told once. One that doesn't hear asks until it does.
fn Node.decide(edit self, now: Int, id: SessionId, take outcome: Outcome) {
  require @history.get(id) is some(record) and record.outcome is none
  proved require if outcome is :committed(_) { @is_confirmed(id) }
  claim @history.get(id)?.outcome == old outcome
  claim every other: SessionId {
    other == id or @history.get(other) == (old @history).get(other)
  }

  @save_outcome(now, id, outcome)
  for owner in @ring.owners(@history[id].range.from) { @tell_outcome(id, owner) }
}

fn Node.save_outcome(edit self, now: Int, id: SessionId, take outcome: Outcome) {
  require @history.get(id) is some(record) and record.outcome is none
  proved require if outcome is :committed(_) { @is_confirmed(id) }

  _ = @running.swap_remove(id)
  @rounds.end_session(now, id, outcome)
  @history[id].outcome = outcome
}

fn Node.tell_outcome(edit self, id: SessionId, to: NodeId) {
  // An owner is told to commit only once that outcome is saved.
  claim every sent in @outbox {
    (old @outbox).has(sent)
      or (sent.message is :commit(_)) == (@history[id].outcome is some(:committed(_)))
  }

  match @history[id].outcome {
    none => {}
    some(:committed(_)) => @send(to, :commit(id))
    some(:failed(_)) => @send(to, :abort(id))
  }
}

fn allowed(replica: Replica, markers: [Version]) -> List<Version> {
  proved require every marker in markers {
    replica.has_repaired(marker) or awaits_repair(replica.store.segments, marker)
  }

  // An owner allows a purge exactly when it's done repairing the marker, and has no older value.
  claim every marker: Version {
    result.has(marker)
      == (markers.has(marker)
        and not awaits_repair(replica.store.segments, marker)
        and not has_older_value(replica.store.segments, marker))
  }

  claim every marker in result { replica.attests(:cleared(replica.id, marker)) }

  markers.filter(marker => replica.store.objection(marker) is none)
}

fn Node.receive_allowed(
  edit self,
  from: NodeId,
  arc: KeyRange,
  poll_started: Int,
  markers: [Version],
) {
  proved require every marker in markers { @replica.has_heard(:cleared(from, marker)) }
  claim takes_only_approved(old self, self, from, arc, markers)
  claim repairs_nothing(old @replica.store.segments, @replica.store.segments)

  edit polling = @polls.get(arc) else return
  spec poll = polling.poll
  polling.poll.receive(from, poll_started, markers)
  approved = polling.poll.approved()
  prove every marker in approved { poll.is_approved_with(from, markers, marker) }
  prove every marker in approved {
    @replica.has_repaired(marker) and every owner: NodeId {
      if @ring.owns(owner, marker.key) { @replica.has_heard(:cleared(owner, marker)) }
    }
  }

  if polling.poll.silent_owners().is_empty() { _ = @polls.swap_remove(arc) }
  if not approved.is_empty() { @replica.purge(approved) }
}

fn Node.send_poll(edit self, now: Int, arc: KeyRange) {
  @polls[arc].resend_at = now + retry_interval
  poll = @polls[arc].poll
  for owner in poll.silent_owners() { @send(owner, :ask_purge(arc, poll.started, poll.markers)) }
}

fn Node.send(edit self, to: NodeId, take message: Message) {
  proved require every fact: Fact {
    if states(Envelope { from: @id, to, message }, fact) { @knows(fact) }
  }

  @outbox.push(Envelope { from: @id, to, message })
}
