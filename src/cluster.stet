// The simulator: nodes, the network between them, and a clock.
//
// In each step one node acts, and `step_keeps_the_rules` proves that the claims below still hold.
// That can't be left to a helper, since they have to hold before another method is called.
//
// The audit then checks each step that could change a segment or a buffer, and any call here fails
// with its Violation if a rule is broken. A merge ends with `finish_merge`, and any other step with
// `finish_step`, unless a comment says why not.
part cluster_terms

import ./audit { Audit }
import ./coverage {
  Accepted, all_started_by, misses_nothing, new_write_is_not_missed, record_of, step_misses_nothing,
}
import ./entry { Entry, Key, NodeId }
import ./fact { Fact, any_states, states }
import ./message { Envelope }
import ./network { Faults, Network }
import ./node { Node, Record, starts_only_at }
import ./replica { gives_back_only, joins_nothing, joins_with_everything }
import ./ring { KeyRange, Ring }
import ./safety { is_sound, is_step, is_true, may_be_received, step_is_sound }
import ./schedule { Schedule }
import ./segment { Label, SessionId, holds }

// Why a session can't be cancelled.
pub type CancelRefusal = not_started | over | committed

pub type Cluster {
  pub readonly ring: Ring,
  pub readonly nodes: List<Node>,
  pub readonly down: Set<NodeId> = Set(),
  pub readonly now: Int = 0,
  pub readonly network: Network,
  // How many ticks ahead each node's clock is, which affects only the stamps of its writes.
  pub skews: List<i32>,
  pub readonly audit: Audit,
  // Every write that a node has accepted.
  pub readonly writes: ProofOnly<List<Accepted>> = proof_only([]),
}
  // The rules in src/rules.stet follow from these.
  claim is_sound(@ring, @nodes)
  claim misses_nothing(@nodes, @writes, @now)
  claim every write in @writes { @ring.owns(write.entry.stamp.writer, write.entry.key) }
  claim every method { (old @writes).is_prefix_of(@writes) }
  claim every fact: Fact {
    if @network.carries(fact) { is_true(@nodes, fact) }
  }
  claim every method {
    every fact: Fact {
      if is_true(old @nodes, fact) { is_true(@nodes, fact) }
    }
  }
  claim every method {
    every id: SessionId {
      if is_closed(old @nodes, id) { is_closed(@nodes, id) }
    }
  }

pub fn Cluster.new(ring: Ring, seed: Int) -> Cluster {
  Cluster {
    ring,
    nodes: List.filled_by(ring.nodes, id => Node(id, ring)),
    network: Network(seed),
    skews: List.filled(ring.nodes, i32(0)),
    audit: Audit(ring),
  }
}

pub fn Cluster.set_faults(edit self, faults: Faults) { @network.faults = faults }

pub fn Cluster.isolate(edit self, id: NodeId) { @network.isolated.add(id) }

pub fn Cluster.rejoin(edit self, id: NodeId) { _ = @network.isolated.swap_remove(id) }

// The first of a key's owners that's up.
pub fn Cluster.live_owner(self, key: Key) -> NodeId? {
  @ring.owners(key).first_where(owner => not @down.has(owner))
}

// The owners that have joined a session, and haven't heard its outcome.
pub fn Cluster.pending_owners(self, id: SessionId, record: Record) -> List<NodeId> {
  claim if record_of(@nodes, id) == record {
    every node in 0..@nodes.size { result.has(node) == @nodes[node].replica.joined.has(id) }
  }

  prove every node in 0..@nodes.size {
    if @nodes[node].replica.joined.get(id) is some(range) {
      is_true(@nodes, :invited(node, id, range))
    }
  }

  @ring.owners(record.range.from).filter(owner => @nodes[owner].replica.joined.has(id))
}

// A write takes a tick, so that on clocks that agree, the later of two writes wins.
pub fn Cluster.write(edit self, id: NodeId, key: Key, take value: Text?) -> Entry {
  require not @down.has(id)
  claim if succeeds {
    result.key == key
      and result.value == old value
      and @nodes[id].replica.store.has_held(:unrepaired, result)
      and is_true(@nodes, :written(result))
      and result.stamp.time >= @now + @skews[id]
      and @writes.has(Accepted { entry: result, tick: @now })
      and @is_latest_write_of_an_owner(result)
  }

  @tick()
  spec before = self
  entry = @nodes[id].write(@now + @skews[id], key, value)
  proof step_keeps_the_rules(before, @nodes, id)
  spec write = Accepted { entry, tick: @now }
  proof new_write_is_not_missed(@nodes, @writes, write)
  @writes = proof_only(@writes + [write])
  @finish_step(id)
  entry
}

// Whether another owner's disk has a later stamp for a new write's key, even if that owner is down
// or isolated. The writer's own can't.
pub fn Cluster.is_beaten(self, entry: Entry) -> Bool {
  claim if @is_latest_write_of_an_owner(entry) {
    result == any owner: NodeId, label: Label, own: Entry {
      @ring.owns(owner, entry.key)
        and holds(@nodes[owner].replica.store.segments, label, own)
        and own.beats(entry)
    }
  }

  @ring.owners(entry.key)
    .any(owner => owner != entry.stamp.writer and @nodes[owner].replica.has_later(entry))
}

pub fn Cluster.start_repair(edit self, id: NodeId, range: KeyRange) {
  require not @down.has(id)

  _ = @nodes[id].start_repair(@now, range)

  // A new session has chosen nothing yet.
  proof step_keeps_the_rules(old self, @nodes, id)
  @finish_step(id)
}

// This reaches every node, even one that's down. It changes only their rounds and sends nothing, so
// there's no step to finish.
pub fn Cluster.set_schedule(edit self, schedule: Schedule?) {
  for id in 0..@ring.nodes {
    spec before = self
    @nodes[id].set_schedule(@now, schedule)
    proof step_keeps_the_rules(before, @nodes, id)
  }
}

// Fails a session and frees its keys, or says why not. This reaches a node even if it's down.
pub fn Cluster.cancel(edit self, id: SessionId) -> CancelRefusal? {
  spec was = record_of(old @nodes, id)
  spec was_pending = any node in old @nodes { node.replica.joined.has(id) }
  claim if succeeds {
    (result is none)
      == (was is some(known)
        and (known.outcome is none or (known.outcome is some(:failed(_)) and was_pending)))
  }

  claim if succeeds and result is not none { identical(self, old self) }
  claim if succeeds and result is none {
    is_closed(@nodes, id)
      and record_of(@nodes, id)?.outcome == (was?.outcome else :failed(:cancelled))
  }

  claim changes_only(old @nodes, @nodes, id)

  record = @nodes[id.coordinator].history.get(id) else return :not_started
  if record.outcome is not none and @pending_owners(id, record).is_empty() { return :over }

  // Any owner may have repaired the data, or be about to, so no other may give it back.
  if record.outcome is some(:committed(_)) { return :committed }

  // This only saves the outcome and sends nothing, so there's no step to finish.
  @nodes[id.coordinator].cancel(@now, id)
  proof step_keeps_the_rules(old self, @nodes, id.coordinator)

  // An owner that hasn't joined is told too, so that a late request can't make it join.
  @abort_on(@ring.owners(record.range.from), id)
  none
}

// Hands these owners the news that a session has failed, without using the network.
fn Cluster.abort_on(edit self, owners: [NodeId], id: SessionId) {
  proved require is_true(@nodes, :failed(id))
  claim if succeeds { have_closed(@nodes, owners, id) }
  claim changes_only(old @nodes, @nodes, id) and record_of(@nodes, id) == record_of(old @nodes, id)

  for at, owner in owners {
    invariant have_closed(@nodes, owners[..at], id)
    invariant changes_only(old @nodes, @nodes, id)

    spec before = self
    @nodes[owner].receive(@now, id.coordinator, :abort(id))
    proof step_keeps_the_rules(before, @nodes, owner)

    // An abort leaves the buffer alone and a cancel sends nothing, so only the disk needs a look.
    @audit.observe(owner, @nodes[owner].replica.store.segments)
  }
}

pub fn Cluster.start_purge(edit self, id: NodeId) {
  require not @down.has(id)

  @nodes[id].start_purge(@now)

  // Asking changes no disk.
  proof step_keeps_the_rules(old self, @nodes, id)
  @finish_step(id)
}

pub fn Cluster.merge_all(edit self, id: NodeId) {
  require not @down.has(id)

  @nodes[id].merge_all()
  proof step_keeps_the_rules(old self, @nodes, id)
  @finish_merge(id)
}

pub fn Cluster.crash(edit self, id: NodeId) {
  @down.add(id)
  @nodes[id].crash()

  // Nothing that a node has said depends on its memory.
  proof step_keeps_the_rules(old self, @nodes, id)
  @finish_step(id)
}

pub fn Cluster.restart(edit self, id: NodeId) {
  if not @down.swap_remove(id) { return }
  @nodes[id].restart(@now)

  // A restart fails only sessions that had no outcome, so it takes nothing back.
  proof step_keeps_the_rules(old self, @nodes, id)
  @finish_step(id)
}

pub fn Cluster.wait(edit self, ticks: Int) {
  for _ in 0..ticks { @tick() }
}

fn Cluster.tick(edit self) {
  @now += 1
  arrivals = @network.take_arrivals(@now)
  spec arrived = arrivals
  for envelope in take arrivals {
    // Each arrival stays true while the ones before it are handled.
    invariant every fact: Fact {
      if any_states(arrived, fact) { is_true(@nodes, fact) }
    }

    // This tick's sessions start only after its messages.
    invariant all_started_by(@nodes, @now - 1)

    if not @down.has(envelope.to) { @deliver(envelope) }
  }

  for id in 0..@ring.nodes {
    if @down.has(id) { continue }
    @tick_node(id)
    @merge_in_background(id)
  }
}

fn Cluster.deliver(edit self, take envelope: Envelope) {
  proved require every fact: Fact {
    if states(envelope, fact) { is_true(@nodes, fact) }
  }

  proved require all_started_by(@nodes, @now - 1)
  claim all_started_by(@nodes, @now - 1)

  proof may_be_received(@ring, @nodes, envelope)
  Envelope { from, to, message } = take envelope
  @nodes[to].receive(@now, from, message)
  proof step_keeps_the_rules(old self, @nodes, to)
  @finish_step(to)
}

fn Cluster.tick_node(edit self, id: NodeId) {
  @nodes[id].tick(@now)
  proof step_keeps_the_rules(old self, @nodes, id)
  @finish_step(id)
}

fn Cluster.merge_in_background(edit self, id: NodeId) {
  @nodes[id].merge_in_background(@now)
  proof step_keeps_the_rules(old self, @nodes, id)
  @finish_merge(id)
}

// Audits the node's buffer and disk, and sends the messages that were waiting for its changes.
fn Cluster.finish_step(edit self, id: NodeId) {
  @audit.observe_buffer(id, @nodes[id].replica.buffer)
  @audit.observe(id, @nodes[id].replica.store.segments)
  for envelope in take @nodes[id].take_outbox() { @network.send(@now, envelope) }
}

// A merge sends nothing and leaves the buffer alone. It has an audit of its own, since it may drop
// a repaired entry for a newer one, as no other step may, and it mustn't change any label.
fn Cluster.finish_merge(edit self, id: NodeId) {
  @audit.observe_merge(id, @nodes[id].replica.store.segments)
}
