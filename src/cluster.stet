// The simulator: nodes, the network between them, and a clock. The audit checks each step that a
// node takes, and any call here fails with its Violation if a rule is broken.
import ./audit { Audit }
import ./coverage {
  Accepted, all_started_by, misses_nothing, new_write_is_not_missed, record_of, step_misses_nothing,
}
import ./entry { Entry, Key, NodeId }
import ./fact { Fact, any_states, states }
import ./message { Envelope }
import ./network { Faults, Network }
import ./node { Node, Record }
import ./replica { gives_back_only }
import ./ring { KeyRange, Ring }
import ./safety { is_sound, is_true, may_be_received, step_is_sound }
import ./schedule { Schedule }
import ./segment { Label, SessionId, holds }

// Why a session can't be cancelled.
pub type Refusal = not_started | over | committed

pub type Cluster {
  pub readonly ring: Ring,
  pub readonly nodes: List<Node>,
  pub readonly down: Set<NodeId> = Set(),
  pub readonly now: Int = 0,
  pub readonly network: Network,
  // How many ticks ahead each node's clock is, which affects only the stamps of its writes.
  pub skews: List<i32>,
  pub readonly audit: Audit,
  // Every write that a node has accepted.
  pub readonly writes: ProofOnly<List<Accepted>> = proof_only([]),
}
  // The rules in src/rules.stet follow from these.
  claim is_sound(@ring, @nodes)
  claim misses_nothing(@nodes, @writes, @now)
  claim every write in @writes { @ring.owns(write.entry.stamp.writer, write.entry.key) }
  claim every method { (old @writes).is_prefix_of(@writes) }
  claim every fact: Fact {
    if @network.carries(fact) { is_true(@nodes, fact) }
  }
  claim every method {
    every fact: Fact {
      if is_true(old @nodes, fact) { is_true(@nodes, fact) }
    }
  }
  claim every method {
    every id: SessionId {
      if is_closed(old @nodes, id) { is_closed(@nodes, id) }
    }
  }

// The session has started, and each of its owners has heard its outcome.
pub spec fn is_closed(nodes: [Node], id: SessionId) -> Bool {
  record_of(nodes, id) is not none and every owner in 0..nodes.size {
    if nodes[id.coordinator].has_invited(owner, id) { nodes[owner].replica.closed.has(id) }
  }
}

spec fn have_closed(nodes: [Node], owners: [NodeId], id: SessionId) -> Bool {
  every owner in owners { owner < nodes.size and nodes[owner].replica.closed.has(id) }
}

// No entry is lost, and every other session has the same outcome and the same pending data.
spec fn changes_only(before: [Node], after: [Node], id: SessionId) -> Bool {
  after.size == before.size
    and (every other: SessionId {
      other == id or record_of(after, other) == record_of(before, other)
    })
    and every node in 0..before.size {
      gives_back_only(before[node].replica, after[node].replica, id)
    }
}

pub fn Cluster.new(ring: Ring, seed: Int) -> Cluster {
  Cluster {
    ring,
    nodes: List.filled_by(ring.nodes, id => Node(id, ring)),
    network: Network(seed),
    skews: List.filled(ring.nodes, i32(0)),
    audit: Audit(ring),
  }
}

pub fn Cluster.set_faults(edit self, faults: Faults) { @network.faults = faults }

pub fn Cluster.isolate(edit self, id: NodeId) { @network.isolated.add(id) }

pub fn Cluster.rejoin(edit self, id: NodeId) { _ = @network.isolated.swap_remove(id) }

// The first of a key's owners that's up.
pub fn Cluster.live_owner(self, key: Key) -> NodeId? {
  @ring.owners(key).first_where(owner => not @down.has(owner))
}

// The owners that have joined a session, and haven't heard its outcome.
pub fn Cluster.pending_owners(self, id: SessionId, record: Record) -> List<NodeId> {
  claim if record_of(@nodes, id) == record {
    every node in 0..@nodes.size { result.has(node) == @nodes[node].replica.joined.has(id) }
  }

  prove every node in 0..@nodes.size {
    if @nodes[node].replica.joined.get(id) is some(range) {
      is_true(@nodes, :invited(node, id, range))
    }
  }

  @ring.owners(record.range.from).filter(owner => @nodes[owner].replica.joined.has(id))
}

// A write takes a tick, so that on clocks that agree, the later of two writes wins.
pub fn Cluster.write(edit self, id: NodeId, key: Key, take value: Text?) -> Entry {
  require not @down.has(id)
  claim if succeeds {
    result.key == key
      and result.value == old value
      and @nodes[id].replica.store.has_held(:unrepaired, result)
      and is_true(@nodes, :written(result))
      and result.stamp.time >= @now + @skews[id]
      and @writes.has(Accepted { entry: result, tick: @now })
      and @is_new(result)
  }

  @tick()
  spec before = @nodes
  entry = @nodes[id].write(@now + @skews[id], key, value)
  proof step_is_sound(@ring, before, @nodes, id)
  proof step_misses_nothing(@ring, before, @nodes, id, @writes, @now)
  spec write = Accepted { entry, tick: @now }
  proof new_write_is_not_missed(@nodes, @writes, write)
  @writes = proof_only(@writes + [write])
  @finish_step(id)
  entry
}

// This is so of a write that has just been accepted: its writer owns the key, and has never had a
// later stamp.
pub spec fn Cluster.is_new(self, entry: Entry) -> Bool {
  @ring.owns(entry.stamp.writer, entry.key)
    and @nodes.get(entry.stamp.writer) is some(writer)
    and writer.replica.has_had_nothing_after(entry.stamp)
}

// Whether another owner's disk has a later stamp for a new write's key, even if that owner is down
// or isolated. The writer's own can't.
pub fn Cluster.is_beaten(self, entry: Entry) -> Bool {
  claim if @is_new(entry) {
    result == any owner: NodeId, label: Label, own: Entry {
      @ring.owns(owner, entry.key)
        and holds(@nodes[owner].replica.store.segments, label, own)
        and own.beats(entry)
    }
  }

  @ring.owners(entry.key)
    .any(owner => owner != entry.stamp.writer and @nodes[owner].replica.has_later(entry))
}

pub fn Cluster.start_repair(edit self, id: NodeId, range: KeyRange) {
  require not @down.has(id)

  _ = @nodes[id].start_repair(@now, range)

  // A new session has chosen nothing yet.
  proof step_is_sound(@ring, old @nodes, @nodes, id)
  proof step_misses_nothing(@ring, old @nodes, @nodes, id, @writes, @now)
  @finish_step(id)
}

// This reaches every node, even one that's down.
pub fn Cluster.set_schedule(edit self, schedule: Schedule?) {
  for id in 0..@ring.nodes {
    spec before = @nodes
    @nodes[id].set_schedule(@now, schedule)
    proof step_is_sound(@ring, before, @nodes, id)
    proof step_misses_nothing(@ring, before, @nodes, id, @writes, @now)
  }
}

// Fails a session and frees its keys, or says why not. This reaches a node even if it's down.
pub fn Cluster.cancel(edit self, id: SessionId) -> Refusal? {
  spec was = record_of(old @nodes, id)
  spec was_pending = any node in old @nodes { node.replica.joined.has(id) }
  claim if succeeds {
    (result is none)
      == (was is some(known)
        and (known.outcome is none or (known.outcome is some(:failed(_)) and was_pending)))
  }

  claim if succeeds and result is not none { identical(self, old self) }
  claim if succeeds and result is none {
    is_closed(@nodes, id)
      and record_of(@nodes, id)?.outcome == (was?.outcome else :failed(:cancelled))
  }

  claim changes_only(old @nodes, @nodes, id)

  record = @nodes[id.coordinator].history.get(id) else return :not_started
  if record.outcome is not none and @pending_owners(id, record).is_empty() { return :over }

  // Any owner may have repaired the data, or be about to, so no other may give it back.
  if record.outcome is some(:committed(_)) { return :committed }

  @nodes[id.coordinator].cancel(@now, id)
  proof step_is_sound(@ring, old @nodes, @nodes, id.coordinator)
  proof step_misses_nothing(@ring, old @nodes, @nodes, id.coordinator, @writes, @now)

  // An owner that hasn't joined is told too, so that a late request can't make it join.
  @abort_on(@ring.owners(record.range.from), id)
  none
}

// Hands these owners the news that a session has failed, without using the network.
fn Cluster.abort_on(edit self, owners: [NodeId], id: SessionId) {
  proved require is_true(@nodes, :failed(id))
  claim if succeeds { have_closed(@nodes, owners, id) }
  claim changes_only(old @nodes, @nodes, id) and record_of(@nodes, id) == record_of(old @nodes, id)

  for at, owner in owners {
    invariant have_closed(@nodes, owners[..at], id)
    invariant changes_only(old @nodes, @nodes, id)

    spec before = @nodes
    @nodes[owner].receive(@now, id.coordinator, :abort(id))
    proof step_is_sound(@ring, before, @nodes, owner)
    proof step_misses_nothing(@ring, before, @nodes, owner, @writes, @now)
    @audit.observe(owner, @nodes[owner].replica.store.segments)
  }
}

pub fn Cluster.start_purge(edit self, id: NodeId) {
  require not @down.has(id)

  @nodes[id].start_purge(@now)

  // Asking changes no disk.
  proof step_is_sound(@ring, old @nodes, @nodes, id)
  proof step_misses_nothing(@ring, old @nodes, @nodes, id, @writes, @now)
  @finish_step(id)
}

pub fn Cluster.merge_all(edit self, id: NodeId) {
  require not @down.has(id)

  @nodes[id].merge_all()
  proof step_is_sound(@ring, old @nodes, @nodes, id)
  proof step_misses_nothing(@ring, old @nodes, @nodes, id, @writes, @now)
  @audit.observe_merge(id, @nodes[id].replica.store.segments)
}

pub fn Cluster.crash(edit self, id: NodeId) {
  @down.add(id)
  @nodes[id].crash()

  // Nothing that a node has said depends on its memory.
  proof step_is_sound(@ring, old @nodes, @nodes, id)
  proof step_misses_nothing(@ring, old @nodes, @nodes, id, @writes, @now)
  @finish_step(id)
}

pub fn Cluster.restart(edit self, id: NodeId) {
  if not @down.swap_remove(id) { return }
  @nodes[id].restart(@now)

  // A restart fails only sessions that had no outcome, so it takes nothing back.
  proof step_is_sound(@ring, old @nodes, @nodes, id)
  proof step_misses_nothing(@ring, old @nodes, @nodes, id, @writes, @now)
  @finish_step(id)
}

pub fn Cluster.wait(edit self, ticks: Int) {
  for _ in 0..ticks { @tick() }
}

fn Cluster.tick(edit self) {
  @now += 1
  arrivals = @network.take_arrivals(@now)
  spec arrived = arrivals
  for envelope in take arrivals {
    // Each arrival stays true while the ones before it are handled.
    invariant every fact: Fact {
      if any_states(arrived, fact) { is_true(@nodes, fact) }
    }

    // This tick's sessions start only after its messages.
    invariant all_started_by(@nodes, @now - 1)

    if not @down.has(envelope.to) { @deliver(envelope) }
  }

  for id in 0..@ring.nodes {
    if not @down.has(id) { @tick_node(id) }
  }
}

fn Cluster.deliver(edit self, take envelope: Envelope) {
  proved require every fact: Fact {
    if states(envelope, fact) { is_true(@nodes, fact) }
  }

  proved require all_started_by(@nodes, @now - 1)
  claim all_started_by(@nodes, @now - 1)

  proof may_be_received(@ring, @nodes, envelope)
  Envelope { from, to, message } = take envelope
  @nodes[to].receive(@now, from, message)
  proof step_is_sound(@ring, old @nodes, @nodes, to)
  proof step_misses_nothing(@ring, old @nodes, @nodes, to, @writes, @now)
  @finish_step(to)
}

fn Cluster.tick_node(edit self, id: NodeId) {
  @nodes[id].tick(@now)
  proof step_is_sound(@ring, old @nodes, @nodes, id)
  proof step_misses_nothing(@ring, old @nodes, @nodes, id, @writes, @now)
  @finish_step(id)

  spec before = @nodes
  @nodes[id].merge_in_background(@now)
  proof step_is_sound(@ring, before, @nodes, id)
  proof step_misses_nothing(@ring, before, @nodes, id, @writes, @now)
  @audit.observe_merge(id, @nodes[id].replica.store.segments)
}

fn Cluster.finish_step(edit self, id: NodeId) {
  @audit.observe_buffer(id, @nodes[id].replica.buffer)
  @audit.observe(id, @nodes[id].replica.store.segments)
  for envelope in take @nodes[id].take_outbox() { @network.send(@now, envelope) }
}
