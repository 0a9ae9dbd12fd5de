// The simulator: nodes, the network between them, and a clock. The audit checks each step that a
// node takes, and any call here fails with its Violation if a rule is broken.
import ./audit { Audit }
import ./entry { Entry, Key, NodeId }
import ./network { Network }
import ./node { Node }
import ./ring { KeyRange, Ring }

pub type Cluster {
  pub readonly ring: Ring,
  pub readonly nodes: List<Node>,
  pub readonly down: Set<NodeId> = Set(),
  pub readonly now: Int = 0,
  pub network: Network,
  // How many ticks ahead each node's clock is, which affects only the stamps of its writes.
  pub skews: List<i32>,
  pub readonly audit: Audit,
}

pub fn Cluster.new(ring: Ring, seed: Int) -> Cluster {
  Cluster {
    ring,
    nodes: List.filled_by(ring.nodes, id => Node(id, ring)),
    network: Network(seed),
    skews: List.filled(ring.nodes, i32(0)),
    audit: Audit(ring),
  }
}

// The first of a key's owners that's up.
pub fn Cluster.live_owner(self, key: Key) -> NodeId? {
  @ring.owners(key).first_where(owner => not @down.has(owner))
}

// A write takes a tick, so that on clocks that agree, the later of two writes wins.
pub fn Cluster.write(edit self, id: NodeId, key: Key, take value: Text?) -> Entry {
  require not @down.has(id)

  @tick()
  entry = @nodes[id].write(@now + @skews[id], key, value)
  @finish_step(id)
  entry
}

pub fn Cluster.start_repair(edit self, id: NodeId, range: KeyRange) {
  require not @down.has(id)

  _ = @nodes[id].start_repair(@now, range)
  @finish_step(id)
}

pub fn Cluster.start_purge(edit self, id: NodeId) {
  require not @down.has(id)

  @nodes[id].start_purge(@now)
  @finish_step(id)
}

pub fn Cluster.merge_all(edit self, id: NodeId) {
  require not @down.has(id)

  @nodes[id].merge_all()
  @audit.observe_merge(id, @nodes[id].replica.store.segments)
}

pub fn Cluster.crash(edit self, id: NodeId) {
  @down.add(id)
  @nodes[id].crash()
  @finish_step(id)
}

pub fn Cluster.restart(edit self, id: NodeId) {
  if not @down.swap_remove(id) { return }
  @nodes[id].restart()
  @finish_step(id)
}

pub fn Cluster.wait(edit self, ticks: Int) {
  for _ in 0..ticks { @tick() }
}

fn Cluster.tick(edit self) {
  @now += 1
  for envelope in take @network.take_arrivals(@now) {
    if @down.has(envelope.to) { continue }
    @nodes[envelope.to].receive(@now, envelope.from, take envelope.message)
    @finish_step(envelope.to)
  }

  for id in 0..@ring.nodes {
    if @down.has(id) { continue }
    @nodes[id].tick(@now)
    @finish_step(id)
    @nodes[id].merge_in_background(@now)
    @audit.observe_merge(id, @nodes[id].replica.store.segments)
  }
}

fn Cluster.finish_step(edit self, id: NodeId) {
  @audit.observe_buffer(id, @nodes[id].replica.buffer)
  @audit.observe(id, @nodes[id].replica.store.segments)
  for envelope in take @nodes[id].take_outbox() { @network.send(@now, envelope) }
}
