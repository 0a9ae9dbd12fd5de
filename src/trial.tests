// A cluster under test, with a plain record of what was written to it. src/cluster.tests uses this.
import random
import ./cluster { Cluster, forge }
import ./entry { Entry, Key, NodeId }
import ./message { Envelope }
import ./network { Faults, in_flight }
import ./node { Node, time_limit }
import ./ring { KeyRange, Ring }
import ./schedule { Schedule }
import ./segment { Label, SessionId }

pub type Trial {
  pub cluster: Cluster,
  // The write that should win for each key.
  winners: Map<Key, Entry> = Map(),
  // Every write, with the tick that accepted it.
  writes: List<(Entry, Int)> = [],
  // Old messages, which a test can have the network deliver again.
  overheard: List<Envelope> = [],
}

pub fn Trial.new(ring: Ring, seed: Int) -> Trial { Trial { cluster: Cluster(ring, seed) } }

pub fn random_ring(edit rng: random.Rng) -> Ring {
  nodes = rng.between(1, 4)
  Ring { nodes, owners_per_key: rng.between(1, nodes), keys: rng.between(nodes, 6) }
}

pub fn random_schedule(edit rng: random.Rng) -> Schedule {
  Schedule { interval: u32(rng.between(1, 40)), piece_size: u32(rng.between(1, 3)) }
}

// Each node has a write that the others lack, so this session takes all six hops to commit. With
// `has_deletion`, n1 alone has also deleted the key that n0 wrote.
pub fn trial_with_session(has_deletion: Bool = false) -> (Trial, SessionId) {
  var trial = Trial(Ring { nodes: 3, owners_per_key: 3, keys: 9 }, 1)
  trial.cluster.set_faults(Faults { drop: 100 })
  for id in 0..3 { trial.write(id, id, "only on n{id}") }
  if has_deletion { trial.write(1, 0, none) }
  trial.cluster.set_faults(Faults {})
  trial.cluster.start_repair(0, KeyRange { from: 0, to: 3 })
  (trial, SessionId { coordinator: 0, number: 1 })
}

pub fn Trial.write(edit self, id: NodeId, key: Key, value: Text?) {
  entry = @cluster.write(id, key, value)
  @writes.push((entry, @cluster.now))
  if @winners.get(key) is some(rival)
      and (rival.stamp.time, rival.stamp.writer) > (entry.stamp.time, id) {
    return
  }

  @winners[key] = Entry { key, stamp: entry.stamp, value }
}

// Does one random thing to a random owner of a random key. With so few keys, they often collide.
pub fn Trial.act(edit self, edit rng: random.Rng) {
  ring = @cluster.ring
  key = rng.below(ring.keys)
  id = ring.owners(key)[rng.below(ring.owners_per_key)]
  if @cluster.down.has(id) { return @cluster.restart(id) }

  match rng.below(26) {
    0..=3 => @write(id, key, "v{@cluster.now}")
    4..=6 => @write(id, key, none)
    7..=9 => @cluster.start_repair(id, ring.split(KeyRange { from: key, to: ring.keys })[0])
    10 => @cluster.crash(id)
    11 => @cluster.skews[id] = i32(rng.between(-50, 50))
    // A short spell of long delays leaves stragglers that arrive several sessions later.
    12 => @cluster.set_faults(Faults { drop: 10, duplicate: 50, delay: 150 })
    13..=15 => @cluster.set_faults(Faults { drop: rng.below(30), duplicate: 20, delay: 2 })
    16..=17 => @cluster.merge_all(id)
    18..=20 => @cluster.start_purge(id)
    else => @cluster.wait(rng.below(15))
  }
}

// Returns whether it worked. Only then may any labels or outcome change, and only that session's.
pub fn Trial.cancel(edit self, id: SessionId) -> Bool {
  before = @cluster.nodes
  is_cancelled = @cluster.cancel(id) is none
  for was in before {
    node = @cluster.nodes[was.id]
    var entries = labeled_entries(was), history = copy was.history
    if is_cancelled {
      for edit entry in entries {
        if entry.0 == :pending(id) { entry.0 = :unrepaired }
      }

      if edit history.get(id) is some(record) and record.outcome is none {
        record.outcome = :failed(:cancelled)
      }
    }

    expect labeled_entries(node) == entries and node.history == history
    expect node.replica.buffer == was.replica.buffer
  }

  is_cancelled
}

fn labeled_entries(node: Node) -> List<(Label, Entry)> {
  node.replica.store.segments.flat_map(
    segment => segment.run.entries().map(entry => (segment.label, entry))
  )
}

// Remembers the messages that are on their way.
pub fn Trial.overhear(edit self) { @overheard.append(in_flight(@cluster.network)) }

// Sends one overheard message again, if there are any.
pub fn Trial.replay_one(edit self, edit rng: random.Rng) {
  if rng.choice(@overheard) is some(envelope) { forge(edit @cluster, envelope) }
}

// Gives each overheard message an even chance of being sent again.
pub fn Trial.replay_half(edit self, edit rng: random.Rng) {
  for envelope in @overheard {
    if rng.chance(0.5) { forge(edit @cluster, envelope) }
  }
}

pub fn Trial.heal(edit self) {
  @cluster.set_faults(Faults {})
  for id in 0..@cluster.ring.nodes {
    @cluster.rejoin(id)
    @cluster.restart(id)
  }
}

pub fn Trial.expect_recovery(edit self) {
  ring = @cluster.ring
  @heal()
  @cluster.wait(time_limit)

  for arc in ring.split(ring.all_keys()) { @cluster.start_repair(ring.owners(arc.from)[0], arc) }
  @cluster.wait(10)
  for node in @cluster.nodes {
    expect node.replica.joined.is_empty()
    expect node.replica.store.segments.all(segment => segment.label == :repaired)
    for _, record in node.history { expect record.outcome is not none }
  }

  for id in 0..ring.nodes {
    @cluster.merge_all(id)
    @cluster.start_purge(id)
  }

  @cluster.wait(10)
  for id, node in @cluster.nodes {
    live =
      @winners.values().filter(entry => entry.value is not none and ring.owners(entry.key).has(id))
    expect node.replica.store.segments.flat_map(segment => segment.run.entries())
      == live.sorted_by(entry => entry.key)
  }

  @expect_winners()
}

pub fn Trial.expect_winners(self) {
  for key in 0..@cluster.ring.keys {
    for owner in @cluster.ring.owners(key) {
      expect @cluster.nodes[owner].replica.read(key) == @winners.get(key)?.value
    }
  }
}

// Each owner's disk has every write that the report vouches for, or a later one. If it has
// neither, a deletion has to have been purged, and to have left no older value.
pub fn Trial.expect_repaired_as_reported(self) {
  for (entry, accepted) in @writes {
    owners = @cluster.ring.owners(entry.key)
    as_of = @cluster.nodes[owners[0]].rounds.repaired_as_of else continue
    if accepted > as_of { continue }
    for owner in owners {
      newest = @cluster.nodes[owner].replica.store.newest(entry.key)
      if newest is some(own) and own.covers(entry) { continue }
      expect newest?.value is none
      expect @writes.any(((other, _)) => other.is_marker() and other.covers(entry))
    }
  }
}
