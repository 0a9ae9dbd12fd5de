// Whole clusters under faults. The audit checks every step of these runs. At the end of each, the
// cluster is healed, repaired and purged, and has to agree with a plain map of the writes.
import random
import ./entry { Version }
import ./network { Faults, in_flight }
import ./node { time_limit }
import ./segment { Label }

// A cluster, the write that should win for each key, and every write with the tick that accepted
// it.
type Trial { cluster: Cluster, winners: Map<Key, Entry> = Map(), writes: List<(Entry, Int)> = [] }

fn Trial.write(edit self, id: NodeId, key: Key, value: Text?) {
  entry = @cluster.write(id, key, value)
  @writes.push((entry, @cluster.now))
  if @winners.get(key) is some(rival)
      and (rival.stamp.time, rival.stamp.writer) > (entry.stamp.time, id) {
    return
  }

  @winners[key] = Entry { key, stamp: entry.stamp, value }
}

fn Trial.heal(edit self) {
  @cluster.set_faults(Faults {})
  for id in 0..@cluster.ring.nodes {
    @cluster.rejoin(id)
    @cluster.restart(id)
  }
}

fn Trial.expect_recovery(edit self) {
  ring = @cluster.ring
  @heal()
  @cluster.wait(time_limit)

  for arc in ring.split(ring.all_keys()) { @cluster.start_repair(ring.owners(arc.from)[0], arc) }
  @cluster.wait(10)
  for node in @cluster.nodes {
    expect node.replica.joined.is_empty()
    expect node.replica.store.segments.all(segment => segment.label == :repaired)
    for _, record in node.history { expect record.outcome is not none }
  }

  for id in 0..ring.nodes {
    @cluster.merge_all(id)
    @cluster.start_purge(id)
  }

  @cluster.wait(10)
  for id, node in @cluster.nodes {
    live =
      @winners.values().filter(entry => entry.value is not none and ring.owners(entry.key).has(id))
    expect node.replica.store.segments.flat_map(segment => segment.run.entries())
      == live.sorted_by(entry => entry.key)
  }

  @expect_winners()
}

fn Trial.expect_winners(self) {
  for key in 0..@cluster.ring.keys {
    for owner in @cluster.ring.owners(key) {
      expect @cluster.nodes[owner].replica.read(key) == @winners.get(key)?.value
    }
  }
}

// Does one random thing to a random owner of a random key. With so few keys, they often collide.
fn Trial.act(edit self, edit rng: random.Rng) {
  ring = @cluster.ring
  key = rng.below(ring.keys)
  id = ring.owners(key)[rng.below(ring.owners_per_key)]
  if @cluster.down.has(id) { return @cluster.restart(id) }

  match rng.below(26) {
    0..=3 => @write(id, key, "v{@cluster.now}")
    4..=6 => @write(id, key, none)
    7..=9 => @cluster.start_repair(id, ring.split(KeyRange { from: key, to: ring.keys })[0])
    10 => @cluster.crash(id)
    11 => @cluster.skews[id] = i32(rng.between(-50, 50))
    // A short spell of long delays leaves stragglers that arrive several sessions later.
    12 => @cluster.set_faults(Faults { drop: 10, duplicate: 50, delay: 150 })
    13..=15 => @cluster.set_faults(Faults { drop: rng.below(30), duplicate: 20, delay: 2 })
    16..=17 => @cluster.merge_all(id)
    18..=20 => @cluster.start_purge(id)
    else => @cluster.wait(rng.below(15))
  }
}

fn random_ring(edit rng: random.Rng) -> Ring {
  nodes = rng.between(1, 4)
  Ring { nodes, owners_per_key: rng.between(1, nodes), keys: rng.between(nodes, 6) }
}

test "whatever fails, a later repair brings every owner the winning writes" (seed: Int) {
  set_time_limit(120s)
  var rng = random.new(seed)
  var trial = Trial { cluster: Cluster(random_ring(edit rng), seed) }
  for _ in 0..200 { trial.act(edit rng) }
  trial.expect_recovery()
}

// The proofs say nothing of a step that panics, or of whether the cluster ever gets anywhere.
test "any old message may come again, and no node panics or gets stuck" (seed: Int) {
  set_time_limit(120s)
  var rng = random.new(seed), overheard = List<Envelope>()
  var trial = Trial {
    cluster: Cluster(Ring { nodes: 3, owners_per_key: rng.between(2, 3), keys: 4 }, seed),
  }

  for _ in 0..100 {
    trial.act(edit rng)
    overheard.append(in_flight(trial.cluster.network))
    for _ in 0..3 {
      if rng.choice(overheard) is some(envelope) {
        trial.cluster.network.send(trial.cluster.now, envelope)
      }
    }
  }

  trial.expect_recovery()
}

// The node's repaired markers to which no owner objects.
fn purgeable(cluster: Cluster, id: NodeId) -> List<Version> {
  cluster.nodes[id].replica.store.repaired_markers(cluster.ring.all_keys())
    .filter(marker => cluster.nodes.all(node => node.replica.store.objection(marker) is none))
}

test "a purge takes every marker that can go, whatever old messages arrive" (seed: Int) {
  set_time_limit(120s)
  var rng = random.new(seed), overheard = List<Envelope>()
  var trial = Trial {
    cluster: Cluster(Ring { nodes: 3, owners_per_key: rng.between(1, 3), keys: 6 }, seed),
  }

  for _ in 0..8 {
    for _ in 0..15 { trial.act(edit rng) }
    trial.heal()
    id: NodeId = rng.below(3)
    due = purgeable(trial.cluster, id)
    trial.cluster.start_purge(id)
    for envelope in overheard {
      if rng.chance(0.5) { trial.cluster.network.send(trial.cluster.now, envelope) }
    }

    for _ in 0..10 {
      trial.cluster.wait(1)
      overheard.append(in_flight(trial.cluster.network))
    }

    left = trial.cluster.nodes[id].replica.store.repaired_markers(trial.cluster.ring.all_keys())
    expect due.filter(marker => left.has(marker)) == []
  }
}

test "any node may crash at any tick of a session, while writes go on" {
  var trial = Trial { cluster: Cluster(Ring { nodes: 3, owners_per_key: 3, keys: 9 }, 1) }
  trial.cluster.set_faults(Faults { drop: 100 })
  for id in 0..3 { trial.write(id, id, "only on n{id}") }
  trial.write(1, 0, none)
  trial.cluster.set_faults(Faults {})

  trial.cluster.start_repair(0, KeyRange { from: 0, to: 3 })
  for tick in 0..each(0..10) { trial.write(tick % 3, 1, "during {tick}") }
  trial.cluster.crash(each(0..3))
  trial.cluster.wait(each(0, 15, time_limit + 1))
  trial.expect_recovery()
}

test "merging keeps up with writes, even while a session is stuck" {
  var trial = Trial { cluster: Cluster(Ring { nodes: 2, owners_per_key: 2, keys: 180 }, 1) }
  trial.write(0, 0, "pending")
  trial.cluster.crash(1)
  trial.cluster.start_repair(0, KeyRange { from: 0, to: 90 })
  for key in 0..180 { trial.write(0, key, "new") }

  segments = trial.cluster.nodes[0].replica.store.segments
  expect segments.size < 20 and segments.any(segment => segment.label is :pending(_))
  trial.expect_recovery()
}

fn random_schedule(edit rng: random.Rng) -> Schedule {
  Schedule { interval: u32(rng.between(1, 40)), piece_size: u32(rng.between(1, 3)) }
}

// Each owner's disk has every write that the report vouches for, or a later one. If it has
// neither, a deletion has to have been purged, and to have left no older value.
fn Trial.expect_repaired_as_reported(self) {
  for (entry, accepted) in @writes {
    owners = @cluster.ring.owners(entry.key)
    as_of = @cluster.nodes[owners[0]].rounds.repaired_as_of else continue
    if accepted > as_of { continue }
    for owner in owners {
      newest = @cluster.nodes[owner].replica.store.newest(entry.key)
      if newest is some(own) and own.covers(entry) { continue }
      expect newest?.value is none
      expect @writes.any(((other, _)) => other.is_marker() and other.covers(entry))
    }
  }
}

test "whatever fails, an arc is as repaired as it says, and the schedule alone finishes the job" (
  seed: Int,
) {
  set_time_limit(120s)
  var rng = random.new(seed)
  var trial = Trial { cluster: Cluster(random_ring(edit rng), seed) }
  trial.cluster.set_schedule(random_schedule(edit rng))
  for _ in 0..200 {
    match rng.below(100) {
      0..=1 => trial.cluster.set_schedule(random_schedule(edit rng))
      2..=3 => trial.cluster.isolate(rng.below(trial.cluster.ring.nodes))
      4..=9 => trial.heal()
      else => trial.act(edit rng)
    }

    trial.expect_repaired_as_reported()
  }

  // That's time for a session to fail, for the longest wait after that, and for two rounds.
  trial.heal()
  trial.cluster.wait(time_limit + 160 + 2 * 50)
  trial.expect_repaired_as_reported()
  trial.expect_winners()
  for node in trial.cluster.nodes {
    expect node.replica.buffer.is_empty()
    for segment in node.replica.store.segments {
      expect segment.label == :repaired
        and not segment.run.entries().any(entry => entry.is_marker())
    }
  }
}

// The markers that some node holds as repaired, and that no owner has yet to repair.
fn repaired_everywhere(cluster: Cluster) -> List<Version> {
  stores = cluster.nodes.map(node => node.replica.store)
  stores
    .flat_map(store => store.repaired_markers(cluster.ring.all_keys()))
    .filter(marker => stores.all(store => store.objection(marker) != :not_repaired))
}

test "within 50 ticks of healing, any schedule has purged what every owner had repaired" (
  seed: Int,
) {
  set_time_limit(120s)
  var rng = random.new(seed)
  var trial = Trial { cluster: Cluster(random_ring(edit rng), seed) }
  schedule = if rng.chance(0.5) {
    random_schedule(edit rng)
  } else {
    Schedule { interval: u32.max_value() }
  }

  for _ in 0..5 {
    // Markers pile up while it's off, and polls get stuck while it's on.
    if rng.chance(0.5) { trial.cluster.set_schedule(none) }
    for _ in 0..40 { trial.act(edit rng) }
    trial.cluster.set_schedule(schedule)
    for _ in 0..rng.below(10) { trial.act(edit rng) }

    trial.heal()
    due = repaired_everywhere(trial.cluster)
    trial.cluster.wait(50)
    for node in trial.cluster.nodes {
      entries = node.replica.store.segments.flat_map(segment => segment.run.entries())
      expect entries.filter(entry => due.has(entry.version())) == []
    }
  }
}

// Each node has a write that the others lack, so this session takes all six hops to commit.
fn trial_with_session() -> (Trial, SessionId) {
  var trial = Trial { cluster: Cluster(Ring { nodes: 3, owners_per_key: 3, keys: 9 }, 1) }
  trial.cluster.set_faults(Faults { drop: 100 })
  for id in 0..3 { trial.write(id, id, "only on n{id}") }
  trial.cluster.set_faults(Faults {})
  trial.cluster.start_repair(0, KeyRange { from: 0, to: 3 })
  (trial, SessionId { coordinator: 0, number: 1 })
}

fn is_pending_anywhere(cluster: Cluster, id: SessionId) -> Bool {
  cluster.nodes.any(
    node => node.replica.joined.has(id)
      or node.replica.store.segments.any(segment => segment.label == :pending(id))
  )
}

test "a session may be cancelled at any tick before it commits, whichever node is down" {
  var (trial, id) = trial_with_session()
  trial.cluster.wait(each(0..6))
  trial.cluster.crash(each(0..3))
  expect trial.cluster.cancel(id) is none
  expect trial.cluster.cancel(id) == :over

  trial.heal()
  for _ in 0..15 {
    expect not is_pending_anywhere(trial.cluster, id)
    trial.cluster.wait(1)
  }

  expect trial.cluster.nodes[0].history[id].outcome == :failed(:cancelled)
  trial.expect_recovery()
}

test "a cancel takes no time, and sends nothing then or later" {
  var (trial, id) = trial_with_session()
  trial.cluster.crash(2)
  trial.cluster.wait(5)
  (now, sent) = (trial.cluster.now, trial.cluster.network.sent)
  expect trial.cluster.cancel(id) is none and trial.cluster.now == now

  trial.heal()
  trial.cluster.wait(time_limit)
  expect trial.cluster.network.sent == sent
}

test "a commit can't be cancelled, whether or not any owner has heard of it" {
  var (trial, id) = trial_with_session()
  trial.cluster.wait(6)
  trial.cluster.crash(each(0..3))
  trial.cluster.wait(each(0, 1))
  expect trial.cluster.cancel(id) == :committed and is_pending_anywhere(trial.cluster, id)

  trial.expect_recovery()
  expect trial.cluster.cancel(id) == :over
}

fn labeled_entries(node: Node) -> List<(Label, Entry)> {
  node.replica.store.segments.flat_map(
    segment => segment.run.entries().map(entry => (segment.label, entry))
  )
}

// Returns whether it worked. Only then may any labels or outcome change, and only that session's.
fn Trial.cancel(edit self, id: SessionId) -> Bool {
  before = @cluster.nodes
  is_cancelled = @cluster.cancel(id) is none
  for was in before {
    node = @cluster.nodes[was.id]
    var entries = labeled_entries(was), history = copy was.history
    if is_cancelled {
      for edit entry in entries {
        if entry.0 == :pending(id) { entry.0 = :unrepaired }
      }

      if edit history.get(id) is some(record) and record.outcome is none {
        record.outcome = :failed(:cancelled)
      }
    }

    expect labeled_entries(node) == entries and node.history == history
    expect node.replica.buffer == was.replica.buffer
  }

  is_cancelled
}

test "a cancelled session is never pending again, whatever fails or arrives late" (seed: Int) {
  set_time_limit(120s)
  var rng = random.new(seed), overheard = List<Envelope>(), cancelled = List<SessionId>()
  var trial = Trial { cluster: Cluster(random_ring(edit rng), seed) }
  if rng.chance(0.5) { trial.cluster.set_schedule(random_schedule(edit rng)) }
  for _ in 0..100 {
    trial.act(edit rng)
    overheard.append(in_flight(trial.cluster.network))
    if rng.choice(overheard) is some(envelope) {
      trial.cluster.network.send(trial.cluster.now, envelope)
    }

    // This is one of a node's last two sessions, or its next.
    coordinator: NodeId = rng.below(trial.cluster.ring.nodes)
    number = trial.cluster.nodes[coordinator].history.size + rng.between(-1, 1)
    id = SessionId { coordinator, number }
    if rng.chance(0.5) and trial.cancel(id) { cancelled.push(id) }

    expect cancelled.filter(session => is_pending_anywhere(trial.cluster, session)) == []
    trial.expect_repaired_as_reported()
  }

  trial.cluster.set_schedule(none)
  trial.expect_recovery()
}
