// Whole clusters under faults. The audit checks every step of these runs. At the end of each, the
// cluster is healed, repaired and purged, and has to agree with a plain map of the writes.
import random
import ./entry { Version }
import ./node { time_limit }
import ./trial { Trial, random_ring, random_schedule, trial_with_session }

test "whatever fails, a later repair brings every owner the winning writes" (seed: Int) {
  set_time_limit(120s)
  var rng = random.new(seed)
  var trial = Trial(random_ring(edit rng), seed)
  for _ in 0..200 { trial.act(edit rng) }
  trial.expect_recovery()
}

// The proofs say nothing of a step that panics, or of whether the cluster ever gets anywhere.
test "any old message may come again, and no node panics or gets stuck" (seed: Int) {
  set_time_limit(120s)
  var rng = random.new(seed)
  var trial = Trial(Ring { nodes: 3, owners_per_key: rng.between(2, 3), keys: 4 }, seed)
  for _ in 0..100 {
    trial.act(edit rng)
    trial.overhear()
    for _ in 0..3 { trial.replay_one(edit rng) }
  }

  trial.expect_recovery()
}

test "any node may crash at any tick of a session, while writes go on" {
  var (trial, _) = trial_with_session(has_deletion: true)
  for tick in 0..each(0..10) { trial.write(tick % 3, 1, "during {tick}") }
  trial.cluster.crash(each(0..3))
  trial.cluster.wait(each(0, 15, time_limit + 1))
  trial.expect_recovery()
}

test "merging keeps up with writes, even while a session is stuck" {
  var trial = Trial(Ring { nodes: 2, owners_per_key: 2, keys: 180 }, 1)
  trial.write(0, 0, "pending")
  trial.cluster.crash(1)
  trial.cluster.start_repair(0, KeyRange { from: 0, to: 90 })
  for key in 0..180 { trial.write(0, key, "new") }

  segments = trial.cluster.nodes[0].replica.store.segments
  expect segments.size < 20 and segments.any(segment => segment.label is :pending(_))
  trial.expect_recovery()
}

// The node's repaired markers to which no owner objects.
fn purgeable(cluster: Cluster, id: NodeId) -> List<Version> {
  cluster.nodes[id].replica.store.repaired_markers(cluster.ring.all_keys())
    .filter(marker => cluster.nodes.all(node => node.replica.store.objection(marker) is none))
}

test "a purge takes every marker that can go, whatever old messages arrive" (seed: Int) {
  set_time_limit(120s)
  var rng = random.new(seed)
  var trial = Trial(Ring { nodes: 3, owners_per_key: rng.between(1, 3), keys: 6 }, seed)
  for _ in 0..8 {
    for _ in 0..15 { trial.act(edit rng) }
    trial.heal()
    id: NodeId = rng.below(3)
    due = purgeable(trial.cluster, id)
    trial.cluster.start_purge(id)
    trial.replay_half(edit rng)
    for _ in 0..10 {
      trial.cluster.wait(1)
      trial.overhear()
    }

    left = trial.cluster.nodes[id].replica.store.repaired_markers(trial.cluster.ring.all_keys())
    expect due.filter(marker => left.has(marker)) == []
  }
}

test "whatever fails, an arc is as repaired as it says, and the schedule alone finishes the job" (
  seed: Int,
) {
  set_time_limit(120s)
  var rng = random.new(seed)
  var trial = Trial(random_ring(edit rng), seed)
  trial.cluster.set_schedule(random_schedule(edit rng))
  for _ in 0..200 {
    match rng.below(100) {
      0..=1 => trial.cluster.set_schedule(random_schedule(edit rng))
      2..=3 => trial.cluster.isolate(rng.below(trial.cluster.ring.nodes))
      4..=9 => trial.heal()
      else => trial.act(edit rng)
    }

    trial.expect_repaired_as_reported()
  }

  // That's time for a session to fail, for the longest wait after that, and for two rounds.
  trial.heal()
  trial.cluster.wait(time_limit + 160 + 2 * 50)
  trial.expect_repaired_as_reported()
  trial.expect_winners()
  for node in trial.cluster.nodes {
    expect node.replica.buffer.is_empty()
    for segment in node.replica.store.segments {
      expect segment.label == :repaired
        and not segment.run.entries().any(entry => entry.is_marker())
    }
  }
}

// The markers that some node holds as repaired, and that no owner has yet to repair.
fn repaired_everywhere(cluster: Cluster) -> List<Version> {
  stores = cluster.nodes.map(node => node.replica.store)
  stores
    .flat_map(store => store.repaired_markers(cluster.ring.all_keys()))
    .filter(marker => stores.all(store => store.objection(marker) != :not_repaired))
}

test "within 50 ticks of healing, any schedule has purged what every owner had repaired" (
  seed: Int,
) {
  set_time_limit(120s)
  var rng = random.new(seed)
  var trial = Trial(random_ring(edit rng), seed)
  schedule = if rng.chance(0.5) {
    random_schedule(edit rng)
  } else {
    Schedule { interval: u32.max_value() }
  }

  for _ in 0..5 {
    // Markers pile up while it's off, and polls get stuck while it's on.
    if rng.chance(0.5) { trial.cluster.set_schedule(none) }
    for _ in 0..40 { trial.act(edit rng) }
    trial.cluster.set_schedule(schedule)
    for _ in 0..rng.below(10) { trial.act(edit rng) }

    trial.heal()
    due = repaired_everywhere(trial.cluster)
    trial.cluster.wait(50)
    for node in trial.cluster.nodes {
      entries = node.replica.store.segments.flat_map(segment => segment.run.entries())
      expect entries.filter(entry => due.has(entry.version())) == []
    }
  }
}

fn is_pending_anywhere(cluster: Cluster, id: SessionId) -> Bool {
  cluster.nodes.any(
    node => node.replica.joined.has(id)
      or node.replica.store.segments.any(segment => segment.label == :pending(id))
  )
}

test "a session may be cancelled at any tick before it commits, whichever node is down" {
  var (trial, id) = trial_with_session()
  trial.cluster.wait(each(0..6))
  trial.cluster.crash(each(0..3))
  expect trial.cluster.cancel(id) is none
  expect trial.cluster.cancel(id) == :over

  trial.heal()
  for _ in 0..15 {
    expect not is_pending_anywhere(trial.cluster, id)
    trial.cluster.wait(1)
  }

  expect trial.cluster.nodes[0].history[id].outcome == :failed(:cancelled)
  trial.expect_recovery()
}

test "a cancel takes no time, and sends nothing then or later" {
  var (trial, id) = trial_with_session()
  trial.cluster.crash(2)
  trial.cluster.wait(5)
  (now, sent) = (trial.cluster.now, trial.cluster.network.sent)
  expect trial.cluster.cancel(id) is none and trial.cluster.now == now

  trial.heal()
  trial.cluster.wait(time_limit)
  expect trial.cluster.network.sent == sent
}

test "a commit can't be cancelled, whether or not any owner has heard of it" {
  var (trial, id) = trial_with_session()
  trial.cluster.wait(6)
  trial.cluster.crash(each(0..3))
  trial.cluster.wait(each(0, 1))
  expect trial.cluster.cancel(id) == :committed and is_pending_anywhere(trial.cluster, id)

  trial.expect_recovery()
  expect trial.cluster.cancel(id) == :over
}

test "a cancelled session is never pending again, whatever fails or arrives late" (seed: Int) {
  set_time_limit(120s)
  var rng = random.new(seed), cancelled = List<SessionId>()
  var trial = Trial(random_ring(edit rng), seed)
  if rng.chance(0.5) { trial.cluster.set_schedule(random_schedule(edit rng)) }
  for _ in 0..100 {
    trial.act(edit rng)
    trial.overhear()
    trial.replay_one(edit rng)

    // This is one of a node's last two sessions, or its next.
    coordinator: NodeId = rng.below(trial.cluster.ring.nodes)
    number = trial.cluster.nodes[coordinator].history.size + rng.between(-1, 1)
    id = SessionId { coordinator, number }
    if rng.chance(0.5) and trial.cancel(id) { cancelled.push(id) }

    expect cancelled.filter(session => is_pending_anywhere(trial.cluster, session)) == []
    trial.expect_repaired_as_reported()
  }

  trial.cluster.set_schedule(none)
  trial.expect_recovery()
}
