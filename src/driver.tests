// What an operator is told of each write, against a plain map of every key's latest stamp.
import random
import ./network { Faults }
import ./ring { Ring }
import ./schedule { Schedule }

// Anything but a write or a skew.
fn other_command(id: NodeId, edit rng: random.Rng) -> Command {
  match rng.below(16) {
    0 => :crash(id)
    1..=2 => :restart(id)
    3 => :isolate(id)
    4..=5 => :rejoin(id)
    6 => :network(Faults { drop: rng.below(60), duplicate: 20, delay: u32(rng.between(1, 20)) })
    7 => :network(Faults {})
    8..=9 => :repair(none, none)
    10 => :merge(none)
    11 => :purge(none)
    12 => :schedule(if rng.chance(0.5) { Schedule { interval: 10 } } else { none })
    else => :wait(rng.below(20))
  }
}

test "a write is warned of exactly when it loses to an earlier one, and never without a skew" (
  seed: Int,
  has_skews: Bool,
) {
  set_time_limit(120s)
  var rng = random.new(seed), latest = Map<Key, (Int, Int)>()
  ring = Ring { nodes: 4, owners_per_key: rng.between(1, 4), keys: 4 }
  var cluster = Cluster(ring, seed)
  for _ in 0..150 {
    key = rng.below(ring.keys)
    id = ring.owners(key)[rng.below(ring.owners_per_key)]
    if has_skews and rng.chance(0.1) {
      _ = perform(edit cluster, :skew(id, i32(rng.between(-100, 100))))
    }

    _ = perform(edit cluster, other_command(id, edit rng))
    if rng.chance(0.5) { continue }

    value: Text? = if rng.chance(0.5) { "tea" } else { none }
    output = perform(edit cluster, :write(KeyRange { from: key, to: key + 1 }, value, id))
    if cluster.down.has(id) {
      expect output == "Refused for keys {key}..{key + 1}: n{id} is down\n"
      continue
    }

    stamp = (cluster.nodes[id].replica.clock, Int(id))
    if latest.get(key) is some(rival) and rival > stamp {
      expect has_skews
      expect output
        == "Warning: the write to key {key} on n{id} loses to an earlier one with a later stamp\n"
    } else {
      expect output == ""
      latest[key] = stamp
    }
  }
}
