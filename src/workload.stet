// Makes up a script of writes, repairs, merges, purges and crashes. As it's an ordinary script, a
// run that shows something odd can be saved, cut down and run again.
import cli
import random
import ./entry { NodeId }
import ./network { Delay, Percent }
import ./node { retry_interval, time_limit }
import ./ring { KeyRange, Ring }
import ./schedule { Interval }

pub data Workload {
  nodes: Size = 5,  // how many nodes there are
  owners: Size? = none,  // how many nodes own each key: 3 by default, or all if there are fewer
  keys: Int = 50,  // how many keys there are
  seed: Int = 1,  // the same seed gives the same run
  steps: Size = 200,  // how many commands to make up
  drop: Percent = 10,  // the percentage of messages that are lost
  duplicate: Percent = 5,  // the percentage of messages that arrive twice
  delay: Delay = 5,  // the most ticks that a message takes
  crashes: Percent = 2,  // the percentage of steps that crash a node
  schedule: Interval? = none,  // also repair on a schedule, with this many ticks between rounds
  heal: Bool = false,  // end by healing every fault, repairing everything and purging
  print_script: Bool = false,  // print the script, and don't run it
}

pub Workload is cli.Cli { schedule as "--schedule TICKS" }

pub fn Workload.script(self) -> Text {
  ring = Ring.checked(@nodes, @owners, @keys)
  var lines: List<Text> = [
    "cluster nodes={ring.nodes} owners={ring.owners_per_key} keys={ring.keys} seed={@seed}",
    "network drop={@drop} duplicate={@duplicate} delay={@delay}",
  ]
  if @schedule is some(interval) { lines.push("schedule every={interval}") }

  // The network draws from the same seed, so this takes a stream of its own.
  var rng = random.stream(@seed, 1), down = List<NodeId>()
  for step in 0..@steps {
    key = rng.below(ring.keys)
    id = ring.owners(key)[rng.below(ring.owners_per_key)]
    if down.find(id) is some(position) {
      down.remove(position)
      lines.push("restart n{id}")
    } else if rng.below(100) < @crashes {
      down.push(id)
      lines.push("crash n{id}")
    } else {
      lines.push(match rng.below(100) {
        0..=44 => "put {key} v{step} on n{id}"
        45..=59 => "delete {key} on n{id}"
        60..=69 => "repair {range_around(ring, key, edit rng)} on n{id}"
        70..=73 => "merge on n{id}"
        74..=77 => "purge on n{id}"
        else => "wait {rng.between(1, 20)}"
      })
    }
  }

  if @heal {
    if @schedule is not none { lines.push("schedule off") }
    lines.push("network")
    for id in down { lines.push("restart n{id}") }

    // By then every late message has arrived, and every session has ended on every owner.
    lines.push("wait {Int(@delay) + time_limit + 2 * retry_interval}")
    lines.append(["repair", "wait 10", "merge", "purge", "wait 10"])
  }

  lines.push("status")
  lines.join("\n") + "\n"
}

// The key's whole arc, or half the time just a part of it.
fn range_around(ring: Ring, key: Int, edit rng: random.Rng) -> KeyRange {
  arc = ring.arc_around(key)
  if rng.chance(0.5) { return arc }
  KeyRange { from: rng.between(arc.from, key), to: rng.between(key + 1, arc.to) }
}
