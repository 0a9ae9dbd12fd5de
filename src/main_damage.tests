// A sound cluster never breaks a rule, so these tests damage a disk to see the tool exit with 1.
import server/scenarios { CommandResult, run_command }
import ./cluster { Cluster, damage_disk, forge, wipe_disk }
import ./driver
import ./main { run_tool_on }
import ./message { Envelope }
import ./samples { value }
import ./script

// A cluster with two owners for every key, after these commands.
fn cluster_after(commands: [Str]) -> Cluster {
  parsed = script.parse("cluster nodes=2\n{commands.join("\n")}") catch _ { panic("a bad script") }
  var cluster = Cluster(parsed.ring, parsed.seed)
  for line in parsed.lines {
    _ = driver.perform(edit cluster, line.command) catch _ { panic("a rule was broken too early") }
  }

  cluster
}

// The command has to end the run, so that the `status` after it prints nothing.
fn expect_breach(damaged: Cluster, command: Str, breach: Str) {
  scenarios.run(() => run_tool_on(damaged), autostart: false, () => {
    expect run_command("run", input: "cluster nodes=2\n{command}\nstatus") == CommandResult {
      exit_code: 1,
      stderr: "repairsim: line 2: a rule was broken at {breach}\n",
    }
  })
}

test "a merge that mixes labels exits with 1" with scenarios {
  var cluster = cluster_after(["put 1 tea", "repair", "wait 10", "put 2 jam"])
  damage_disk(edit cluster, 0, :relabel(:repaired))
  expect_breach(cluster, "merge", "tick 12: on n0, key 2 was moved to another label by a merge")
}

test "a background merge that loses an entry exits with 1" with scenarios {
  var cluster = cluster_after(["put 0..4 tea"])
  damage_disk(edit cluster, 0, :lose(3))
  expect_breach(cluster, "wait 10", "tick 8: on n0, key 3 was lost")
}

test "data that's repaired too soon exits with 1, at its node's next step" with scenarios {
  command = each("wait 1", "put 2 jam", "repair", "purge", "crash n0", "restart n0")
  var cluster = cluster_after(["isolate n1", "put 1 tea"])
  if command == "restart n0" { cluster.crash(0) }
  damage_disk(edit cluster, 0, :relabel(:repaired))
  tick = if command is "wait 1" | "put 2 jam" { 2 } else { 1 }
  expect_breach(
    cluster,
    command,
    "tick {tick}: on n0, key 1 was labeled repaired before every owner had received it",
  )
}

test "a marker that goes while another owner has the value exits with 1" with scenarios {
  var cluster = cluster_after([
    "put 1 tea", "repair", "wait 10", "delete 1", "repair", "wait 10", "merge on n0",
  ])
  wipe_disk(edit cluster, 0)
  expect_breach(
    cluster,
    "wait 1",
    "tick 23: on n0, key 1 was purged while an owner still held an older value",
  )
}

test "a deleted value that comes back in a buffer exits with 1" with scenarios {
  var cluster = cluster_after(["put 1 v1", "delete 1", "repair", "wait 10", "purge", "wait 10"])
  wipe_disk(edit cluster, 1)
  forge(edit cluster, Envelope { from: 0, to: 1, message: :write(value(1, 1)) })
  expect_breach(
    cluster,
    "wait 1",
    "tick 23: on n1, key 1 was brought back after its marker was purged",
  )
}
