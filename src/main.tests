// These tests run the real main on a simulated machine. This file tests the command line, and has
// the helpers for the files main_*.tests, each of which tests one subject by scripts.
import server/scenarios { CommandResult, run_command, start_command }

pub fn with_tool(scene: fn()) {
  scenarios.run(main, autostart: false, files: [("in", "put 1 tea\nget 1\n")], scene)
}

pub fn expect_output(commands: [Str], expected: [Str]) {
  with_tool(() => {
    expect run_command("run", input: commands.join("\n"))
      == CommandResult { stdout: expected.join("\n") + "\n" }
  })
}

pub fn expect_in_output(commands: [Str], expected: Str) {
  with_tool(() => {
    result = run_command("run", input: commands.join("\n"))
    expect result.exit_code == 0 and result.stdout.contains(expected)
  })
}

// A script is checked against the ring that it describes, so its cluster has to have that ring.
pub fn run_tool_on(damaged: Cluster) -> u8 {
  run_tool((ring, seed) => if ring == damaged.ring { damaged } else { Cluster(ring, seed) })
}

test "a script comes from a file, and one that can't be used exits with 2" with scenarios {
  with_tool(() => {
    expect run_command("run in")
      == CommandResult { stdout: "Key 1: n0 has \"tea\", n1 has nothing, n2 has nothing\n" }
    expect run_command("run x")
      == CommandResult { exit_code: 2, stderr: "repairsim: \"x\": no such file or folder\n" }
    expect run_command("run", input: "status\ncrash n9") == CommandResult {
      exit_code: 2,
      stderr: "repairsim: line 2: expected a node from n0 to n2, not \"n9\"\n",
    }
  })
}

test "a reader that goes away ends the tool with 141" with scenarios {
  with_tool(() => {
    process = start_command("run in")
    process.close_output()
    expect process.wait_for_exit(1m) == 141
  })
}

fn expect_to_heal(options: Str) {
  with_tool(() => {
    result = run_command("simulate --heal --keys 10 --crashes 10 {options}")
    expect result.exit_code == 0 and not result.stdout.contains("Refused")
    for line in [" 0 undecided\n", "Backlog: 0 keys to repair\n", "Deletion markers: 0 of 0 "] {
      expect result.stdout.contains(line)
    }
  })
}

test "a simulation that heals leaves nothing to repair or purge" (seed: Int) with scenarios {
  expect_to_heal("--seed={seed}")
}

test "a scheduled simulation heals too" (seed: Int, interval: u8) with scenarios {
  expect_to_heal("--seed={seed} --schedule {Int(interval) + 1}")
}

test "a simulation's script runs again with the same result" with scenarios {
  with_tool(() => {
    printed = run_command("simulate --seed 7 --print-script").stdout
    expect run_command("run", input: printed) == run_command("simulate --seed 7")
    expect run_command("simulate --seed 8") != run_command("simulate --seed 7")
    expect run_command("simulate --nodes 2 --owners 3").exit_code == 2
  })
}

test "--schedule adds two lines to a simulation's script" with scenarios {
  with_tool(() => {
    plain = run_command("simulate --heal --print-script").stdout
    expect run_command("simulate --heal --print-script --schedule 40").stdout
      == plain
        .replace("delay=5\n", "delay=5\nschedule every=40\n")
        .replace("\nnetwork\n", "\nschedule off\nnetwork\n")
    expect run_command("simulate --schedule 40").stdout.contains("Schedule: every 40 ticks, ")
    for bad in [0, 4294967296] {
      expect run_command("simulate --schedule {bad}").exit_code == 2
    }
  })
}
