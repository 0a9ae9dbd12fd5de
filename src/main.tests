// These tests run the real main on a simulated machine. This file tests the command line, and has
// the helpers for the files main_*.tests, each of which tests one subject by scripts.
import server/scenarios { CommandResult, run_command, start_command }

pub fn with_tool(scene: fn()) {
  scenarios.run(main, autostart: false, files: [("in", "put 1 tea\nget 1\n")], scene)
}

pub fn expect_output(commands: [Str], expected: [Str]) {
  with_tool(() => {
    expect run_command("run", input: commands.join("\n"))
      == CommandResult { stdout: expected.join("\n") + "\n" }
  })
}

pub fn expect_in_output(commands: [Str], expected: Str) {
  with_tool(() => {
    result = run_command("run", input: commands.join("\n"))
    expect result.exit_code == 0 and result.stdout.contains(expected)
  })
}

// A script is checked against the ring that it describes, so its cluster has to have that ring.
pub fn run_tool_on(damaged: Cluster) -> u8 {
  run_tool((ring, seed) => if ring == damaged.ring { damaged } else { Cluster(ring, seed) })
}

const readme: [u8] = embed "../README.md"

// The indented lines of README.md that lie between two texts.
fn shown_between(start: Str, end: Str) -> List<Text> {
  rest = readme.cut_bytes(start).1 else panic("README.md has lost its example")
  rest.cut_bytes(end).0.utf8_lossy().lines().filter_map(line => Text(try line.strip_prefix("    ")))
}

test "the script in README.md prints just what README.md shows" with scenarios {
  expect_output(
    shown_between("<<'END'", "    END"),
    shown_between("This is all that it prints:", "The second session"),
  )
}

test "a script comes from a file, and one that can't be used exits with 2" with scenarios {
  with_tool(() => {
    expect run_command("run in")
      == CommandResult { stdout: "Key 1: n0 has \"tea\", n1 has nothing, n2 has nothing\n" }
    expect run_command("run x")
      == CommandResult { exit_code: 2, stderr: "repairsim: \"x\": no such file or folder\n" }
    expect run_command("run", input: "status\ncrash n9") == CommandResult {
      exit_code: 2,
      stderr: "repairsim: line 2: expected a node from n0 to n2, not \"n9\"\n",
    }
  })
}

test "a script in a folder may have comments and blank lines" with scenarios {
  text = """
    # A crash loses a buffered copy, and a repair brings it back.

    put 7 tea
    wait 1
    crash n1
    restart n1
    get 7
    repair 7
    wait 10
    get 7
    sessions

    """
  stdout = """
    Key 7: n0 has "tea", n1 has nothing, n2 has "tea"
    Key 7: n0 has "tea", n1 has "tea", n2 has "tea"
    Sessions: 1 committed, 0 failed, 0 undecided
      session  keys  started  outcome
      n0#1     7..8  2        committed: compared 1 key, delivered 1

    """
  scenarios.run(main, autostart: false, files: [("scripts/lost-copy.txt", text)], () => {
    expect run_command("run scripts/lost-copy.txt") == CommandResult { stdout }
  })
}

test "more owners than nodes exits with 2, in a script or in the options" with scenarios {
  problem = "a cluster needs 1 <= owners <= nodes <= keys"
  with_tool(() => {
    expect run_command("run", input: "cluster nodes=2 owners=3\nstatus\n")
      == CommandResult { exit_code: 2, stderr: "repairsim: line 1: {problem}\n" }
    expect run_command("simulate --nodes 2 --owners 3")
      == CommandResult { exit_code: 2, stderr: "repairsim: {problem} (see --help)\n" }
  })
}

test "a reader that goes away ends the tool with 141" with scenarios {
  with_tool(() => {
    process = start_command("run in")
    process.close_output()
    expect process.wait_for_exit(1m) == 141
  })
}

fn expect_to_heal(options: Str) {
  with_tool(() => {
    result = run_command("simulate --heal --keys 10 --crashes 10 {options}")
    expect result.exit_code == 0 and not result.stdout.contains("Refused")
    for line in [" 0 undecided\n", "Backlog: 0 keys to repair\n", "Deletion markers: 0 of 0 "] {
      expect result.stdout.contains(line)
    }
  })
}

test "a simulation that heals leaves nothing to repair or purge" (seed: Int) with scenarios {
  expect_to_heal("--seed={seed}")
}

test "a scheduled simulation heals too" (seed: Int, interval: u8) with scenarios {
  expect_to_heal("--seed={seed} --schedule {Int(interval) + 1}")
}

test "a simulation's script runs again with the same result" with scenarios {
  with_tool(() => {
    printed = run_command("simulate --seed 7 --print-script").stdout
    expect run_command("run", input: printed) == run_command("simulate --seed 7")
    expect run_command("simulate --seed 8") != run_command("simulate --seed 7")
    expect run_command("simulate --nodes 2 --owners 3").exit_code == 2
  })
}

test "a simulation of no steps has just its setup and its healing" with scenarios {
  stdout = """
    cluster nodes=2 owners=2 keys=8 seed=1
    network drop=10 duplicate=5 delay=5
    schedule every=40
    schedule off
    network
    wait 225
    repair
    wait 10
    merge
    purge
    wait 10
    status

    """
  with_tool(() => {
    expect run_command("simulate --nodes 2 --keys 8 --steps 0 --schedule 40 --heal --print-script")
      == CommandResult { stdout }
  })
}

test "--schedule adds two lines to a simulation's script" with scenarios {
  with_tool(() => {
    plain = run_command("simulate --heal --print-script").stdout
    expect run_command("simulate --heal --print-script --schedule 40").stdout
      == plain
        .replace("delay=5\n", "delay=5\nschedule every=40\n")
        .replace("\nnetwork\n", "\nschedule off\nnetwork\n")
    expect run_command("simulate --schedule 40").stdout.contains("Schedule: every 40 ticks, ")
    for bad in [0, 4294967296] {
      expect run_command("simulate --schedule {bad}").exit_code == 2
    }
  })
}
