// repairsim: drives a simulated cluster that repairs only what's new.
import cli
import io
import system
import ./cluster { Cluster }
import ./driver
import ./ring { Ring }
import ./script
import ./workload { Workload }

// Simulates storage replicas that repair only what's new.
type Options =
  | run(script: cli.File?)  // run a script, from a file or standard input
  | simulate(Workload)      // make up a script with faults, and run it

Options is cli.Cli

const rule_broken: u8 = 1
const bad_input: u8 = 2
const output_lost: u8 = 3

type Stop { exit_code: u8, message: Text }

fn read_script(file: cli.File?) -> Text fails Stop {
  bytes = io.reader_or_stdin(file?.path()).read_all() catch e {
    fail Stop { exit_code: bad_input, message: "{e}" }
  }

  bytes.into_text() else fail Stop { exit_code: bad_input, message: "the script isn't UTF-8" }
}

fn make_up_script(workload: Workload) -> Text fails Stop {
  workload.script() catch bad {
    fail Stop { exit_code: bad_input, message: "{bad.text} (see --help)" }
  }
}

// The whole script is read first, so one with a mistake prints nothing.
fn run_script(text: Str, new_cluster: fn(Ring, Int) -> Cluster) fails Stop {
  parsed = script.parse(text) catch bad {
    fail Stop { exit_code: bad_input, message: "line {bad.number}: {bad.problem}" }
  }

  var cluster = new_cluster(parsed.ring, parsed.seed)
  for line in parsed.lines {
    output = driver.perform(edit cluster, line.command) catch violation {
      what = "on n{violation.node}, key {violation.key} was {violation.breach.text}"
      fail Stop {
        exit_code: rule_broken,
        message: "line {line.number}: a rule was broken at tick {cluster.now}: {what}",
      }
    }

    if not output.is_empty() { print(output) }
  }
}

fn print(text: Str) fails Stop {
  io.with_stdout(add => add(text)) catch e {
    fail Stop { exit_code: output_lost, message: "the output is incomplete: {e.text()}" }
  }
}

fn carry_out(options: Options, new_cluster: fn(Ring, Int) -> Cluster) fails Stop {
  match options {
    :run(file) => run_script(read_script(file), new_cluster)
    :simulate(workload) if workload.print_script => print(make_up_script(workload))
    :simulate(workload) => run_script(make_up_script(workload), new_cluster)
  }
}

fn exit_code_of(work: fn() fails Stop) -> u8 {
  work() catch stop {
    return io.report(stop.exit_code, "repairsim: {system.unquoted_line(stop.message)}")
  }

  0
}

// Tests pass a damaged cluster, since a sound one never breaks a rule.
fn run_tool(new_cluster: fn(Ring, Int) -> Cluster) -> u8 {
  // The help goes through `print` too, which notices lost output.
  options = cli.read<Options>("repairsim", prints_help: false) catch e {
    if e.reason != :help { return cli.report(e) }
    return exit_code_of(() => print(e.help.map(line => "{line}\n").join("")))
  }

  exit_code_of(() => carry_out(options, new_cluster))
}

fn main() -> u8 { run_tool(Cluster.new) }
