// Reads a script, which has one command on each line. README.md lists the commands.
import ./entry { Key, NodeId }
import ./network { Delay, Faults, Percent }
import ./ring { KeyRange, Ring }
import ./schedule { Interval, PieceSize, Schedule }
import ./segment { SessionId }

pub type View = status | sessions | backlog | markers | segments | schedule

pub type Command =
  | write(keys: KeyRange, value: Text?, on: NodeId?)  // With no value, it deletes.
  | get(keys: KeyRange)
  | repair(keys: KeyRange?, on: NodeId?)
  | cancel(name: Text, id: SessionId?)  // A number that no session could reach has no id.
  | merge(on: NodeId?)
  | purge(on: NodeId?)
  | schedule(Schedule?)  // With none, it ends the schedule.
  | crash(NodeId)
  | restart(NodeId)
  | isolate(NodeId)
  | rejoin(NodeId)
  | skew(NodeId, i32)
  | network(Faults)
  | wait(Int)
  | show(View)
  | show_all_sessions

pub data Line { number: Int, command: Command }

pub data Script {
  ring: Ring = Ring { nodes: 3, owners_per_key: 3, keys: 100 },
  seed: Int = 1,
  lines: List<Line> = [],
}

pub data BadLine { number: Int, problem: Text }

type Problem { text: Text }

pub fn parse(text: Str) -> Script fails BadLine {
  var script = Script {}, is_first = true
  for index, line in text.lines() {
    words = line.words().list()
    if words.is_empty() or words[0].starts_with("#") { continue }
    add_line(edit script, index + 1, words, is_first) catch problem {
      fail BadLine { number: index + 1, problem: problem.text }
    }

    is_first = false
  }

  script
}

fn add_line(edit script: Script, number: Int, words: [Str], is_first: Bool) {
  if words.first() != "cluster" {
    return script.lines.push(Line { number, command: parse_command(script.ring, words) })
  }

  if not is_first { fail Problem { text: "cluster has to be the first command" } }
  given = parse_settings(words[1..], ["nodes", "owners", "keys", "seed"])
  nodes = given.get("nodes") else script.ring.nodes
  owners = given.get("owners") else min(script.ring.owners_per_key, nodes)
  keys = given.get("keys") else script.ring.keys
  if not (1 <= owners <= nodes <= keys) {
    fail Problem { text: "a cluster needs 1 <= owners <= nodes <= keys" }
  }

  if Size.of(nodes) is none { fail Problem { text: "that many nodes can't fit in memory" } }

  script.ring = Ring { nodes, owners_per_key: owners, keys }
  script.seed = given.get("seed") else script.seed
}

fn parse_command(ring: Ring, all_words: [Str]) -> Command {
  has_node = all_words.size > 2 and all_words[all_words.size - 2] == "on"
  on: NodeId? = if has_node { parse_node(ring, all_words[all_words.size - 1]) } else { none }
  match if has_node { all_words[..all_words.size - 2] } else { all_words } {
    ["put", keys, value] => return :write(parse_keys(ring, keys), value, on)
    ["delete", keys] => return :write(parse_keys(ring, keys), none, on)
    ["repair"] => return :repair(none, on)
    ["repair", keys] => return :repair(parse_keys(ring, keys), on)
    ["merge"] => return :merge(on)
    ["purge"] => return :purge(on)
    else => {}
  }

  match all_words {
    ["get", keys] => :get(parse_keys(ring, keys))
    ["cancel", session] => parse_cancel(ring, session)
    ["crash", node] => :crash(parse_node(ring, node))
    ["restart", node] => :restart(parse_node(ring, node))
    ["isolate", node] => :isolate(parse_node(ring, node))
    ["rejoin", node] => :rejoin(parse_node(ring, node))
    ["skew", node, ticks] =>
      :skew(parse_node(ring, node), i32(parse_number(ticks, i32.min_value(), i32.max_value())))
    ["network", ..] => :network(parse_faults(all_words[1..]))
    ["wait", ticks] => :wait(parse_number(ticks, 0, Int.max_value()))
    [word] if View.from_name(word) is some(view) => :show(view)
    ["sessions", "all"] => :show_all_sessions
    ["schedule", "off"] => :schedule(none)
    ["schedule", ..] => :schedule(parse_schedule(all_words[1..]))
    else => fail Problem {
      text: "\"{all_words.join(" ")}\" isn't a command, or has the wrong arguments",
    }
  }
}

fn parse_keys(ring: Ring, word: Str) -> KeyRange {
  (first, rest) = word.cut_text("..")
  from: Key = parse_number(first, 0, ring.keys - 1)
  KeyRange {
    from,
    to: if rest is some(end) { parse_number(end, from + 1, ring.keys) } else { from + 1 },
  }
}

fn parse_node(ring: Ring, word: Str) -> NodeId {
  if word.strip_prefix("n")?.parse_digits(10) is some(id) and id < ring.nodes { return NodeId(id) }
  fail Problem { text: "expected a node from n0 to n{ring.nodes - 1}, not \"{word}\"" }
}

fn parse_cancel(ring: Ring, word: Str) -> Command {
  (node, rest) = word.cut('#')
  if rest is some(digits) and digits.parse_size_clamped() is some(size) and size >= 1 {
    coordinator = parse_node(ring, node)
    number = digits.parse_digits(10) else return :cancel(word, none)
    id = SessionId { coordinator, number }
    return :cancel("{id}", id)
  }

  fail Problem { text: "expected a session such as n0#1, not \"{word}\"" }
}

fn parse_number(word: Str, low: Int, high: Int) -> Int {
  if word.to_int() is some(number) and low <= number <= high { return number }
  fail Problem { text: "expected a number from {low} to {high}, not \"{word}\"" }
}

// A fault that isn't named is turned off.
fn parse_faults(words: [Str]) -> Faults {
  given = parse_settings(words, ["drop", "duplicate", "delay"])
  (some(drop), some(duplicate)) = (
    Percent.of(given.get("drop") else 0),
    Percent.of(given.get("duplicate") else 0),
  ) else fail Problem { text: "drop and duplicate are percentages, from 0 to 100" }
  delay = Delay.of(given.get("delay") else 1)
    else fail Problem { text: "delay has to be from 1 to {u32.max_value()}" }
  Faults { drop, duplicate, delay }
}

fn parse_schedule(words: [Str]) -> Schedule {
  given = parse_settings(words, ["every", "size"])
  ticks = given.get("every") else fail Problem { text: "a schedule needs every=TICKS" }
  interval = Interval.of(ticks)
    else fail Problem { text: "every has to be from 1 to {u32.max_value()}" }
  keys = given.get("size") else return Schedule { interval }
  piece_size = PieceSize.of(keys)
    else fail Problem { text: "size has to be from 1 to {u32.max_value()}" }
  Schedule { interval, piece_size }
}

fn parse_settings(words: [Str], names: [Str]) -> Map<Text, Int> {
  var given = Map<Text, Int>()
  for word in words {
    (name, value) = word.cut('=')
    if not names.has(name) {
      fail Problem { text: "expected one of {names.join(", ")}, not \"{name}\"" }
    }

    if given.has(name) { fail Problem { text: "{name} is given twice" } }
    given[name] = value?.to_int()
      else fail Problem { text: "expected {name}=NUMBER, not \"{word}\"" }
  }

  given
}
