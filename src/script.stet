// Reads a script, which has one command on each line. README.md lists the commands.
import ./entry { Key, NodeId }
import ./network { Delay, Faults, Percent }
import ./ring { KeyRange, Ring, default_owners }
import ./schedule { Interval, PieceSize, Schedule }
import ./segment { SessionId }

pub type View = status | sessions | all_sessions | backlog | markers | segments | schedule

// A script may name a session by any number. One that doesn't fit in an Int is kept as it was
// typed.
pub type SessionName = id(SessionId) | too_large(Text)

pub SessionName is Shown {
  fn text(self) -> Text {
    match self {
      :id(id) => "{id}"
      :too_large(typed) => typed
    }
  }
}

pub type Command =
  | write(keys: KeyRange, value: Text?, on: NodeId?)  // With no value, it deletes.
  | get(keys: KeyRange)
  | repair(keys: KeyRange?, on: NodeId?)
  | cancel(SessionName)
  | merge(on: NodeId?)
  | purge(on: NodeId?)
  | schedule(Schedule?)  // With none, it ends the schedule.
  | crash(NodeId)
  | restart(NodeId)
  | isolate(NodeId)
  | rejoin(NodeId)
  | skew(NodeId, i32)
  | network(Faults)
  | wait(Int)
  | show(View)

pub data Line { number: Int, command: Command }

pub data Script {
  ring: Ring = Ring { nodes: 3, owners_per_key: default_owners, keys: 100 },
  seed: Int = 1,
  lines: List<Line> = [],
}

pub data BadLine { number: Int, problem: Text }

type Problem { text: Text }

pub fn parse(text: Str) -> Script fails BadLine {
  var script = Script {}, is_first = true
  for index, line in text.lines() {
    words = line.words().list()
    if words.is_empty() or words[0].starts_with("#") { continue }
    add_line(edit script, index + 1, words, is_first) catch problem {
      fail BadLine { number: index + 1, problem: problem.text }
    }

    is_first = false
  }

  script
}

fn add_line(edit script: Script, number: Int, words: [Str], is_first: Bool) {
  if words.first() != "cluster" {
    return script.lines.push(Line { number, command: parse_command(script.ring, words) })
  }

  if not is_first { fail Problem { text: "cluster has to be the first command" } }
  given = parse_settings(words[1..], ["nodes", "owners", "keys", "seed"])
  nodes = given.get("nodes") else script.ring.nodes
  keys = given.get("keys") else script.ring.keys
  script.ring = Ring.checked(nodes, given.get("owners"), keys) catch bad {
    fail Problem { text: bad.text }
  }

  script.seed = given.get("seed") else script.seed
}

// Only some commands may end with `on NODE`. The rest are matched against the whole line, so that
// one which ends that way is a mistake.
fn parse_command(ring: Ring, words: [Str]) -> Command {
  parse_command_on_node(ring, words) else parse_other_command(ring, words)
}

// This is none unless it's one of the commands that may end with `on NODE`.
fn parse_command_on_node(ring: Ring, words: [Str]) -> Command? {
  has_node = words.size > 2 and words[words.size - 2] == "on"
  on: NodeId? = if has_node { parse_node(ring, words[words.size - 1]) } else { none }
  match if has_node { words[..words.size - 2] } else { words } {
    ["put", keys, value] => :write(parse_keys(ring, keys), value, on)
    ["delete", keys] => :write(parse_keys(ring, keys), none, on)
    ["repair"] => :repair(none, on)
    ["repair", keys] => :repair(parse_keys(ring, keys), on)
    ["merge"] => :merge(on)
    ["purge"] => :purge(on)
    else => none
  }
}

fn parse_other_command(ring: Ring, words: [Str]) -> Command {
  match words {
    ["get", keys] => :get(parse_keys(ring, keys))
    ["cancel", session] => :cancel(parse_session(ring, session))
    ["crash", node] => :crash(parse_node(ring, node))
    ["restart", node] => :restart(parse_node(ring, node))
    ["isolate", node] => :isolate(parse_node(ring, node))
    ["rejoin", node] => :rejoin(parse_node(ring, node))
    ["skew", node, ticks] =>
      :skew(parse_node(ring, node), i32(parse_number(ticks, i32.min_value(), i32.max_value())))
    ["network", ..] => :network(parse_faults(words[1..]))
    ["wait", ticks] => :wait(parse_number(ticks, 0, Int.max_value()))
    ["status"] => :show(:status)
    ["sessions"] => :show(:sessions)
    ["sessions", "all"] => :show(:all_sessions)
    ["backlog"] => :show(:backlog)
    ["markers"] => :show(:markers)
    ["segments"] => :show(:segments)
    ["schedule"] => :show(:schedule)
    ["schedule", "off"] => :schedule(none)
    ["schedule", ..] => :schedule(parse_schedule(words[1..]))
    else => fail Problem {
      text: "\"{words.join(" ")}\" isn't a command, or has the wrong arguments",
    }
  }
}

fn parse_keys(ring: Ring, word: Str) -> KeyRange {
  (first, rest) = word.cut_text("..")
  from: Key = parse_number(first, 0, ring.keys - 1)
  KeyRange {
    from,
    to: if rest is some(end) { parse_number(end, from + 1, ring.keys) } else { from + 1 },
  }
}

fn parse_node(ring: Ring, word: Str) -> NodeId {
  if word.strip_prefix("n")?.parse_digits(10) is some(id) and id < ring.nodes { return NodeId(id) }
  fail Problem { text: "expected a node from n0 to n{ring.nodes - 1}, not \"{word}\"" }
}

fn parse_session(ring: Ring, word: Str) -> SessionName {
  (node, rest) = word.cut('#')
  if rest is some(digits) and digits.parse_size_clamped() is some(size) and size >= 1 {
    coordinator = parse_node(ring, node)
    number = digits.parse_digits(10) else return :too_large(word)
    return :id(SessionId { coordinator, number })
  }

  fail Problem { text: "expected a session such as n0#1, not \"{word}\"" }
}

fn parse_number(word: Str, low: Int, high: Int) -> Int {
  if word.to_int() is some(number) and low <= number <= high { return number }
  fail Problem { text: "expected a number from {low} to {high}, not \"{word}\"" }
}

// A fault that isn't named is turned off.
fn parse_faults(words: [Str]) -> Faults {
  given = parse_settings(words, ["drop", "duplicate", "delay"])
  (some(drop), some(duplicate)) = (
    Percent.of(given.get("drop") else 0),
    Percent.of(given.get("duplicate") else 0),
  ) else fail Problem { text: "drop and duplicate are percentages, from 0 to 100" }
  delay = Delay.of(given.get("delay") else 1)
    else fail Problem { text: "delay has to be from 1 to {u32.max_value()}" }
  Faults { drop, duplicate, delay }
}

fn parse_schedule(words: [Str]) -> Schedule {
  given = parse_settings(words, ["every", "size"])
  ticks = given.get("every") else fail Problem { text: "a schedule needs every=TICKS" }
  interval = Interval.of(ticks)
    else fail Problem { text: "every has to be from 1 to {u32.max_value()}" }
  keys = given.get("size") else return Schedule { interval }
  piece_size = PieceSize.of(keys)
    else fail Problem { text: "size has to be from 1 to {u32.max_value()}" }
  Schedule { interval, piece_size }
}

fn parse_settings(words: [Str], names: [Str]) -> Map<Text, Int> {
  var given = Map<Text, Int>()
  for word in words {
    (name, value) = word.cut('=')
    if not names.has(name) {
      fail Problem { text: "expected one of {names.join(", ")}, not \"{name}\"" }
    }

    if given.has(name) { fail Problem { text: "{name} is given twice" } }
    given[name] = value?.to_int()
      else fail Problem { text: "expected {name}=NUMBER, not \"{word}\"" }
  }

  given
}
