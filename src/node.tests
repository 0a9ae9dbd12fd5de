// These tests carry each message by hand, to reach exact moments in a session.
import ./segment { Label }

const three_nodes = Ring { nodes: 3, owners_per_key: 3, keys: 30 }
const first_arc = KeyRange { from: 0, to: 10 }

// Carries messages until there are none left, and returns those that it held back.
fn exchange(edit nodes: List<Node>, is_held: fn(Envelope) -> Bool) -> List<Envelope> {
  var held = List<Envelope>()
  loop {
    var sent = List<Envelope>()
    for edit node in nodes { sent.append(node.take_outbox()) }
    if sent.is_empty() { return held }
    for envelope in sent {
      if is_held(envelope) { held.push(envelope) } else { hand_over(edit nodes, envelope) }
    }
  }
}

fn hand_over(edit nodes: List<Node>, envelope: Envelope) {
  nodes[envelope.to].receive(0, envelope.from, envelope.message)
}

fn exchange_all(edit nodes: List<Node>) { _ = exchange(edit nodes, _ => false) }

// Only n1 has the write to key 1.
fn nodes_that_differ() -> List<Node> {
  var nodes = List.filled_by(3, id => Node(id, three_nodes))
  _ = nodes[1].write(1, 1, "tea")
  _ = nodes[1].take_outbox()
  nodes
}

fn labels(nodes: [Node]) -> List<List<Label>> {
  nodes.map(node => node.replica.store.segments.map(segment => segment.label))
}

test "a session brings a missed write to every owner, and the next has nothing to compare" {
  var nodes = nodes_that_differ()
  for expected in [(1, 2), (0, 0)] {
    id = nodes[0].start_repair(0, first_arc)
    exchange_all(edit nodes)
    expect nodes[0].history[id].outcome is some(:committed(totals))
      and (Int(totals.keys_compared), totals.entries_delivered) == expected
    expect labels(nodes) == [[:repaired], [:repaired], [:repaired]]
    expect nodes.all(node => node.replica.read(1) == "tea")
  }
}

test "a session that lacks one confirmation times out, and repairs nothing" {
  var nodes = nodes_that_differ()
  id = nodes[0].start_repair(0, first_arc)
  late = exchange(edit nodes, sent => sent.from == 2 and sent.message is :reply(_, :stored))
  expect labels(nodes) == [[:pending(id)], [:pending(id)], [:pending(id)]]

  nodes[0].tick(time_limit)
  hand_over(edit nodes, late[0])
  exchange_all(edit nodes)
  expect nodes[0].history[id].outcome == :failed(:timed_out([2]))
  expect labels(nodes) == [[:unrepaired], [:unrepaired], [:unrepaired]]
}

test "a commit outlives a crash of every node, though none had heard of it" {
  var nodes = nodes_that_differ()
  _ = nodes[0].start_repair(0, first_arc)
  _ = exchange(edit nodes, sent => sent.message is :commit(_))
  for edit node in nodes {
    node.crash()
    node.restart(0)
    node.tick(retry_interval)
  }

  exchange_all(edit nodes)
  expect labels(nodes) == [[:repaired], [:repaired], [:repaired]]
}

test "a coordinator that restarts fails its undecided session" {
  var nodes = nodes_that_differ()
  id = nodes[0].start_repair(0, first_arc)
  _ = exchange(edit nodes, sent => sent.message is :reply(_, :offer(_)))
  nodes[0].crash()
  nodes[0].restart(0)
  exchange_all(edit nodes)
  expect nodes[0].history[id].outcome == :failed(:coordinator_crashed)
  expect labels(nodes) == [[], [:unrepaired], []]
  expect nodes[0].start_repair(0, first_arc) != id
}

test "of two sessions for one range, the one that finds it taken fails" {
  var nodes = nodes_that_differ()
  winner = nodes[0].start_repair(0, first_arc)
  loser = nodes[2].start_repair(0, KeyRange { from: 1, to: 2 })
  exchange_all(edit nodes)
  expect nodes[0].history[winner].outcome is some(:committed(_))
  expect nodes[2].history[loser].outcome == :failed(:busy(0))
}

test "a merge that's under way is dropped when a session takes its input" {
  var nodes = List.filled_by(3, id => Node(id, three_nodes))
  for key in [1, 20, 21, 22] { _ = nodes[0].write(key, key, "tea") }
  nodes[0].merge_in_background(0)
  id = nodes[0].start_repair(0, first_arc)
  _ = exchange(edit nodes, sent => sent.message is :reply(_, _))

  nodes[0].merge_in_background(merge_time)
  expect labels(nodes)[0] == [:unrepaired, :unrepaired, :unrepaired, :pending(id)]
}

fn repair(edit nodes: List<Node>) {
  _ = nodes[0].start_repair(0, first_arc)
  exchange_all(edit nodes)
}

// Has n0 purge what it may, and returns whether it has emptied its store.
fn purge_empties_n0(edit nodes: List<Node>) -> Bool {
  nodes[0].start_purge(0)
  exchange_all(edit nodes)
  nodes[0].replica.store.segments.is_empty()
}

test "a marker stays while any owner holds the value under it" {
  var nodes = nodes_that_differ()
  repair(edit nodes)
  _ = nodes[0].write(2, 1, none)
  repair(edit nodes)
  for id in 0..3 {
    expect not purge_empties_n0(edit nodes)
    nodes[id].merge_all()
  }

  expect purge_empties_n0(edit nodes)
}

test "a marker stays until every owner has heard that it's repaired" {
  var nodes = List.filled_by(3, id => Node(id, three_nodes))
  _ = nodes[0].write(1, 1, none)
  expect not purge_empties_n0(edit nodes)

  _ = nodes[0].start_repair(0, first_arc)
  late = exchange(edit nodes, sent => sent.to == 2 and sent.message is :commit(_))
  expect not purge_empties_n0(edit nodes)

  hand_over(edit nodes, late[0])
  expect purge_empties_n0(edit nodes)
}

test "replaying every old message doesn't bring back a purged value" {
  var nodes = List.filled_by(3, id => Node(id, three_nodes))
  _ = nodes[1].write(1, 1, "tea")
  var stragglers = nodes[1].take_outbox()
  _ = nodes[0].start_repair(0, first_arc)
  _ = exchange(edit nodes, sent => {
    stragglers.push(sent)
    false
  })

  _ = nodes[0].write(2, 1, none)
  repair(edit nodes)
  for edit node in nodes { node.merge_all() }
  for edit node in nodes { node.start_purge(0) }
  exchange_all(edit nodes)

  for envelope in stragglers { hand_over(edit nodes, envelope) }
  repair(edit nodes)
  expect labels(nodes) == [[], [], []]
}

test "a node stops polling on a schedule once its markers are gone" {
  var nodes = List.filled_by(3, id => Node(id, three_nodes))
  _ = nodes[0].write(1, 1, none)
  repair(edit nodes)
  nodes[0].set_schedule(0, Schedule { interval: 1000 })
  nodes[0].tick(purge_interval)
  expect nodes[0].take_outbox().count(sent => sent.message is :ask_purge(_, _, _)) == 3

  _ = nodes[0].write(2, 1, "tea")
  repair(edit nodes)
  nodes[0].merge_all()
  nodes[0].tick(purge_interval + retry_interval)
  expect nodes[0].take_outbox().is_empty()
}
