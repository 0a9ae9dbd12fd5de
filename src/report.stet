// What an operator sees. This reads every node's disk, even if the node is down.
import unicode
import ./cluster { Cluster }
import ./entry { Key, NodeId, Version }
import ./node { Node, Record }
import ./segment { Label, Segment, SessionId }

// Counts every session. Of the scheduled ones, it normally lists only each arc's latest and any
// that's still pending on an owner.
pub fn sessions(cluster: Cluster, lists_all: Bool = false) -> Text {
  var listed = List<(SessionId, Record)>(), committed = 0, failed = 0, undecided = 0
  for node in cluster.nodes {
    latest_scheduled = node.history.keys().last_where(id => node.history[id].is_scheduled)
    for id, record in node.history {
      match record.outcome {
        some(:committed(_)) => committed += 1
        some(:failed(_)) => failed += 1
        none => undecided += 1
      }

      is_superseded = record.is_scheduled and id != latest_scheduled
      if lists_all or not is_superseded or not cluster.pending_owners(id, record).is_empty() {
        listed.push((id, record))
      }
    }
  }

  listed.sort_by(((_, record)) => record.started)
  section(
    "Sessions: {committed} committed, {failed} failed, {undecided} undecided",
    ["session", "keys", "started", "outcome"],
    listed.map(((id, record)) => [
      "{id}",
      "{record.range}",
      "{record.started}",
      outcome_text(cluster, id, record),
    ]),
  )
}

fn outcome_text(cluster: Cluster, id: SessionId, record: Record) -> Text {
  text: Text = match record.outcome {
    none if cluster.down.has(id.coordinator) => "undecided: n{id.coordinator} is down"
    none => "undecided: running"
    some(:committed(totals)) => {
      compared = Int(totals.keys_compared).with_noun("key", "keys")
      "committed: compared {compared}, delivered {totals.entries_delivered.with_commas()}"
    }
    some(:failed(:busy(owner))) => "failed: n{owner} was in another session"
    some(:failed(:timed_out(silent))) => "failed: no answer from {names(silent)}"
    some(:failed(:coordinator_crashed)) => "failed: its coordinator crashed"
    some(:failed(:cancelled)) => "failed: cancelled"
  }

  unaware = cluster.pending_owners(id, record)
  if unaware.is_empty() { text } else { "{text} (still pending on {names(unaware)})" }
}

// The backlog is the keys for which some owner has an entry that isn't repaired.
pub fn backlog(cluster: Cluster) -> Text {
  var waiting = Set<Key>(), node_rows = List<List<Text>>()
  for id, node in cluster.nodes {
    segments = node.replica.store.segments
    buffered = Set.of(node.replica.buffer.map(entry => entry.key))
    unrepaired = keys_in(segments, label => label == :unrepaired)
    pending = keys_in(segments, label => label is :pending(_))
    repaired = keys_in(segments, label => label == :repaired)
    waiting.add_all(buffered.union(unrepaired).union(pending))
    node_rows.push([
      "n{id}",
      state(cluster, id),
      "{buffered.size}",
      "{unrepaired.size}",
      "{pending.size}",
      "{repaired.size}",
    ])
  }

  keys = waiting.keys().sorted()
  var arc_rows = List<List<Text>>()
  for arc in cluster.ring.split(cluster.ring.all_keys()) {
    count = keys.partition_point(key => key < arc.to) - keys.partition_point(key => key < arc.from)
    if count > 0 {
      arc_rows.push(["{arc}", names(cluster.ring.owners(arc.from)), "{count}"])
    }
  }

  section(
    "Backlog: {keys.size.with_noun("key", "keys")} to repair",
    ["keys", "owners", "to repair"],
    arc_rows,
  )
    + section(
      "Keys on each node:",
      ["node", "state", "buffered", "unrepaired", "pending", "repaired"],
      node_rows,
    )
}

fn keys_in(segments: [Segment], is_counted: fn(Label) -> Bool) -> Set<Key> {
  var keys = Set<Key>()
  for segment in segments {
    if not is_counted(segment.label) { continue }
    for entry in segment.run.entries() { keys.add(entry.key) }
  }

  keys
}

fn state(cluster: Cluster, id: NodeId) -> Text {
  if cluster.down.has(id) {
    "down"
  } else if cluster.network.isolated.has(id) {
    "isolated"
  } else {
    "up"
  }
}

type Sighting { holders: List<NodeId> = [], is_repaired: Bool = false }

pub fn markers(cluster: Cluster) -> Text {
  var sightings = Map<Version, Sighting>()
  for id, node in cluster.nodes {
    for segment in node.replica.store.segments {
      for marker in segment.run.markers() {
        edit sighting = sightings.get_or_insert(marker, Sighting {})
        sighting.holders.push_unique(id)
        if segment.label == :repaired { sighting.is_repaired = true }
      }
    }
  }

  var rows = List<List<Text>>(), purgeable = 0
  for marker in sightings.keys().sorted_by(marker => (marker.key, marker.stamp.time)) {
    sighting = sightings[marker]
    obstacle: Text? = if sighting.is_repaired {
      obstacle_to_purge(cluster, marker)
    } else {
      "it isn't repaired"
    }

    if obstacle is none { purgeable += 1 }
    verdict = obstacle.map(reason => "no: {reason}") else "yes"
    rows.push(["{marker.key}", "{marker.stamp.time}", names(sighting.holders), verdict])
  }

  section(
    "Deletion markers: {purgeable} of {rows.size} can be purged",
    ["key", "deleted", "held by", "can be purged"],
    rows,
  )
}

// Why a poll about a repaired marker wouldn't approve it now.
fn obstacle_to_purge(cluster: Cluster, marker: Version) -> Text? {
  owners = cluster.ring.owners(marker.key)
  for owner in owners {
    match cluster.nodes[owner].replica.store.objection(marker) {
      some(:not_repaired) => return "n{owner} hasn't repaired it"
      some(:older_value) => return "n{owner} holds an older value"
      none => {}
    }
  }

  for owner in owners {
    is_cut_off = owners.size > 1 and cluster.network.isolated.has(owner)
    if cluster.down.has(owner) or is_cut_off { return "n{owner} is {state(cluster, owner)}" }
  }

  none
}

pub fn segments(cluster: Cluster) -> Text {
  var rows = List<List<Text>>()
  for id, node in cluster.nodes {
    for segment in node.replica.store.segments {
      label: Text = if segment.label is :pending(session) {
        "pending {session}"
      } else {
        "{segment.label}"
      }

      keys = "{segment.run.first}..{segment.run.last + 1}"
      rows.push(["n{id}", "{segment.id}", label, keys, "{segment.run.size}"])
    }
  }

  section("Segments: {rows.size}", ["node", "segment", "label", "keys", "entries"], rows)
}

pub fn schedule(cluster: Cluster) -> Text { schedule_if_on(cluster) else "Schedule: off\n" }

fn schedule_if_on(cluster: Cluster) -> Text? {
  // Every node has the same schedule.
  interval = Int((try cluster.nodes[0].rounds.current).schedule.interval)
  overdue = cluster.nodes.count(node => node.rounds.is_overdue(cluster.now))
  section(
    "Schedule: every {interval.with_noun("tick", "ticks")}, {overdue} overdue",
    ["keys", "rounds", "repaired as of", "failures", "state"],
    cluster.nodes.map(node => rounds_row(cluster, node)),
  )
}

fn rounds_row(cluster: Cluster, node: Node) -> List<Text> {
  round = node.rounds.current else panic("a schedule is set on every node")
  progress: Text = if cluster.down.has(node.id) {
    "n{node.id} is down"
  } else if round.running is not none {
    "repairing {round.piece}"
  } else {
    "{round.piece} due at {round.due}"
  }

  as_of = node.rounds.repaired_as_of.map(tick => "{tick}") else "never"
  ["{node.rounds.arc}", "{node.rounds.finished}", as_of, "{round.failures}", progress]
}

// What each of a key's owners has for it.
pub fn read(cluster: Cluster, key: Key) -> Text {
  answers = cluster.ring.owners(key).map(owner => {
    if cluster.down.has(owner) { return "n{owner} is down" }
    cluster.nodes[owner].replica.read(key).map(value => "n{owner} has \"{value}\"")
      else "n{owner} has nothing"
  })

  "Key {key}: {answers.join(", ")}\n"
}

pub fn status(cluster: Cluster) -> Text {
  network = cluster.network
  "Tick {cluster.now}: {network.sent} messages sent, {network.lost} dropped, {cluster.audit.purges} markers purged\n"
    + sessions(cluster)
    + backlog(cluster)
    + markers(cluster)
    + (schedule_if_on(cluster) else "")
}

fn names(nodes: [NodeId]) -> Text { nodes.map(node => "n{node}").join(" ") }

fn section(title: Str, headings: List<Text>, take rows: List<List<Text>>) -> Text {
  var text = "{title}\n"
  if rows.is_empty() { return text }
  rows.insert(0, headings)
  for line in unicode.format_table(rows, []).lines() { text.add("  {line}\n") }
  text
}
