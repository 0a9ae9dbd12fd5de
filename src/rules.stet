// The rules that span nodes. Each is proved of every Cluster, so it holds after any commands and
// crashes, whichever messages were lost, repeated or late. src/safety.stet has the argument.
import ./cluster { Cluster, is_closed }
import ./coverage { Accepted, a_commit_spreads_the_write }
import ./entry { Entry, NodeId, Version }
import ./safety { is_true, owners_agree }
import ./segment { Label, SessionId, holds, survives }

// The entry is on this node's disk, or once was.
spec fn has_been_on_disk(cluster: Cluster, node: NodeId, entry: Entry) -> Bool {
  node < cluster.nodes.size
    and any label: Label { cluster.nodes[node].replica.store.has_held(label, entry) }
}

// Sessions compare stamps and not values, so they rely on this.
pub proof fn a_stamp_names_one_write(cluster: Cluster, a: Entry, b: Entry) {
  require any node: NodeId { has_been_on_disk(cluster, node, a) }
  require any node: NodeId { has_been_on_disk(cluster, node, b) }
  claim a.stamp != b.stamp or a == b
}

// Rule 1: data is labeled repaired only when every owner has durably received it.
pub proof fn repaired_data_reached_every_owner(
  cluster: Cluster,
  holder: NodeId,
  entry: Entry,
  owner: NodeId,
) {
  require holder < cluster.nodes.size,
    cluster.nodes[holder].replica.store.has_held(:repaired, entry)
  require cluster.ring.owns(owner, entry.key)
  claim has_been_on_disk(cluster, owner, entry)

  prove every id: SessionId {
    if is_true(cluster.nodes, :committed(id))
        and cluster.nodes[holder].replica.store.was_newest(id, entry) {
      has_been_on_disk(cluster, owner, entry)
    }
  } by {
    owners_agree(cluster.ring, cluster.nodes, id, entry, holder, owner)
  }
}

// Every owner has repaired the marker, and none has an older value, on disk or in its buffer.
spec fn is_safely_deleted(cluster: Cluster, marker: Version) -> Bool {
  every owner: NodeId {
    if cluster.ring.owns(owner, marker.key) {
      cluster.nodes.get(owner) is some(node)
        and node.replica.has_repaired(marker)
        and not any entry: Entry { node.replica.has(entry) and marker.hides(entry) }
    }
  }
}

// Rules 4 and 5: that's so when any node purges the marker, and at every moment afterward.
pub proof fn a_purged_marker_hides_nothing(cluster: Cluster, node: NodeId, marker: Version) {
  require node < cluster.nodes.size, cluster.nodes[node].replica.purged.has(marker)
  claim is_safely_deleted(cluster, marker)

  prove every owner: NodeId {
    if cluster.ring.owns(owner, marker.key) { is_true(cluster.nodes, :cleared(owner, marker)) }
  }
}

// Once a write is accepted, `written` is true of it for good. So rule 3 covers it from then on.
pub proof fn an_accepted_write_was_stored(cluster: Cluster, entry: Entry) {
  require is_true(cluster.nodes, :written(entry))
  claim has_been_on_disk(cluster, entry.stamp.writer, entry)
}

// Rule 3: whatever has been on a disk is still there, unless a later write has replaced it, or it
// was deleted on every owner.
pub proof fn no_write_is_lost(cluster: Cluster, node: NodeId, entry: Entry) {
  require has_been_on_disk(cluster, node, entry)
  claim survives(cluster.nodes[node].replica.store.segments, entry) or any marker: Version {
    marker.marker().covers(entry) and is_safely_deleted(cluster, marker)
  }

  prove every marker in cluster.nodes[node].replica.purged {
    is_safely_deleted(cluster, marker)
  } by {
    a_purged_marker_hides_nothing(cluster, node, marker)
  }
}

// Rule 5, as a client sees it. Once a deletion has left one disk without a trace, no owner answers
// a read with a value from before it.
pub proof fn a_deleted_value_is_never_read(
  cluster: Cluster,
  node: NodeId,
  deletion: Entry,
  owner: NodeId,
) {
  require deletion.is_marker(), has_been_on_disk(cluster, node, deletion)
  require not survives(cluster.nodes[node].replica.store.segments, deletion)
  require cluster.ring.owns(owner, deletion.key)
  claim if cluster.nodes[owner].replica.read(deletion.key) is some(value) {
    any write: Entry {
      is_true(cluster.nodes, :written(write)) and write.value == value and write.covers(deletion)
    }
  }

  no_write_is_lost(cluster, node, deletion)
  prove every entry: Entry {
    if cluster.nodes[owner].replica.has(entry) {
      is_true(cluster.nodes, :written(entry)) and not deletion.version().hides(entry)
    }
  }
}

// Rule 6, as an operator sees it. Once a node has repaired a write, neither that nor an older write
// to its key is ever in the node's backlog again, or chosen by a session that the node is in.
pub proof fn nothing_is_repaired_twice(cluster: Cluster, node: NodeId, done: Entry, entry: Entry) {
  require node < cluster.nodes.size, cluster.nodes[node].replica.store.has_held(:repaired, done)
  require done.covers(entry)
  claim not cluster.nodes[node].replica.buffer.has(entry)
  claim every label: Label {
    if holds(cluster.nodes[node].replica.store.segments, label, entry) { label == :repaired }
  }

  claim every id, _ in cluster.nodes[node].replica.joined {
    not is_true(cluster.nodes, :chosen(id, entry.version()))
  }
}

// Rule 7: every write to an arc that was accepted by its `repaired as of` tick has been on every
// owner's disk, or a later write or deletion of its key has.
pub proof fn an_arc_is_as_repaired_as_it_says(
  cluster: Cluster,
  leader: NodeId,
  write: Accepted,
  owner: NodeId,
) {
  require leader < cluster.nodes.size, cluster.nodes[leader].rounds.arc.has(write.entry.key)
  require cluster.nodes[leader].rounds.repaired_as_of is some(as_of) and write.tick <= as_of
  require cluster.writes.has(write), cluster.ring.owns(owner, write.entry.key)
  claim any own: Entry {
    has_been_on_disk(cluster, owner, own) and own.covers(write.entry)
  }

  prove cluster.nodes[leader].rounds.vouches_for(write.entry.key, write.tick)
  prove every id, record in cluster.nodes[leader].history {
    if record.range.has(write.entry.key)
        and write.tick <= record.started
        and record.outcome is some(:committed(_)) {
      any own: Entry {
        has_been_on_disk(cluster, owner, own) and own.covers(write.entry)
      }
    }
  } by {
    a_commit_spreads_the_write(
      cluster.ring, cluster.nodes, cluster.writes, cluster.now, write, id, owner,
    )
  }
}

// Rule 10: a cancel that isn't refused closes its session, and every step keeps it closed. So from
// then on, no node is in that session or has anything pending for it.
pub proof fn a_closed_session_is_pending_nowhere(cluster: Cluster, id: SessionId, node: NodeId) {
  require is_closed(cluster.nodes, id), node < cluster.nodes.size
  claim not cluster.nodes[node].replica.joined.has(id)
  claim every entry: Entry {
    not holds(cluster.nodes[node].replica.store.segments, :pending(id), entry)
  }
}

// Rule 11: a new write is warned of if it loses to one that was accepted before it. That one is
// still on a disk, since the new write's node would have repaired any marker that was purged.
pub proof fn a_write_that_loses_is_warned_of(cluster: Cluster, entry: Entry, earlier: Accepted) {
  require cluster.is_latest_write_of_an_owner(entry),
    cluster.writes.has(earlier),
    earlier.entry.beats(entry)
  claim if cluster.is_beaten(entry) returns is_warned_of { is_warned_of }

  an_accepted_write_was_stored(cluster, earlier.entry)
  no_write_is_lost(cluster, earlier.entry.stamp.writer, earlier.entry)
}

// Rule 11: no other write is warned of.
pub proof fn a_warning_is_never_false(cluster: Cluster, entry: Entry) {
  require cluster.is_latest_write_of_an_owner(entry)
  claim if cluster.is_beaten(entry) {
    any earlier: Entry {
      is_true(cluster.nodes, :written(earlier)) and earlier.beats(entry)
    }
  }
}
