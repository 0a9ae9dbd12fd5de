// The rules that span nodes. Each is proved of every Cluster, so it holds after any commands and
// crashes, whichever messages were lost, repeated or late. src/safety.stet has the argument.
import ./cluster { Cluster }
import ./entry { Entry, NodeId }
import ./safety { is_true, owners_agree }
import ./segment { Label, SessionId }

// The entry is on this node's disk, or once was.
spec fn has_stored(cluster: Cluster, node: NodeId, entry: Entry) -> Bool {
  node < cluster.nodes.size
    and any label: Label { cluster.nodes[node].replica.store.has_held(label, entry) }
}

// Sessions compare stamps and not values, so they rely on this.
pub proof fn a_stamp_names_one_write(cluster: Cluster, a: Entry, b: Entry) {
  require any node: NodeId { has_stored(cluster, node, a) }
  require any node: NodeId { has_stored(cluster, node, b) }
  claim a.stamp != b.stamp or a == b
}

// Rule 1: data is labeled repaired only when every owner has durably received it.
pub proof fn repaired_data_reached_every_owner(
  cluster: Cluster,
  holder: NodeId,
  entry: Entry,
  owner: NodeId,
) {
  require holder < cluster.nodes.size,
    cluster.nodes[holder].replica.store.has_held(:repaired, entry)
  require cluster.ring.owns(owner, entry.key)
  claim has_stored(cluster, owner, entry)

  prove every id: SessionId {
    if is_true(cluster.nodes, :committed(id))
        and cluster.nodes[holder].replica.store.was_newest(id, entry) {
      has_stored(cluster, owner, entry)
    }
  } by {
    owners_agree(cluster.ring, cluster.nodes, id, entry, holder, owner)
  }
}
