// The rules that span nodes. Each is proved of every Cluster, so it holds after any commands and
// crashes, whichever messages were lost, repeated or late. src/safety.stet has the argument.
import ./cluster { Cluster }
import ./entry { Entry, NodeId }
import ./segment { Label }

// The entry is on this node's disk, or once was.
spec fn has_stored(cluster: Cluster, node: NodeId, entry: Entry) -> Bool {
  node < cluster.nodes.size
    and any label: Label { cluster.nodes[node].replica.store.has_held(label, entry) }
}

// Sessions compare stamps and not values, so they rely on this.
pub proof fn a_stamp_names_one_write(cluster: Cluster, a: Entry, b: Entry) {
  require any node: NodeId { has_stored(cluster, node, a) }
  require any node: NodeId { has_stored(cluster, node, b) }
  claim a.stamp != b.stamp or a == b
}
