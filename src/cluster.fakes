// Faults that the nodes aren't meant to survive, so that tests can see a rule being broken.
import ./node { damage_node }
import ./store { Damage }

pub fn damage_disk(edit cluster: Cluster, id: NodeId, damage: Damage) {
  damage_node(edit cluster.nodes[id], damage)
}

// The node forgets everything, including which copies it has to refuse.
pub fn wipe_disk(edit cluster: Cluster, id: NodeId) { cluster.nodes[id] = Node(id, cluster.ring) }

pub fn forge(edit cluster: Cluster, envelope: Envelope) {
  cluster.network.send(cluster.now, envelope)
}
