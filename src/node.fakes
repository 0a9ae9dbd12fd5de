import ./replica { damage_replica }
import ./store { Damage }

pub fn damage_node(edit node: Node, damage: Damage) { damage_replica(edit node.replica, damage) }
