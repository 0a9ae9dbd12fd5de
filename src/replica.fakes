import ./store { Damage, damage_store }

pub fn damage_replica(edit replica: Replica, damage: Damage) {
  damage_store(edit replica.store, damage)
}
