// A node as an owner of keys: it takes writes, and answers the coordinators of sessions. The
// changes to its disk are in src/replica.stet.
part of node

// Saves a write or a deletion, and sends the other owners a copy.
pub fn Node.write(edit self, wall_time: Int, key: Key, take value: Text?) -> Entry {
  claim result.key == key and result.value == old value
  claim holds(@replica.store.segments, :unrepaired, result)
  claim @attests(:written(result)) and result.stamp.time >= wall_time
  claim @ring.owns(@id, key) and @replica.has_had_nothing_after(result.stamp)

  owners = @ring.owners(key)
  if not owners.has(@id) { panic("a write goes to one of its key's owners") }

  entry = @replica.write(wall_time, key, value)
  for owner in owners {
    if owner != @id { @send(owner, :write(entry)) }
  }

  entry
}

// An owner's answer to a coordinator, or none if the session is already over here.
fn answer(edit replica: Replica, id: SessionId, request: Request) -> Reply? {
  proved require if request is :deliver(entries) {
    every entry in entries { replica.may_receive(id, entry) }
  }

  proved require every fact: Fact {
    if request_states(replica.id, id, request, fact) { replica.has_heard(fact) }
  }

  claim every fact: Fact {
    if result is some(reply) and reply_states(replica.id, id, reply, fact) { replica.knows(fact) }
  }

  // An owner confirms a delivery only when all of it is on disk.
  claim if result is some(:stored) {
    request is :deliver(entries)
      and every entry in entries { keeps(replica.store.segments, :pending(id), entry) }
  }

  // It offers just what's pending for the session.
  claim if result is some(:offer(offer)) {
    every key: Key { offer.get(key) == replica.store.pending(id).get(key)?.stamp }
  }

  claim joins_with_everything(old replica, replica)

  // The rest passes on what every method of Replica claims.
  claim loses_nothing(old replica.store.segments, replica.store.segments)
  claim repairs_nothing(old replica.store.segments, replica.store.segments)
  claim moves_forward(old replica, replica) and replica.id == old replica.id
  claim identical(replica.heard, old replica.heard) and replica.purged == old replica.purged
  claim every fact: Fact {
    if (old replica).attests(fact) { replica.attests(fact) }
  }

  claim every marker: Version {
    if (old replica).has_repaired(marker) { replica.has_repaired(marker) }
  }

  match request {
    :prepare(range) => {
      if not replica.join(id, range) { return :busy }
      :offer(Offer.of(replica.store.pending(id)))
    }
    :fetch(keys) => {
      if not replica.joined.has(id) { return none }
      pending = replica.store.pending(id)
      :entries(keys.map(key => pending.get(key) else panic("only offered keys are fetched")))
    }
    :deliver(entries) => if replica.receive(id, entries) { :stored } else { none }
  }
}

// An owner never gives up on a session by itself, since the coordinator may have committed it.
fn Node.ask_for_outcomes(edit self, now: Int) {
  if now % retry_interval == 0 {
    for id in @replica.joined.keys() { @send(id.coordinator, :ask_outcome(id)) }
  }
}
