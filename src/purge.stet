// A poll in which a node asks an arc's owners which of its repaired deletion markers it may purge.
//
// An owner's yes stays true, so a late one is as good as a fresh one. An owner that has repaired a
// marker has dropped the older unrepaired values, and refuses copies of them. Any that remain are
// repaired, and repaired data is never sent. So once an owner has none, it never gets one again.
// The yes is the fact `cleared` in src/fact.stet, and the claims on Replica prove all this.
//
// An objection doesn't stay true, so a poll goes on until every owner has answered that very poll.
import ./entry { NodeId, Version }

pub type Poll {
  pub readonly started: Int,
  pub readonly owners: List<NodeId>,
  pub readonly markers: List<Version>,
  // The markers that each owner has allowed, in answer to this poll or an earlier one.
  allowed: Map<NodeId, Set<Version>> = Map(),
  // The owners that have answered this poll.
  answered: Set<NodeId> = Set(),
}

pub fn Poll.new(started: Int, take owners: List<NodeId>, take markers: List<Version>) -> Poll {
  claim result.owners == old owners and result.markers == old markers
  claim every owner: NodeId, marker: Version { not result.has_allowed(owner, marker) }

  Poll { started, owners, markers }
}

// Takes an answer to the poll that began at `poll_started`.
pub fn Poll.receive(edit self, from: NodeId, poll_started: Int, answer: [Version]) {
  claim every owner: NodeId, marker: Version {
    @has_allowed(owner, marker)
      == ((old self).has_allowed(owner, marker) or (owner == from and answer.has(marker)))
  }

  @allowed.get_or_insert(from, Set()).extend(answer)
  if poll_started == @started { @answered.add(from) }
}

pub spec fn Poll.has_allowed(self, owner: NodeId, marker: Version) -> Bool {
  @allowed.get(owner) is some(markers) and markers.has(marker)
}

// Counting this answer, every owner has allowed the marker.
pub spec fn Poll.is_approved_with(self, from: NodeId, answer: [Version], marker: Version) -> Bool {
  @markers.has(marker) and every owner in @owners {
    @has_allowed(owner, marker) or (owner == from and answer.has(marker))
  }
}

pub fn Poll.silent_owners(self) -> List<NodeId> {
  @owners.filter(owner => not @answered.has(owner))
}

pub fn Poll.approved(self) -> List<Version> {
  // A marker is approved exactly when every owner has allowed it.
  claim every marker: Version {
    result.has(marker)
      == (@markers.has(marker) and every owner in @owners { @has_allowed(owner, marker) })
  }

  if not @owners.all(owner => @allowed.has(owner)) { return [] }
  @markers.filter(marker => @owners.all(owner => @allowed[owner].has(marker)))
}
